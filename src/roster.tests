// Plays generated days of managing people, on the real server and on a plain model of NOTES.md, and
// compares who is listed, under what name, and who gets in. The model calls none of the server's
// code.
import calls { Edit }
import server/scenarios { TestClient, anonymous, checkpoint, kill, start }
import ./account { mailed_code, signed_in }
import ./main { play }
import ./people { id_of }
import ./required_text { UserName }
import ./reset
import ./roles { Role }

const logins: List<Text> = ["admin", "eve", "fay", "gus"]

// Each name can be written in two ways, which are next to each other.
const spellings: List<UserName> = [
  "Admin",
  "ADMIN",
  "Eve",
  " eve",
  "Bo de Wit",
  "bo\u{a0}de  wit",
  "Gus",
  "Gu\u{ad}s",
  "Zoë",
  "Zoe\u{308}",
  "Ann-Li",
  "Ann\u{2011}Li",
]

type Person = Int where 0 <= it < 4
type Spelling = Int where 0 <= it < 12

type Deed =
  | invite(Spelling, Role)
  | rename(Spelling)
  | set_role(Role)
  | set_disabled(Bool)
  | withdraw

// An admin is picked from those who are active at the time.
type Step = act(admin: u8, whom: Person, deed: Deed) | accept(Person) | restart

// ## The model

data Account {
  names: List<Int>,  // The last is today's.
  role: Role,
  is_disabled: Bool = false,
  sender: Int? = none,  // until she accepts
  has_link: Bool = false,
}

type Roster = Map<Int, Account>

fn is_active_admin(account: Account) -> Bool {
  account.role == :admin and not account.is_disabled and account.sender is none
}

// Returns none if the deed is refused.
fn after(roster: Roster, admin: Int, whom: Int, deed: Deed) -> Roster? {
  if whom == admin and deed is not :rename(_) { return none }
  if deed is :invite(name, _) | :rename(name)
      and roster.any((person, it) => person != whom and it.names.any(had => had / 2 == name / 2)) {
    return none
  }

  var next = copy roster
  match (deed, roster.get(whom)) {
    (:invite(_, _), some(was)) if was.sender is none or was.is_disabled => return none
    (:invite(name, role), was) => next[whom] = Account {
      names: (was?.names else []) + [Int(name)],
      role,
      sender: admin,
      has_link: true,
    }
    (:rename(name), some(was)) => next[whom] = Account { ..was, names: was.names + [Int(name)] }
    (:set_role(role), some(was)) => next[whom] = Account { ..was, role }
    (:set_disabled(is_disabled), some(was)) => next[whom] = Account {
      ..was,
      is_disabled,
      has_link: was.has_link and not is_disabled,
    }
    (:withdraw, some(was)) if was.sender is not none => next.retain((person, _) => person != whom)
    else => return none
  }

  admins = next.keys().filter(person => is_active_admin(next[person]))
  next.retain((_, it) => it.sender.map(sender => admins.has(sender)) else true)
  next
}

// ## The two side by side

data World { roster: Roster, codes: Map<Int, Text> = Map(), clients: Map<Int, TestClient> = Map() }

fn email(person: Int) -> Text { "{logins[person]}@example.com" }

fn World.admins(self) -> List<Int> { @roster.keys().filter(it => is_active_admin(@roster[it])) }

fn World.send(self, admin: Int, whom: Int, deed: Deed) {
  client = @clients[admin]
  id = if @roster.has(whom) { id_of(client, logins[whom]) } else { "nobody" }
  match deed {
    :invite(name, role) => client.send(Server.people.invite(spellings[name], email(whom), role))
    :rename(name) => {
      was = spellings[@roster.get(whom)?.names.last() else 0]
      _ = client.send(Server.people.rename(id, Edit.of(was, spellings[name])))
    }
    :set_role(role) => client.send(Server.people.set_role(id, role))
    :set_disabled(is_disabled) => client.send(Server.people.set_disabled(id, is_disabled))
    :withdraw => client.send(Server.people.withdraw(id))
  }
}

fn World.act(edit self, admin: Int, whom: Int, deed: Deed) {
  next = after(@roster, admin, whom, deed) else {
    expect @send(admin, whom, deed) fails e and e.kind is :forbidden | :invalid | :not_found
    return
  }

  since = checkpoint()
  @send(admin, whom, deed)
  @roster = next
  if deed is :invite(_, _) { @codes[whom] = mailed_code(logins[whom], since) }
  if deed == :set_disabled(false) and @roster[whom].sender is none {
    @clients[whom] = signed_in(logins[whom])
  }
}

// She tries the last link that she was sent, if there was one.
fn World.accept(edit self, person: Int) {
  call = Server.reset.set_password(@codes.swap_remove(person) else return, "a-password")
  if @roster.get(person)?.has_link == true {
    anonymous().send(call)
    @roster[person] = Account { ..@roster[person], sender: none, has_link: false }
    @clients[person] = signed_in(logins[person])
  } else {
    expect anonymous().send(call) fails e and e.code == "bad-link"
  }
}

fn World.compare(self) {
  listed = @clients[@admins()[0]].send(Server.people.list())
  expect listed.map(it => (copy it.email, it.role.name, it.is_disabled, it.is_invited)).sorted()
    == @roster
      .map((person, it) => (email(person), it.role.name, it.is_disabled, it.sender is not none))
      .sorted()
  expect listed.sorted_by(it => copy it.email).map(it => copy it.name)
    == @roster.keys().sorted().map(it => copy spellings[@roster[it].names.last() else 0])
}

// Each day starts with two admins who have each invited someone, since generated steps would seldom
// get that far.
test "people are listed and let in as a plain model would have it" (steps: [Step; 10])
    with scenarios {
  set_time_limit(5m)
  play(() => {
    var world = World { roster: Map() }
    world.roster[0] = Account { names: [0], role: :admin }
    world.clients[0] = signed_in("admin")
    world.act(0, 1, :invite(2, :admin))
    world.accept(1)
    world.act(1, 2, :invite(4, :admin))
    world.act(0, 3, :invite(6, :tester))
    for step in steps {
      match step {
        :act(pick, whom, deed) => {
          admins = world.admins()
          world.act(admins[pick % admins.size], whom, deed)
        }
        :accept(person) => world.accept(person)
        :restart => {
          kill()
          start([])
        }
      }

      world.compare()
    }

    for person in 0..logins.size { world.accept(person) }
    world.compare()
  })
}
