// Plays generated days of managing people, on the real server and on a plain model of NOTES.md, and
// compares who is listed and who gets in. The model calls none of the server's code.
import server/scenarios { TestClient, anonymous, checkpoint, kill, start }
import ./account { mailed_code, signed_in }
import ./main { play }
import ./people { id_of }
import ./reset
import ./roles { Role }

const logins: List<Text> = ["admin", "eve", "fay", "gus"]

type Person = Int where 0 <= it < 4
type Deed = invite(Role) | set_role(Role) | set_disabled(Bool) | withdraw

// An admin is picked from those who are active at the time.
type Step = act(admin: u8, whom: Person, deed: Deed) | accept(Person) | restart

// ## The model

data Account {
  role: Role,
  is_disabled: Bool = false,
  sender: Int? = none,  // until she accepts
  has_link: Bool = false,
}

type Roster = Map<Int, Account>

fn is_active_admin(account: Account) -> Bool {
  account.role == :admin and not account.is_disabled and account.sender is none
}

// Returns none if the deed is refused.
fn after(roster: Roster, admin: Int, whom: Int, deed: Deed) -> Roster? {
  if whom == admin { return none }
  var next = copy roster
  match (deed, roster.get(whom)) {
    (:invite(_), some(was)) if was.sender is none or was.is_disabled => return none
    (:invite(role), _) => next[whom] = Account { role, sender: admin, has_link: true }
    (:set_role(role), some(was)) => next[whom] = Account { ..was, role }
    (:set_disabled(is_disabled), some(was)) => next[whom] = Account {
      ..was,
      is_disabled,
      has_link: was.has_link and not is_disabled,
    }
    (:withdraw, some(was)) if was.sender is not none => next.retain((person, _) => person != whom)
    else => return none
  }

  admins = next.keys().filter(person => is_active_admin(next[person]))
  next.retain((_, it) => it.sender.map(sender => admins.has(sender)) else true)
  next
}

// ## The two side by side

data World { roster: Roster, codes: Map<Int, Text> = Map(), clients: Map<Int, TestClient> = Map() }

fn email(person: Int) -> Text { "{logins[person]}@example.com" }

fn World.admins(self) -> List<Int> { @roster.keys().filter(it => is_active_admin(@roster[it])) }

fn World.send(self, admin: Int, whom: Int, deed: Deed) {
  client = @clients[admin]
  id = if @roster.has(whom) { id_of(client, logins[whom]) } else { "nobody" }
  match deed {
    :invite(role) => client.send(Server.people.invite(logins[whom], email(whom), role))
    :set_role(role) => client.send(Server.people.set_role(id, role))
    :set_disabled(is_disabled) => client.send(Server.people.set_disabled(id, is_disabled))
    :withdraw => client.send(Server.people.withdraw(id))
  }
}

fn World.act(edit self, admin: Int, whom: Int, deed: Deed) {
  next = after(@roster, admin, whom, deed) else {
    expect @send(admin, whom, deed) fails e and e.kind is :forbidden | :invalid | :not_found
    return
  }

  since = checkpoint()
  @send(admin, whom, deed)
  @roster = next
  if deed is :invite(_) { @codes[whom] = mailed_code(logins[whom], since) }
  if deed == :set_disabled(false) and @roster[whom].sender is none {
    @clients[whom] = signed_in(logins[whom])
  }
}

// She tries the last link that she was sent, if there was one.
fn World.accept(edit self, person: Int) {
  call = Server.reset.set_password(@codes.swap_remove(person) else return, "a-password")
  if @roster.get(person)?.has_link == true {
    anonymous().send(call)
    @roster[person] = Account { ..@roster[person], sender: none, has_link: false }
    @clients[person] = signed_in(logins[person])
  } else {
    expect anonymous().send(call) fails e and e.code == "bad-link"
  }
}

fn World.compare(self) {
  listed = @clients[@admins()[0]].send(Server.people.list())
  expect listed.map(it => (copy it.email, it.role.name, it.is_disabled, it.is_invited)).sorted()
    == @roster
      .map((person, it) => (email(person), it.role.name, it.is_disabled, it.sender is not none))
      .sorted()
}

// Each day starts with two admins who have each invited someone, since generated steps would seldom
// get that far.
test "people are listed and let in as a plain model would have it" (steps: [Step; 10])
    with scenarios {
  set_time_limit(5m)
  play(() => {
    var world = World { roster: Map() }
    world.roster[0] = Account { role: :admin }
    world.clients[0] = signed_in("admin")
    world.act(0, 1, :invite(:admin))
    world.accept(1)
    world.act(1, 2, :invite(:admin))
    world.act(0, 3, :invite(:tester))
    for step in steps {
      match step {
        :act(pick, whom, deed) => {
          admins = world.admins()
          world.act(admins[pick % admins.size], whom, deed)
        }
        :accept(person) => world.accept(person)
        :restart => {
          kill()
          start([])
        }
      }

      world.compare()
    }

    for person in 0..logins.size { world.accept(person) }
    world.compare()
  })
}
