// A name is a signature, so nobody is given one that has been a colleague's.
import calls { Edit }
import server/scenarios { kill, start }
import ./account { signed_in }
import ./entries
import ./main { play }
import ./people { id_of, invited }
import ./state { UserName }
import ./unit { new_unit }

with scenarios

fn name_of(login: Str) -> UserName {
  everyone = signed_in("admin").send(Server.people.list())
  copy (everyone.first_where(it => it.email == "{login}@example.com") else panic("not listed")).name
}

fn rename(login: Str, name: UserName) {
  admin = signed_in("admin")
  _ = admin.send(Server.people.rename(id_of(admin, login), Edit.of(name_of(login), name)))
}

fn invite(login: Str, name: UserName) {
  signed_in("admin").send(Server.people.invite(name, "{login}@example.com", :tester))
}

const taken = "has been someone else's name"

test "a colleague's name is refused to anyone else, even after he has given it up" {
  play(() => {
    lab = new_unit()
    id = lab.confirmed("WordStar > Word 6 > RTF")
    expect rename("admin", "bo") fails e and e.message.contains(taken)
    expect invite("bob", " BO ") fails e and e.message.contains(taken)

    rename("bo", "Bo de Wit")
    expect lab.cy.send(Server.entries.one(id)).history.map(it => copy it.who)
      == ["Bo de Wit", "Ann"]
    kill()
    start([])
    expect rename("admin", "Bo") fails e and e.message.contains(taken)
    expect invite("bob", "Bo") fails e and e.message.contains(taken)
    rename("bo", "Bo")
    expect lab.reports("WordStar", "RTF")[0].steps[0].confirmed_by == "Bo"
  })
}

test "an invitation can be sent again under its name, and withdrawing it frees all of its names" {
  play(() => {
    for name in ["Fay", "Fay", "Fay Bos"] { invite("fay", name) }
    expect invite("gus", "Fay") fails e and e.message.contains(taken)
    admin = signed_in("admin")
    admin.send(Server.people.withdraw(id_of(admin, "fay")))
    invite("gus", "Fay")
    rename("admin", "Fay Bos")
  })
}

test "an admin who's added at start-up gets in, under a name that nobody has had" {
  play(() => {
    rename("admin", "Dorien")
    _ = invited("admin 3")
    for (login, name) in [("second", "Admin 2"), ("third", "Admin 4")] {
      kill()
      start(["ADMIN_EMAIL={login}@example.com"])
      me = signed_in(login).send(Server.account.me())
      expect me.name == name and me.is_admin
    }
  })
}
