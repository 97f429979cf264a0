// A name is a signature, so nobody is given one that has been a colleague's.
import calls { Edit }
import tasks
import test_tabs { css }
import server/scenarios { checkpoint, consistently, kill, start }
import ./account { signed_in }
import ./entries
import ./main { play }
import ./people { id_of, invited }
import ./required_text { UserName }
import ./unit { new_unit }

with scenarios

fn name_of(login: Str) -> UserName {
  everyone = signed_in("admin").send(Server.people.list())
  copy (everyone.first_where(it => it.email == "{login}@example.com") else panic("not listed")).name
}

fn rename(login: Str, name: UserName) {
  admin = signed_in("admin")
  _ = admin.send(Server.people.rename(id_of(admin, login), Edit.of(name_of(login), name)))
}

fn invite(login: Str, name: UserName) {
  signed_in("admin").send(Server.people.invite(name, "{login}@example.com", :tester))
}

const taken = "has been someone else's name"

test "a colleague's name is refused to anyone else, even after he has given it up" {
  play(() => {
    lab = new_unit()
    id = lab.confirmed("WordStar > Word 6 > RTF")
    expect rename("admin", "bo") fails e and e.message.contains(taken)
    expect invite("bob", " BO ") fails e and e.message.contains(taken)

    rename("bo", "Bo de Wit")
    expect lab.cy.send(Server.entries.one(id)).history.map(it => copy it.who)
      == ["Bo de Wit", "Ann"]
    kill()
    start([])
    expect rename("admin", "Bo") fails e and e.message.contains(taken)
    expect invite("bob", "Bo") fails e and e.message.contains(taken)
    rename("bo", "Bo")
    expect lab.reports("WordStar", "RTF")[0].steps[0].confirmed_by == "Bo"
  })
}

test "an invitation can be sent again under its name, and withdrawing it frees all of its names" {
  play(() => {
    for name in ["Fay", "Fay", "Fay Bos"] { invite("fay", name) }
    expect invite("gus", "Fay") fails e and e.message.contains(taken)
    admin = signed_in("admin")
    admin.send(Server.people.withdraw(id_of(admin, "fay")))
    invite("gus", "Fay")
    rename("admin", "Fay Bos")
  })
}

test "an admin who's added at start-up gets in, under a name that nobody has had" {
  play(() => {
    rename("admin", "Dorien")
    _ = invited("admin 3")
    for (login, name) in [("second", "Admin 2"), ("third", "Admin 4")] {
      kill()
      start(["ADMIN_EMAIL={login}@example.com"])
      me = signed_in(login).send(Server.account.me())
      expect me.name == name and me.is_admin
    }
  })
}

test "a disabled colleague keeps her name, and one whose sender has left doesn't" {
  play(() => {
    (eve, eve_id) = invited("Eve", :admin)
    eve.send(Server.people.invite("Fay", "fay@example.com", :tester))
    signed_in("admin").send(Server.people.set_disabled(eve_id, true))
    expect invite("gus", "Eve") fails e and e.message.contains(taken)
    invite("gus", "Fay")
  })
}

test "of three people who are given one name at once, only one gets it" {
  set_time_limit(2m)
  play(() => {
    (admin, (eve, eve_id)) = (signed_in("admin"), invited("Eve", :admin))
    simulate(only: [], () => {
      statuses = tasks.map_index(3, i => match i {
        0 => admin.post_call(Server.people.invite("Bo", "bo@example.com", :tester)).status()
        1 => eve.post_call(Server.people.invite("bo", "bob@example.com", :tester)).status()
        else => admin.post_call(Server.people.rename(eve_id, Edit.of("Eve", "BO"))).status()
      })

      expect statuses.sorted() == [200, 400, 400]
    })
  })
}

test "an admin is told why a name is refused, and nobody is invited or renamed" with test_tabs {
  play(() => {
    _ = invited("Bo", :tester)
    (tab, since) = (signed_in("admin").open_tab("/people"), checkpoint())
    if each(true, false) {
      tab.click("Invite someone")
      tab.type("Their name", " BO ")
      tab.type("Their email", "bob@example.com")
      tab.click("Invite")
    } else {
      tab.click("Change admin@example.com")
      tab.click("Rename")
      tab.type("Name on entries", "bo")
      tab.click("Save")
    }

    expect tab.has_text(css("dialog"), "That is or has been someone else's name. Choose another.")
    expect consistently(20s, () => since.outgoing_calls("MAIL").is_empty())
    expect signed_in("admin").send(Server.people.list()).map(it => Text(it.name)).sorted()
      == ["Admin", "Bo"]
  })
}
