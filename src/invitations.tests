// An invitation lasts only as long as its sender is an active admin.
import tasks
import server/scenarios { TestClient, anonymous, checkpoint, consistently, kill, start, wait }
import ./account { mailed_code, signed_in }
import ./main { play }
import ./people { invited }
import ./reset
import ./roles { Role }

with scenarios

// Returns the code in the link that they're mailed.
fn invite(sender: TestClient, name: Str, role: Role) -> Text {
  since = checkpoint()
  sender.send(Server.people.invite(name, "{name.lower_ascii()}@example.com", role))
  mailed_code(name, since)
}

fn accept(code: Str) {
  anonymous().send(Server.reset.set_password(code, "a-password"))
}

fn names(admin: TestClient) -> List<Text> {
  admin.send(Server.people.list()).map(it => Text(it.name)).sorted()
}

test "an admin's unaccepted invitations end with her access, and don't return with it" {
  play(() => {
    (admin, (eve, eve_id), role) = (signed_in("admin"), invited("Eve", :admin), each(Role.all))
    (fay, _) = (invite(eve, "Fay", role), invite(eve, "Hal", role))
    accept(invite(eve, "Gus", role))
    hal = invite(admin, "Hal", role)
    kill()
    start([])
    if each(true, false) {
      admin.send(Server.people.set_disabled(eve_id, true))
      admin.send(Server.people.set_disabled(eve_id, false))
    } else {
      admin.send(Server.people.set_role(eve_id, :tester))
      admin.send(Server.people.set_role(eve_id, :admin))
    }

    expect names(admin) == ["Admin", "Eve", "Gus", "Hal"]
    expect accept(fay) fails e and e.code == "bad-link"

    // That's long enough for another link to be sent, as it is to Gus.
    wait(15m)
    since = checkpoint()
    for name in ["fay", "gus"] {
      anonymous().send(Server.reset.send_link("{name}@example.com"))
    }

    _ = mailed_code("gus", since)
    expect consistently(20s, () => since.outgoing_calls("MAIL fay@example.com").is_empty())

    accept(hal)
    for name in ["gus", "hal"] {
      expect signed_in(name).send(Server.account.me()).role == role
    }
  })
}

test "an invitation that races its sender's disabling is never left behind" {
  set_time_limit(2m)
  play(() => {
    (admin, (eve, eve_id)) = (signed_in("admin"), invited("Eve", :admin))
    fay = invite(eve, "Fay", :admin)
    simulate(only: [], () => {
      statuses = tasks.map_index(3, i => match i {
        0 => eve.post_call(Server.people.invite("Gus", "gus@example.com", :admin)).status()
        1 => admin.post_call(Server.people.set_disabled(eve_id, true)).status()
        else => anonymous().post_call(Server.reset.set_password(fay, "a-password")).status()
      })

      expect statuses[0] is 200 | 401 and statuses[1] == 200 and statuses[2] is 200 | 400
      expect names(admin).join(" ")
        == if statuses[2] == 200 { "Admin Eve Fay" } else { "Admin Eve" }
      expect admin.send(Server.people.list()).all(it => not it.is_invited)
    })
  })
}
