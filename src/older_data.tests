// Starts on accounts that were saved before senders and earlier names were recorded, and on a plan
// from before there were collections.
import calls { Edit }
import server/members
import server/password_reset
import server/private_rows { Private }
import server/rules
import server/saved_state
import server/scenarios { Checkpoint, anonymous, checkpoint }
import server/store
import ./account { mailed_code, signed_in }
import ./advice { Question }
import ./collections
import ./main { play_with, serve }
import ./people { id_of, invited }
import ./plans
import ./reset
import ./runs
import ./state { Plan, UserName }

// All that an older build saved about people. It had no rule against namesakes.
type OlderState {
  names: store.Table<Text, UserName> = store.Table(),
  plans: store.Table<(Text, Text), Private<Plan>> = store.Table(),
}

OlderState is store.Tables

OlderState is saved_state.Stored {
  keeps_members = true
  keeps_jobs = true

  fn rules(_before: OlderState, _after: OlderState, edit _tx: saved_state.Tx) {}
}

const older = saved_state.Database<OlderState>.new()

// Two people are called Bo, and so is a third who hasn't accepted her invitation.
fn save_older_accounts() {
  with saved_state.Store = older.open(state.store_options) {
    password = members.hash_password("a-password", older)
    older.change(rules.no_caller(), (db, tx) => {
      for login in ["bo", "bob"] {
        id = copy members.add_account(edit tx, "{login}@example.com", password, older).id
        db.names.insert(id, "Bo")
        question = Question { from_id: "wp5", to_id: "doc", must_keep: [] }
        plan = Plan { title: "Letters", question, steps: [], saved_at: tx.now }
        db.plans.insert((id, "1"), Private(id, plan))
      }

      invitee = password_reset.invite(edit tx, "fay@example.com", members.allowed_by_app(), older)
      db.names.insert(invitee.id, "Bo")
    })
  }
}

fn upgraded_main() -> u8 {
  save_older_accounts() catch e { panic("{e}") }
  serve()
}

test "older namesakes and invitations stay" with scenarios {
  play_with(upgraded_main, () => {
    (admin, (eve, _)) = (signed_in("admin"), invited("Eve", :admin))
    for login in ["bo", "bob"] {
      expect signed_in(login).send(Server.account.me()).name == "Bo"
    }

    id = id_of(admin, each("bo", "bob"))
    _ = admin.send(Server.people.rename(id, Edit.of("Bo", "Bo")))
    _ = admin.send(Server.people.rename(id, Edit.of("Bo", "Bo de Wit")))
    expect admin.send(Server.people.rename(id, Edit.of("Bo de Wit", "Bo"))) fails e
      and e.message.contains("someone else's name")

    // Her sender wasn't recorded, so it doesn't matter who leaves.
    var code = mailed_code("fay", Checkpoint {})
    eve.send(Server.people.set_disabled(id_of(eve, "admin"), true))
    if each(false, true) {
      since = checkpoint()
      eve.send(Server.people.invite("Bo", "fay@example.com", :curator))
      code = mailed_code("fay", since)
    }

    anonymous().send(Server.reset.set_password(code, "a-password"))
    expect signed_in("fay").send(Server.account.me()).name == "Bo"
  })
}

test "older data opens with its plans, and no collections" with scenarios {
  play_with(upgraded_main, () => {
    bo = signed_in("bo")
    expect bo.send(Server.plans.list()).map(it => copy it.title) == ["Letters"]
    expect bo.send(Server.collections.list()).is_empty()
      and bo.send(Server.runs.count_in_doubt()) == 0
    _ = bo.send(Server.collections.add("Disks"))
  })
}
