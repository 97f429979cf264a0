// Starts on accounts that were saved before senders and earlier names were recorded.
import calls { Edit }
import server/members
import server/password_reset
import server/rules
import server/saved_state
import server/scenarios { Checkpoint, anonymous, checkpoint }
import server/store
import ./account { mailed_code, signed_in }
import ./main { play_with, serve }
import ./people { id_of, invited }
import ./reset
import ./state { UserName }

// All that an older build saved about people. It had no rule against namesakes.
type OlderState { names: store.Table<Text, UserName> = store.Table() }

OlderState is store.Tables

OlderState is saved_state.Stored {
  keeps_members = true
  keeps_jobs = true

  fn rules(_before: OlderState, _after: OlderState, edit _tx: saved_state.Tx) {}
}

const older = saved_state.Database<OlderState>.new()

// Two people are called Bo, and so is a third who hasn't accepted her invitation.
fn save_older_accounts() {
  with saved_state.Store = older.open(state.store_options) {
    password = members.hash_password("a-password", older)
    older.change(rules.no_caller(), (db, tx) => {
      for login in ["bo", "bob"] {
        db.names.insert(
          members.add_account(edit tx, "{login}@example.com", password, older).id,
          "Bo",
        )
      }

      invitee = password_reset.invite(edit tx, "fay@example.com", members.allowed_by_app(), older)
      db.names.insert(invitee.id, "Bo")
    })
  }
}

fn upgraded_main() -> u8 {
  save_older_accounts() catch e { panic("{e}") }
  serve()
}

test "older namesakes and invitations stay" with scenarios {
  play_with(upgraded_main, () => {
    (admin, (eve, _)) = (signed_in("admin"), invited("Eve", :admin))
    for login in ["bo", "bob"] {
      expect signed_in(login).send(Server.account.me()).name == "Bo"
    }

    id = id_of(admin, each("bo", "bob"))
    _ = admin.send(Server.people.rename(id, Edit.of("Bo", "Bo")))
    _ = admin.send(Server.people.rename(id, Edit.of("Bo", "Bo de Wit")))
    expect admin.send(Server.people.rename(id, Edit.of("Bo de Wit", "Bo"))) fails e
      and e.message.contains("someone else's name")

    // Her sender wasn't recorded, so it doesn't matter who leaves.
    var code = mailed_code("fay", Checkpoint {})
    eve.send(Server.people.set_disabled(id_of(eve, "admin"), true))
    if each(false, true) {
      since = checkpoint()
      eve.send(Server.people.invite("Bo", "fay@example.com", :curator))
      code = mailed_code("fay", since)
    }

    anonymous().send(Server.reset.set_password(code, "a-password"))
    expect signed_in("fay").send(Server.account.me()).name == "Bo"
  })
}
