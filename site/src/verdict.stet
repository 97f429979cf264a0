// Says where an entry stands, and offers what this person may do about it.
import calls { Seen }
import icons { Icon }
import widgets/toasts
import ../../share/messages { message_of }
import ../../src/entries { FullEntry }
import ../../src/entry { Comment, Version }
import ../../src/required_text { Reason }
import ../../src/reviews
import ./entry_row { standing_tone }
import ./forms { FormDialog }

// The decisions that come with a few words.
table Decision | title: Str             | field: Str               | button: Str {
  confirm      | "Confirm this entry"   | "Comment (optional)"     | "I got the same results"
  object       | "Object to this entry" | "What went differently?" | "Send objection"
  withdraw     | "Withdraw this entry"  | "Why withdraw it?"       | "Withdraw it"
}

table Decision.advice(self) -> Str {
  :confirm  => "Confirm only if you repeated the conversion and got the same results."
  :object   => "It stays out of chains until a tester who isn't an author confirms it."
  :withdraw => "It leaves every chain, but stays on record and can be restored."
}

pub view Verdict(shown: FullEntry) {
  live deciding = calls.deciding_on(shown.version)
  var open: Decision? = none
  var unsent = Map<Decision, Text>()

  action send(decision: Decision, words: Text) {
    skip if running

    await save(decision, @deciding.seen, words) catch refusal {
      if refusal.code != "changed_elsewhere" { fail refusal }

      // The dialog gets out of the way so that she can read the entry again, and keeps her words.
      @unsent[decision] = words
      toasts.show(changed_meanwhile, kind: :warning, duration: 15s)
      @open = none
      return
    }

    @unsent.clear()
    @open = none
  }

  <div class="verdict {standing_tone(shown.summary.standing)}-edge">
    <p role="status">{explanation(shown)}</p>
    <div class="row">
      for action in shown.allowed {
        match action {
          :revise => <a class="button" href="/entries/{shown.version.id}/edit">
            <Icon name={icons.pencil}/>"Edit"
          </a>
          :confirm => <button class="primary" on.click={@open = :confirm}>
            <Icon name={icons.check}/>"Confirm"
          </button>
          :object => <button on.click={@open = :object}><Icon name={icons.flag}/>"Object"</button>
          :withdraw => <button on.click={@open = :withdraw}>"Withdraw"</button>
          :restore => <button on.click={await Server.reviews.restore(@deciding.seen)}>
            "Restore"
          </button>
        }
      }
    </div>
  </div>
  if @open is some(decision) {
    <FormDialog
      title={decision.title}
      submit={decision.button}
      key={decision}
      on.submit={send(decision, form)}
      on.close={@open = none}
    >
      <p>{decision.advice()}</p>
      <div>
        <label>
          {decision.field}
          <textarea
            name="words"
            value={@unsent.get(decision) else ""}
            maxlength="1000"
            required={decision != :confirm}
          ></textarea>
        </label>
      </div>
    </FormDialog>
  }
}

const changed_meanwhile =
  "Nothing was saved, as this entry has changed since you opened it. Please read it again."

const bad_comment = message_of<Comment>()
const bad_reason = message_of<Reason>()

fn save(decision: Decision, seen: Seen<Version>, words: Str) {
  if decision == :confirm {
    comment = Comment.of(words) else fail calls.invalid(bad_comment)
    return await Server.reviews.confirm(seen, comment)
  }

  reason = Reason.of(words) else fail calls.invalid(bad_reason)
  if decision == :object {
    await Server.reviews.object(seen, reason)
  } else {
    await Server.reviews.withdraw(seen, reason)
  }
}

fn explanation(shown: FullEntry) -> Text {
  latest = shown.history.first() else return ""
  match latest.action {
    :confirmed(_) => "{latest.who} confirmed this entry, so it can be used in chains."
    :objected(reason) => "{latest.who} objected, so this entry is out of chains: “{reason}”"
    :withdrew(reason) => "{latest.who} withdrew this entry: “{reason}”"
    :wrote | :edited(_, _) | :restored if shown.is_mine =>
      "You wrote or edited this entry. It's out of chains until another tester confirms it."
    else => "This entry is out of chains until a tester who hasn't worked on it confirms it."
  }
}
