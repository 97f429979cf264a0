// Text that has only spaces and invisible characters is refused wherever a blank is.
import calls { Edit, Seen }
import json
import test_tabs { css }
import server/scenarios { Reply, TestClient }
import ./account { signed_in }
import ./bequest { Bequest, with_run }
import ./catalogue
import ./collections
import ./entry_form { EntryForm }
import ./main { play }
import ./people { id_of }
import ./reviews
import ./runs
import ./term { Wording }
import ./unit { Unit, seen_by }
import ./writing

with scenarios

const invisible: List<Text> = ["\u{200b}", " \u{2060}\u{feff}"]

test "a form refuses invisible text, with the message that it has for a blank" with test_tabs {
  set_time_limit(2m)
  play(() => {
    (work, _, _) = with_run()
    admin = signed_in("admin")
    (tab, opener, field, button, message) = match each(0..6) {
      0 => (admin.open_tab("/catalogue"), "Add a kind", "Name", "Add", "Enter a name")
      1 => (
        admin.open_tab("/entries/{work.entry(1)}"),
        "Edit",
        "How you did it",
        "Save changes",
        "Say how",
      )
      2 => (
        admin.open_tab("/entries/{work.entry(1)}"),
        "Object",
        "What went differently?",
        "Send objection",
        "Give a reason",
      )
      3 => (
        admin.open_tab("/entries/{work.entry(1)}"),
        "Withdraw",
        "Why withdraw it?",
        "Withdraw it",
        "Give a reason",
      )
      4 => (work.open(), "Abandon", "Reason", "Abandon it", "Give a reason")
      else => (work.open(), "Rename", "Title", "Save", "Enter a title")
    }

    tab.click(opener)
    for text in invisible {
      tab.type(field, text)
      tab.click(button)
      expect tab.has_text(css(".field-error, .form-error"), message)
    }
  })
}

// ## Any such text, in any call

// Spaces, controls, joiners, fillers, selectors, tags and an empty Braille cell.
const unseen: List<Text> = [
  " ",
  "\t",
  "\n",
  "\u{1}",
  "\u{7f}",
  "\u{85}",
  "\u{a0}",
  "\u{ad}",
  "\u{34f}",
  "\u{61c}",
  "\u{115f}",
  "\u{180e}",
  "\u{2003}",
  "\u{200b}",
  "\u{200d}",
  "\u{200e}",
  "\u{2028}",
  "\u{202e}",
  "\u{2060}",
  "\u{2800}",
  "\u{3000}",
  "\u{3164}",
  "\u{fe0f}",
  "\u{feff}",
  "\u{ffa0}",
  "\u{fff9}",
  "\u{e0041}",
]

const seen: List<Text> = ["x", "?", "7", "é", "字", "\u{1f4be}"]

// Each place where a blank is refused. Joining is closed, so its name can't be tried.
type Place =
  | new_term
  | renamed_term
  | outage
  | new_method
  | edited_method
  | objection
  | withdrawal
  | invitation
  | renamed_person
  | plan
  | new_collection
  | renamed_collection
  | abandonment

// Sends the call with `text` in place of "TEXT", as a page's types might not let it.
fn sent_with<T: Owned>(client: TestClient, call: calls.ExportCall<T>, text: Str) -> Reply {
  made = client.new_call(call)
  client.post(made.path, made.body.utf8_lossy().replace(`"TEXT"`, json.encode(Text(text))))
}

fn enter(work: Bequest, run_id: Str, admin: TestClient, place: Place, text: Str) -> Reply {
  Unit { ann, bo, cy } = work.lab
  wording = Wording { name: "TEXT" }
  form = ann.send(Server.writing.form(work.entry(1)))
  edited = EntryForm { ..form, method: "TEXT" }
  match place {
    :new_term => sent_with(ann, Server.catalogue.add(:kind, wording), text)
    :renamed_term => {
      change = Edit.of(Wording { name: "Charts" }, wording)
      sent_with(ann, Server.catalogue.update(work.lab.term(:feature, "Charts"), change), text)
    }
    :outage => sent_with(
      ann,
      Server.catalogue.mark_out_of_use(work.lab.term(:program, "P"), Seen.of(none), "TEXT"),
      text,
    )
    :new_method => sent_with(ann, Server.writing.add(edited), text)
    :edited_method =>
      sent_with(ann, Server.writing.update(work.entry(1), Edit.of(form, edited)), text)
    :objection => sent_with(bo, Server.reviews.object(seen_by(bo, work.entry(1)), "TEXT"), text)
    :withdrawal =>
      sent_with(ann, Server.reviews.withdraw(seen_by(ann, work.entry(1)), "TEXT"), text)
    :invitation => sent_with(admin, Server.people.invite("TEXT", "di@example.com", :tester), text)
    :renamed_person =>
      sent_with(admin, Server.people.rename(id_of(admin, "bo"), Edit.of("Bo", "TEXT")), text)
    :plan => sent_with(cy, work.lab.saving_plan("B", "C", title: "TEXT"), text)
    :new_collection => sent_with(cy, Server.collections.add("TEXT"), text)
    :renamed_collection =>
      sent_with(cy, Server.collections.rename(work.id, Edit.of("The Mulder bequest", "TEXT")), text)
    :abandonment => sent_with(cy, Server.runs.abandon(work.id, run_id, "TEXT"), text)
  }
}

test "text is refused unless something in it can be seen" (picks: [u8; 3], word: u8) {
  set_time_limit(5m)
  play(() => {
    ((work, _, run_id), admin) = (with_run(), signed_in("admin"))
    blank = picks.map(it => copy unseen[it % unseen.size]).join("")
    for i, place in Place.all {
      words = "{blank}{seen[word % seen.size].repeat(i + 1)}{blank}"
      statuses = [copy blank, words].map(it => enter(work, run_id, admin, place, it).status())
      expect (place, statuses) == (place, [400, 200])
    }
  })
}

test "a blank, invisible text and too much text all get the same message" {
  play(() => {
    ((work, _, run_id), admin) = (with_run(), signed_in("admin"))
    (place, limit, message) = each(
      (Place.new_term, 80, "Enter a name of up to 80 characters."),
      (:invitation, 100, "Enter a name of up to 100 characters."),
      (:new_collection, 120, "Enter a title of up to 120 characters."),
      (:outage, 200, "Give a reason, in up to 200 characters."),
      (:objection, 1_000, "Give a reason, in up to 1,000 characters."),
      (
        :new_method,
        4_000,
        "Say how you did it, in up to 4,000 characters, so that a colleague can repeat it.",
      ),
    )

    for text in [" ", "\u{a0}", "\u{200b}", "é".repeat(limit + 1)] {
      reply = enter(work, run_id, admin, place, text)
      expect reply.status() == 400 and reply.text_at("message") == message
    }

    expect enter(work, run_id, admin, place, "é".repeat(limit)).status() == 200
  })
}

test "a type's older test for a blank refuses nothing that has words" {
  for code in 0..=0x10ffff {
    text = "{Char.of(code) else continue}"
    if not has_words(text) { continue }
    expect TermName.of(text) is not none and Outage.of(text) is not none
    expect Method.of(text) is not none and UserName.of(text) is not none
    expect Title.of(text) is not none
  }
}
