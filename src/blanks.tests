// Text that has only spaces and invisible characters is refused wherever a blank is.
import test_tabs { css }
import server/scenarios
import ./account { signed_in }
import ./bequest { with_run }
import ./main { play }
import ./unit { new_unit }

with scenarios

const invisible: List<Text> = ["\u{200b}", " \u{2060}\u{feff}"]

test "a form refuses invisible text, with the message that it has for a blank" with test_tabs {
  set_time_limit(2m)
  play(() => {
    (work, _, _) = with_run()
    admin = signed_in("admin")
    (tab, opener, field, button, message) = match each(0..6) {
      0 => (admin.open_tab("/catalogue"), "Add a kind", "Name", "Add", "Enter a name")
      1 => (
        admin.open_tab("/entries/{work.e1}"),
        "Edit",
        "How you did it",
        "Save changes",
        "Say how",
      )
      2 => (
        admin.open_tab("/entries/{work.e1}"),
        "Object",
        "What went differently?",
        "Send objection",
        "Give a reason",
      )
      3 => (
        admin.open_tab("/entries/{work.e1}"),
        "Withdraw",
        "Why withdraw it?",
        "Withdraw it",
        "Give a reason",
      )
      4 => (work.open(), "Abandon", "Reason", "Abandon it", "Give a reason")
      else => (work.open(), "Rename", "Title", "Save", "Enter a title")
    }

    tab.click(opener)
    for text in invisible {
      tab.type(field, text)
      tab.click(button)
      expect tab.has_text(css(".field-error, .form-error"), message)
    }
  })
}
