// The screens where a tester writes an entry, and edits one.
import drafts
import editing { Draft }
import router
import widgets/toasts
import ../../src/account
import ../../src/catalogue
import ../../src/entries
import ../../src/entry_form { EntryForm }
import ../../src/writing
import ./entry_fields { EntryFields }
import ./layout { Shell }

view NewEntryScreen() at "/new-entry" in Shell {
  live me = await Server.account.me()
  live terms = await Server.catalogue.everything()
  var draft = Draft<EntryForm>.blank()

  <title>"Write an entry"</title>
  <hgroup>
    <h1>"Write an entry"</h1>
    <p>"Record one conversion that you've tried. A second tester will then confirm it."</p>
  </hgroup>
  if not @me.is_tester {
    <p class="alert">"Only testers can write entries. An admin can make you one."</p>
    return
  }
  <form
    class="entry-form"
    edits={edit @draft}
    key={1}
    on.submit={
      id = await Server.writing.add(form)
      form.reset()
      toasts.show("Saved. It's waiting for a second tester.", kind: :success)
      router.push("/entries/{id}")
    }
  >
    <drafts.Autosave name="new entry"/>
    <EntryFields terms={@terms} draft={edit @draft}/>
    <footer>
      <button
        type="button"
        on.click={
          form.reset()
          router.push("/entries")
        }
      >
        "Cancel"
      </button>
      <button class="primary">"Save entry"</button>
    </footer>
  </form>
}

view EditEntryScreen(id: Text) at "/entries/{id}/edit" in Shell {
  live shown = await Server.entries.one(id)
  live saved = await Server.writing.form(id)
  live terms = await Server.catalogue.everything()
  var draft = Draft.of(@saved)

  <title>"Edit an entry"</title>
  <hgroup>
    <h1>"Edit an entry"</h1>
    <p>"Written by {@shown.summary.authors}"</p>
  </hgroup>
  if not @shown.allowed.has(:revise) {
    <p class="alert">"Only a tester can edit an entry, and only if it hasn't been withdrawn."</p>
    return
  }
  if @shown.summary.standing == :confirmed {
    <p class="alert warning">
      "This entry is confirmed. Any change takes it out of chains until someone else confirms it again."
    </p>
  }
  if not @shown.is_mine {
    <p class="alert warning">
      "Changing it makes you one of its authors, so you'll never be able to confirm it."
    </p>
  }
  <form
    class="entry-form"
    edits={edit @draft}
    key={id}
    on.submit={
      await Server.writing.update(id, form)
      router.push("/entries/{id}")
    }
  >
    <drafts.Autosave name="entry"/>
    <EntryFields terms={@terms} draft={edit @draft}/>
    <footer>
      <button
        type="button"
        on.click={
          form.reset()
          router.push("/entries/{id}")
        }
      >
        "Cancel"
      </button>
      <button class="primary">"Save changes"</button>
    </footer>
  </form>
}
