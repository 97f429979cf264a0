// The dialogs that add a term to the catalogue, edit one, and mark a program out of use.
import calls
import editing { Draft }
import widgets/dialog
import ../../src/catalogue { ListedTerm }
import ../../src/term { Category, Wording }
import ./forms { Field }
import ./outage_note { OutageNote }

// What each category and its `detail` are called.
pub data Labels { plural: Text, detail: Text, name_example: Text, detail_example: Text }

pub fn labels(category: Category) -> Labels {
  match category {
    :kind => Labels {
      plural: "Kinds of document",
      detail: "File extensions",
      name_example: "WordPerfect 5.1 document",
      detail_example: ".wp5, .wp",
    }
    :program => Labels {
      plural: "Programs",
      detail: "Runs on",
      name_example: "Word 97",
      detail_example: "Windows 98",
    }
    :feature => Labels {
      plural: "Features",
      detail: "Group",
      name_example: "Footnotes",
      detail_example: "Text",
    }
  }
}

// `on.add` is given the new term's id.
pub view NewTermDialog(category: Category, on.add: Text, on.close) {
  var draft = Draft<Wording>.blank()

  <dialog.Dialog aria-label="Add a {category.name}" on.close={on.close()}>
    <form
      edits={edit @draft}
      key={category}
      on.submit={
        id = await Server.catalogue.add(category, form)
        form.reset()
        await on.add(id)
      }
    >
      <h2>"Add a {category.name}"</h2>
      <TermFields category={category} wording={edit @draft}/>
      <footer>
        <button type="button" on.click={on.close()}>"Cancel"</button>
        <button class="primary">"Add"</button>
      </footer>
    </form>
  </dialog.Dialog>
}

pub view EditTermDialog(category: Category, listed: ListedTerm, on.close) {
  var draft = Draft.of(listed.wording)

  <dialog.Dialog aria-label="Edit a {category.name}" on.close={on.close()}>
    <form
      edits={edit @draft}
      key={listed.id}
      on.submit={
        await Server.catalogue.update(listed.id, form)
        await on.close()
      }
    >
      <h2>"Edit a {category.name}"</h2>
      if listed.uses > 0 {
        <p class="muted">
          "Entries rely on its name"
          if category == :program { " and on what it runs on" }
          if category == :feature { " and on its description" }
          ", so that can't change."
        </p>
      }
      <TermFields category={category} wording={edit @draft} is_used={listed.uses > 0}/>
      <footer>
        <button type="button" on.click={on.close()}>"Cancel"</button>
        <button class="primary">"Save"</button>
      </footer>
    </form>
  </dialog.Dialog>
}

pub view OutageDialog(listed: ListedTerm, on.close) {
  live decision = calls.deciding_on(listed.outage)

  <dialog.Dialog aria-label="Mark a program out of use" on.close={on.close()}>
    <form
      key={listed.id}
      on.submit={
        await Server.catalogue.mark_out_of_use(listed.id, @decision.seen, form)
        await on.close()
      }
    >
      <h2>"Mark {listed.wording.name} out of use"</h2>
      <p>
        "Chains that need it will warn of this, with your reason. Its entries stay as they are."
      </p>
      if listed.outage is some(reason) { <p><OutageNote reason={reason}/></p> }
      <Field label="Reason" name="reason" required autofocus/>
      <footer>
        <button type="button" on.click={on.close()}>"Cancel"</button>
        <button class="primary">"Mark it"</button>
      </footer>
    </form>
  </dialog.Dialog>
}

view TermFields(category: Category, edit wording: Draft<Wording>, is_used: Bool = false) {
  live words = labels(category)

  <Field
    label="Name"
    value={edit @wording.name}
    placeholder="Such as {@words.name_example}"
    readonly={is_used}
    required
    autofocus
  />
  <Field
    label={@words.detail}
    value={edit @wording.detail}
    readonly={is_used and category == :program}
    placeholder="Such as {@words.detail_example}"
  />
  <div>
    <label>
      "Description"
      <textarea
        value={edit @wording.description}
        readonly={is_used and category == :feature}
      ></textarea>
    </label>
  </div>
}
