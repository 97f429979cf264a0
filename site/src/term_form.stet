// The dialogs that add a term to the catalogue, edit one, and mark a program out of use.
import calls
import editing { Draft }
import ../../src/catalogue { ListedTerm }
import ../../src/term { Category, Wording }
import ./forms { Field, FormDialog }
import ./outage_note { OutageNote }

// What each category and its `detail` are called.
pub data Labels { plural: Text, detail: Text, name_example: Text, detail_example: Text }

pub fn labels(category: Category) -> Labels {
  match category {
    :kind => Labels {
      plural: "Kinds of document",
      detail: "File extensions",
      name_example: "WordPerfect 5.1 document",
      detail_example: ".wp5, .wp",
    }
    :program => Labels {
      plural: "Programs",
      detail: "Runs on",
      name_example: "Word 97",
      detail_example: "Windows 98",
    }
    :feature => Labels {
      plural: "Features",
      detail: "Group",
      name_example: "Footnotes",
      detail_example: "Text",
    }
  }
}

// `on.add` is given the new term's id.
pub view NewTermDialog(category: Category, on.add: Text, on.close) {
  var draft = Draft<Wording>.blank()

  <FormDialog
    title="Add a {category.name}"
    submit="Add"
    edits={edit @draft}
    key={category}
    on.submit={
      id = await Server.catalogue.add(category, form)
      form.reset()
      await on.add(id)
    }
    on.close={on.close()}
  >
    <TermFields category={category} wording={edit @draft}/>
  </FormDialog>
}

pub view EditTermDialog(category: Category, listed: ListedTerm, on.close) {
  var draft = Draft.of(listed.wording)

  <FormDialog
    title="Edit a {category.name}"
    submit="Save"
    edits={edit @draft}
    key={listed.id}
    on.submit={
      await Server.catalogue.update(listed.id, form)
      await on.close()
    }
    on.close={on.close()}
  >
    if listed.uses > 0 {
      <p class="muted">
        "Entries rely on its name"
        if category == :program { " and on what it runs on" }
        if category == :feature { " and on its description" }
        ", so that can't change."
      </p>
    }
    <TermFields category={category} wording={edit @draft} is_used={listed.uses > 0}/>
  </FormDialog>
}

pub view OutageDialog(listed: ListedTerm, on.close) {
  live decision = calls.deciding_on(listed.outage)

  <FormDialog
    title="Mark {listed.wording.name} out of use"
    label="Mark a program out of use"
    submit="Mark it"
    key={listed.id}
    on.submit={
      await Server.catalogue.mark_out_of_use(listed.id, @decision.seen, form)
      await on.close()
    }
    on.close={on.close()}
  >
    <p>"Chains that need it will warn of this, with your reason. Its entries stay as they are."</p>
    if listed.outage is some(reason) { <p><OutageNote reason={reason}/></p> }
    <Field label="Reason" name="reason" required autofocus/>
  </FormDialog>
}

view TermFields(category: Category, edit wording: Draft<Wording>, is_used: Bool = false) {
  live words = labels(category)

  <Field
    label="Name"
    value={edit @wording.name}
    placeholder="Such as {@words.name_example}"
    readonly={is_used}
    required
    autofocus
  />
  <Field
    label={@words.detail}
    value={edit @wording.detail}
    readonly={is_used and category == :program}
    placeholder="Such as {@words.detail_example}"
  />
  <div>
    <label>
      "Description"
      <textarea
        value={edit @wording.description}
        readonly={is_used and category == :feature}
      ></textarea>
    </label>
  </div>
}
