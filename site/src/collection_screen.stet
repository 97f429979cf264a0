// One collection in full.
import editing { Draft }
import icons { Icon }
import locale
import router
import widgets/dialog
import ../../src/catalogue
import ../../src/collections { FullCollection }
import ../../src/required_text { Title }
import ./forms { Field, FormDialog }
import ./layout { Shell }
import ./outage_note { OutageNote }
import ./part_card { AbandonedCard, PartCard, stage_label }
import ./part_form { EditPartDialog, NewPartDialog }
import ./printing { PrintButton }

const deletion_warning =
  "Delete this collection? All its parts and the record of every run go with it, for good."

view CollectionScreen(id: Text) at "/collections/{id}" in Shell {
  live shown = await Server.collections.one(id)
  live terms = await Server.catalogue.everything()
  var is_renaming = false
  var is_adding = false
  var edited_id: Text? = none

  <title>{@shown.title}</title>
  <header>
    <hgroup>
      <h1>{@shown.title}</h1>
      <p>"Created {locale.date_time(@shown.created_at)}."</p>
    </hgroup>
    <div class="row screen-only">
      <button class="primary" on.click={@is_adding = true}>
        <Icon name={icons.plus}/>"Add a part"
      </button>
      <PrintButton/>
      <button on.click={@is_renaming = true}>"Rename"</button>
      <button
        on.click={
          if await dialog.confirm(deletion_warning, accept: "Delete it", is_destructive: true) {
            await Server.collections.delete(id)
            router.replace("/collections")
          }
        }
      >
        "Delete"
      </button>
    </div>
  </header>
  if @shown.parts.is_empty() {
    <p class="empty">"There are no parts yet. Add one for each kind of file."</p>
  } else {
    <Overview shown={@shown}/>
  }
  for part in @shown.parts {
    <PartCard collection_id={id} shown={part} on.edit={@edited_id = part.id}/>
  }
  for run in @shown.abandoned { <AbandonedCard collection_id={id} run={run}/> }
  if @is_adding {
    <NewPartDialog collection_id={id} terms={@terms} on.close={@is_adding = false}/>
  }
  if @shown.parts.first_where(it => it.id == @edited_id) is some(edited) {
    <EditPartDialog
      collection_id={id}
      id={edited.id}
      part={edited.named.part}
      terms={@terms}
      on.close={@edited_id = none}
    />
  }
  if @is_renaming {
    <RenameCollectionDialog id={id} title={@shown.title} on.close={@is_renaming = false}/>
  }
}

view Overview(shown: FullCollection) {
  <div class="stack">
    <h2 class="eyebrow">"Files"</h2>
    <dl class="stats totals">
      for total in shown.totals {
        <div><dt>{stage_label(total.stage)}</dt><dd>{total.files.with_commas()}</dd></div>
      }
    </dl>
  </div>
  if not shown.programs.is_empty() {
    <div class="stack">
      <h2 class="eyebrow">"Programs that the ready parts need"</h2>
      <ul class="programs">
        for it in shown.programs key it {
          <li>
            {it.name}
            if not it.runs_on.is_blank() { <span class="muted">" on {it.runs_on}"</span> }
            if it.outage is some(reason) { " " <OutageNote reason={reason}/> }
          </li>
        }
      </ul>
    </div>
  }
}

view RenameCollectionDialog(id: Text, title: Title, on.close) {
  var draft = Draft.of(title)

  <FormDialog
    title="Rename this collection"
    submit="Save"
    edits={edit @draft}
    key={id}
    on.submit={
      await Server.collections.rename(id, form)
      await on.close()
    }
    on.close={on.close()}
  >
    <Field label="Title" value={edit @draft} required autofocus/>
  </FormDialog>
}
