// The kinds of document, the programs and the features that entries can name.
import calls
import icons { Icon }
import extra/data_table { DataTable }
import widgets/dialog
import widgets/tabs
import ../../src/account
import ../../src/catalogue { ListedTerm }
import ../../src/term { Category }
import ./layout { Shell }
import ./outage_note { OutageNote }
import ./term_form { EditTermDialog, NewTermDialog, OutageDialog, labels }

view CatalogueScreen(edit category: Category = :kind) at "/catalogue" in Shell {
  live me = await Server.account.me()
  live terms = await Server.catalogue.list(@category)
  var is_adding = false

  <title>"Catalogue"</title>
  <header>
    <hgroup>
      <h1>"Catalogue"</h1>
      <p>"The names that every entry is written in, so that one entry can follow another."</p>
    </hgroup>
    if @me.is_tester {
      <button class="primary" on.click={@is_adding = true}>
        <Icon name={icons.plus}/>"Add a {@category.name}"
      </button>
    }
  </header>
  <tabs.Tabs
    id="categories"
    aria-label="Categories"
    items={Category.all}
    selected={@category}
    on.select={@category = value}
  >
    view label(tab) { {labels(tab).plural} }
  </tabs.Tabs>
  <tabs.Panel id="categories">
    <TermTable key={@category} category={@category} terms={@terms} may_change={@me.is_tester}/>
  </tabs.Panel>
  if @is_adding {
    <NewTermDialog category={@category} on.add={@is_adding = false} on.close={@is_adding = false}/>
  }
}

view TermTable(category: Category, terms: List<ListedTerm>, may_change: Bool) {
  live words = labels(category)
  live columns = [
    data_table.column("wording.name", "Name"),
    data_table.column("wording.detail", @words.detail),
    data_table.column("wording.description", "Description", cell_class: "wrap", also_shows: [
      "outage",
    ]),
    data_table.column("uses", "Entries"),
    data_table.actions_column("Actions", width: if category == :program { 260 } else { 150 }),
  ]
  live table = data_table.table(terms, it => it.id, @columns)
  var edited_id: Text? = none
  var marked_id: Text? = none

  <DataTable table={@table} label={@words.plural} empty="No {@words.plural.lower_ascii()} yet.">
    view cell(listed, field) {
      match field {
        "wording.name" => <strong>{listed.wording.name}</strong>
        "wording.detail" | "uses" => "{@table.cell_text(listed, field)}"
        "wording.description" => {
          if listed.outage is some(reason) { <OutageNote reason={reason}/> }
          {listed.wording.description}
        }
        else => if may_change {
          if category == :program {
            <OutageButton listed={listed} on.mark={@marked_id = listed.id}/>
          }
          <TermButtons listed={listed} on.edit={@edited_id = listed.id}/>
        }
      }
    }
  </DataTable>
  if terms.first_where(it => it.id == @edited_id) is some(listed) {
    <EditTermDialog category={category} listed={listed} on.close={@edited_id = none}/>
  }
  if terms.first_where(it => it.id == @marked_id) is some(listed) {
    <OutageDialog listed={listed} on.close={@marked_id = none}/>
  }
}

view OutageButton(listed: ListedTerm, on.mark) {
  live name = listed.wording.name
  live decision = calls.deciding_on(listed.outage)

  if listed.outage is none {
    <button class="ghost small" aria-label="Mark out of use: {@name}" on.click={on.mark()}>
      "Mark out of use"
    </button>
  } else {
    <button
      class="ghost small"
      aria-label="Put back in use: {@name}"
      on.click={await Server.catalogue.put_back_in_use(listed.id, @decision.seen)}
    >
      "Put back in use"
    </button>
  }
}

view TermButtons(listed: ListedTerm, on.edit) {
  live name = listed.wording.name
  live decision = calls.deciding_on(listed.wording)

  <button class="ghost small" aria-label="Edit {@name}" on.click={on.edit()}>"Edit"</button>
  if listed.uses == 0 {
    <button
      class="ghost small"
      aria-label="Remove {@name}"
      on.click={
        if await dialog.confirm("Remove “{@name}”?", accept: "Remove", is_destructive: true) {
          await Server.catalogue.remove(listed.id, @decision.seen)
        }
      }
    >
      "Remove"
    </button>
  }
}
