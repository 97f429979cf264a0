// Turns the catalogue's terms into things to choose from.
import text_search
import widgets/combobox { Option }
import ../../share/words { key_of_name }
import ../../src/catalogue { ListedTerm }

pub fn option_for(terms: [ListedTerm], id: Str) -> Option? {
  listed = try terms.first_where(it => it.id == id)
  Option { value: listed.id, label: listed.wording.name }
}

// The term whose whole name she has typed. Of look-alikes that were saved earlier, the exact one
// wins.
pub fn named(terms: [ListedTerm], typed: Str) -> ListedTerm? {
  key = key_of_name(typed)
  if key.is_empty() { return none }
  terms.first_where(it => it.wording.name == typed)
    else terms.first_where(it => key_of_name(it.wording.name) == key)
}

// A kind can be found by its file extensions too, since that's often all that a curator has. Enter
// picks the first option, so a name that's typed in full comes first. If she has `chosen` that term
// already, its place is held by an option whose value is empty.
pub fn matching(terms: [ListedTerm], typed: Str, chosen: [Text] = []) -> List<Option> {
  exact = named(terms, typed)
  var options = terms
    .filter(it => it.id != exact?.id and not chosen.has(it.id))
    .filter(it => text_search.contains("{it.wording.name} {it.wording.detail}", typed))
    .map(it => Option { value: it.id, label: it.wording.name })

  if exact is some(it) {
    options.insert(
      0,
      if chosen.has(it.id) {
        Option { value: "", label: "{it.wording.name} (already chosen)" }
      } else {
        Option { value: it.id, label: it.wording.name }
      },
    )
  }

  options
}

pub data FeatureGroup { key name: Text, features: List<ListedTerm> }

const ungrouped = "Other"

// Those that have no group come last.
pub fn grouped(features: [ListedTerm]) -> List<FeatureGroup> {
  var by_name = Map<Text, List<ListedTerm>>()
  for feature in features {
    name = feature.wording.detail.trim()
    by_name.get_or_insert(if name.is_empty() { ungrouped } else { name }, []).push(feature)
  }

  by_name
    .map((name, members) => FeatureGroup { name, features: members })
    .sorted_by(group => (group.name == ungrouped, copy group.name))
}
