// Turns the catalogue's terms into things to choose from.
import text_search
import widgets/combobox { Option }
import ../../src/catalogue { ListedTerm }

pub fn option_for(terms: [ListedTerm], id: Str) -> Option? {
  listed = try terms.first_where(it => it.id == id)
  Option { value: listed.id, label: listed.wording.name }
}

// A kind can be found by its file extensions too, since that's often all that a curator has.
pub fn matching(terms: [ListedTerm], typed: Str) -> List<Option> {
  terms
    .filter(it => text_search.contains("{it.wording.name} {it.wording.detail}", typed))
    .map(it => Option { value: it.id, label: it.wording.name })
}

pub data FeatureGroup { key name: Text, features: List<ListedTerm> }

const ungrouped = "Other"

// Those that have no group come last.
pub fn grouped(features: [ListedTerm]) -> List<FeatureGroup> {
  var by_name = Map<Text, List<ListedTerm>>()
  for feature in features {
    name = feature.wording.detail.trim()
    by_name.get_or_insert(if name.is_empty() { ungrouped } else { name }, []).push(feature)
  }

  by_name
    .map((name, members) => FeatureGroup { name, features: members })
    .sorted_by(group => (group.name == ungrouped, copy group.name))
}
