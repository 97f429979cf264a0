// The tabs for choosing among equally short chains, in the finder and in a ready part.
import widgets/tabs
import ../../src/entry { Version }
import ../../src/report { Report }

// The children draw the chain that's at `position`.
pub view Alternatives(
  id: HtmlName,
  best: List<Report>,
  position: Int,
  on.pick: List<Version>,
  children: view(),
) {
  if best.size == 1 {
    children()
  } else {
    <tabs.Tabs
      id={id}
      class="screen-only"
      aria-label="Equally short chains"
      items={List.filled_by(best.size, i => Int(i))}
      selected={position}
      on.select={on.pick(versions_in(best[value]))}
    >
      view label(i) {
        if i == 0 { "Recommended" } else { "Alternative {i}" }
      }
    </tabs.Tabs>
    <tabs.Panel id={id}>children()</tabs.Panel>
  }
}

pub fn position_in(best: [Report], picked: [Version]) -> Int {
  best.find_where(it => versions_in(it) == picked) else 0
}

pub fn versions_in(chain: Report) -> List<Version> { chain.steps.map(it => copy it.version) }

pub fn about_others(shown: Int, found: Int, runnable: Int) -> Text {
  if 0 < runnable < found {
    count = if shown < found {
      "More chains are just as short"
    } else {
      "{found} chains are this short"
    }

    "{count}. Those whose programs are all in use come first, even if they preserve less."
  } else if shown < found {
    "More chains are just as short. These {shown} preserve the most of the {found} that were compared."
  } else {
    "{found} chains are this short. The first preserves at least as much as the others."
  }
}
