// The finder's answer when there's a chain: its heading, its buttons and the chain that she picks.
import ../../src/advice { Question }
import ../../src/entry { Version }
import ../../src/report { Report }
import ./alternatives { Alternatives, about_others, position_in, versions_in }
import ./chain { Chain }
import ./printing { PrintButton }
import ./save_plan { SavePlan }

// An answer stays on the screen until the next one comes, but can only be printed or saved while it
// `is_current`.
pub view FoundChains(
  question: Question,
  is_current: Bool,
  best: List<Report>,
  equally_short: Int,
  runnable: Int,
) {
  // A colleague's change can reorder the list while she's looking at it, so her choice is kept by
  // its steps.
  var picked: List<Version> = []
  live position = position_in(best, @picked)

  chain = best.get(@position) else return

  <header>
    <hgroup>
      <h2 class="headline">{headline(question, chain)}</h2>
      if equally_short > 1 {
        <p class="screen-only">{about_others(best.size, equally_short, runnable)}</p>
      }
    </hgroup>
    if is_current {
      <div class="row screen-only">
        <PrintButton/>
        <SavePlan question={question} shown={versions_in(chain)}/>
      </div>
    }
  </header>
  <Alternatives id="chains" best={best} position={@position} on.pick={@picked = value}>
    <Chain chain={chain} must_keep={question.must_keep}/>
  </Alternatives>
}

fn headline(question: Question, chain: Report) -> Text {
  steps = chain.steps.size.with_noun("step", "steps")
  kept = chain.trails.filter(it => question.must_keep.has(it.feature_id)).map(it => copy it.name)
  if kept.is_empty() {
    "A chain of {steps}"
  } else {
    "A chain of {steps} that keeps {kept.join(", ")}"
  }
}
