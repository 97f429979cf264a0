// What she has to know of a chain even while it's folded.
import ../../src/report { Report, Step, Trail }
import ./trails { is_lost_in_another_test }

// A chain `is_recorded` if it's a run's, whose warnings are those of the day that it started.
pub view Warnings(chain: Report, is_recorded: Bool) {
  for i, step in chain.steps key step.version.id {
    reason = chain.outages[i] else continue
    <p class="alert danger outage">
      "Step {i + 1} needs {step.program}, which is out of use: {reason}"
    </p>
  }
  for i, step in chain.steps if not step.disputed.is_empty() key step.version.id {
    <p class="alert warning">
      if not is_recorded {
        "Another confirmed test of step {i + 1} disagrees about {step.disputed.join(", ")}. "
      } else {
        "When this run started, another confirmed test of step {i + 1} disagreed about "
        "{step.disputed.join(", ")}. "
      }
      <a class="screen-only" href="/entries/{step.version.id}">"Compare their methods"</a>
    </p>
  }
  for i, step in chain.steps if not step.other_losses.is_empty() key step.version.id {
    <OtherLosses position={i} step={step} trails={chain.trails} is_recorded={is_recorded}/>
  }
}

view OtherLosses(position: Int, step: Step, trails: List<Trail>, is_recorded: Bool) {
  lost = trails.filter(it => is_lost_in_another_test(step, it))

  <p class="alert warning other-losses">
    <span>
      "Another test of step {position + 1} lost {names_of(lost)}"
      if is_recorded { ", as recorded when this run started." } else { "." }
    </span>
    for other in step.other_losses {
      " "
      <a class="screen-only" href="/entries/{other.entry_id}">
        if step.other_losses.size == 1 {
          "See that test"
        } else {
          "See the one that lost {names_of(lost.filter(it => other.feature_ids.has(it.feature_id)))}"
        }
      </a>
    }
  </p>
}

pub view Losses(trails: List<Trail>) {
  lost = trails.filter(it => it.fate == :lost)

  if lost.is_empty() { return }
  <p class="losses screen-only">"This chain loses {names_of(lost)}."</p>
}

fn names_of(trails: [Trail]) -> Text { trails.map(it => copy it.name).join(", ") }
