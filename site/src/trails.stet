// Draws each feature as a line along the chain, which breaks where it's lost and is dashed from
// where it's untested or disputed.
import icons { Icon }
import ../../src/doubts { Today }
import ../../src/report { Report, Step, Trail }
import ../../src/survival { Fate, Mark }

// A run draws every feature, since one that was never tested may be lost today.
pub view Trails(chain: Report, must_keep: List<Text>, today: read Today?) {
  live drawn = chain.trails
    .filter(it => is_tested(chain, it) or today is not none)
    .sorted_by(it => (not must_keep.has(it.feature_id), Int(it.fate)))
  live never_tested = chain.trails.filter(it => not is_tested(chain, it)).map(it => copy it.name)

  <div class="stack">
    <h3 class="eyebrow">
      "What survives" if today is not none { ", as recorded and as known today" }
    </h3>
    if not @drawn.is_empty() {
      <div class="scroller">
        <table class="trails" class.long={chain.steps.size > 4} class.run={today is not none}>
          <thead>
            <tr>
              <th scope="col">"Feature"</th>
              for i, step in chain.steps key i {
                <th scope="col" class="step">
                  "{i + 1}" <span class="program">". {step.program}"</span>
                </th>
              }
              if today is none {
                <th scope="col" class="end-fate">"At the end"</th>
              } else {
                <th scope="col" class="end-fate">"Recorded"</th>
                <th scope="col" class="end-fate">"Today"</th>
              }
            </tr>
          </thead>
          <tbody>
            for trail in @drawn {
              <tr>
                <th scope="row">
                  {trail.name}
                  if must_keep.has(trail.feature_id) {
                    " " <span class="badge primary">"Required"</span>
                  }
                </th>
                for i, mark in trail.marks key i { <MarkCell mark={mark}/> }
                <td class="fate {trail.fate.name}">{fate_label(trail.fate)}</td>
                if today?.fates.get(trail.feature_id) is some(fate) {
                  <td class="fate {fate.name}">{fate_label(fate)}</td>
                }
              </tr>
            }
          </tbody>
        </table>
      </div>
      <Legend/>
    }
    if today is some(now) {
      lost = now.added_features.filter(it => it.is_lost).map(it => copy it.name)
      unknown = now.added_features.filter(it => not it.is_lost).map(it => copy it.name)
      if not lost.is_empty() {
        <p class="lost added-since">
          "Lost today, though the run has no record of them: {lost.join(", ")}."
        </p>
      }
      if not unknown.is_empty() {
        <p class="muted added-since">
          "Unknown today, as they were added to the catalogue since: {unknown.join(", ")}."
        </p>
      }
    } else if not @never_tested.is_empty() {
      <p class="muted never-tested">
        "Unknown, as no step was tested for them: {@never_tested.join(", ")}."
      </p>
    }
  </div>
}

fn is_tested(chain: Report, trail: Trail) -> Bool {
  trail.is_tested_anywhere or chain.steps.any(step => is_lost_in_another_test(step, trail))
}

// The step's own entry leaves the feature untested, but another test of that step lost it.
pub fn is_lost_in_another_test(step: Step, trail: Trail) -> Bool {
  step.other_losses.any(it => it.feature_ids.has(trail.feature_id))
}

view MarkCell(mark: Mark) {
  <td class="mark {mark.name}" data-tip={mark_label(mark)}>
    <Dot mark={mark}/>
    <span class="sr-only">{mark_label(mark)}</span>
  </td>
}

view Legend() {
  <div class="legend muted" aria-hidden="true">
    for mark in Mark.all if mark != :gone {
      <small><Dot mark={mark}/>{mark_label(mark)}</small>
    }
  </div>
}

view Dot(mark: Mark) {
  <span class="dot dot-{mark.name}" aria-hidden="true">
    match mark {
      :intact | :in_doubt => <Icon name={icons.check}/>
      :lost_here => <Icon name={icons.x}/>
      :untested_here => "?"
      :disputed_here => <Icon name={icons.equal_not}/>
      :gone => ""
    }
  </span>
}

table mark_label(mark: Mark) -> Str {
  :intact        => "Kept"
  :lost_here     => "Lost here"
  :untested_here => "Not tested here"
  :disputed_here => "Disputed here"
  :in_doubt      => "Kept here, if it got this far"
  :gone          => "Already lost"
}

table fate_label(fate: Fate) -> Str {
  :preserved => "Preserved"
  :unknown   => "Unknown"
  :lost      => "Lost"
}
