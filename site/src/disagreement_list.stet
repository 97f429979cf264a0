// Tests that disagree, with a link to each.
import ../../src/disagreements { Disagreement }
import ./entry_row { EntryRow }

pub view DisagreementList(disagreements: List<Disagreement>) {
  for disagreement in disagreements {
    <div class="disagreement">
      <h3>"Tests disagree about {disagreement.features.join(", ")}"</h3>
      <ul class="list">
        for side in disagreement.sides key side.summary.id {
          <EntryRow summary={side.summary}>
            <p class="findings">
              if not side.kept.is_empty() {
                <span class="success">"Keeps {side.kept.join(", ")}"</span>
              }
              if not side.lost.is_empty() {
                <span class="danger">
                  if side.summary.standing == :confirmed {
                    "Loses {side.lost.join(", ")}"
                  } else {
                    "Lost {side.lost.join(", ")} when it was last confirmed"
                  }
                </span>
              }
            </p>
          </EntryRow>
        }
      </ul>
    </div>
  }
}
