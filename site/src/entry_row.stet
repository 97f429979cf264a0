// An entry as a list shows it, and the badge that says where it stands.
import ../../src/entries { Standing, Summary }

pub table standing_label(standing: Standing) -> Str {
  :confirmed => "Confirmed"
  :waiting   => "Unconfirmed"
  :objected  => "Objected to"
  :withdrawn => "Withdrawn"
}

pub table standing_tone(standing: Standing) -> Literal {
  :confirmed => "success"
  :waiting   => "warning"
  :objected  => "danger"
  :withdrawn => "muted"
}

pub view StandingBadge(standing: Standing) {
  <span class="badge {standing_tone(standing)}">{standing_label(standing)}</span>
}

// One row of a list of entries. Its children go at the row's end.
pub view EntryRow(summary: Summary, children: view()) {
  <li>
    <div>
      <a href="/entries/{summary.id}">"{summary.from} → {summary.to}"</a>
      <small>"With {summary.program}, by {summary.authors}"</small>
    </div>
    children()
  </li>
}
