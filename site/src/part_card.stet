// One part of a collection, and what she can do with it today.
import calls
import widgets/dialog
import ../../src/advice { Question }
import ../../src/collection { NamedPart, Part }
import ../../src/collections { ShownPart }
import ../../src/entry { Version }
import ../../src/parts { Stage }
import ./chain { Alternatives, Chain, about_others, position_in }
import ./plans_screen { finder_address }

pub view PartCard(collection_id: Text, shown: ShownPart, on.edit) {
  var picked: List<Version> = []
  var is_folded = true
  live part = shown.named.part
  live removing = calls.deciding_on(@part)

  <article class="card stack part" aria-label={heading(shown.named)}>
    <header>
      <PartHeading named={shown.named} stage={shown.stage}/>
      <div class="row screen-only">
        <button class="ghost" on.click={on.edit()}>"Edit"</button>
        <button
          class="ghost"
          on.click={
            if await dialog.confirm(
              "Remove this part?",
              accept: "Remove it",
              is_destructive: true,
            ) {
              await Server.parts.remove(collection_id, shown.id, @removing.seen)
            }
          }
        >
          "Remove"
        </button>
      </div>
    </header>
    match shown.prospect {
      :outdated => <p>"This part names something that has left the catalogue. Edit it to go on."</p>
      :needs_nothing => <p>"These files are already of a kind that you accept."</p>
      :blocked => <Blocked named={shown.named}/>
      :live_run(run) => <Chain chain={run.chain} must_keep={@part.must_keep}/>
      :ready(offer) => {
        position = position_in(offer.best, @picked)
        if offer.equally_short > 1 {
          <p class="muted screen-only">{about_others(offer.best.size, offer.equally_short)}</p>
        }
        <Alternatives
          id="chains-{shown.id}"
          best={offer.best}
          position={position}
          on.pick={@picked = value}
        >
          <Chain chain={offer.best[position]} must_keep={@part.must_keep} is_folded={@is_folded}/>
        </Alternatives>
        <FoldButton is_folded={edit @is_folded}/>
      }
    }
  </article>
}

view PartHeading(named: NamedPart, stage: Stage) {
  <hgroup>
    <h2>
      {heading(named)} " " <span class="badge {stage_tone(stage)}">{stage_label(stage)}</span>
    </h2>
    if not named.must_keep.is_empty() { <p>"To keep: {named.must_keep.join(", ")}"</p> }
  </hgroup>
}

fn heading(named: NamedPart) -> Text {
  files = if named.part.files == 1 { "1 file" } else { "{named.part.files.with_commas()} files" }
  "{files}: {named.from} → {named.targets.join(" or ")}"
}

view Blocked(named: NamedPart) {
  Part { from_id, target_ids, must_keep, .. } = named.part

  <p>"No confirmed chain does this yet."</p>
  <div class="row screen-only">
    "See what stands in the way:"
    for i, to_id in target_ids key to_id {
      <a href={finder_address(Question { from_id, to_id, must_keep })}>
        "{named.from} → {named.targets[i]}"
      </a>
    }
  </div>
}

view FoldButton(edit is_folded: Bool) {
  <div class="screen-only">
    <button class="link" aria-expanded={not @is_folded} on.click={@is_folded = not @is_folded}>
      "What survives, and the steps"
    </button>
  </div>
}

pub table stage_label(stage: Stage) -> Str {
  :outdated      => "Outdated"
  :needs_nothing => "Needs nothing"
  :ready         => "Ready"
  :blocked       => "Blocked"
  :started       => "Started"
  :finished      => "Finished"
}

table stage_tone(stage: Stage) -> Literal {
  :outdated      => "warning"
  :needs_nothing => "muted"
  :ready         => "primary"
  :blocked       => "danger"
  :started       => "hue-1"
  :finished      => "success"
}
