// Who has done what to an entry, newest first.
import locale
import extra/diff_view
import extra/prose_diff
import widgets/dialog
import ../../src/entries { Happening }
import ../../src/entry { Action }

pub view History(happenings: List<Happening>) {
  <section class="stack">
    <h2>"History"</h2>
    <ol class="history">
      for happening in happenings {
        <li>
          <p class="deed"><strong>{happening.who}</strong>" {deed(happening.action)}"</p>
          <small>{locale.date_time(happening.at)}</small>
          match happening.action {
            :edited(before, after) => <Changes before={before} after={after}/>
            :confirmed(words) | :objected(words) | :withdrew(words)
              if not words.is_blank() => <blockquote>{words}</blockquote>
            else => ""
          }
        </li>
      }
    </ol>
  </section>
}

table deed(action: Action) -> Str {
  :wrote        => "wrote it"
  :edited(_, _) => "edited it"
  :confirmed(_) => "confirmed it"
  :objected(_)  => "objected"
  :withdrew(_)  => "withdrew it"
  :restored     => "restored it"
}

view Changes(before: Str, after: Str) {
  var is_open = false

  <button class="link" on.click={@is_open = true}>"See what changed"</button>
  if @is_open {
    <dialog.Dialog class="changes" aria-label="What changed" on.close={@is_open = false}>
      <div class="stack">
        <h2>"What changed"</h2>
        <diff_view.Prose
          before={prose_diff.from_text(before)}
          after={prose_diff.from_text(after)}
          whole_text={true}
        />
        <button on.click={@is_open = false}>"Close"</button>
      </div>
    </dialog.Dialog>
  }
}
