// One entry in full: what its test found, how to repeat that, and who has done what to it.
import icons { Icon }
import ../../src/entries { FeatureResult, FullEntry, Rival }
import ../../src/entry { Outcome }
import ./entry_row { EntryRow, StandingBadge }
import ./history { History }
import ./layout { Shell }
import ./verdict { Verdict }

view EntryScreen(id: Text) at "/entries/{id}" in Shell {
  live shown = await Server.entries.one(id)
  live summary = @shown.summary

  <title>"{@summary.from} → {@summary.to}"</title>
  <header>
    <hgroup>
      <h1>"{@summary.from} → {@summary.to}"</h1>
      <p>
        "With {@summary.program}"
        if not @shown.runs_on.is_blank() { ", on {@shown.runs_on}" }
      </p>
    </hgroup>
    <StandingBadge standing={@summary.standing}/>
  </header>
  <Verdict shown={@shown}/>
  if @shown.held_losses is some(held) {
    <p class="alert warning">
      "When this entry was last confirmed, it lost {held.features.join(", ")} "
      "from {held.from} to {held.to} with {held.program}. "
      "That counts until it's withdrawn, or is confirmed again without that loss."
    </p>
  }
  <div class="entry">
    <div class="stack roomy">
      <Results results={@shown.results}/>
      <section class="stack">
        <h2>"How it was done"</h2>
        <p class="method">{@shown.method}</p>
        if not @shown.test_file.is_blank() {
          <p class="muted">"Test file: {@shown.test_file}"</p>
        }
      </section>
      if not @shown.rivals.is_empty() { <Rivals rivals={@shown.rivals}/> }
    </div>
    <History happenings={@shown.history}/>
  </div>
}

view Results(results: List<FeatureResult>) {
  live untested = results.filter(it => it.outcome == :untested).map(it => copy it.name)

  <section class="stack">
    <h2>"What the test found"</h2>
    <div class="columns">
      <ResultList results={results} outcome={:kept}/>
      <ResultList results={results} outcome={:lost}/>
    </div>
    if not @untested.is_empty() {
      <p class="muted">"Not tested: {@untested.join(", ")}"</p>
    }
  </section>
}

view ResultList(results: List<FeatureResult>, outcome: Outcome) {
  live listed = results.filter(it => it.outcome == outcome)
  live is_kept = outcome == :kept

  <div class="card results {outcome.name}">
    <h3>
      if @is_kept { "Kept" } else { "Lost" }
    </h3>
    if @listed.is_empty() { <p class="muted">"None recorded."</p> }
    <ul>
      for result in @listed {
        <li>
          <Icon name={if @is_kept { icons.check } else { icons.x }}/>
          <span>
            {result.name}
            if not result.remark.is_blank() { " " <small>{result.remark}</small> }
          </span>
        </li>
      }
    </ul>
  </div>
}

view Rivals(rivals: List<Rival>) {
  <section class="stack">
    <h2>"Other tests of this conversion"</h2>
    <ul class="list">
      for rival in rivals key rival.summary.id {
        <EntryRow summary={rival.summary}>
          if not rival.disputed.is_empty() {
            <span class="danger">"Disagrees about {rival.disputed.join(", ")}"</span>
          }
          <StandingBadge standing={rival.summary.standing}/>
        </EntryRow>
      }
    </ul>
  </section>
}
