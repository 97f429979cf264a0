// One run by itself, to follow at the old machine or to file with what it converted.
import ../../src/runs
import ./layout { Shell }
import ./part_card { heading, to_keep }
import ./printing { PrintButton }
import ./run_record { RunButtons, RunRecord }

view RunScreen(collection_id: Text, id: Text) at "/collections/{collection_id}/runs/{id}" in Shell {
  live run = await Server.runs.one(collection_id, id)

  <title>{heading(@run.named)}</title>
  <header>
    <hgroup>
      <h1>"A run of {heading(@run.named)}"</h1>
      <p>{to_keep(@run.named)}</p>
    </hgroup>
    <div class="row screen-only">
      <a href="/collections/{collection_id}">"Back to its collection"</a>
      <PrintButton/>
      <RunButtons collection_id={collection_id} run={@run}/>
    </div>
  </header>
  <RunRecord run={@run}/>
}
