import ./entry { Entry }

test "an older plan's question is read with the same features, each of them once" {
  saved = QuestionV1 { from_id: "wp5", to_id: "doc", must_keep: ["tables", "bold", "tables"] }
  expect Question.upgrade(saved)
    == Question { from_id: "wp5", to_id: "doc", must_keep: ["tables", "bold"] }
}

type Few = Int where 0 <= it <= 2
type Limit = Int where 1 <= it <= 10

// There are three entries for each of three steps, and so 27 chains.
test "no runnable chain is crowded out by others, whatever the limit" (
  programs: [Few; 9],
  marked: List<Few>,
  limit: Limit,
) {
  var entries = Entries()
  for i, program in programs {
    notes = Notes {
      program_id: "{program}",
      from_id: "{i / 3}",
      to_id: "{i / 3 + 1}",
      findings: Map(),
      method: "Save as.",
    }

    entries["{i}"] = Weighed {
      entry: Entry { notes, authors: ["ann"], status: :confirmed("bo") },
      disputed_ids: [],
    }
  }

  var runnable = 1
  for step in programs.chunks(3) { runnable *= step.count(it => not marked.has(it)) }
  question = Question { from_id: "0", to_id: "3", must_keep: [] }
  out_of_use = Set.of(marked.map(it => "{it}"))
  chains = recommended(entries, question, out_of_use, limit)
  expect Set.of(chains).size == limit
  expect chains.map(it => is_runnable(it, entries, out_of_use))
    == List.filled_by(limit, i => i < runnable)
}
