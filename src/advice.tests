test "an older plan's question is read with the same features, each of them once" {
  saved = QuestionV1 { from_id: "wp5", to_id: "doc", must_keep: ["tables", "bold", "tables"] }
  expect Question.upgrade(saved)
    == Question { from_id: "wp5", to_id: "doc", must_keep: ["tables", "bold"] }
}
