import ./samples { report }
import ./template { TemplateText }
import ./topic { NewTopic }

test "each kind of statement is put in its own template" {
  drill =
    samples.drill_with([report(0, "tsunami", "Port", "1 m"), report(5, "tsunami", "Port", "3 m")])
  places = [samples.place(drill, "Port"), samples.place(drill, "the uplands")]
  statements: List<Statement> = [:news(0), :correction(0, 1), :reminder(1), :withdrawal(1)]
  expect statements.map(statement => Sentence { topic: 1, statement, places }.words(drill)) == [
    "Leave Port and the uplands: waves of 1 m.",
    "Correction: waves of 3 m in Port and the uplands, not 1 m.",
    "Again, leave Port and the uplands: waves of 3 m.",
    "The warning of 3 m waves in Port and the uplands is lifted.",
  ]
}

// The words for a rise and then a fall. "10 m" sorts before "3 m", and is reported first.
fn rise_and_fall(raised: TemplateText?, lowered: TemplateText?) -> List<Text> {
  var script = samples.script()
  script.topics[1] = NewTopic {
    ..script.topics[1],
    scale: samples.phrases(["3 m", "10 m"]),
    raised,
    lowered,
  }

  script.reports = [report(0, "tsunami", "Port", "10 m"), report(5, "tsunami", "Port", "3 m")]
  drill = Drill(script)
  statements: List<Statement> = [:correction(1, 0), :correction(0, 1)]
  places = [samples.place(drill, "Port")]
  statements.map(statement => Sentence { topic: 1, statement, places }.words(drill))
}

test "a rise and a fall are put in their own templates, or else in the correction's" {
  (raised, lowered) =
    (`Up from {previous} to {value} in {places}.`, `Down from {previous} to {value} in {places}.`)
  (up, down) = ("Up from 3 m to 10 m in Port.", "Down from 10 m to 3 m in Port.")
  plain_up = "Correction: waves of 10 m in Port, not 3 m."
  plain_down = "Correction: waves of 3 m in Port, not 10 m."
  expect rise_and_fall(raised, lowered) == [up, down]
  expect rise_and_fall(raised, none) == [up, plain_down]
  expect rise_and_fall(none, lowered) == [plain_up, down]
  expect rise_and_fall(none, none) == [plain_up, plain_down]
}
