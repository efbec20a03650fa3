import ./samples { report }

test "each kind of statement is put in its own template" {
  drill =
    samples.drill_with([report(0, "tsunami", "Port", "1 m"), report(5, "tsunami", "Port", "3 m")])
  places = [samples.place(drill, "Port"), samples.place(drill, "the uplands")]
  statements: List<Statement> = [:news(0), :correction(0, 1), :reminder(1), :withdrawal(1)]
  expect statements.map(statement => Sentence { topic: 1, statement, places }.words(drill)) == [
    "Leave Port and the uplands: waves of 1 m.",
    "Correction: waves of 3 m in Port and the uplands, not 1 m.",
    "Again, leave Port and the uplands: waves of 3 m.",
    "The warning of 3 m waves in Port and the uplands is lifted.",
  ]
}
