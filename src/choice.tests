import ./announcer { heard_within }
import ./samples { drill_with, report }

test "a figure that's superseded before its turn is never offered" {
  drill = drill_with([
    report(0, "shaking", "the coast", "5"),
    report(0, "shaking", "Hill", "3"),
    report(4, "shaking", "Hill", "4"),
  ])

  expect heard_within(60, drill, :confirmed)
    == ["0 Intensity 5 in the coast.", "5 Intensity 4 in Hill."]
}

test "an urgent instruction goes first, and is repeated until it's lifted" {
  drill = drill_with([
    report(0, "shaking", "Hill", "4"),
    report(0, "tsunami", "the coast", "3 m"),
    report(80, "tsunami", "the coast", none),
  ])

  expect heard_within(200, drill, :confirmed) == [
    "0 Leave the coast: waves of 3 m.",
    "5 Intensity 4 in Hill.",
    "35 Again, leave the coast: waves of 3 m.",
    "70 Again, leave the coast: waves of 3 m.",
    "80 The warning of 3 m waves in the coast is lifted.",
  ]
}

test "one instruction that was given piecemeal is repeated as one" {
  drill =
    drill_with([report(0, "tsunami", "Port", "3 m"), report(10, "tsunami", "the coast", "3 m")])

  expect heard_within(60, drill, :confirmed) == [
    "0 Leave Port: waves of 3 m.",
    "10 Leave the coast: waves of 3 m.",
    "45 Again, leave the coast: waves of 3 m.",
  ]

  apart = drill_with([report(0, "tsunami", "Port", "3 m"), report(10, "tsunami", "Bay", "3 m")])
  expect heard_within(60, apart, :confirmed) == [
    "0 Leave Port: waves of 3 m.",
    "10 Leave Bay: waves of 3 m.",
    "35 Again, leave Port and Bay: waves of 3 m.",
  ]
}

test "corrections, reminders and news take turns" {
  var reports = List.filled_by(12, i => report(u16(i * 5), "shaking", "Port", "{i}"))
  reports.push(report(0, "tsunami", "Cape", "1 m"))
  for area in ["Bay", "Hill", "Vale"] { reports.push(report(20, "shaking", area, "at {area}")) }

  expect heard_within(55, drill_with(reports), :confirmed)[4..] == [
    "20 Intensity at Bay in Bay.",
    "25 Correction: intensity 5 in Port, not 3.",
    "30 Intensity at Hill in Hill.",
    "35 Again, leave Cape: waves of 1 m.",
    "40 Correction: intensity 8 in Port, not 5.",
    "45 Intensity at Vale in Vale.",
    "50 Correction: intensity 10 in Port, not 8.",
  ]
}

test "a place that hasn't been mentioned gets its news before one that has" {
  drill = drill_with([
    report(0, "tsunami", "Port", "1 m"),
    report(0, "shaking", "Port", "6"),
    report(3, "shaking", "Vale", "2"),
  ])

  expect heard_within(15, drill, :confirmed)
    == ["0 Leave Port: waves of 1 m.", "5 Intensity 2 in Vale.", "10 Intensity 6 in Port."]
}

test "a warning that keeps changing doesn't keep another area from being warned" {
  var reports = List.filled_by(60, i => report(u16(i), "tsunami", "Port", "{i} m"))
  reports.push(report(1, "tsunami", "Bay", "half a metre"))
  expect heard_within(10, drill_with(reports), :confirmed)[1]
    == "5 Leave Bay: waves of half a metre."
}
