// The owner's own rehearsals with scales.
import json
import ./announcer { Announcer, bulletin }
import ./coast
import ./drill { Drill, NewReport, Script }
import ./prompter
import ./samples { report }
import ./transcript { Transcript, Verdict }

test "the worst shaking is read first, but only if the topic has a scale" {
  reports = [
    report(0, "shaking", "Portsea", "2"),
    report(0, "shaking", "Gull Bay", "6"),
    report(0, "shaking", "Cape Wren", "4"),
    report(0, "shaking", "Hilltop", "6"),
  ]

  (worst, middling, mild) =
    ("shaking 6 in Gull Bay and Hilltop.", "shaking 4 in Cape Wren.", "shaking 2 in Portsea.")
  expect bulletin(coast.with_scales(reports), 3, :confirmed) == [worst, middling, mild]
  expect bulletin(coast.plain(reports), 3, :confirmed) == [mild, worst, middling]
}

test "graver news doesn't pass a town that has been mentioned less" {
  reports = [
    report(0, "tsunami", "Portsea", "1"),
    report(0, "shaking", "Portsea", "7"),
    report(0, "shaking", "Hilltop", "2"),
    report(0, "shaking", "Gull Bay", "5"),
  ]

  expect bulletin(coast.with_scales(reports), 4, :confirmed) == [
    "tsunami 1 in Portsea.",
    "shaking 5 in Gull Bay.",
    "shaking 2 in Hilltop.",
    "shaking 7 in Portsea.",
  ]
}

test "rises and first warnings go by their figures, and falls and withdrawals come last" {
  drill = Drill(coast.with_scales([
    report(0, "tsunami", "Portsea", "1"),
    report(0, "tsunami", "Gull Bay", "3"),
    report(0, "tsunami", "Cape Wren", "6"),
    report(4, "tsunami", "Cape Wren", "3"),
    report(4, "tsunami", "Portsea", none),
    report(4, "tsunami", "Hilltop", "1"),
    report(4, "tsunami", "Gull Bay", "10"),
  ]))

  var reader = Announcer { drill }
  said = reader.read_from(0s, 3) + reader.read_from(4_100ms, 4)
  expect said == [
    "tsunami 6 in Cape Wren.",
    "tsunami 3 in Gull Bay.",
    "tsunami 1 in Portsea.",
    "tsunami up to 10 from 3 in Gull Bay.",
    "tsunami 1 in Hilltop.",
    "tsunami down to 3 from 6 in Cape Wren.",
    "tsunami no 1 in Portsea.",
  ]

  views = List.filled_by(7, i => prompter.view_line(drill, i + 1, reader.transcript.lines[i]))
  expect views.filter_map(view => view.text) == said
  expect json.encode(views[each(3, 5)]).contains(`"kind":"correction"`)
}

test "a town that has had its turn passes one that's waiting only at a new high" {
  reports = [
    report(0, "tsunami", "Gull Bay", "1"),
    report(0, "tsunami", "Portsea", "3"),
    report(1, "tsunami", "Portsea", "6"),
    report(2, "tsunami", "Portsea", "10"),
    report(3, "tsunami", "Portsea", "6"),
  ]

  expect bulletin(coast.with_scales(reports), 5, :interrupted) == [
    "tsunami 3 in Portsea. (superseded)",
    "tsunami 6 in Portsea. (superseded)",
    "tsunami 10 in Portsea. (superseded)",
    "tsunami 1 in Gull Bay.",
    "tsunami 6 in Portsea.",
  ]
}

test "the graver of two reminders that are due goes first" {
  reports = [report(0, "tsunami", "Portsea", "1"), report(1, "tsunami", "Gull Bay", "6")]
  drill = Drill(coast.with_scales(reports, repeat_seconds: 3))
  var reader = Announcer { drill }
  expect reader.read_from(0s, 2) == ["tsunami 1 in Portsea.", "tsunami 6 in Gull Bay."]

  var early = copy reader
  expect early.read_from(5s, 1) == ["Again tsunami 1 in Portsea."]
  expect reader.read_from(6s, 2) == ["Again tsunami 6 in Gull Bay.", "Again tsunami 1 in Portsea."]
}

test "a steady town is still at its new high after a neighbour has overtaken its line" {
  reports = [
    report(0, "shaking", "Hilltop", "2"),
    report(0, "shaking", "Portsea", "5"),
    report(0, "shaking", "Gull Bay", "5"),
    report(1, "shaking", "Portsea", "4"),
  ]

  expect bulletin(coast.with_scales(reports), 4, :interrupted) == [
    "shaking 5 in Portsea and Gull Bay. (superseded)",
    "shaking 5 in Gull Bay.",
    "shaking 4 in Portsea.",
    "shaking 2 in Hilltop.",
  ]
}

fn rising_in_portsea() -> List<NewReport> {
  [
    report(0, "shaking", "Hilltop", "5"),
    report(0, "tsunami", "Portsea", "1"),
    report(1, "tsunami", "Portsea", "3"),
    report(2, "tsunami", "Portsea", "6"),
    report(3, "tsunami", "Portsea", "3"),
  ]
}

test "a warning at a new high doesn't wait for an ordinary line, but a fall does" {
  expect bulletin(coast.with_scales(rising_in_portsea()), 5, :confirmed) == [
    "tsunami 1 in Portsea. (superseded)",
    "tsunami up to 3 from 1 in Portsea. (superseded)",
    "tsunami up to 6 from 3 in Portsea. (superseded)",
    "shaking 5 in Hilltop.",
    "tsunami down to 3 from 6 in Portsea.",
  ]
}

test "a new high is signalled, however many turns the town has just had" {
  drill = Drill(coast.with_scales(rising_in_portsea() + [report(4, "tsunami", "Portsea", "10")]))
  var reader = Announcer { drill }
  _ = reader.read_from(0s, 3)
  for (now, is_waiting) in [(3_300ms, false), (3_999ms, false), (4_200ms, true)] {
    expect reader.transcript.cue(drill, now).is_urgent_waiting == is_waiting
  }

  expect reader.transcript.lines[3].sentence.words(drill) == "shaking 5 in Hilltop."
  reader.transcript.settle(4, each(Verdict.confirmed, Verdict.interrupted), 4_400ms)
  expect reader.read_from(4_400ms, 1) == ["tsunami up to 10 from 6 in Portsea."]
}

test "a rise to a figure that the town has had before waits like any other change" {
  reports = [
    report(0, "shaking", "Hilltop", "5"),
    report(0, "tsunami", "Portsea", "6"),
    report(1, "tsunami", "Portsea", "3"),
    report(2, "tsunami", "Portsea", "6"),
  ]

  expect bulletin(coast.with_scales(reports), 4, :confirmed)[2..]
    == ["shaking 5 in Hilltop.", "tsunami up to 6 from 3 in Portsea."]
}
