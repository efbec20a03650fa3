// Rehearsals with sources, the owner's own among them.
import ./announcer { Announcer, bulletin }
import ./board
import ./coast { says_source }
import ./drill { Drill, NewReport, Script }
import ./prompter
import ./samples { report }
import ./topic { NewTopic }

// The lines that are read at these seconds, which the transcript has to have too.
fn lines_at(written: Script, seconds: [Int]) -> List<Text> {
  drill = Drill(written)
  var reader = Announcer { drill, line_length: 1s }
  said = reader.read_at(seconds.map(second => second * 1s))
  for index, line in reader.transcript.lines {
    expect prompter.view_line(drill, index + 1, line).text == said[index]
  }

  said
}

pub fn coast_and_hilltop() -> List<NewReport> {
  [
    report(0, "shaking", "the coast", "5", "the Survey"),
    report(0, "shaking", "Hilltop", "3", "a caller"),
  ]
}

test "a correction names whoever gave the new figure, and a withdrawal whoever withdrew it" {
  reports = [
    report(0, "shaking", "Hilltop", "3", "a caller"),
    report(2, "shaking", "Hilltop", "4", "the Survey"),
    report(4, "shaking", "Hilltop", none, "the council"),
  ]

  expect lines_at(coast.with_sources(reports), [0, 2, 4]) == [
    "shaking 3 in Hilltop, says a caller.",
    "shaking 4 not 3 in Hilltop, says the Survey.",
    "shaking no 4 in Hilltop, says the council.",
  ]
}

test "a withdrawal names whoever reported it last, even if they only repeated it" {
  drill = Drill(coast.with_sources([
    report(0, "shaking", "Hilltop", "3", "a caller"),
    report(1, "shaking", "Hilltop", none, "the council"),
    report(2, "shaking", "Hilltop", none, "the police"),
  ]))

  var reader = Announcer { drill, line_length: 500ms }
  expect reader.read_at([0s, 2s])
    == ["shaking 3 in Hilltop, says a caller.", "shaking no 3 in Hilltop, says the police."]
}

test "a rise names its source" {
  reports = [
    report(0, "tsunami", "Portsea", "1", "the harbour"),
    report(2, "tsunami", "Portsea", "6", "the Survey"),
  ]

  expect lines_at(coast.with_sources(reports), [0, 2]) == [
    "tsunami 1 in Portsea, says the harbour.",
    "tsunami up to 6 from 1 in Portsea, says the Survey.",
  ]
}

fn repeated_in_portsea() -> List<NewReport> {
  [
    report(0, "tsunami", "Portsea", "3", "the harbour"),
    report(2, "tsunami", "Portsea", "3", "the Survey"),
  ]
}

test "a figure that another source repeats is no change, but its reminder names that source" {
  drill = Drill(coast.with_sources(repeated_in_portsea(), repeat_seconds: 3))
  var reader = Announcer { drill, line_length: 1s }
  expect reader.read_at([0s]) == ["tsunami 3 in Portsea, says the harbour."]
  expect reader.transcript.cue(drill, 2_500ms).prompt is :nothing
  expect reader.read_at([4s]) == ["Again tsunami 3 in Portsea, says the Survey."]
  expect board.at(drill, reader.transcript.lines, 5s)[0][0].waits.total == 1s
}

test "an open line keeps its source, and the next try at it names the latest" {
  drill = Drill(coast.with_sources(repeated_in_portsea()))
  var reader = Announcer { drill, line_length: 1s }
  for now in [0s, 3s] {
    :read(sentence) = reader.transcript.cue(drill, now).prompt else panic("it isn't superseded")
    expect sentence.words(drill) == "tsunami 3 in Portsea, says the harbour."
  }

  reader.transcript.settle(1, :interrupted, 3s)
  expect not reader.transcript.lines[0].took_turn(drill)
  expect reader.read_at([3s]) == ["tsunami 3 in Portsea, says the Survey."]
  expect prompter.view_line(drill, 1, reader.transcript.lines[0]).text
    == "tsunami 3 in Portsea, says the harbour."
}

test "the later of two reports at one time is the source, and is read exactly as written" {
  reports = [
    report(0, "shaking", "Hilltop", "3", "a caller"),
    report(0, "shaking", "Hilltop", "4", `Station {value}`),
  ]

  expect bulletin(coast.with_sources(reports), 2, :confirmed)
    == [`shaking 4 in Hilltop, says Station {value}.`, "nothing"]
}

test "a topic whose templates name no source reads the same with or without any" {
  unsourced = coast_and_hilltop().map(it => NewReport { ..it, source: none })
  topics = [coast.scaled_tsunami(ending: says_source), coast.new_topic("shaking")]
  written = coast.script(topics, each(coast_and_hilltop(), unsourced))
  expect lines_at(written, [0, 1]) == ["shaking 5 in the coast.", "shaking 3 in Hilltop."]
}

test "areas share a line, by name or under a region, only if its source is theirs" {
  reports = [
    report(0, "shaking", "the coast", "5", "the Survey"),
    report(0, "shaking", "Gull Bay", "5", "a caller"),
    report(0, "shaking", "Hilltop", "5", "the Survey"),
    report(3, "shaking", "the coast", none, "the council"),
    report(3, "shaking", "Hilltop", none, "The council"),
  ]

  expect lines_at(coast.with_sources(reports), [0, 1, 3, 4]) == [
    "shaking 5 in Portsea, Cape Wren and Hilltop, says the Survey.",
    "shaking 5 in Gull Bay, says a caller.",
    "shaking no 5 in the coast, says the council.",
    "shaking no 5 in Hilltop, says The council.",
  ]
}

test "a region's news takes in a town that has heard it only if the source is that town's too" {
  (source, names) = each(("the Survey", "the coast"), ("a caller", "Gull Bay and Cape Wren"))
  reports = [
    report(0, "shaking", "Portsea", "5", source),
    report(1, "shaking", "Gull Bay", "5", "the Survey"),
    report(1, "shaking", "Cape Wren", "5", "the Survey"),
  ]

  expect lines_at(coast.with_sources(reports), [0, 1])[1]
    == "shaking 5 in {names}, says the Survey."
}

test "sources split only the lines whose own template names one" {
  reports = [
    report(0, "tsunami", "the coast", "3", "the harbour"),
    report(0, "tsunami", "Portsea", "3", "the Survey"),
  ]

  sourced = coast.scaled_tsunami(repeat_seconds: 3, ending: says_source)
  tsunami = NewTopic { ..sourced, news: `tsunami {value} in {places}.` }
  expect lines_at(coast.script([tsunami], reports), [0, 4, 5]) == [
    "tsunami 3 in the coast.",
    "Again tsunami 3 in Gull Bay and Cape Wren, says the harbour.",
    "Again tsunami 3 in Portsea, says the Survey.",
  ]
}

test "a region's open line stays as it is when one of its towns gets another source" {
  drill = Drill(
    coast.with_sources(coast_and_hilltop() + [report(1, "shaking", "Portsea", "5", "a caller")])
  )
  var reader = Announcer { drill, line_length: 1s }
  _ = reader.transcript.cue(drill, 0s)
  expect reader.read_at([1s, 2s])
    == ["shaking 5 in the coast, says the Survey.", "shaking 3 in Hilltop, says a caller."]
  expect reader.transcript.cue(drill, 3s).prompt is :nothing
}
