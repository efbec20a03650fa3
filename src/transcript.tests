import ./announcer { heard_within }
import ./drill { NewReport }
import ./samples { drill_with, report }

fn Transcript.prompt(edit self, drill: Drill, now: Duration) -> Text {
  match @cue(drill, now).prompt {
    :read(sentence) => sentence.words(drill)
    :superseded => "superseded"
    :nothing => "nothing"
  }
}

fn revised_drill() -> Drill {
  drill_with([report(0, "shaking", "the coast", "5"), report(10, "shaking", "Port", "6")])
}

test "an open line is offered again only while it's true" {
  var transcript = Transcript()
  drill = revised_drill()
  for now in [0s, 9s] {
    expect transcript.prompt(drill, now) == "Intensity 5 in the coast."
  }

  expect transcript.prompt(drill, 10s) == "superseded"
  expect transcript.lines.size == 1
}

test "a superseded line that was read is corrected" {
  var transcript = Transcript()
  drill = revised_drill()
  _ = transcript.cue(drill, 9s)
  transcript.settle(1, :confirmed, 12s)
  expect transcript.prompt(drill, 12s) == "Correction: intensity 6 in Port, not 5."
  transcript.settle(2, :interrupted, 13s)
  expect transcript.prompt(drill, 13s) == "Correction: intensity 6 in Port, not 5."
  transcript.settle(3, :confirmed, 18s)
  expect transcript.prompt(drill, 18s) == "nothing"
}

test "a superseded line that was interrupted needs no correction" {
  var transcript = Transcript()
  drill = revised_drill()
  _ = transcript.cue(drill, 9s)
  transcript.settle(1, :interrupted, 12s)
  expect transcript.prompt(drill, 12s) == "Intensity 5 in Bay and Cape."
  transcript.settle(2, :confirmed, 17s)
  expect transcript.prompt(drill, 17s) == "Intensity 6 in Port."
}

// A new figure for Port every four seconds, from `start` on.
fn changing_in_port(topic: Str, start: Int) -> List<NewReport> {
  List.filled_by(30, i => report(u16(start + 4 * i), topic, "Port", "{i}"))
}

test "a warning that's superseded at every try doesn't keep another area from being warned" {
  reports = changing_in_port("tsunami", 0) + [report(1, "tsunami", "Bay", "3 m")]
  expect heard_within(30, drill_with(reports), :interrupted) == ["5 Leave Bay: waves of 3 m."]
}

test "a correction that's superseded at every try doesn't shut out news or a reminder" {
  reports = changing_in_port("shaking", 15) + [
    report(0, "tsunami", "Bay", "3 m"),
    report(0, "shaking", "Port", "weak"),
    report(16, "shaking", "Hill", "4"),
  ]

  expect heard_within(60, drill_with(reports), :interrupted) == [
    "0 Leave Bay: waves of 3 m.",
    "5 Intensity weak in Port.",
    "20 Intensity 4 in Hill.",
    "35 Again, leave Bay: waves of 3 m.",
  ]
}

test "first news that's superseded at every try doesn't shut out an area that's been mentioned" {
  reports = changing_in_port("shaking", 0)
    + [report(0, "tsunami", "Bay", "3 m"), report(1, "shaking", "Bay", "weak")]
  expect heard_within(30, drill_with(reports), :interrupted)
    == ["0 Leave Bay: waves of 3 m.", "10 Intensity weak in Bay."]
}

test "a line that's interrupted while it's still true keeps its turn" {
  drill = drill_with([
    report(0, "shaking", "Port", "5"),
    report(1, "shaking", "Hill", "4"),
    report(2, "shaking", "Port", "5"),
    report(2, "shaking", "Bay", "6"),
  ])

  var transcript = Transcript()
  _ = transcript.cue(drill, 0s)
  transcript.settle(1, :interrupted, 3s)
  expect transcript.prompt(drill, 3s) == "Intensity 5 in Port."
}

test "a verdict can be repeated but not changed" {
  var transcript = Transcript()
  _ = transcript.cue(revised_drill(), 0s)
  for number in [Int.min_value(), 0, 2] {
    expect transcript.settle(number, :confirmed, 1s) fails error.Error { status: 404, .. }
  }

  transcript.settle(1, :confirmed, 1s)
  transcript.settle(1, :confirmed, 2s)
  expect transcript.settle(1, :interrupted, 3s) fails error.Error { status: 409, .. }
  expect transcript.lines[0].outcome == :confirmed(1s)
}

test "a rehearsal has at most 5,000 lines" {
  sentence = Sentence { topic: 0, statement: :news(0), places: [0] }
  line = Line { sentence, offered_at: 0s, outcome: :interrupted(0s) }
  var transcript = Transcript { lines: List.filled(4_999, line) }
  expect transcript.cue(revised_drill(), 0s).prompt is :read(_)
  transcript.settle(5_000, :interrupted, 1s)
  expect transcript.cue(revised_drill(), 1s) fails error.Error { status: 409, .. }
}
