import ./samples { report }

fn Transcript.prompt(edit self, drill: Drill, now: Duration) -> Text {
  match @cue(drill, now) {
    :read(sentence) => sentence.words(drill)
    :superseded => "superseded"
    :nothing => "nothing"
  }
}

fn revised_drill() -> Drill {
  samples.drill_with([report(0, "shaking", "the coast", "5"), report(10, "shaking", "Port", "6")])
}

test "an open line is offered again only while it's true" {
  var transcript = Transcript()
  drill = revised_drill()
  for now in [0s, 9s] {
    expect transcript.prompt(drill, now) == "Intensity 5 in the coast."
  }

  expect transcript.prompt(drill, 10s) == "superseded"
  expect transcript.lines.size == 1
}

test "a superseded line that was read is corrected" {
  var transcript = Transcript()
  drill = revised_drill()
  _ = transcript.cue(drill, 9s)
  transcript.settle(1, :confirmed, 12s)
  expect transcript.prompt(drill, 12s) == "Correction: intensity 6 in Port, not 5."
  transcript.settle(2, :interrupted, 13s)
  expect transcript.prompt(drill, 13s) == "Correction: intensity 6 in Port, not 5."
  transcript.settle(3, :confirmed, 18s)
  expect transcript.prompt(drill, 18s) == "nothing"
}

test "a superseded line that was interrupted needs no correction" {
  var transcript = Transcript()
  drill = revised_drill()
  _ = transcript.cue(drill, 9s)
  transcript.settle(1, :interrupted, 12s)
  expect transcript.prompt(drill, 12s) == "Intensity 5 in Bay and Cape."
  transcript.settle(2, :confirmed, 17s)
  expect transcript.prompt(drill, 17s) == "Intensity 6 in Port."
}

test "a verdict can be repeated but not changed" {
  var transcript = Transcript()
  _ = transcript.cue(revised_drill(), 0s)
  for number in [Int.min_value(), 0, 2] {
    expect transcript.settle(number, :confirmed, 1s) fails error.Error { status: 404, .. }
  }

  transcript.settle(1, :confirmed, 1s)
  transcript.settle(1, :confirmed, 2s)
  expect transcript.settle(1, :interrupted, 3s) fails error.Error { status: 409, .. }
  expect transcript.lines[0].outcome == :confirmed(1s)
}

test "a rehearsal has at most 5,000 lines" {
  sentence = Sentence { topic: 0, statement: :news(0), places: [0] }
  line = Line { sentence, offered_at: 0s, outcome: :interrupted(0s) }
  var transcript = Transcript { lines: List.filled(4_999, line) }
  expect transcript.cue(revised_drill(), 0s) is :read(_)
  transcript.settle(5_000, :interrupted, 1s)
  expect transcript.cue(revised_drill(), 1s) fails error.Error { status: 409, .. }
}
