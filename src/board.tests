import ./line { Outcome, Statement }
import ./samples { report }
import ./standing { Waits }

fn said(drill: Drill, place: Str, statement: Statement, outcome: Outcome) -> Line {
  sentence = Sentence { topic: 0, statement, places: [samples.place(drill, place)] }
  Line { sentence, offered_at: 0s, outcome }
}

fn shaking_in_port(drill: Drill, lines: [Line], now: Duration) -> Standing {
  at(drill, lines, now)[0][0]
}

test "a report is known from its time on, in each area of its place, until a later one" {
  drill = samples.drill_with([
    report(2, "shaking", "the coast", "5"),
    report(4, "shaking", "Bay", "6"),
    report(6, "shaking", "the province", none),
  ])

  expect at(drill, [], 1_999ms)[0].all(area => area.known.figure is none)
  expect at(drill, [], 2s)[0].map(area => area.known.figure)
    == [some(0), some(0), some(0), none, none]
  expect at(drill, [], 5s)[0].map(area => area.known.figure)
    == [some(0), some(1), some(0), none, none]
  expect at(drill, [], 5s)[1].all(area => area.known.figure is none)
  expect at(drill, [], 6s)[0].all(area => area.known.figure is none)
}

test "only a confirmed line is heard" {
  drill = samples.drill_with([report(0, "shaking", "the coast", "5")])
  lines = [
    said(drill, "Port", :news(0), :interrupted(1s)),
    said(drill, "Bay", :news(0), :confirmed(2s)),
    said(drill, "Cape", :news(0), :open),
  ]

  expect at(drill, lines, 3s)[0].map(area => area.heard.figure) == [none, some(0), none, none, none]
}

test "a wait goes on through new reports and through a line that was out of date" {
  drill = samples.drill_with([report(1, "shaking", "Port", "5"), report(3, "shaking", "Port", "6")])
  lines = [
    said(drill, "Port", :news(0), :confirmed(4s)),
    said(drill, "Port", :correction(0, 1), :confirmed(9s)),
  ]

  expect shaking_in_port(drill, lines[..1], 6s).waits
    == Waits { first: 3s, current: 5s, longest: 5s, total: 5s }
  expect shaking_in_port(drill, lines, 20s).waits == Waits { first: 3s, longest: 8s, total: 8s }
}

test "a wait ends if the reports come back to what was heard, but not for just an instant" {
  drill = samples.drill_with([
    report(0, "shaking", "Port", "5"),
    report(10, "shaking", "Port", "6"),
    report(13, "shaking", "the coast", "5"),
    report(13, "shaking", "Port", "7"),
    report(15, "shaking", "Port", "5"),
  ])

  lines = [said(drill, "Port", :news(0), :confirmed(2s))]
  expect shaking_in_port(drill, lines, 30s).waits == Waits { first: 2s, longest: 5s, total: 7s }
}

test "a wait is understated while nothing, a withdrawal or a milder figure was the last heard" {
  var script = samples.script()
  script.topics[0].scale = samples.phrases(["weak", "strong"])
  script.reports = [
    report(1, "shaking", "Port", "strong"),
    report(10, "shaking", "Port", "weak"),
    report(20, "shaking", "Port", "strong"),
    report(24, "shaking", "Port", none),
    report(40, "shaking", "Port", "weak"),
  ]

  drill = Drill(script)
  lines = [
    said(drill, "Port", :news(0), :confirmed(3s)),
    said(drill, "Port", :correction(0, 1), :confirmed(15s)),
    said(drill, "Port", :withdrawal(1), :confirmed(30s)),
  ]

  waits = shaking_in_port(drill, lines, 48s).waits
  expect waits.understated == 2s + 4s + 8s and waits.total == waits.understated + 5s + 6s
}
