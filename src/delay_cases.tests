// The owner's own rehearsals in which a warning could be delayed.
import ./announcer { Announcer, bulletin }
import ./board
import ./coast
import ./drill { Drill, NewReport, Script }
import ./samples { new_place, region, report }
import ./topic { NewTopic, NewUrgency }

fn first_wait(reader: Announcer, topic: Str, area: Str) -> Duration {
  drill = reader.drill
  row = drill.topics.find_where(it => it.name == topic) else panic("no such topic")
  column = drill.places.area_names.find_where(name => name == area) else panic("no such area")
  board.at(drill, reader.transcript.lines, 1m)[row][column].waits.first
}

test "a report that confirms a warning leaves it its place" {
  drill = Drill(coast.with_fire([
    report(0, "fire", "Hilltop", "A"),
    report(0, "fire", "Portsea", "B"),
    report(0, "fire", "Gull Bay", "C"),
    report(0, "fire", "Cape Wren", "D"),
    report(1, "fire", "Portsea", "B", "the Survey"),
  ]))

  var reader = Announcer { drill, if_superseded: :interrupted }
  expect reader.read_from(0s, 4)
    == ["fire A in Hilltop.", "fire B in Portsea.", "fire C in Gull Bay.", "fire D in Cape Wren."]
  expect first_wait(reader, "fire", "Portsea") == 2_200ms
}

test "a tie goes by the report that won at the instant of the change" {
  reports = [
    report(0, "fire", "Portsea", "B"),
    report(0, "fire", "Hilltop", "A"),
    report(0, "fire", "Portsea", "B"),
    report(0, "fire", "Gull Bay", "C"),
    report(1, "fire", "Portsea", "X"),
    report(1, "fire", "Portsea", "B"),
  ]

  expect bulletin(coast.with_fire(reports), 3, :interrupted)
    == ["fire A in Hilltop.", "fire B in Portsea.", "fire C in Gull Bay."]
}

test "a confirmed warning keeps its place among reminders, which name the latest source" {
  reports = [
    report(0, "fire", "Hilltop", "A", "a caller"),
    report(0, "fire", "Portsea", "A", "a caller"),
    report(2, "fire", "Hilltop", "A", "the Survey"),
  ]

  urgent = NewUrgency {
    repeat_seconds: 60,
    reminder: `Again fire {value} in {places}, says {source}.`,
  }

  drill = Drill(coast.script([NewTopic { ..coast.new_topic("fire"), urgent }], reports))
  var reader = Announcer { drill, if_superseded: :interrupted }
  expect reader.read_from(0s, 1) == ["fire A in Portsea and Hilltop."]
  expect reader.read_from(62s, 2)
    == ["Again fire A in Hilltop, says the Survey.", "Again fire A in Portsea, says a caller."]
}

// The coast is Gull Bay and 20 towns. Its figure is 6, and a town falls to 3 at each second.
fn falling_in_turn(topic: Str, more: [NewReport] = []) -> Script {
  towns = List.filled_by(20, index => "Town {index + 1}")
  falls = List.filled_by(20, index => report(u16(index + 1), topic, towns[index], "3"))
  Script {
    ..coast.with_fire([report(0, topic, "the coast", "6")] + falls + more),
    places: [region("the coast", ["Gull Bay"] + towns), new_place("Hilltop")],
  }
}

test "a town that's steady in two turns running gets a line of its own" {
  drill = Drill(falling_in_turn("tsunami"))
  var reader = Announcer { drill, if_superseded: :interrupted }
  expect reader.read_from(0s, 4) == [
    "tsunami 6 in the coast. (superseded)",
    "tsunami 6 in Gull Bay, Town 2, Town 3 and Town 4. (superseded)",
    "tsunami 6 in Gull Bay.",
    "tsunami 6 in Town 4, Town 5, Town 6 and Town 7. (superseded)",
  ]

  expect first_wait(reader, "tsunami", "Gull Bay") == 3_300ms
}

test "it keeps that line past another topic's turn, and past a line that took no turn" {
  drill = Drill(falling_in_turn("shaking", [report(2, "fire", "Hilltop", "A")]))
  var reader = Announcer { drill, if_superseded: :interrupted }
  expect reader.read_from(0s, 3)[2] == "fire A in Hilltop."
  _ = reader.transcript.cue(drill, 3_300ms)
  reader.transcript.settle(4, :interrupted, 3_400ms)
  expect reader.read_from(3_400ms, 1) == ["shaking 6 in Gull Bay."]
}

test "a graver line that nobody heard doesn't hold back the worst warning" {
  reports = [
    report(0, "tsunami", "Portsea", "10"),
    report(0, "tsunami", "Gull Bay", "3"),
    report(0, "tsunami", "Hilltop", "1"),
    report(1, "tsunami", "Portsea", "6"),
  ]

  expect bulletin(coast.with_fire(reports), 4, :interrupted) == [
    "tsunami 10 in Portsea. (superseded)",
    "tsunami 6 in Portsea.",
    "tsunami 3 in Gull Bay.",
    "tsunami 1 in Hilltop.",
  ]
}

test "nor does it make a rise wait for ordinary news" {
  drill = Drill(coast.with_fire([
    report(0, "shaking", "Hilltop", "5"),
    report(0, "tsunami", "Portsea", "1"),
    report(1, "tsunami", "Portsea", "10"),
    report(2, "tsunami", "Portsea", "6"),
  ]))

  var reader = Announcer { drill, if_superseded: :confirmed }
  expect reader.read_from(0s, 1) == ["tsunami 1 in Portsea. (superseded)"]
  reader.if_superseded = :interrupted
  expect reader.read_from(1_100ms, 3) == [
    "tsunami up to 10 from 1 in Portsea. (superseded)",
    "tsunami up to 6 from 1 in Portsea.",
    "shaking 5 in Hilltop.",
  ]
}

test "each of a town's figures goes ahead of a mild warning only once" {
  swings = List.filled_by(15, second => {
    report(u16(second), "tsunami", "Portsea", if second % 2 == 0 { "10" } else { "6" })
  })

  expect bulletin(
    coast.with_fire([report(0, "tsunami", "Gull Bay", "1")] + swings),
    3,
    :interrupted,
  )
    == [
      "tsunami 10 in Portsea. (superseded)",
      "tsunami 6 in Portsea. (superseded)",
      "tsunami 1 in Gull Bay.",
    ]
}

// The lines from 4 seconds on, when three fire warnings that have been read are all withdrawn.
fn after_all_clears(more: [NewReport], count: Int) -> List<Text> {
  fires: List<(Text, Text)> = [("Gull Bay", "A"), ("Cape Wren", "B"), ("Hilltop", "C")]
  drill = Drill(
    coast.with_fire(
      fires.map(((place, figure)) => report(0, "fire", place, figure))
        + fires.map(((place, _)) => report(4, "fire", place, none))
        + more
    )
  )

  var reader = Announcer { drill, if_superseded: :interrupted }
  expect reader.read_from(0s, 3)
    == ["fire A in Gull Bay.", "fire B in Cape Wren.", "fire C in Hilltop."]
  reader.read_from(4s, count)
}

test "a first warning doesn't wait behind all-clears on another topic" {
  expect after_all_clears([report(5, "tsunami", "Portsea", "10")], 4) == [
    "fire no A in Gull Bay.",
    "tsunami 10 in Portsea.",
    "fire no B in Cape Wren.",
    "fire no C in Hilltop.",
  ]
}

test "a first warning that keeps changing passes the all-clears only once" {
  changes = List.filled_by(10, i => report(u16(5 + i), "fire", "Portsea", "{5 + i}"))
  expect after_all_clears(changes, 5) == [
    "fire no A in Gull Bay.",
    "fire 5 in Portsea. (superseded)",
    "fire no B in Cape Wren.",
    "fire no C in Hilltop.",
    "fire 8 in Portsea. (superseded)",
  ]
}

test "the first such warning picks the topic, and the gravest area on it leads" {
  warnings = [
    report(5, "tsunami", "Portsea", "1"),
    report(5, "fire", "Portsea", "D"),
    report(5, "tsunami", "Hilltop", "6"),
  ]

  expect after_all_clears(warnings, 5)[1..] == [
    "tsunami 6 in Hilltop.",
    "tsunami 1 in Portsea.",
    "fire D in Portsea.",
    "fire no B in Cape Wren.",
  ]
}

// The next two lines at 6 seconds, when Portsea's warning has fallen, Gull Bay's has since gone
// back up to a figure that it has heard before, and `more` reports have come.
fn after_a_fall(more: [NewReport]) -> List<Text> {
  reports = [
    report(0, "tsunami", "Portsea", "10"),
    report(0, "tsunami", "Gull Bay", "6"),
    report(3, "tsunami", "Gull Bay", "3"),
    report(5, "tsunami", "Portsea", "1"),
    report(6, "tsunami", "Gull Bay", "6"),
  ]

  drill = Drill(coast.with_fire(reports + more))
  var reader = Announcer { drill, if_superseded: :interrupted }
  _ = reader.read_from(0s, 2)
  _ = reader.read_from(3s, 1)
  reader.read_from(6s, 2)
}

test "a fall gives way to a first warning on any topic, and then to a rise on its own" {
  rise = "tsunami up to 6 from 3 in Gull Bay."
  expect after_a_fall([]) == [rise, "tsunami down to 1 from 10 in Portsea."]
  expect after_a_fall([report(6, "fire", "Hilltop", "A")]) == ["fire A in Hilltop.", rise]
}

// This has the same reports sooner, and each line takes half a second.
test "the fall is picked before the rise takes the lead, so a first warning goes ahead of both" {
  reports = [
    report(0, "tsunami", "Portsea", "10"),
    report(0, "tsunami", "Gull Bay", "6"),
    report(2, "tsunami", "Gull Bay", "3"),
    report(3, "tsunami", "Portsea", "1"),
    report(4, "tsunami", "Gull Bay", "6"),
  ]

  has_fire = each(false, true)
  fire = if has_fire { [report(4, "fire", "Hilltop", "A")] } else { List<NewReport>() }
  var reader = Announcer { drill: Drill(coast.with_fire(reports + fire)), line_length: 500ms }
  expect reader.read_at([0s, 1s, 2s])
    == ["tsunami 10 in Portsea.", "tsunami 6 in Gull Bay.", "tsunami down to 3 from 6 in Gull Bay."]

  if has_fire { expect reader.read_at([4s]) == ["fire A in Hilltop."] }
  expect reader.read_at(if has_fire { [5s, 6s] } else { [4s, 5s] })
    == ["tsunami up to 6 from 3 in Gull Bay.", "tsunami down to 1 from 10 in Portsea."]
}

test "a warning after a withdrawal is a first warning again, so it doesn't wait" {
  drill = Drill(
    coast.script(
      [coast.new_topic("fire", 60), coast.new_topic("shaking")],
      [
        report(0, "fire", "Portsea", "A"),
        report(0, "shaking", "Hilltop", "5"),
        report(1, "fire", "Portsea", none),
        report(2, "fire", "Portsea", "A"),
      ],
    )
  )

  var reader = Announcer { drill, line_length: 500ms }
  expect reader.read_at([0s, 1s, 2s, 3s]) == [
    "fire A in Portsea.",
    "fire no A in Portsea.",
    "fire A in Portsea.",
    "shaking 5 in Hilltop.",
  ]
}
