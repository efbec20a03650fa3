// The owner's own rehearsals of who takes a turn, with steady areas and warnings that keep
// changing.
import ./announcer { bulletin }
import ./coast
import ./drill { Drill, NewReport, Script }
import ./samples { report }

// A tsunami report for the place at every second from 0 to 14.
fn every_second(place: Str, figure: fn(Int) -> Int) -> List<NewReport> {
  List.filled_by(15, second => report(u16(second), "tsunami", place, "{figure(second)}"))
}

test "a town hears its warning though two others keep taking its figure and leaving it" {
  reports = [report(0, "tsunami", "Gull Bay", "5")]
    + every_second("Portsea", second => 5 + second % 2)
    + every_second("Hilltop", second => 6 - second % 2)
  expect bulletin(coast.plain(reports), 2, :interrupted)
    == ["tsunami 5 in Portsea and Gull Bay. (superseded)", "tsunami 5 in Gull Bay."]
}

test "two towns keep their place when a report about a third overtakes their line" {
  reports = [
    report(0, "shaking", "the coast", "5"),
    report(0, "shaking", "Hilltop", "4"),
    report(1, "shaking", "Portsea", "6"),
  ]

  expect bulletin(coast.plain(reports), 5, :interrupted) == [
    "shaking 5 in the coast. (superseded)",
    "shaking 5 in Gull Bay and Cape Wren.",
    "shaking 4 in Hilltop.",
    "shaking 6 in Portsea.",
    "nothing",
  ]
}

test "a steady town is grouped with the rest, but not under a region with one that has changed" {
  reports = [
    report(0, "shaking", "Gull Bay", "5"),
    report(0, "shaking", "Cape Wren", "5"),
    report(0, "shaking", "Hilltop", "5"),
    report(1, "shaking", "Hilltop", "6"),
    report(1, "shaking", "the coast", "5"),
  ]

  expect bulletin(coast.plain(reports), 2, :interrupted) == [
    "shaking 5 in Gull Bay, Cape Wren and Hilltop. (superseded)",
    "shaking 5 in Gull Bay and Cape Wren.",
  ]
}

test "a town is still steady if its region's report is overridden at the same instant" {
  reports = [
    report(0, "shaking", "the coast", "5"),
    report(1, "shaking", "Hilltop", "4"),
    report(1, "shaking", "the coast", "6"),
    report(1, "shaking", "Gull Bay", "5"),
  ]

  expect bulletin(coast.plain(reports), 4, :interrupted) == [
    "shaking 5 in the coast. (superseded)",
    "shaking 5 in Gull Bay.",
    "shaking 4 in Hilltop.",
    "shaking 6 in Portsea and Cape Wren.",
  ]
}

fn changing_in_portsea() -> List<NewReport> { every_second("Portsea", second => second) }

fn warning_beside_a_changing_one() -> Script {
  steady = [report(0, "tsunami", "Gull Bay", "A"), report(0, "shaking", "Hilltop", "5")]
  coast.plain(steady + changing_in_portsea(), repeat_seconds: 3)
}

test "a warning that keeps changing lets news and another's repeat through" {
  expect bulletin(warning_beside_a_changing_one(), 8, :confirmed) == [
    "tsunami A in Gull Bay.",
    "tsunami 1 in Portsea. (superseded)",
    "tsunami 2 not 1 in Portsea. (superseded)",
    "shaking 5 in Hilltop.",
    "tsunami 4 not 2 in Portsea. (superseded)",
    "tsunami 5 not 4 in Portsea. (superseded)",
    "Again tsunami A in Gull Bay.",
    "tsunami 7 not 5 in Portsea. (superseded)",
  ]
}

test "a first warning goes first however often it's broken off" {
  expect bulletin(warning_beside_a_changing_one(), 6, :interrupted)[1..]
    == List.filled_by(5, index => "tsunami {index + 1} in Portsea. (superseded)")
}

test "a change doesn't wait if no ordinary line is owed" {
  expect bulletin(coast.plain(changing_in_portsea(), repeat_seconds: 3), 4, :confirmed) == [
    "tsunami 0 in Portsea. (superseded)",
    "tsunami 1 not 0 in Portsea. (superseded)",
    "tsunami 2 not 1 in Portsea. (superseded)",
    "tsunami 3 not 2 in Portsea. (superseded)",
  ]
}

test "a first warning that's never finished doesn't bury another town's change" {
  reports = [
    report(0, "shaking", "Hilltop", "5"),
    report(0, "tsunami", "Gull Bay", "A"),
    report(2, "tsunami", "Gull Bay", "B"),
    report(4, "tsunami", "Gull Bay", "C"),
  ]

  expect bulletin(coast.plain(reports + changing_in_portsea()), 7, :interrupted) == [
    "tsunami A in Gull Bay.",
    "tsunami 1 in Portsea. (superseded)",
    "tsunami B not A in Gull Bay.",
    "tsunami 3 in Portsea. (superseded)",
    "tsunami 4 in Portsea. (superseded)",
    "tsunami C not B in Gull Bay.",
    "tsunami 6 in Portsea. (superseded)",
  ]
}

test "a change that has to wait still shares another town's line" {
  reports = [
    report(0, "shaking", "Hilltop", "5"),
    report(0, "tsunami", "Portsea", "A"),
    report(1, "tsunami", "Portsea", "B"),
    report(2, "tsunami", "Gull Bay", "B"),
    report(3, "tsunami", "Portsea", none),
    report(3, "tsunami", "Gull Bay", none),
  ]

  expect bulletin(coast.plain(reports), 5, :confirmed) == [
    "tsunami A in Portsea. (superseded)",
    "tsunami B not A in Portsea.",
    "tsunami B in Gull Bay. (superseded)",
    "tsunami no B in Portsea and Gull Bay.",
    "shaking 5 in Hilltop.",
  ]
}

test "a change is signalled once no ordinary line is left for it to wait for" {
  reports = [report(0, "shaking", "Hilltop", "5"), report(3, "shaking", "Hilltop", none)]
  expect bulletin(coast.plain(reports + changing_in_portsea()), 3, :confirmed) == [
    "tsunami 0 in Portsea. (superseded)",
    "tsunami 1 not 0 in Portsea. (superseded)",
    "shaking 5 in Hilltop. (superseded) (urgent waiting)",
  ]
}
