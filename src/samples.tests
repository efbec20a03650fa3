// The drill that most tests use.
import json
import ./drill { Drill, NewReport, Script }
import ./input { Phrase }
import ./places { NewPlace }
import ./topic { NewTopic, NewUrgency }

fn region(name: Phrase, areas: [Phrase]) -> NewPlace {
  NewPlace { name, places: areas.map(area => NewPlace { name: area }) }
}

pub fn shaking() -> NewTopic {
  NewTopic {
    name: "shaking",
    news: `Intensity {value} in {places}.`,
    correction: `Correction: intensity {value} in {places}, not {previous}.`,
    withdrawal: `Intensity {previous} in {places} is withdrawn.`,
  }
}

fn tsunami() -> NewTopic {
  NewTopic {
    name: "tsunami",
    news: `Leave {places}: waves of {value}.`,
    correction: `Correction: waves of {value} in {places}, not {previous}.`,
    withdrawal: `The warning of {previous} waves in {places} is lifted.`,
    urgent: NewUrgency { repeat_seconds: 30, reminder: `Again, leave {places}: waves of {value}.` },
  }
}

pub fn report(
  at_seconds: u16,
  topic: Str,
  place: Str,
  value: Phrase?,
  source: Phrase? = none,
) -> NewReport {
  NewReport { at_seconds, topic, place, value: some(value), source }
}

pub fn script(title: Phrase = "Quake") -> Script {
  regions = [region("the coast", ["Port", "Bay", "Cape"]), region("the uplands", ["Hill", "Vale"])]
  Script {
    title,
    places: [NewPlace { name: "the province", places: regions }],
    topics: [shaking(), tsunami()],
    reports: [report(0, "shaking", "the coast", "5"), report(10, "shaking", "Port", "6")],
  }
}

pub fn json_of(written: Script) -> Text {
  json.encode_deep(written) catch _ { panic("a test's places are never that deep") }
}

pub fn script_json(title: Phrase = "Quake") -> Text { json_of(script(title)) }

pub fn drill() -> Drill { Drill(script()) }

pub fn drill_with(reports: [NewReport]) -> Drill { Drill(Script { ..script(), reports }) }

pub fn place(drill: Drill, name: Str) -> Size {
  drill.places.all.find_where(place => place.name == name) else panic("no such place")
}
