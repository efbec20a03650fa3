// The drill that most tests use.
import json
import ./drill { Drill, NewReport, Script }
import ./phrase { Phrase }
import ./places { NewPlace }
import ./topic { NewTopic, NewUrgency }

pub fn phrases(texts: [Text]) -> List<Phrase> { texts.map(text => Phrase(text)) }

pub fn new_place(name: Str, places: [NewPlace] = []) -> NewPlace {
  NewPlace { name: Phrase(name), places }
}

pub fn region(name: Str, areas: [Text]) -> NewPlace {
  new_place(name, areas.map(area => new_place(area)))
}

pub fn shaking() -> NewTopic {
  NewTopic {
    name: Phrase("shaking"),
    news: `Intensity {value} in {places}.`,
    correction: `Correction: intensity {value} in {places}, not {previous}.`,
    withdrawal: `Intensity {previous} in {places} is withdrawn.`,
  }
}

fn tsunami() -> NewTopic {
  NewTopic {
    name: Phrase("tsunami"),
    news: `Leave {places}: waves of {value}.`,
    correction: `Correction: waves of {value} in {places}, not {previous}.`,
    withdrawal: `The warning of {previous} waves in {places} is lifted.`,
    urgent: NewUrgency { repeat_seconds: 30, reminder: `Again, leave {places}: waves of {value}.` },
  }
}

pub fn report(
  at_seconds: u16,
  topic: Str,
  place: Str,
  value: Str?,
  source: Str? = none,
) -> NewReport {
  NewReport {
    at_seconds,
    topic: Phrase(topic),
    place: Phrase(place),
    value: some(value.map(text => Phrase(text))),
    source: source.map(text => Phrase(text)),
  }
}

pub fn script(title: Str = "Quake") -> Script {
  regions = [region("the coast", ["Port", "Bay", "Cape"]), region("the uplands", ["Hill", "Vale"])]
  Script {
    title: Phrase(title),
    places: [new_place("the province", regions)],
    topics: [shaking(), tsunami()],
    reports: [report(0, "shaking", "the coast", "5"), report(10, "shaking", "Port", "6")],
  }
}

pub fn json_of(written: Script) -> Text {
  json.encode_deep(written) catch _ { panic("a test's places are never that deep") }
}

pub fn script_json(title: Str = "Quake") -> Text { json_of(script(title)) }

pub fn drill() -> Drill { Drill(script()) }

pub fn drill_with(reports: [NewReport]) -> Drill { Drill(Script { ..script(), reports }) }

pub fn place(drill: Drill, name: Str) -> Size {
  drill.places.all.find_where(place => place.name == name) else panic("no such place")
}
