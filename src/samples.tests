// The drill that most tests use.
import json
import ./drill { Drill, Script }
import ./input { Phrase }
import ./places { NewPlace }

fn region(name: Phrase, areas: [Phrase]) -> NewPlace {
  NewPlace { name, places: areas.map(area => NewPlace { name: area }) }
}

pub fn script(title: Phrase = "Quake") -> Script {
  regions = [region("the coast", ["Port", "Bay", "Cape"]), region("the uplands", ["Hill", "Vale"])]
  Script { title, places: [NewPlace { name: "the province", places: regions }] }
}

pub fn script_json(title: Phrase = "Quake") -> Text { json.encode_deep(script(title)) }

pub fn drill(title: Phrase = "Quake") -> Drill { Drill(script(title)) }
