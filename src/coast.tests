// The drills of the owner's own cases. Each has the same places: "the coast", which is Portsea,
// Gull Bay and Cape Wren, and then Hilltop.
import ./drill { NewReport, Script }
import ./phrase { Phrase }
import ./samples { new_place, phrases, region }
import ./template { TemplateText }
import ./topic { NewTopic, NewUrgency }

pub fn script(topics: [NewTopic], reports: [NewReport]) -> Script {
  Script {
    title: Phrase("Cases"),
    places: [region("the coast", ["Portsea", "Gull Bay", "Cape Wren"]), new_place("Hilltop")],
    topics,
    reports,
  }
}

// It's urgent if it has `repeat_seconds`. Each of its templates has `ending` before the full stop.
pub fn new_topic(name: Str, repeat_seconds: u8? = none, ending: Str = "") -> NewTopic {
  rest = "in \{places}{ending}."
  NewTopic {
    name: Phrase(name),
    news: TemplateText("{name} \{value} {rest}"),
    correction: TemplateText("{name} \{value} not \{previous} {rest}"),
    withdrawal: TemplateText("{name} no \{previous} {rest}"),
    urgent: repeat_seconds.map(seconds => NewUrgency {
      repeat_seconds: seconds,
      reminder: TemplateText("Again {name} \{value} {rest}"),
    }),
  }
}

pub const says_source = `, says {source}`

pub fn scaled_tsunami(repeat_seconds: u8 = 60, ending: Str = "") -> NewTopic {
  rest = "from \{previous} in \{places}{ending}."
  NewTopic {
    ..new_topic("tsunami", repeat_seconds, ending),
    scale: phrases(["1", "3", "6", "10"]),
    raised: TemplateText("tsunami up to \{value} {rest}"),
    lowered: TemplateText("tsunami down to \{value} {rest}"),
  }
}

fn scaled_shaking() -> NewTopic {
  NewTopic { ..new_topic("shaking"), scale: phrases(["1", "2", "3", "4", "5", "6", "7"]) }
}

pub fn plain(reports: [NewReport], repeat_seconds: u8 = 60) -> Script {
  script([new_topic("tsunami", repeat_seconds), new_topic("shaking")], reports)
}

pub fn with_scales(reports: [NewReport], repeat_seconds: u8 = 60) -> Script {
  script([scaled_tsunami(repeat_seconds), scaled_shaking()], reports)
}

pub fn with_fire(reports: [NewReport]) -> Script {
  script([scaled_tsunami(), scaled_shaking(), new_topic("fire", repeat_seconds: 60)], reports)
}

pub fn with_sources(reports: [NewReport], repeat_seconds: u8 = 60) -> Script {
  topics = [scaled_tsunami(repeat_seconds, says_source), new_topic("shaking", ending: says_source)]
  script(topics, reports)
}
