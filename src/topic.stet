// A topic is one kind of news, such as shaking or a tsunami warning, with its approved sentences.
import json { Json }
import ./input { invalid }
import ./phrase { Phrase }
import ./template { Slot, Template, TemplateText }
import ./spec/scripted { has_scale_of }
import ./spec/wording { is_fit_for_air }

const max_scale_figures = 20
const correction_slots: List<Slot> = [:places, :value, :previous]

type RepeatSeconds = Int where 1 <= it <= 86_400

// A topic as the trainer writes it.
pub data NewTopic is Json {
  name: Phrase,
  news: TemplateText,
  correction: TemplateText,
  withdrawal: TemplateText,
  urgent: NewUrgency? = none,
  scale: List<Phrase>? = none,
  raised: TemplateText? = none,
  lowered: TemplateText? = none,
}

pub data NewUrgency is Json { repeat_seconds: RepeatSeconds, reminder: TemplateText }

pub data Topic {
  name: Text,
  news: Template,
  correction: Template,
  withdrawal: Template,
  urgent: Urgency?,
  scale: Scale? = none,
}

pub data Urgency { repeat_after: Duration, reminder: Template }

// `figures` has all that the topic's reports may give, mildest first. The templates word a rise and
// a fall, in place of the topic's `correction`.
pub data Scale { figures: List<Text>, raised: Template?, lowered: Template? }

// How high a figure is on its topic's scale, from 1 up. Having no figure is 0, and so is every
// figure of a topic with no scale, where none is above another.
pub type Level = u8

// `path` is where the topic is in the script, for errors.
pub fn Topic.new(new: NewTopic, path: Str) -> Topic {
  Topic {
    name: new.name.checked("{path}.name"),
    news: Template(new.news, [:places, :value], "{path}.news"),
    correction: Template(new.correction, correction_slots, "{path}.correction"),
    withdrawal: Template(new.withdrawal, [:places, :previous], "{path}.withdrawal"),
    urgent: new.urgent.map(urgent => Urgency {
      repeat_after: Duration.from_seconds(urgent.repeat_seconds),
      reminder: Template(urgent.reminder, [:places, :value], "{path}.urgent.reminder"),
    }),
    scale: read_scale(new, path),
  }
}

// Whether any of its templates has the slot {source}.
pub fn Topic.needs_sources(self) -> Bool {
  @news.names_source()
    or @correction.names_source()
    or @withdrawal.names_source()
    or @urgent?.reminder.names_source() == true
    or @scale?.raised?.names_source() == true
    or @scale?.lowered?.names_source() == true
}

fn read_scale(new: NewTopic, path: Str) -> Scale? {
  claim if succeeds { has_scale_of(result, new) }
  claim if succeeds and result is some(scale) {
    every figure in scale.figures { is_fit_for_air(figure) }
  }

  written = new.scale else {
    if new.raised is not none { fail invalid("{path}.raised", "needs a scale") }
    if new.lowered is not none { fail invalid("{path}.lowered", "needs a scale") }
    return none
  }

  if not 2 <= written.size <= max_scale_figures {
    fail invalid("{path}.scale", "must have 2 to {max_scale_figures} figures")
  }

  var figures = List<Text>()
  for index, phrase in written {
    figure = phrase.checked("{path}.scale[{index}]")
    if figures.has(figure) {
      fail invalid("{path}.scale[{index}]", "is already on the scale")
    }

    figures.push(figure)
  }

  Scale {
    figures,
    raised: new.raised.map(text => Template(text, correction_slots, "{path}.raised")),
    lowered: new.lowered.map(text => Template(text, correction_slots, "{path}.lowered")),
  }
}
