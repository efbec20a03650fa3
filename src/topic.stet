// A topic is one kind of news, such as shaking or a tsunami warning, with its approved sentences.
import json { Json }
import ./input { Phrase }
import ./template { Template, TemplateText }

type RepeatSeconds = Int where 1 <= it <= 86_400

// A topic as the trainer writes it.
pub data NewTopic is Json {
  name: Phrase,
  news: TemplateText,
  correction: TemplateText,
  withdrawal: TemplateText,
  urgent: NewUrgency? = none,
}

pub data NewUrgency is Json { repeat_seconds: RepeatSeconds, reminder: TemplateText }

pub data Topic {
  name: Text,
  news: Template,
  correction: Template,
  withdrawal: Template,
  urgent: Urgency?,
}

pub data Urgency { repeat_after: Duration, reminder: Template }

// `path` is where the topic is in the script, for errors.
pub fn Topic.new(new: NewTopic, path: Str) -> Topic {
  Topic {
    name: new.name,
    news: Template(new.news, [:places, :value], "{path}.news"),
    correction: Template(new.correction, [:places, :value, :previous], "{path}.correction"),
    withdrawal: Template(new.withdrawal, [:places, :previous], "{path}.withdrawal"),
    urgent: new.urgent.map(urgent => Urgency {
      repeat_after: Duration.from_seconds(urgent.repeat_seconds),
      reminder: Template(urgent.reminder, [:places, :value], "{path}.urgent.reminder"),
    }),
  }
}
