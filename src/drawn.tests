// Generated drills and rehearsals: any nesting of up to 12 places, up to 4 topics of which any may
// be urgent, have a scale or name sources, and pauses that fall just before, on and between whole
// seconds.
import ./drill { NewReport, Script }
import ./name_list { NameList }
import ./phrase { Phrase }
import ./places { NewPlace }
import ./template { TemplateText }
import ./topic { NewTopic, NewUrgency }
import ./transcript { Verdict }

pub const last_second = 40

type Depth = Size where it <= 4
type Depths = List<Depth> where it.size <= 11
type Repeat = u8 where 1 <= it <= 30
type Repeats = List<Repeat?> where it.size <= 3
type Second = u8 where it <= last_second
type ValueNumber = Size where it < 6
type NameCount = Int where 1 <= it <= 3

// A scale starts at any of its figures, so that its order isn't that of their spelling.
type ScaleSize = Size where 2 <= it <= 6
data Ladder { size: ScaleSize, mildest: ValueNumber }

fn Ladder.figures(self) -> List<Text> { List.filled_by(@size, i => "#{(@mildest + i) % @size}") }

// There are few sources, so that areas often share one.
type SourceNumber = Size where it < 3

const kinds: List<Text> = ["news", "correction", "withdrawal", "reminder"]

// Whether each of those kinds of line names its source, on one topic.
type Attribution = [Bool; 4]

data Event { at: Second, topic: u8, place: u8, value: ValueNumber?, source: SourceNumber }

// Each list has its first item beside it, so that none is empty.
pub data Plan {
  depths: Depths,
  first_topic: Repeat?,
  more_topics: Repeats,
  first_event: Event,
  more_events: List<Event>,
  max_names: NameCount,
  ladders: [Ladder?; 4],
  attributions: [Attribution?; 4],
}

pub data Report { at: Duration, topic: Int, place: Int, value: Text?, source: Text = "source 0" }

pub data Scene {
  depths: List<Int>,  // an outline of the places, in which each is inside the last that's shallower
  topics: List<Duration?>,  // how often each is repeated, if it's urgent
  reports: List<Report>,
  max_names: NameCount,
  scales: Map<Int, List<Text>> = Map(),  // by topic
  // the topic and the kind of each template that names a source
  attributed: List<(Int, Text)> = [],
}

pub fn Scene.names_source(self, topic: Int, kind: Text) -> Bool { @attributed.has((topic, kind)) }

// A topic with no scale has three figures, so that they often meet.
pub fn Scene.figure(self, topic: Int, number: Int) -> Text {
  "#{number % (@scales.get(topic)?.size else 3)}"
}

pub fn Plan.scene(self) -> Scene {
  var depths: List<Int> = [0]
  for depth in @depths { depths.push(min(depth, depths[depths.size - 1] + 1)) }
  topics = ([@first_topic] + @more_topics).map(
    repeat => repeat.map(seconds => Duration.from_seconds(seconds))
  )
  var scene = Scene { depths, topics, reports: [], max_names: @max_names }
  for topic in 0..topics.size {
    if @ladders[topic] is some(ladder) { scene.scales[topic] = ladder.figures() }
    for index, is_named in @attributions[topic] else continue {
      if is_named { scene.attributed.push((topic, kinds[index])) }
    }
  }

  reports = ([@first_event] + @more_events).map(event => Report {
    at: Duration.from_seconds(event.at),
    topic: Int(event.topic) % topics.size,
    place: Int(event.place) % depths.size,
    value: event.value.map(number => scene.figure(Int(event.topic) % topics.size, number)),
    source: "source {event.source}",
  })

  Scene { ..scene, reports }
}

pub fn Scene.place_count(self) -> Int { @depths.size }

// Whether `inner` is the place, or is somewhere inside it.
pub fn Scene.contains(self, place: Int, inner: Int) -> Bool {
  place <= inner and @depths[place + 1..inner + 1].all(depth => depth > @depths[place])
}

pub fn Scene.areas(self) -> List<Int> {
  List
    .filled_by(@depths.size, place => place)
    .filter(place => (@depths.get(place + 1) else 0) <= @depths[place])
}

pub fn place_name(place: Int) -> Text { "place {place}" }
pub fn topic_name(topic: Int) -> Text { "topic {topic}" }

pub fn number_in(name: Str) -> Int {
  name.cut_last(' ').1?.to_int() else panic("it has no number")
}

fn Scene.nested(self, parent: Int?) -> List<NewPlace> {
  var places = List<NewPlace>()
  for place, depth in @depths {
    is_child = match parent {
      some(outer) => depth == @depths[outer] + 1 and @contains(outer, place)
      none => depth == 0
    }

    if is_child {
      places.push(NewPlace { name: Phrase(place_name(place)), places: @nested(place) })
    }
  }

  places
}

// Every sentence reads "kind;topic;places;value;previous;source".
fn Scene.template(self, kind: Str, topic: Int, figures: Str) -> TemplateText {
  source = if @names_source(topic, kind) { `{source}` } else { "" }
  TemplateText("{kind};{topic_name(topic)};\{places};{figures};{source}")
}

pub fn Scene.script(self) -> Script {
  topics = List.filled_by(@topics.size, topic => NewTopic {
    name: Phrase(topic_name(topic)),
    news: @template("news", topic, `{value};`),
    correction: @template("correction", topic, `{value};{previous}`),
    withdrawal: @template("withdrawal", topic, `;{previous}`),
    urgent: @topics[topic].map(repeat => NewUrgency {
      repeat_seconds: repeat.seconds(),
      reminder: @template("reminder", topic, `{value};`),
    }),
    scale: @scales.get(topic).map(figures => figures.map(figure => Phrase(figure))),
  })

  reports = @reports.map(report => NewReport {
    at_seconds: report.at.seconds(),
    topic: Phrase(topic_name(report.topic)),
    place: Phrase(place_name(report.place)),
    value: some(report.value.map(value => Phrase(value))),
    source: Phrase(report.source),
  })

  Script {
    title: Phrase("Drawn"),
    places: @nested(none),
    topics,
    reports,
    name_list: NameList { max_names: @max_names },
  }
}

table Fraction | length: Duration {
  whole        | 0ms
  just_after   | 1ms
  half         | 500ms
  just_before  | 999ms
}

type PauseSeconds = u8 where it <= 12
pub data Pause { seconds: PauseSeconds, fraction: Fraction = :whole }

fn Pause.length(self) -> Duration { Duration.from_seconds(@seconds) + @fraction.length }

pub type Step = pause(Pause) | ask | confirm | interrupt | read_for(Pause)
pub type Action = pause(Duration) | ask | settle(Verdict)

pub fn Step.actions(self) -> List<Action> {
  match self {
    :pause(pause) => [:pause(pause.length())]
    :ask => [:ask]
    :confirm => [:settle(:confirmed)]
    :interrupt => [:settle(:interrupted)]
    :read_for(pause) => [:ask, :pause(pause.length()), :settle(:confirmed)]
  }
}
