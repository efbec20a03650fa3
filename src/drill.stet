// A drill is one imagined earthquake. The trainer sends it as a Script, and it never changes after
// that, so rehearsals can refer to its parts by their positions.
part proofs/drill

import json { Json }
import server/store
import ./input { invalid }
import ./name_list { NameList }
import ./phrase { Phrase }
import ./places { NewPlace, Places }
import ./topic { Level, NewTopic, Topic }
import ./spec/attribution { latest_report }
import ./spec/gravity { level_of }
import ./spec/meaning { is_about, known, latest_figure }
import ./spec/nesting { are_distinct, inside_is_nested, is_map_of }
import ./spec/scripted {
  applies, are_topics_of, has_scripted_source, is_drill_of, is_scripted, keeps_to_scales, spells,
  wins,
}
import ./spec/secrecy { is_so_far }
import ./spec/wording { is_fit_drill, is_fit_for_air, is_fit_topic }

const max_topics = 20
const max_reports = 5_000

pub data Script is Json {
  title: Phrase,
  places: List<NewPlace>,
  topics: List<NewTopic>,
  reports: List<NewReport>,
  name_list: NameList = NameList {},
}

type ReportSeconds = Int where 0 <= it <= 86_400

// `value` has to be sent, so that leaving it out by mistake doesn't withdraw a warning.
pub data NewReport is Json {
  at_seconds: ReportSeconds,
  topic: Phrase,
  place: Phrase,
  value: Phrase??,
  source: Phrase? = none,
}

// A position in `Drill.figures`. Two figures are the same only if they're spelled the same.
pub type Figure = Size

// From `at` on, this is the topic's figure for every area in the place. None withdraws it.
pub data Report { at: Duration, topic: Size, place: Size, figure: Figure?, source: Text? = none }

pub type Drill {
  pub readonly title: Text,
  pub readonly places: Places,
  pub readonly topics: List<Topic>,
  pub readonly figures: List<Text>,
  pub readonly reports: List<Report>,
  pub readonly name_list: NameList,
}
  // Reports are in order of time, so a later one in the list supersedes an earlier one.
  claim every i in 1..@reports.size { @reports[i - 1].at <= @reports[i].at }

pub Drill is store.Row

// Fails with a 400 that names the first mistake in the script.
pub fn Drill.new(script: Script) -> Drill {
  claim if succeeds { is_drill_of(result, script) and keeps_to_scales(script) }
  claim if succeeds { is_fit_drill(result) }

  title = script.title.checked("title")
  (places, topics) = (Places(script.places), read_topics(script.topics))
  (figures, reports) = read_reports(script.reports, places, topics)
  drill = Drill {
    title,
    places,
    topics,
    figures,
    reports: in_order_of_time(reports),
    name_list: script.name_list,
  }

  proof reads_as_scripted(drill, reports, script)
  drill
}

// The drill as the announcer may know it at `elapsed`, which is none before the start. It has only
// the reports that have arrived, and only their figures. Those keep their positions, which lines
// refer to, so any other figure among them is left blank.
pub fn Drill.so_far(self, elapsed: Duration?) -> Drill {
  claim is_so_far(result, self, elapsed)

  reports = @reports.filter(report => elapsed is some(now) and report.at <= now)
  var figures = List<Text>()
  for report in reports {
    figure = report.figure else continue
    if figure >= figures.size { figures.grow_to(figure + 1, "") }
    figures[figure] = @figures[figure]
  }

  Drill { title: @title, places: @places, topics: @topics, figures, reports, name_list: @name_list }
}

pub fn Drill.level(self, topic: Int, figure: Figure?) -> Level {
  claim result == level_of(self, topic, figure)

  (some(scale), some(given)) = (@topics[topic].scale, figure) else return 0
  position = scale.figures.find(@figures[given]) else panic("every report is on its topic's scale")
  Level(position + 1)
}

// Whether a line that cites one report would be right about the source of another. Both are
// positions in `reports`, and a line that cites none is never wrong.
pub fn Drill.may_cite(self, cited: Size?, report: Size) -> Bool {
  @reports[cited else return true].source == @reports[report].source
}

fn in_order_of_time(reports: [Report]) -> List<Report> {
  claim is_stably_sorted(result, reports)

  reports.sorted_by(it => it.at)
}

fn read_topics(new_topics: [NewTopic]) -> List<Topic> {
  claim if succeeds {
    are_topics_of(result, new_topics) and are_distinct(result.map(topic => topic.name))
  }

  claim if succeeds {
    every topic in result { is_fit_topic(topic) }
  }

  if not 1 <= new_topics.size <= max_topics {
    fail invalid("topics", "must have 1 to {max_topics}")
  }

  var topics = List<Topic>()
  for index, new in new_topics {
    if new_topics[..index].any(earlier => earlier.name == new.name) {
      fail invalid("topics[{index}].name", "is already the name of another topic")
    }

    topics.push(Topic(new, "topics[{index}]"))
  }

  topics
}

// Returns each distinct figure, and the reports that refer to them.
fn read_reports(
  new_reports: [NewReport],
  places: Places,
  topics: [Topic],
) -> (List<Text>, List<Report>) {
  claim if succeeds {
    are_distinct(result.0) and are_reports_of(result.1, new_reports, places, topics, result.0)
  }

  claim if succeeds {
    (every figure in result.0 { is_fit_for_air(figure) }) and every report in result.1 {
      if report.source is some(source) { is_fit_for_air(source) }
    }
  }

  if not 1 <= new_reports.size <= max_reports {
    fail invalid("reports", "must have 1 to {max_reports}")
  }

  var places_by_name = Map<Text, Size>()
  for index, place in places.all { places_by_name[place.name] = index }
  prove every name, place in places_by_name { places.all.get(place)?.name == name }

  var figures = Map<Text, Figure>(), reports = List<Report>()
  for index, new in new_reports {
    invariant every position, text in figures.keys() { figures.get(text) == position }
    invariant are_reports_of(reports, new_reports[..index], places, topics, figures.keys())

    // A report's text is checked before anything is looked up by it.
    topic_name = new.topic.checked("reports[{index}].topic")
    place_name = new.place.checked("reports[{index}].place")
    given = new.value.map(sent => sent.map(phrase => phrase.checked("reports[{index}].value")))
    source = new.source.map(phrase => phrase.checked("reports[{index}].source"))

    topic = topics.find_where(topic => topic.name == topic_name)
      else fail invalid("reports[{index}].topic", "isn't one of the drill's topics")

    place = places_by_name.get(place_name)
      else fail invalid("reports[{index}].place", "isn't one of the drill's places")

    value = given else fail invalid("reports[{index}].value", "is needed, or null to withdraw")
    if value is some(text) and topics[topic].scale is some(scale) and not scale.figures.has(text) {
      fail invalid("reports[{index}].value", "isn't on its topic's scale")
    }

    if source is none and topics[topic].needs_sources() {
      fail invalid("reports[{index}].source", "is needed, as a template of its topic names it")
    }

    figure = value.map(text => figures.get_or_insert(text, figures.size))
    at = Duration.from_seconds(new.at_seconds)
    reports.push(Report { at, topic, place, figure, source })
  }

  (figures.keys(), reports)
}
