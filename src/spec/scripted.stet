// What a trainer's script says, defined for claims in its own names and words. The other claims are
// about a Drill's numbers, and `is_drill_of` ties those to the script. None of this runs.
import ../drill { Drill, NewReport, Report, Script }
import ../line { Line, Sentence }
import ../places { NewPlace }
import ../topic { NewTopic, Scale, Topic }
import ./attribution { is_attributed, latest_report }
import ./gravity { level_of }
import ./meaning { is_true_throughout, known, stated }
import ./nesting { all_places, are_distinct, areas_under, is_map_of }

// Whether the report has arrived, and is about this topic and a place that takes in this area.
pub spec fn applies(
  script: Script,
  report: NewReport,
  topic: Text,
  area: Text,
  now: Duration,
) -> Bool {
  Duration.from_seconds(report.at_seconds) <= now
    and report.topic.as_written() == topic
    and any place in all_places(script.places) {
      place.name == report.place and areas_under(place).has(area)
    }
}

// Of the reports that apply, the latest wins, and in a tie the last in the list.
pub spec fn wins(script: Script, index: Int, topic: Text, area: Text, now: Duration) -> Bool {
  winner = script.reports.get(index) else return false
  applies(script, winner, topic, area, now) and every other, report in script.reports {
    if applies(script, report, topic, area, now) {
      report.at_seconds < winner.at_seconds
        or (report.at_seconds == winner.at_seconds and other <= index)
    }
  }
}

// Whether the figure is spelled as the value is, or there's neither.
pub spec fn spells(figures: [Text], figure: Size?, value: Text?) -> Bool {
  match figure {
    some(number) => number < figures.size and value == figures[number]
    none => value is none
  }
}

// Whether the figure is the winning report's, or is none if no report applies yet.
pub spec fn is_scripted(
  figure: Size?,
  figures: [Text],
  script: Script,
  topic: Text,
  area: Text,
  now: Duration,
) -> Bool {
  (figure is none or any report in script.reports { applies(script, report, topic, area, now) })
    and every index, report in script.reports {
      if wins(script, index, topic, area, now) {
        report.value is some(value) and spells(figures, figure, value?.as_written())
      }
    }
}

// Whether `latest` has the winning report's source, exactly as that was written.
pub spec fn has_scripted_source(
  latest: Report?,
  script: Script,
  topic: Text,
  area: Text,
  now: Duration,
) -> Bool {
  every index, report in script.reports {
    if wins(script, index, topic, area, now) {
      latest is some(found) and found.source == report.source?.as_written()
    }
  }
}

pub spec fn has_scale_of(scale: Scale?, new: NewTopic) -> Bool {
  match (scale, new.scale) {
    (some(Scale { figures, .. }), some(written)) => are_distinct(figures)
      and figures.size == written.size
      and every position, figure in figures { figure == written[position].as_written() }
    (none, none) => true
    (some(_), none) | (none, some(_)) => false
  }
}

// Whether every report on a topic with a scale gives one of its figures, or null.
pub spec fn keeps_to_scales(script: Script) -> Bool {
  every report in script.reports {
    every topic in script.topics {
      if topic.name == report.topic
          and topic.scale is some(scale)
          and report.value is some(some(value)) {
        scale.has(value)
      }
    }
  }
}

pub spec fn is_topic_of(topic: Topic, new: NewTopic) -> Bool {
  topic.name == new.name.as_written()
    and has_scale_of(topic.scale, new)
    and match (topic.urgent, new.urgent) {
      (some(urgent), some(written)) =>
        urgent.repeat_after == Duration.from_seconds(written.repeat_seconds)
      (none, none) => true
      (some(_), none) | (none, some(_)) => false
    }
}

pub spec fn are_topics_of(topics: [Topic], new_topics: [NewTopic]) -> Bool {
  topics.size == new_topics.size
    and every index, topic in topics { is_topic_of(topic, new_topics[index]) }
}

// Whether the drill has the script's places and topics, and knows at each time what the script
// says.
pub spec fn is_drill_of(drill: Drill, script: Script) -> Bool {
  is_map_of(drill.places, script.places)
    and are_topics_of(drill.topics, script.topics)
    and are_distinct(drill.figures)
    and every topic in 0..drill.topics.size {
      every area, name in drill.places.area_names {
        every now: Duration {
          is_scripted(
            known(drill, topic, area, now),
            drill.figures,
            script,
            drill.topics[topic].name,
            name,
            now,
          )
            and has_scripted_source(
              latest_report(drill.places, drill.reports, topic, area, now),
              script,
              drill.topics[topic].name,
              name,
              now,
            )
        }
      }
    }
}

// The harm, in the trainer's own terms: whichever place a sentence names, and however deep inside
// it the trainer put an area, the sentence gives that area the value that the script has for it by
// now.
pub proof fn every_area_under_a_name_gets_its_own_value(
  script: Script,
  drill: Drill,
  lines: [Line],
  sentence: Sentence,
  place: NewPlace,
  area: Text,
  now: Duration,
) {
  require is_drill_of(drill, script) and is_true_throughout(drill, lines, sentence, now)
  require sentence.topic < drill.topics.size
  require all_places(script.places).has(place) and areas_under(place).has(area)
  require any named in sentence.places {
    drill.places.all.get(named)?.name == place.name.as_written()
  }

  claim is_scripted(
    stated(sentence.statement),
    drill.figures,
    script,
    script.topics[sentence.topic].name.as_written(),
    area,
    now,
  )
}

// The harm: nobody is quoted about an area unless the script's latest report for that area is
// theirs.
pub proof fn every_area_under_a_name_gets_its_own_source(
  script: Script,
  drill: Drill,
  sentence: Sentence,
  place: NewPlace,
  area: Text,
  now: Duration,
) {
  require is_drill_of(drill, script) and is_attributed(drill, sentence, now)
  require sentence.topic < drill.topics.size
  require all_places(script.places).has(place) and areas_under(place).has(area)
  require any named in sentence.places {
    drill.places.all.get(named)?.name == place.name.as_written()
  }

  claim if sentence.cited is some(cited) {
    has_scripted_source(
      drill.reports.get(cited),
      script,
      script.topics[sentence.topic].name.as_written(),
      area,
      now,
    )
  }
}

// The harm: a figure's level is just where the trainer put it on that topic's scale, however it's
// spelled or numbered, and whatever other scales it's on.
pub proof fn levels_follow_the_written_scale(
  script: Script,
  drill: Drill,
  topic: Int,
  position: Int,
  figure: Size,
) {
  require is_drill_of(drill, script)
  require script.topics.get(topic)?.scale is some(written)
    and written.get(position) is some(words)
    and spells(drill.figures, figure, words.as_written())
  claim level_of(drill, topic, figure) == position + 1
}
