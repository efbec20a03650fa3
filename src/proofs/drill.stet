// Why a drill's sorted and numbered reports say what its script does.
part of drill

// Whether the report is the one that was written, with positions in place of its names.
spec fn is_report_of(
  report: Report,
  new: NewReport,
  places: Places,
  topics: [Topic],
  figures: [Text],
) -> Bool {
  report.at == Duration.from_seconds(new.at_seconds)
    and topics.get(report.topic)?.name == new.topic.as_written()
    and places.all.get(report.place)?.name == new.place.as_written()
    and report.source == new.source?.as_written()
    and new.value is some(value)
    and spells(figures, report.figure, value?.as_written())
    and if value is some(phrase) and topics.get(report.topic)?.scale is some(scale) {
      scale.figures.has(phrase.as_written())
    }
}

spec fn are_reports_of(
  reports: [Report],
  new_reports: [NewReport],
  places: Places,
  topics: [Topic],
  figures: [Text],
) -> Bool {
  reports.size == new_reports.size and every index, report in reports {
    is_report_of(report, new_reports[index], places, topics, figures)
  }
}

// `origins` has the position that each sorted report was listed at.
spec fn is_sorted_from(sorted: [Report], listed: [Report], origins: [Int]) -> Bool {
  is_gathered(sorted, listed, origins) and every j in 0..sorted.size {
    every i in 0..j {
      sorted[i].at < sorted[j].at or (sorted[i].at == sorted[j].at and origins[i] < origins[j])
    }
  }
}

spec fn is_stably_sorted(sorted: [Report], listed: [Report]) -> Bool {
  any origins: List<Int> { is_sorted_from(sorted, listed, origins) }
}

proof fn none_is_known_without_a_report(
  reports: [Report],
  places: Places,
  topic: Int,
  area: Int,
  now: Duration,
) {
  claim latest_figure(places, reports, topic, area, now) is none
    or any report in reports { is_about(report, places, topic, area, now) }
}

proof fn last_report_decides(
  reports: [Report],
  last: Int,
  places: Places,
  topic: Int,
  area: Int,
  now: Duration,
) {
  require 0 <= last < reports.size and is_about(reports[last], places, topic, area, now)
  require every later in last + 1..reports.size {
    not is_about(reports[later], places, topic, area, now)
  }

  claim latest_figure(places, reports, topic, area, now) == reports[last].figure
  claim latest_report(places, reports, topic, area, now) == reports[last]
}

// Sorting puts the report that wins after every other that applies.
proof fn winner_decides(
  sorted: [Report],
  listed: [Report],
  origins: [Int],
  winner: Int,
  places: Places,
  topic: Int,
  area: Int,
  now: Duration,
) {
  require is_sorted_from(sorted, listed, origins)
  require 0 <= winner < listed.size and is_about(listed[winner], places, topic, area, now)
  require every other, report in listed {
    if is_about(report, places, topic, area, now) {
      report.at < listed[winner].at or (report.at == listed[winner].at and other <= winner)
    }
  }

  claim latest_figure(places, sorted, topic, area, now) == listed[winner].figure
  claim latest_report(places, sorted, topic, area, now) == listed[winner]

  prove origins.count_of(winner) == 1

  if origins.find(winner) is some(last) {
    last_report_decides(sorted, last, places, topic, area, now)
  }
}

spec fn is_read_from(drill: Drill, listed: [Report], script: Script) -> Bool {
  is_map_of(drill.places, script.places)
    and are_distinct(drill.topics.map(topic => topic.name))
    and are_reports_of(listed, script.reports, drill.places, drill.topics, drill.figures)
    and is_stably_sorted(drill.reports, listed)
}

proof fn known_is_scripted(
  drill: Drill,
  listed: [Report],
  script: Script,
  topic: Int,
  area: Int,
  now: Duration,
) {
  require is_read_from(drill, listed, script)
  require 0 <= topic < drill.topics.size and 0 <= area < drill.places.area_names.size

  spec (topic_name, area_name) = (drill.topics[topic].name, drill.places.area_names[area])
  spec latest = latest_report(drill.places, drill.reports, topic, area, now)
  claim has_scripted_source(latest, script, topic_name, area_name, now)
  claim is_scripted(
    known(drill, topic, area, now),
    drill.figures,
    script,
    topic_name,
    area_name,
    now,
  )

  prove every index in 0..listed.size {
    is_about(listed[index], drill.places, topic, area, now)
      == applies(script, script.reports[index], topic_name, area_name, now)
  } by {
    inside_is_nested(drill.places, script.places, listed[index].place, area)
  }

  none_is_known_without_a_report(drill.reports, drill.places, topic, area, now)
  prove every index in 0..listed.size {
    if wins(script, index, topic_name, area_name, now) {
      known(drill, topic, area, now) == listed[index].figure and latest == listed[index]
    }
  } by {
    prove every origins: List<Int> {
      if is_sorted_from(drill.reports, listed, origins) {
        known(drill, topic, area, now) == listed[index].figure and latest == listed[index]
      }
    } by {
      winner_decides(drill.reports, listed, origins, index, drill.places, topic, area, now)
    }
  }
}

proof fn reads_as_scripted(drill: Drill, listed: [Report], script: Script) {
  require is_read_from(drill, listed, script)
  require are_topics_of(drill.topics, script.topics) and are_distinct(drill.figures)
  claim is_drill_of(drill, script) and keeps_to_scales(script)

  prove every topic in 0..drill.topics.size {
    every area, name in drill.places.area_names {
      every now: Duration {
        is_scripted(
          known(drill, topic, area, now),
          drill.figures,
          script,
          drill.topics[topic].name,
          name,
          now,
        )
          and has_scripted_source(
            latest_report(drill.places, drill.reports, topic, area, now),
            script,
            drill.topics[topic].name,
            name,
            now,
          )
      }
    }
  } by {
    known_is_scripted(drill, listed, script, topic, area, now)
  }
}
