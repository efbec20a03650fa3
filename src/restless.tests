// Generated rehearsals in which some figures never stop changing. The other areas still have to
// hear their news and their repeats, in whatever order the lines are chosen.
import ./drawn { Pause, Report, Scene }
import ./drill { Drill }
import ./model { Listener, Model }
import ./transcript { Transcript }

type Seconds = u8 where 1 <= it <= 3
type SourceCount = u8 where 1 <= it <= 3
type Values = List<u8?> where it.size <= 4

// A place whose figure goes round `values`, or is always new if there are none. If those are among
// the plan's figures, it may share a line with an area that's steady. On a topic with a scale
// it keeps to that, and goes round all of it if there are no `values`. Its source goes round too.
data Restless {
  topic: u8,
  place: u8,
  period: Seconds,
  values: Values,
  has_plan_figures: Bool,
  source_count: SourceCount = 1,
}

type MoreRestless = List<Restless> where it.size <= 2

fn Restless.reports(self, scene: Scene, until: Int) -> List<Report> {
  topic = Int(@topic) % scene.topics.size
  has_scale = scene.scales.has(topic)
  List.filled_by(until / @period + 1, index => Report {
    at: Duration.from_seconds(index * @period),
    topic,
    place: Int(@place) % scene.place_count(),
    value: if @values.is_empty() {
      if has_scale { scene.figure(topic, index) } else { "~{index}" }
    } else {
      @values[index % @values.size].map(value => {
        if has_scale or @has_plan_figures { scene.figure(topic, value) } else { "~{value}" }
      })
    },
    source: "source {index % @source_count}",
  })
}

fn is_about(scene: Scene, report: Report, listener: Listener) -> Bool {
  report.topic == listener.topic and scene.contains(report.place, listener.area)
}

fn has_heard_since(listener: Listener, time: Duration) -> Bool {
  listener.heard_at is some(at) and at > time
}

// What the announcer does with a line that's superseded. One who heeds signals finishes first
// warnings too, but also breaks off whenever an urgent line is waiting.
type Habit = reads_on | breaks_off | finishes_first_warnings | heeds_signals

fn Habit.breaks_off_line(self, model: Model) -> Bool {
  match self {
    :reads_on => false
    :breaks_off => model.has_superseded_line()
    :finishes_first_warnings => model.has_superseded_line() and not model.has_first_warning()
    :heeds_signals => model.was_signalled() or Habit.finishes_first_warnings.breaks_off_line(model)
  }
}

fn check_steady_areas(take scene: Scene, places: [Restless], line_seconds: Seconds, habit: Habit) {
  // There's time for every repeat to fall due, and then for four lines to each area on each topic.
  lines_for_all = 4 * scene.areas().size * scene.topics.size
  end = drawn.last_second + 40 + lines_for_all * line_seconds
  changes = places.flat_map(restless => restless.reports(scene, 2 * end))
  scene.reports.extend(changes)
  drill = Drill(scene.script())
  var model = Model(scene), transcript = Transcript()

  // A first warning goes ahead of all that's ordinary, for as long as it's never finished.
  has_restless_warning = changes.any(report => scene.topics[report.topic] is not none)
  is_urgent_only = has_restless_warning and habit is :breaks_off
  is_steady =
    model.listeners.map(listener => not changes.any(report => is_about(scene, report, listener)))

  // Once every repeat is due, changing warnings put off the deadline for ordinary lines, but only
  // so many may come in a row.
  var ordinary_end = end, urgent_run = 0
  last_report = drawn.last_second * 1s
  loop {
    var is_urgent_left = false, is_ordinary_left = false
    for index, listener in model.listeners {
      if not is_steady[index] { continue }
      is_urgent = scene.topics[listener.topic] is not none
      is_owed_repeat =
        is_urgent and listener.known is not none and not has_heard_since(listener, last_report)
      if listener.is_behind() and is_urgent {
        is_urgent_left = true
      } else if (listener.is_behind() or is_owed_repeat) and not is_urgent_only {
        is_ordinary_left = true
      }
    }

    if model.now > last_report and not is_urgent_left and not is_ordinary_left { break }
    expect model.now < if is_urgent_left { end * 1s } else { ordinary_end * 1s }
    expect urgent_run <= lines_for_all

    for step in [drawn.Step.ask, :pause(Pause { seconds: line_seconds }), :ask] {
      model.take_step(edit transcript, drill, step)
    }

    if has_restless_warning and model.has_urgent_line() and model.now > last_report + 30s {
      ordinary_end += line_seconds
      if not is_urgent_only { urgent_run += 1 }
    } else {
      urgent_run = 0
    }

    verdict: drawn.Step = if habit.breaks_off_line(model) { :interrupt } else { :confirm }
    model.take_step(edit transcript, drill, verdict)
  }
}

test "figures that never stop changing don't keep other areas from their lines" (
  plan: drawn.Plan,
  first: Restless,
  more: MoreRestless,
  line_seconds: Seconds,
  habit: Habit,
) {
  check_steady_areas(plan.scene(), [first] + more, line_seconds, habit)
}

type Neighbours = List<u8> where 2 <= it.size <= 3

test "neighbours that pass a steady area's figure between them don't keep it from its line" (
  plan: drawn.Plan,
  topic: u8,
  neighbours: Neighbours,
  other_value: u8?,
  line_seconds: Seconds,
  habit: Habit,
) {
  var scene = plan.scene()
  for place in scene.areas() {
    at = drawn.last_second * 1s
    scene.reports.push(Report { at, topic: Int(topic) % scene.topics.size, place, value: "#0" })
  }

  places = List.filled_by(neighbours.size, index => Restless {
    topic,
    place: neighbours[index],
    period: line_seconds,
    values: Values(List.filled_by(neighbours.size, turn => if turn == index {
      some(0)
    } else {
      other_value
    })),
    has_plan_figures: true,
  })

  check_steady_areas(scene, places, line_seconds, habit)
}

type Changes = List<(u8, u8?)> where it.size <= 12

test "a steady area hears its third line, whichever neighbours change one after another" (
  plan: drawn.Plan,
  changes: Changes,
  line_seconds: Seconds,
) {
  // Every area starts with one figure on the first topic. The first area's is the only one that's
  // sure to stand still, and no later figure is graver, so it leads until it has heard its line.
  var scene = Scene { ..plan.scene(), reports: [], attributed: [] }
  areas = scene.areas()
  gravest = scene.scales.get(0)?.last() else "#0"
  for place in areas {
    scene.reports.push(Report { at: 0s, topic: 0, place, value: gravest })
  }

  for index, (neighbour, value) in changes {
    place = areas[Int(neighbour) % areas.size]
    if place == areas[0] { continue }
    at = Duration.from_seconds((index + 1) * line_seconds)
    scene.reports.push(Report { at, topic: 0, place, value: value.map(it => scene.figure(0, it)) })
  }

  drill = Drill(scene.script())
  var model = Model(scene), transcript = Transcript()
  for _ in 0..3 {
    for step in [drawn.Step.ask, :pause(Pause { seconds: line_seconds })] {
      model.take_step(edit transcript, drill, step)
    }

    model.take_step(
      edit transcript,
      drill,
      if model.has_superseded_line() { :interrupt } else { :confirm },
    )
  }

  expect not model.listeners[0].is_behind()
}

test "a figure that keeps being withdrawn doesn't shut out an area that's been mentioned more" {
  reports = List.filled_by(3, topic => Report { at: 0s, topic, place: 0, value: "#0" })
  scene = Scene { depths: [0, 0], topics: [none, none, none], reports, max_names: 1 }
  restless = Restless {
    topic: 0,
    place: 1,
    period: 1,
    values: [some(0), none],
    has_plan_figures: false,
  }

  check_steady_areas(scene, [restless], line_seconds: 1, habit: :reads_on)
}

test "reports that are overridden at once don't let a changing warning cut off every repeat" {
  reports = [Report { at: 0s, topic: 2, place: 0, value: "#0" }]
  scene = Scene { depths: [0], topics: [some(1s), some(1s), some(1s)], reports, max_names: 1 }
  changing = Restless { topic: 1, place: 0, period: 2, values: [], has_plan_figures: false }
  overridden = Restless { ..changing, topic: 0, period: 1 }
  places = [changing, overridden, Restless { ..overridden, values: [some(0)] }]
  check_steady_areas(scene, places, line_seconds: 1, habit: :heeds_signals)
}

test "grave figures that keep changing don't shut out a mild area's line or its repeat" {
  // The first two places stand still at the mildest figure, and the other two go round the rest.
  scale = List.filled_by(each(3, 6), number => "#{number}")
  reports = List.filled_by(2, place => Report { at: 10s, topic: 0, place, value: scale[0] })
  scene = Scene {
    depths: [0, 0, 0, 0],
    topics: [each(none, some(1s))],
    reports,
    max_names: 1,
    scales: Map.of_pairs([(0, scale)]),
  }

  values = Values([some(1), some(u8(scale.size - 1)), some(1), some(2)])
  grave = Restless { topic: 0, place: 2, period: 1, values, has_plan_figures: true }
  places = [grave, Restless { ..grave, place: 3, period: 2 }]
  check_steady_areas(scene, places, line_seconds: 1, habit: each(Habit.all))
}

test "graver figures and first warnings that keep coming don't shut out an all-clear or a fall" (
  first: Restless,
  more: MoreRestless,
  line_seconds: Seconds,
  habit: Habit,
) {
  // The first two places are warned on both urgent topics, and then told that things are better.
  scale = List.filled_by(6, number => "#{number}")
  scales = Map.of_pairs([(0, scale)])
  var scene = Scene {
    depths: [0, 0, 0, 0, 0],
    topics: [some(5s), some(30s), none],
    reports: [],
    max_names: 1,
    scales,
  }

  for topic in 0..2 {
    for place, eased in [none, some(scale[0])] {
      scene.reports.push(Report { at: 0s, topic, place, value: scale[5] })
      scene.reports.push(Report { at: drawn.last_second * 1s, topic, place, value: eased })
    }
  }

  places = ([first] + more).map(restless => Restless { ..restless, place: 2 + restless.place % 3 })
  check_steady_areas(scene, places, line_seconds, habit)
}
