// Generated rehearsals in which some figures never stop changing. The other areas still have to
// hear their news and their repeats, in whatever order the lines are chosen.
import ./drawn { Pause, Report, Scene }
import ./drill { Drill }
import ./model { Listener, Model }
import ./transcript { Transcript }

type Seconds = u8 where 1 <= it <= 3
type Values = List<u8?> where it.size <= 4

// A place whose figure goes round `values`, or is always new if there are none. If those are among
// the plan's figures, it may share a line with an area that's steady.
data Restless { topic: u8, place: u8, period: Seconds, values: Values, has_plan_figures: Bool }
type MoreRestless = List<Restless> where it.size <= 2

fn Restless.figure(self, value: u8) -> Text {
  if @has_plan_figures { "#{value % 3}" } else { "~{value}" }
}

fn Restless.reports(self, scene: Scene, until: Int) -> List<Report> {
  List.filled_by(until / @period + 1, index => Report {
    at: Duration.from_seconds(index * @period),
    topic: Int(@topic) % scene.topics.size,
    place: Int(@place) % scene.place_count(),
    value: if @values.is_empty() {
      "~{index}"
    } else {
      @values[index % @values.size].map(value => @figure(value))
    },
  })
}

fn is_about(scene: Scene, report: Report, listener: Listener) -> Bool {
  report.topic == listener.topic and scene.contains(report.place, listener.area)
}

fn has_heard_since(listener: Listener, time: Duration) -> Bool {
  listener.heard_at is some(at) and at > time
}

// `breaks_off` says whether the announcer interrupts a line that's superseded, or reads on.
fn check_steady_areas(
  take scene: Scene,
  places: [Restless],
  line_seconds: Seconds,
  breaks_off: Bool,
) {
  // There's time for every repeat to fall due, and then for four lines to each area on each topic.
  end = drawn.last_second + 40 + 4 * scene.areas().size * scene.topics.size * line_seconds
  changes = places.flat_map(restless => restless.reports(scene, end))
  scene.reports.extend(changes)
  drill = Drill(scene.script())
  var model = Model(scene), transcript = Transcript()

  // Urgent news goes ahead of all else, so while it keeps changing only urgent news is promised.
  is_urgent_only = changes.any(report => scene.topics[report.topic] is not none)
  is_steady =
    model.listeners.map(listener => not changes.any(report => is_about(scene, report, listener)))

  last_report = drawn.last_second * 1s
  loop {
    var is_anyone_left = false
    for index, listener in model.listeners {
      is_urgent = scene.topics[listener.topic] is not none
      is_owed_news = listener.is_behind() and (is_urgent or not is_urgent_only)
      is_owed_repeat = is_urgent
        and not is_urgent_only
        and listener.known is not none
        and not has_heard_since(listener, last_report)
      if is_steady[index] and (is_owed_news or is_owed_repeat) { is_anyone_left = true }
    }

    if model.now > last_report and not is_anyone_left { break }
    expect model.now < end * 1s

    for step in [drawn.Step.ask, :pause(Pause { seconds: line_seconds }), :ask] {
      model.take_step(edit transcript, drill, step)
    }

    is_broken_off = breaks_off and model.has_superseded_line()
    model.take_step(edit transcript, drill, if is_broken_off { :interrupt } else { :confirm })
  }
}

test "figures that never stop changing don't keep other areas from their lines" (
  plan: drawn.Plan,
  first: Restless,
  more: MoreRestless,
  line_seconds: Seconds,
  breaks_off: Bool,
) {
  check_steady_areas(plan.scene(), [first] + more, line_seconds, breaks_off)
}

type Neighbours = List<u8> where 2 <= it.size <= 3

test "neighbours that pass a steady area's figure between them don't keep it from its line" (
  plan: drawn.Plan,
  topic: u8,
  neighbours: Neighbours,
  other_value: u8?,
  line_seconds: Seconds,
  breaks_off: Bool,
) {
  var scene = plan.scene()
  for place in scene.areas() {
    at = drawn.last_second * 1s
    scene.reports.push(Report { at, topic: Int(topic) % scene.topics.size, place, value: "#0" })
  }

  places = List.filled_by(neighbours.size, index => Restless {
    topic,
    place: neighbours[index],
    period: line_seconds,
    values: Values(List.filled_by(neighbours.size, turn => if turn == index {
      some(0)
    } else {
      other_value
    })),
    has_plan_figures: true,
  })

  check_steady_areas(scene, places, line_seconds, breaks_off)
}

test "a figure that keeps being withdrawn doesn't shut out an area that's been mentioned more" {
  reports = List.filled_by(3, topic => Report { at: 0s, topic, place: 0, value: "#0" })
  scene = Scene { depths: [0, 0], topics: [none, none, none], reports, max_names: 1 }
  restless = Restless {
    topic: 0,
    place: 1,
    period: 1,
    values: [some(0), none],
    has_plan_figures: false,
  }

  check_steady_areas(scene, [restless], line_seconds: 1, breaks_off: false)
}
