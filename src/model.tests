// Checks generated rehearsals of the sample drill against a plain model of its listeners. The model
// has its own map of the places, sees only the words on the prompter, and counts second by second.
import ./board
import ./drill { Drill, Script }
import ./input { Phrase }
import ./name_list { NameList }
import ./samples
import ./transcript { Transcript, Verdict }

const areas: List<Text> = ["Port", "Bay", "Cape", "Hill", "Vale"]
const topics: List<Text> = ["shaking", "tsunami"]
const values: List<Text> = ["#1", "#2", "#3"]

table Spot | words: Str     | reach: Str {
  province | "the province" | "Port Bay Cape Hill Vale"
  coast    | "the coast"    | "Port Bay Cape"
  uplands  | "the uplands"  | "Hill Vale"
  port     | "Port"         | "Port"
  bay      | "Bay"          | "Bay"
  cape     | "Cape"         | "Cape"
  hill     | "Hill"         | "Hill"
  vale     | "Vale"         | "Vale"
}

type Second = u16 where it <= 40
type Pause = u16 where it <= 12
type ValueNumber = Size where it < 3
type NameCount = Int where 1 <= it <= 3

data Event { at: Second, is_tsunami: Bool, spot: Spot, value: ValueNumber? }
type Step = pause(Pause) | ask | confirm | interrupt | read_for(Pause)

fn Event.topic(self) -> Str {
  if @is_tsunami { "tsunami" } else { "shaking" }
}

fn Event.words(self) -> Text? { @value.map(number => values[number]) }

// What a listener makes of a line.
data Meaning { topic: Text, areas: List<Text>, value: Text?, previous: Text?, is_repeat: Bool }

fn understand(text: Str) -> Meaning {
  var said =
    values.filter(value => text.contains(value)).sorted_by(value => text.find_bytes(value) else 0)
  is_lifted = text.contains("lifted") or text.contains("withdrawn")
  previous = if is_lifted or text.starts_with("Correction") { said.pop() } else { none }
  expect said.size == if is_lifted { 0 } else { 1 }
  named = Spot.all.filter(spot => text.contains(spot.words))
  for area in areas { expect named.count(spot => spot.reach.contains(area)) <= 1 }
  Meaning {
    topic: if text.contains("waves") { "tsunami" } else { "shaking" },
    areas: areas.filter(area => named.any(spot => spot.reach.contains(area))),
    value: said.pop(),
    previous,
    is_repeat: text.starts_with("Again"),
  }
}

data Listener {
  topic: Text,
  area: Text,
  heard: Text? = none,
  heard_at: Int? = none,
  first_heard_at: Int? = none,
  waited: List<Bool> = [],  // for each second so far
}

type Model { events: List<Event>, listeners: List<Listener>, now: Int = 0, open: Meaning? = none }

fn Model.known(self, listener: Listener) -> Text? {
  var latest: Event? = none
  for event in @events {
    applies = event.topic() == listener.topic and event.spot.reach.contains(listener.area)
    if applies and (latest?.at else 0) <= event.at <= @now { latest = event }
  }

  (try latest).words()
}

fn Model.is_behind(self, listener: Listener) -> Bool { listener.heard != @known(listener) }

fn Model.is_owed_repeat(self, listener: Listener) -> Bool {
  listener.topic == "tsunami"
    and listener.heard is not none
    and listener.heard_at is some(at)
    and @now - at >= 30
}

fn Meaning.reaches(self, listener: Listener) -> Bool {
  listener.topic == @topic and @areas.has(listener.area)
}

fn Model.is_true(self, meaning: Meaning) -> Bool {
  @listeners.all(listener => not meaning.reaches(listener) or @known(listener) == meaning.value)
}

fn Model.pause(edit self, seconds: Int) {
  for _ in 0..seconds {
    behind = @listeners.map(listener => @is_behind(listener))
    for index, is_behind in behind { @listeners[index].waited.push(is_behind) }
    @now += 1
  }
}

fn Model.check_new_line(self, meaning: Meaning) {
  reached = @listeners.filter(listener => meaning.reaches(listener))
  for listener in reached {
    if meaning.previous is not none {
      expect listener.heard == meaning.previous and meaning.previous != meaning.value
    } else {
      expect listener.heard == meaning.value or (listener.heard is none and not meaning.is_repeat)
    }
  }

  expect reached.any(listener => if meaning.is_repeat {
    @is_owed_repeat(listener)
  } else {
    @is_behind(listener)
  })

  if @listeners.any(listener => listener.topic == "tsunami" and @is_behind(listener)) {
    expect meaning.topic == "tsunami" and not meaning.is_repeat
  }
}

fn Model.ask(edit self, edit transcript: Transcript, drill: Drill) {
  match transcript.cue(drill, Duration.from_seconds(@now)) {
    :read(sentence) => {
      meaning = understand(sentence.words(drill))
      expect @is_true(meaning) and sentence.places.size <= drill.name_list.max_names
      if @open is none { @check_new_line(meaning) } else { expect @open == meaning }
      @open = meaning
    }
    :superseded => expect @open is some(meaning) and not @is_true(meaning)
    :nothing => {
      expect @open is none
      expect not @listeners.any(listener => @is_behind(listener) or @is_owed_repeat(listener))
    }
  }
}

fn Model.settle(edit self, edit transcript: Transcript, verdict: Verdict) {
  meaning = @open.take() else return
  transcript.settle(transcript.lines.size, verdict, Duration.from_seconds(@now))
  if verdict is :interrupted { return }
  for edit listener in @listeners {
    if not meaning.reaches(listener) { continue }
    listener.heard = meaning.value
    listener.heard_at = @now
    if listener.first_heard_at is none { listener.first_heard_at = @now }
  }
}

fn Model.check_waits(self, transcript: Transcript, drill: Drill) {
  standings =
    board.at(drill, transcript.lines, Duration.from_seconds(@now)).flat_map(row => copy row)
  for index, listener in @listeners {
    runs = listener.waited.split_where(was_waiting => not was_waiting).map(run => run.size)
    waits = standings[index].waits
    expect waits.total.seconds() == runs.sum() and waits.longest.seconds() == (runs.max() else 0)
    expect waits.current.seconds() == if @is_behind(listener) { runs.last() else 0 } else { 0 }
    before_hearing = listener.waited[..(listener.first_heard_at else @now)]
    expect waits.first.seconds() == before_hearing.count(was_waiting => was_waiting)
  }
}

test "every line and every wait agrees with a plain model" (
  first: Event,
  more: List<Event>,
  steps: List<Step>,
  max_names: NameCount,
) {
  events = [first] + more
  reports = events.map(event => {
    samples.report(
      event.at,
      event.topic(),
      event.spot.words,
      event.words().map(words => Phrase(words)),
    )
  })

  drill = Drill(Script { ..samples.script(), reports, name_list: NameList { max_names } })
  listeners = topics.flat_map(topic => areas.map(area => Listener { topic, area }))
  var model = Model { events, listeners }, transcript = Transcript()

  // The lines at the end take every run past its last report, and show that it catches up.
  for step in steps + List.filled(40, Step.read_for(2)) {
    match step {
      :pause(seconds) => model.pause(seconds)
      :ask => model.ask(edit transcript, drill)
      :confirm => model.settle(edit transcript, :confirmed)
      :interrupt => model.settle(edit transcript, :interrupted)
      :read_for(seconds) => {
        model.ask(edit transcript, drill)
        model.pause(seconds)
        model.settle(edit transcript, :confirmed)
      }
    }

    model.check_waits(transcript, drill)
  }

  expect not model.listeners.any(listener => model.is_behind(listener))
}
