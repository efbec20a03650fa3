// Plays a generated rehearsal through the server, and checks each reply against the plain model.
import json { Json }
import time
import server/scenarios { TestClient, wait }
import ./drawn { Scene, Step }
import ./model { Listener, Model }
import ./standing { Waits }
import ./transcript { Verdict }

data SentLine is Json {
  number: Int,
  text: Text?,
  topic: Text,
  kind: Text,
  is_urgent: Bool,
  outcome: Text,
  offered_at_seconds: time.Seconds,
  settled_at_seconds: time.Seconds?,
}

data SentCue is Json {
  status: Text,
  elapsed_seconds: time.Seconds,
  line: SentLine?,
  is_urgent_waiting: Bool,
}

data SentLines is Json { lines: List<SentLine> }

data SentTopic is Json {
  topic: Text,
  known: Text?,
  heard: Text?,
  first_wait_seconds: time.Seconds,
  current_wait_seconds: time.Seconds,
  longest_wait_seconds: time.Seconds,
  total_wait_seconds: time.Seconds,
  understated_seconds: time.Seconds?,
}

data SentArea is Json {
  name: Text,
  is_mentioned: Bool,
  is_waiting: Bool,
  longest_wait_seconds: time.Seconds,
  topics: List<SentTopic>,
}

data SentWaits is Json { elapsed_seconds: time.Seconds, areas: List<SentArea> }

pub type Session {
  announcer: TestClient,
  path: Text,
  scene: Scene,
  model: Model,
  lines: List<SentLine> = [],  // as they were offered, and then settled
  paused: Duration = 0s,       // since the last reply that gave the time
}

// Starts the rehearsal at `path`, whose drill is the scene's.
pub fn Session.new(announcer: TestClient, path: Str, scene: Scene) -> Session {
  var session = Session { announcer, path, scene, model: Model(scene) }
  session.ask()
  session
}

// The rehearsal's time is the pauses, and the few simulated milliseconds that requests take.
fn Session.catch_up(edit self, elapsed: Duration) {
  expect 0s <= elapsed - @model.now - @paused < 100ms
  @model.wait_until(elapsed)
  @paused = 0s
}

fn Session.ask(edit self) {
  cue = json.decode<SentCue>(@announcer.post("{@path}/next", "").body)
  was_open = @model.has_open_line()
  @catch_up(cue.elapsed_seconds)
  @model.see(cue.status, cue.line?.text, cue.is_urgent_waiting)
  expect (cue.line is none) == (cue.status == "nothing")
  line = cue.line else return
  if was_open {
    first_shown = @lines[@lines.size - 1]
    expect SentLine { ..line, text: first_shown.text } == first_shown
    return
  }

  expect line.text?.starts_with("{line.kind};{line.topic};") == true
  expect line.is_urgent == (@scene.topics[drawn.number_in(line.topic)] is not none)
  expect (line.number, line.outcome) == (@lines.size + 1, "open")
  expect line.offered_at_seconds == @model.now and line.settled_at_seconds is none
  @lines.push(line)
}

fn Session.settle(edit self, verdict: Verdict) {
  action = if verdict is :confirmed { "confirm" } else { "interrupt" }
  expect @announcer.post("{@path}/lines/{@lines.size}/{action}", "").status() == 204
  sent = json.decode<SentLines>(@announcer.get("{@path}/lines").body).lines
  @catch_up(sent.last()?.settled_at_seconds else panic("the line has been settled"))
  @model.settle(verdict)
  @lines[@lines.size - 1].outcome = verdict.name
  @lines[@lines.size - 1].settled_at_seconds = @model.now
  expect sent == @lines
}

fn expected_topic(listener: Listener, now: Duration) -> SentTopic? {
  waits = listener.waits(now)
  if listener.known is none and listener.heard_at is none and waits == Waits {} { return none }
  SentTopic {
    topic: drawn.topic_name(listener.topic),
    known: listener.known,
    heard: listener.heard,
    first_wait_seconds: waits.first,
    current_wait_seconds: waits.current,
    longest_wait_seconds: waits.longest,
    total_wait_seconds: waits.total,
    understated_seconds: if listener.scale is none { none } else { waits.understated },
  }
}

fn Session.check_waits(edit self) {
  sent = json.decode<SentWaits>(@announcer.get("{@path}/waits").body)
  @catch_up(sent.elapsed_seconds)
  expect sent.areas == @scene.areas().map(area => {
    listeners = @model.listeners.filter(listener => listener.area == area)
    SentArea {
      name: drawn.place_name(area),
      is_mentioned: listeners.any(listener => listener.heard_at is not none),
      is_waiting: listeners.any(listener => listener.is_behind()),
      longest_wait_seconds: listeners.map(listener => listener.waits(@model.now).longest).max()
        else 0s,
      topics: listeners.filter_map(listener => expected_topic(listener, @model.now)),
    }
  })
}

pub fn Session.take_step(edit self, step: Step) {
  for action in step.actions() {
    match action {
      :pause(length) => {
        wait(length)
        @paused += length
      }
      :ask => @ask()
      :settle(verdict) => if @model.has_open_line() { @settle(verdict) }
    }
  }

  @check_waits()
}
