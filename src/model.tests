// A plain model of a rehearsal's listeners, and a check of generated rehearsals against it. The
// model has its own map of the places, and sees only the words on the prompter.
import random
import ./board
import ./drawn { Scene, Step }
import ./drill { Drill, Script }
import ./line { Line }
import ./standing { Waits }
import ./transcript { Cue, Transcript, Verdict }

// What a listener makes of a line. `places` are positions in the scene's outline.
data Meaning {
  kind: Text,
  topic: Int,
  places: List<Int>,
  value: Text?,
  previous: Text?,
  source: Text?,
}

fn understand(text: Str) -> Meaning {
  [kind, topic, names, value, previous, source] =
    text.split(';').list() else panic("it has six parts")
  Meaning {
    kind,
    topic: drawn.number_in(topic),
    places: names.replace(" and ", ", ").split(',').map(name => drawn.number_in(name)),
    value: if value == "" { none } else { value },
    previous: if previous == "" { none } else { previous },
    source: if source == "" { none } else { source },
  }
}

data Span { start: Duration, end: Duration }

// A line that took its kind's turn, as one of its areas saw it. `turn` is its place in
// `Model.turns`.
data Attempt { turn: Int, offered_at: Duration, settled_at: Duration, is_heard: Bool, value: Text? }

// One area's listeners, on one topic.
pub data Listener {
  topic: Int,
  area: Int,
  scale: List<Text>?,
  known: Text? = none,
  source: Text? = none,          // of their latest report, whatever that gave
  changes: List<Duration> = [],  // each time that `known` changed
  changed_by: Int = 0,           // the last report in the scene's list at the last of those times
  heard: Text? = none,
  heard_at: Duration? = none,
  first_heard_at: Duration? = none,
  attempts: List<Attempt> = [],
  waited: List<Span> = [],
  understated: Duration = 0s,
}

pub fn Listener.is_behind(self) -> Bool { @heard != @known }

fn Listener.has_changed_since(self, time: Duration) -> Bool { @changes.any(at => at > time) }

fn Listener.turns(self) -> List<Attempt> {
  @attempts.filter(attempt => attempt.is_heard or @has_changed_since(attempt.offered_at))
}

// Whether `figure` comes later in the scale than `other`, or than nothing at all.
fn Listener.is_above(self, figure: Text?, other: Text?) -> Bool {
  (some(scale), some(text)) = (@scale, figure) else return false
  other is none or scale[..scale.find(text) else panic("it's on the scale")].any(it => other == it)
}

pub fn Listener.is_at_new_high(self) -> Bool {
  @is_above(@known, none)
    and @attempts.all(attempt => not attempt.is_heard or @is_above(@known, attempt.value))
    and not @turns().any(turn => turn.value == @known)
}

// The figure that their line is as grave as, which is none for a fall or a withdrawal.
fn Listener.grave_as(self) -> Text? {
  if @is_above(@heard, @known) { none } else { @known }
}

fn Listener.is_graver_than(self, other: Listener) -> Bool {
  @is_above(@grave_as(), other.grave_as())
}

// Since they last heard a line, this is the first overtaken one in which they're steady.
fn Listener.first_steady_line(self) -> Attempt? {
  unheard_from = (@attempts.find_last_where(attempt => attempt.is_heard) else -1) + 1
  @attempts[unheard_from..].first_where(attempt => not @has_changed_since(attempt.offered_at))
}

fn may_share(listeners: [Listener]) -> Bool {
  listeners.filter_map(listener => listener.first_steady_line()).all(line => {
    not listeners.any(other => other.has_changed_since(line.offered_at))
  })
}

// Whether the line is true for these listeners.
fn Listener.accepts(self, meaning: Meaning) -> Bool {
  @known == meaning.value and match meaning.kind {
    "news" => @heard is none or @heard == meaning.value
    "reminder" => @heard == meaning.value
    else => @heard == meaning.previous and @is_behind()
  }
}

// Whether it may be started for them. Once it's open, its source no longer matters.
fn Listener.suits(self, meaning: Meaning) -> Bool {
  @accepts(meaning) and (meaning.source is none or meaning.source == @source)
}

// Whether it's just the line for them.
fn Listener.needs(self, meaning: Meaning) -> Bool {
  @suits(meaning) and (@is_behind() or meaning.kind == "reminder")
}

pub fn Listener.waits(self, now: Duration) -> Waits {
  var waits = Waits { understated: @understated }
  for span in @waited {
    waits.total += span.end - span.start
    waits.longest = max(waits.longest, span.end - span.start)
    waits.first += max(min(span.end, @first_heard_at else now) - span.start, 0s)
    if span.end == now and @is_behind() { waits.current = span.end - span.start }
  }

  waits
}

pub type Model {
  scene: Scene,
  pub readonly listeners: List<Listener>,  // by topic, and then by area
  pub readonly now: Duration = 0s,
  open: Meaning? = none,
  offered_at: Duration = 0s,
  signalled_at: Duration? = none,  // when the last reply was, if it said to break off
  is_overtaken: Bool = false,      // whether the open line has been untrue at any time
  turns: List<Text> = [],          // the queue of each line that took a turn
  turn_topics: List<Int> = [],     // and its topic
  unfinished_warnings: Int = 0,    // how many of the last turns went to first warnings, unheard
}

pub fn Model.new(scene: Scene) -> Model {
  var model = Model { scene, listeners: [] }
  for topic in 0..scene.topics.size {
    for area in scene.areas() {
      model.listeners.push(Listener { topic, area, scale: scene.scales.get(topic) })
    }
  }

  model.take_reports()
  model
}

fn Model.take_reports(edit self) {
  before = @listeners.map(listener => listener.known)
  var winners = List.filled(before.size, 0)
  for position, report in @scene.reports {
    if report.at != @now { continue }
    for index, edit listener in @listeners {
      if listener.topic == report.topic and @scene.contains(report.place, listener.area) {
        listener.known = report.value
        listener.source = report.source
        winners[index] = position
      }
    }
  }

  for index, edit listener in @listeners {
    if listener.known == before[index] { continue }
    listener.changes.push(@now)
    listener.changed_by = winners[index]
  }

  if @has_superseded_line() { @is_overtaken = true }
}

pub fn Model.wait_until(edit self, time: Duration) {
  expect time >= @now
  while @now < time {
    end = min(time, @now.round_down(1s) + 1s)  // Reports come on whole seconds.
    for edit listener in @listeners {
      if listener.is_above(listener.known, listener.heard) { listener.understated += end - @now }
      if not listener.is_behind() { continue }
      start = if listener.waited.last()?.end == @now { listener.waited.pop()?.start } else { none }
      listener.waited.push(Span { start: start else @now, end })
    }

    @now = end
    @take_reports()
  }
}

// The listeners under any of these names.
fn Model.under(self, topic: Int, places: [Int]) -> List<Listener> {
  @listeners.filter(
    it => it.topic == topic and places.any(place => @scene.contains(place, it.area))
  )
}

fn Model.is_true(self, meaning: Meaning) -> Bool {
  @under(meaning.topic, meaning.places).all(listener => listener.accepts(meaning))
}

fn Model.queue_of(self, meaning: Meaning) -> Text {
  if meaning.kind == "reminder" { return "reminder" }
  if @scene.topics[meaning.topic] is not none { return "urgent" }
  if meaning.kind == "news" { "news" } else { "correction" }
}

// `since` is when they joined the queue. `mentions` counts only for news.
data Debt { queue: Text, mentions: Int = 0, since: Duration, turn_at: Duration }

fn Model.debt(self, listener: Listener) -> Debt? {
  (repeat_after, turn_at) =
    (@scene.topics[listener.topic], listener.turns().last()?.settled_at else 0s)
  if not listener.is_behind() {
    due = (try listener.heard_at) + (try repeat_after)
    if listener.heard is none or due > @now { return none }
    return Debt { queue: "reminder", since: max(due, turn_at), turn_at }
  }

  since = max(@now - listener.waits(@now).current, turn_at)
  if repeat_after is not none { return Debt { queue: "urgent", since, turn_at } }
  if listener.heard is not none { return Debt { queue: "correction", since, turn_at } }
  mentions = @listeners.count(it => it.area == listener.area and it.heard_at is not none)
  Debt { queue: "news", mentions, since, turn_at }
}

// Whether they're owed a change or a withdrawal that has to wait for an ordinary line.
fn Model.has_to_wait(self, listener: Listener) -> Bool {
  if @debt(listener)?.queue != "urgent" or listener.heard is none { return false }
  if listener.is_at_new_high() { return false }
  is_warning_owed = @listeners.any(it => @debt(it)?.queue == "urgent" and it.heard is none)
  if is_warning_owed and @unfinished_warnings >= 2 { return false }
  last_ordinary = @turns.find_last_where(turn => turn != "urgent") else -1
  listener.turns().count(attempt => attempt.turn > last_ordinary) >= 2
    and @listeners.any(it => @debt(it) is some(debt) and debt.queue != "urgent")
}

fn Model.ready_debt(self, listener: Listener) -> Debt? {
  if @has_to_wait(listener) { none } else { @debt(listener) }
}

data Waiter { listener: Listener, debt: Debt }

fn Waiter.is_put_behind(self, queued: [Waiter]) -> Bool {
  queued.any(other => @debt.turn_at > other.debt.since)
}

// Who comes first, scales apart.
fn first_of(queued: [Waiter]) -> Waiter {
  queued.filter(it => not it.is_put_behind(queued)).min_by(it => {
    Listener { changes, changed_by, area, .. } = it.listener
    (it.debt.mentions, it.debt.since, changes.max() else 0s, changed_by, area)
  }) else panic("nobody is waiting")
}

// Who is picked in place of `first`, if that's owed a warning's withdrawal or fall.
fn pick_past_all_clear(first: Waiter, queued: [Waiter]) -> Waiter {
  Listener { known, heard, .. } = first.listener
  if first.debt.queue != "urgent" { return first }
  if known is not none and not first.listener.is_above(heard, known) { return first }
  warnings = queued.filter(it => {
    it.listener.is_at_new_high() or (it.listener.heard is none and not it.is_put_behind(queued))
  })

  if warnings.is_empty() { first } else { first_of(warnings) }
}

// Who leads the line once `picked` has been picked.
fn lead_after(picked: Waiter, queued: [Waiter]) -> Waiter {
  allowed = queued.filter(it => {
    it.listener.topic == picked.listener.topic
      and it.debt.mentions <= picked.debt.mentions
      and (it.listener.is_at_new_high() or not it.is_put_behind(queued))
  })

  gravest =
    allowed.filter(it => not allowed.any(other => other.listener.is_graver_than(it.listener)))
  if gravest.has(picked) { picked } else { first_of(gravest) }
}

// The line is from the queue whose turn it is, and reaches whoever leads in that queue. Returns
// them.
fn Model.check_order(self, meaning: Meaning) -> Listener {
  waiters = @listeners.filter_map(listener => Waiter { listener, debt: try @ready_debt(listener) })
  queues = ["urgent", "correction", "reminder", "news"].filter(
    queue => waiters.any(it => it.debt.queue == queue)
  )
  queue = @queue_of(meaning)
  expect queues.min_by(waiting => {
    if waiting == "urgent" { -2 } else { @turns.find_last_where(turn => turn == waiting) else -1 }
  }) == queue

  queued = waiters.filter(it => it.debt.queue == queue)
  lead = lead_after(pick_past_all_clear(first_of(queued), queued), queued).listener
  expect @under(meaning.topic, meaning.places).has(lead)
  lead
}

// Whether they're steady in both of the last two lines on their topic that took a turn.
fn Model.is_twice_steady(self, listener: Listener) -> Bool {
  turns = List.filled_by(@turns.size, turn => turn).filter(it => @turn_topics[it] == listener.topic)
  turns.size >= 2 and turns.last_items(2).all(turn => {
    listener.attempts.any(
      it => it.turn == turn and not it.is_heard and not listener.has_changed_since(it.offered_at)
    )
  })
}

fn Model.needing(self, meaning: Meaning, places: [Int]) -> Int {
  @under(meaning.topic, places).count(listener => listener.needs(meaning))
}

// The line reaches all who need it and may share it, if there's room, by as few names as it can.
fn Model.check_names(self, meaning: Meaning) {
  everywhere = List.filled_by(@scene.place_count(), place => place)
  reached = @under(meaning.topic, meaning.places)
  expect meaning.places.size <= @scene.max_names and may_share(reached)
  expect meaning.places.size == @scene.max_names or @under(meaning.topic, everywhere).all(it => {
    not it.needs(meaning) or reached.has(it) or not may_share(reached + [it])
  })

  for named in meaning.places {
    own = @needing(meaning, [named])
    expect own > 0 and meaning.places.count(place => @scene.contains(place, named)) == 1
    for other in everywhere.filter(place => place != named) {
      if @scene.contains(named, other) { expect @needing(meaning, [other]) < own }
      if @scene.contains(other, named)
          and @under(meaning.topic, [other]).all(listener => listener.suits(meaning))
          and may_share(reached + @under(meaning.topic, [other])) {
        expect @needing(meaning, [other]) == own
      }
    }
  }
}

// Checks what the prompter shows: a `status`, the line's words if it's "read", and the signal.
pub fn Model.see(edit self, status: Str, text: Str?, is_urgent_waiting: Bool) {
  expect (text is not none) == (status == "read")
  if text is some(words) {
    meaning = understand(words)
    expect @is_true(meaning) and (@open is none or @open == meaning)
    if @open is none {
      expect (meaning.source is not none) == @scene.names_source(meaning.topic, meaning.kind)
      expect @under(meaning.topic, meaning.places).all(listener => listener.suits(meaning))
      lead = @check_order(meaning)
      if @signalled_at == @now { expect @queue_of(meaning) == "urgent" }
      if @is_twice_steady(lead) {
        expect meaning.places == [lead.area]
      } else {
        @check_names(meaning)
      }

      @offered_at = @now
    }

    @open = meaning
  } else if @open is some(meaning) {
    expect status == "superseded" and not @is_true(meaning)
  } else {
    expect status == "nothing" and @listeners.all(listener => @debt(listener) is none)
  }

  is_urgent_ready = @listeners.any(listener => @ready_debt(listener)?.queue == "urgent")
  expect is_urgent_waiting == (@has_open_line() and not @has_urgent_line() and is_urgent_ready)
  @signalled_at = if is_urgent_waiting { @now } else { none }
}

pub fn Model.has_open_line(self) -> Bool { @open is not none }

pub fn Model.has_urgent_line(self) -> Bool {
  @open is some(meaning) and @queue_of(meaning) == "urgent"
}

pub fn Model.has_first_warning(self) -> Bool { @has_urgent_line() and @open?.kind == "news" }

pub fn Model.was_signalled(self) -> Bool { @signalled_at is not none }

pub fn Model.has_superseded_line(self) -> Bool { @open is some(meaning) and not @is_true(meaning) }

pub fn Model.settle(edit self, verdict: Verdict) {
  is_unfinished_warning = @has_first_warning() and verdict is :interrupted
  meaning = @open.take() else panic("no line is open")
  was_overtaken = replace(edit @is_overtaken, false)
  if verdict is :interrupted and not was_overtaken { return }
  @turns.push(@queue_of(meaning))
  @turn_topics.push(meaning.topic)
  @unfinished_warnings = if is_unfinished_warning { @unfinished_warnings + 1 } else { 0 }
  for edit listener in @listeners {
    is_named = meaning.places.any(place => @scene.contains(place, listener.area))
    if listener.topic != meaning.topic or not is_named { continue }
    is_heard = verdict is :confirmed
    listener.attempts.push(Attempt {
      turn: @turns.size - 1,
      offered_at: @offered_at,
      settled_at: @now,
      is_heard,
      value: meaning.value,
    })

    if not is_heard { continue }
    listener.heard = meaning.value
    listener.heard_at = @now
    if listener.first_heard_at is none { listener.first_heard_at = @now }
  }
}

pub fn Model.take_step(edit self, edit transcript: Transcript, whole: Drill, step: Step) {
  for action in step.actions() {
    drill = whole.so_far(@now)
    match action {
      :pause(length) => @wait_until(@now + length)
      :ask => {
        Cue { prompt, is_urgent_waiting } = transcript.cue(drill, @now)
        match prompt {
          :read(sentence) => @see("read", sentence.words(drill), is_urgent_waiting)
          :superseded => @see("superseded", none, is_urgent_waiting)
          :nothing => @see("nothing", none, is_urgent_waiting)
        }
      }
      :settle(verdict) => if @has_open_line() {
        transcript.settle(transcript.lines.size, verdict, @now)
        @settle(verdict)
      }
    }
  }

  standings = board.at(whole.so_far(@now), transcript.lines, @now).flat_map(row => copy row)
  expect standings.map(it => it.waits) == @listeners.map(listener => listener.waits(@now))
}

fn check_rehearsal(scene: Scene, steps: [Step]) {
  drill = Drill(scene.script())
  var model = Model(scene), transcript = Transcript()
  for step in steps { model.take_step(edit transcript, drill, step) }

  // These lines take every run past its last report, and settle any line from before it. From then
  // on, at least one line in three brings someone up to date, however often reminders fall due.
  steady = Step.read_for(drawn.Pause { seconds: 2 })
  while model.now <= drawn.last_second * 1s + 2s or model.has_open_line() {
    model.take_step(edit transcript, drill, steady)
  }

  for _ in 0..3 * model.listeners.count(listener => listener.is_behind()) {
    model.take_step(edit transcript, drill, steady)
  }

  expect not model.listeners.any(listener => listener.is_behind())
}

test "every line and every wait agrees with a plain model" (plan: drawn.Plan, steps: List<Step>) {
  check_rehearsal(plan.scene(), steps)
}

// Plans seldom have several reports and lines under way for one area, so these rehearsals are
// crowded: three reports a second, on three topics and a few places.
test "a crowded rehearsal agrees with the model too" (seed: u64) {
  var rng = random.new(seed)
  scale = List.filled_by(5, number => "#{number}")
  var scene = Scene {
    depths: [0, 1, 1, 1, 0, 0],
    topics: [some(8s), some(20s), none],
    reports: [],
    max_names: 2,
    scales: Map.of_pairs([(0, scale), (1 + rng.below(2), scale)]),
  }

  for _ in 0..3 * drawn.last_second {
    topic = rng.below(3)
    scene.reports.push(drawn.Report {
      at: Duration.from_seconds(rng.below(drawn.last_second)),
      topic,
      place: rng.below(scene.place_count()),
      value: if rng.below(4) == 0 { none } else { scene.figure(topic, rng.below(5)) },
    })
  }

  var steps = List<Step>()
  for _ in 0..drawn.last_second {
    verdict: Step = if rng.below(2) == 0 { :confirm } else { :interrupt }
    steps.extend([:ask, :pause(drawn.Pause { seconds: 1 }), :ask, verdict])
  }

  check_rehearsal(scene, steps)
}

// Every line of a rehearsal with these steps, and its words.
fn rehearse(scene: Scene, script: Script, steps: [Step]) -> List<(Line, Text)> {
  drill = Drill(script)
  var model = Model(scene), transcript = Transcript()
  for step in steps { model.take_step(edit transcript, drill, step) }
  transcript.lines.map(line => (line, line.sentence.words(drill)))
}

test "sources change no line of a drill whose templates name none" (
  plan: drawn.Plan,
  steps: List<Step>,
) {
  scene = Scene { ..plan.scene(), attributed: [] }
  var unsourced = scene.script()
  for edit report in unsourced.reports { report.source = none }
  all_steps = steps + List.filled(11, Step.read_for(drawn.Pause { seconds: 4 }))
  expect rehearse(scene, scene.script(), all_steps) == rehearse(scene, unsourced, all_steps)
}

test "reports that only repeat figures change no line of a drill that names no source" (
  plan: drawn.Plan,
  steps: List<Step>,
) {
  // The reports come together, so that ties are common, and each figure is repeated a second later.
  var scene = Scene { ..plan.scene(), attributed: [] }
  for edit report in scene.reports { report.at = report.at.round_down(20s) }
  var repeating = copy scene, model = Model(scene)
  for second in 1..=drawn.last_second + 1 by 20 {
    model.wait_until(second * 1s)
    for it in model.listeners.reversed() {
      repeat = drawn.Report { at: model.now, topic: it.topic, place: it.area, value: it.known }
      repeating.reports.push(repeat)
    }
  }

  all_steps = steps + List.filled(11, Step.read_for(drawn.Pause { seconds: 4 }))
  expect rehearse(repeating, repeating.script(), all_steps)
    == rehearse(scene, scene.script(), all_steps)
}

test "everyone catches up after a withdrawn warning is left open past the last report" {
  reports = [
    drawn.Report { at: 0s, topic: 0, place: 0, value: "#0" },
    drawn.Report { at: 0s, topic: 1, place: 0, value: "#0" },
    drawn.Report { at: 1s, topic: 1, place: 1, value: "#0" },
    drawn.Report { at: 21s, topic: 1, place: 1, value: none },
  ]

  pause = Step.pause(drawn.Pause { seconds: 11 })
  scene = Scene { depths: [0, 0], topics: [none, some(1s)], reports, max_names: 1 }
  check_rehearsal(scene, [:ask, :confirm, pause, :ask, pause, pause, pause])
}
