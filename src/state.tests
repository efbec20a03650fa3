// These tests break each rule in `State.rules` on purpose, since the routes never do.
import ./samples
import ./transcript { Verdict }

// Returns whether the rules let `user_id` make this edit, when Tom has drills 0 and 1, and Ann is
// rehearsing the second.
fn is_allowed(user_id: Str, make_edit: fn(edit State)) -> Bool {
  var before = State {}
  for number in 0..2 { add_drill(edit before, "tom", number) }
  add_rehearsal(edit before, "tom", 0)
  before.rehearsals.put(("tom", "tom 0"), Private("tom", anns_rehearsal(10s)))
  before.transcripts.put(("tom", "tom 0"), Private("tom", transcript_of([:confirmed])))
  var after = copy before, tx = saved_state.fake_tx(user_id, Moment.epoch())
  make_edit(edit after)
  saved_state.run_rules(before, after, edit tx)
  tx.broken_rule is none
}

fn saved_drill(script_json: Str = "") -> SavedDrill {
  SavedDrill { drill: Frozen.of(samples.drill()), script_json: Frozen.of(copy script_json) }
}

fn add_drill(edit state: State, trainer: Str, number: Int) {
  state.drills.put((trainer, "{number}"), Private(trainer, saved_drill()))
}

fn add_rehearsal(edit state: State, trainer: Str, number: Int) {
  rehearsal = Rehearsal { drill_id: "1", announcer_id: "ann" }
  state.rehearsals.put((trainer, "{trainer} {number}"), Private(trainer, rehearsal))
  state.transcripts.put((trainer, "{trainer} {number}"), Private(trainer, Transcript()))
}

fn anns_rehearsal(elapsed: Duration) -> Rehearsal {
  var stopwatch = Stopwatch()
  for now in [0s, elapsed] {
    stopwatch.run(Moment.epoch() + now) catch _ { panic("it's running") }
  }

  Rehearsal { drill_id: "1", announcer_id: "ann", stopwatch }
}

// A line with each verdict, and then one that's open.
fn transcript_of(verdicts: [Verdict]) -> Transcript {
  var transcript = Transcript()
  _ = transcript.cue(samples.drill(), 0s)
  for index, verdict in verdicts {
    transcript.settle(index + 1, verdict, 10s)
    _ = transcript.cue(samples.drill(), 10s)
  }

  transcript
}

test "only its trainer adds or removes a drill, and nobody edits one" {
  expect is_allowed("tom", state => state.drills.remove(("tom", "0")))
  expect not is_allowed("eve", state => state.drills.remove(("tom", "0")))
  expect not is_allowed("eve", state => add_drill(edit state, "tom", 2))

  (for_eve, edited) = (Private("eve", saved_drill()), Private("tom", saved_drill("Edited")))
  expect not is_allowed("tom", state => state.drills.put(("tom", "2"), for_eve))
  expect not is_allowed("tom", state => state.drills.put(("tom", "0"), edited))
}

test "a trainer has at most 100 drills" {
  expect is_allowed("tom", state => for i in 2..100 { add_drill(edit state, "tom", i) })
  expect not is_allowed("tom", state => for i in 2..101 { add_drill(edit state, "tom", i) })
}

test "only its trainer adds or removes a rehearsal" {
  user_id = each("tom", "ann", "eve")
  expect is_allowed(user_id, state => add_rehearsal(edit state, "tom", 1)) == (user_id == "tom")
  expect is_allowed(user_id, state => state.rehearsals.remove(("tom", "tom 0")))
    == (user_id == "tom")
}

test "only a rehearsal's time changes, forward and for those in it" {
  user_id = each("tom", "ann", "eve")
  key: Key = ("tom", "tom 0")
  reassigned = Rehearsal { ..anns_rehearsal(11s), announcer_id: "eve" }
  expect is_allowed(
    user_id,
    state => state.rehearsals.put(key, Private("tom", anns_rehearsal(11s))),
  ) == (user_id != "eve")
  expect not is_allowed(
    user_id,
    state => state.rehearsals.put(key, Private("tom", anns_rehearsal(9s))),
  )
  expect not is_allowed(user_id, state => state.rehearsals.put(key, Private("tom", reassigned)))
}

fn may_save(user_id: Str, verdicts: [Verdict]) -> Bool {
  stored = Private("tom", transcript_of(verdicts))
  is_allowed(user_id, state => state.transcripts.put(("tom", "tom 0"), stored))
}

test "only its announcer adds to a transcript, and nobody rewrites one" {
  user_id = each("tom", "ann", "eve")
  expect may_save(user_id, [:confirmed, :interrupted]) == (user_id == "ann")
  expect not may_save(user_id, [:interrupted]) and not may_save(user_id, [])
  expect not is_allowed(user_id, state => state.transcripts.remove(("tom", "tom 0")))
}

test "a line is offered and settled at its running rehearsal's time" {
  (settled_at, offered_at, is_finished) = (each(9s, 10s, 11s), each(10s, 11s), each(false, true))
  var transcript = transcript_of([:confirmed]), rehearsal = anns_rehearsal(10s)
  transcript.settle(2, :interrupted, settled_at)
  _ = transcript.cue(samples.drill(), offered_at)
  if is_finished { rehearsal.stopwatch.finish(Moment.epoch() + 10s) }
  expect is_allowed("ann", state => {
    state.rehearsals.put(("tom", "tom 0"), Private("tom", rehearsal))
    state.transcripts.put(("tom", "tom 0"), Private("tom", transcript))
  }) == (settled_at == 10s and offered_at == 10s and not is_finished)
}

test "a finished rehearsal is never started again" {
  var before = State {}, finished = anns_rehearsal(10s)
  finished.stopwatch.finish(Moment.epoch() + 10s)
  before.rehearsals.put(("tom", "tom 0"), Private("tom", finished))
  var after = copy before, tx = saved_state.fake_tx("ann", Moment.epoch())
  after.rehearsals.put(("tom", "tom 0"), Private("tom", anns_rehearsal(11s)))
  saved_state.run_rules(before, after, edit tx)
  expect tx.broken_rule is not none
}

test "a drill outlasts its rehearsals" {
  expect not is_allowed("tom", state => state.drills.remove(("tom", "1")))
}

test "a trainer has at most 1,000 rehearsals" {
  expect is_allowed("tom", state => for i in 1..1_000 { add_rehearsal(edit state, "tom", i) })
  expect not is_allowed("tom", state => for i in 1..1_001 { add_rehearsal(edit state, "tom", i) })
}

test "a removed member's rows are deleted, and nobody else's are" {
  var state = State {}, tx = saved_state.fake_tx("tom", Moment.epoch())
  for trainer in ["tom", "eve"] {
    add_drill(edit state, trainer, 1)
    add_rehearsal(edit state, trainer, 0)
  }

  state.remove_member(edit tx, "tom")
  expect state.drills.all().keys() == [("eve", "1")]
  expect state.rehearsals.all().keys() == [("eve", "eve 0")]
  expect state.transcripts.all().keys() == [("eve", "eve 0")]
}
