// The stored data, and the rules that every change to it has to pass.
import server/private_rows { Private }
import server/saved_state { Tx }
import server/store
import ./drill { Drill }
import ./stopwatch { Stopwatch }
import ./transcript { Transcript }

const max_drills = 100
const max_rehearsals = 1_000

// `script_json` is what the trainer sent, so that they can fetch it to make a variation. Both are
// frozen so that a request can hold them without a copy.
pub data SavedDrill { drill: Frozen<Drill>, script_json: Frozen<Text> }

pub data Rehearsal { drill_id: Text, announcer_id: Text, stopwatch: Stopwatch = Stopwatch() }

// Every row belongs to a trainer, and its key is that trainer's id and then its own.
pub type Key = (Text, Text)

pub type State {
  pub drills: store.Table<Key, Private<SavedDrill>> = store.Table(),
  pub rehearsals: store.Table<Key, Private<Rehearsal>, store.InMemory, RehearsalIndexes> =
    store.Table(),

  // Each rehearsal's lines are kept apart from it, since every poll moves its stopwatch.
  pub transcripts: store.Table<Key, Private<Transcript>> = store.Table(),
}

pub data RehearsalIndexes {
  participant: store.Index<(Text, Text)>,  // its trainer or its announcer, and then its id
  drill: store.Index<Key>,
}

RehearsalIndexes is store.Indexes<Key, Private<Rehearsal>> {
  fn add_keys(edit self, key: Key, stored: Private<Rehearsal>) {
    (trainer, id) = key
    Rehearsal { announcer_id, drill_id, .. } = stored.read_for_index(@participant)
    @participant.add_unique((trainer, id))
    if announcer_id != trainer { @participant.add_unique((announcer_id, id)) }
    @drill.add((trainer, drill_id))
  }
}

pub State is store.Tables

pub const database = saved_state.Database<State>.new()

// Deletes what a removed member made as a trainer. The library calls it as that member.
pub fn State.remove_member(edit self, edit tx: Tx, _member_id: Str) {
  // A new table won't compile until it's listed here.
  State { drills: _, rehearsals: _, transcripts: _ } = self
  _ = @drills.remove_range(:under(tx.user_id))
  _ = @rehearsals.remove_range(:under(tx.user_id))
  _ = @transcripts.remove_range(:under(tx.user_id))
}

pub State is saved_state.Stored {
  keeps_members = true

  fn rules(before: State, after: State, edit tx: Tx) {
    // A new table won't compile until it's listed here.
    State { drills, rehearsals, transcripts } = after

    own_drills = drills.all_changes(before.drills, ((trainer, _), was, now) => {
      trainer == tx.user_id and (now is none or (was is none and now?.owner == trainer))
    })

    tx.guard_rule("only its trainer adds or removes a drill, and nobody edits one", own_drills)

    own_rehearsals = rehearsals.all_changes(before.rehearsals, ((trainer, _), was, now) => {
      (now is none or now?.owner == trainer)
        and (trainer == tx.user_id or (was is not none and now is not none))
    })

    tx.guard_rule("only its trainer adds or removes a rehearsal", own_rehearsals)

    only_time_passes = rehearsals.all_changes(before.rehearsals, ((trainer, _), was, now) => {
      reader = private_rows.read_as(trainer)
      (some(earlier), some(later)) = (was?.read(reader), now?.read(reader)) else return true
      (tx.user_id == trainer or tx.user_id == earlier.announcer_id)
        and later == Rehearsal { ..earlier, stopwatch: later.stopwatch }
        and later.stopwatch.elapsed >= earlier.stopwatch.elapsed
        and (earlier.stopwatch.stage is not :finished or later == earlier)
    })

    kept_only_time_passes = tx.keeps_rule(
      "only a rehearsal's time changes, forward and for those in it",
      only_time_passes,
    )
    proved require kept_only_time_passes

    record_is_kept = transcripts.all_changes(before.transcripts, (key, was, now) => {
      reader = private_rows.read_as(key.0)
      stored = rehearsals.get(key)
      match (stored?.read(reader), was?.read(reader), now?.read(reader)) {
        (none, _, _) => now is none
        (some(_), _, none) => false
        (some(_), none, some(added)) => added.lines.is_empty()
        (some(rehearsal), some(earlier), some(later)) =>
          tx.user_id == rehearsal.announcer_id and later.continues(earlier)
      }
    })

    kept_record_is_kept = tx.keeps_rule(
      "only its announcer adds to a transcript, and nobody rewrites one",
      record_is_kept,
    )
    proved require kept_record_is_kept

    // The waits are worked out from these times, and the drill is cut at the stopwatch's.
    times_are_true = transcripts.all_changes(before.transcripts, (key, was, now) => {
      reader = private_rows.read_as(key.0)
      (some(earlier), some(later)) = (was?.read(reader), now?.read(reader)) else return true
      rehearsal = rehearsals.get(key)?.read(reader) else return false
      rehearsal.stopwatch.stage is :running
        and later.changed_at(earlier, rehearsal.stopwatch.elapsed)
    })

    kept_times_are_true =
      tx.keeps_rule("a line is offered and settled at its running rehearsal's time", times_are_true)
    proved require kept_times_are_true

    none_orphaned = drills.all_changes(before.drills, (key, _, now) => {
      now is not none or rehearsals.count_by(it => it.drill, key) == 0
    })

    tx.guard_rule(
      "a drill outlasts its rehearsals",
      none_orphaned,
      message: "Delete this drill's rehearsals first.",
    )

    tx.guard_rule(
      "a trainer's rehearsals are within the quota",
      rehearsals.count_under(tx.user_id) <= max_rehearsals,
      message: "You have too many rehearsals. Delete one first.",
    )

    tx.guard_rule(
      "a trainer's drills are within the quota",
      drills.count_under(tx.user_id) <= max_drills,
      message: "You have too many drills. Delete one first.",
    )
  }
}
