// Who may see and do what. Handlers look inside rows only through these functions.
import error
import server/http
import server/private_rows { Private, Reader }
import server/saved_state { Tx }
import ./drill { Drill }
import ./state { Key, Rehearsal, SavedDrill, State }
import ./stopwatch { Stopwatch }
import ./transcript { Transcript }

// Who is asking. The field is private, so that handlers can't read a row themselves.
pub check Viewer { reader: Reader }

pub fn viewer_for(caller: http.SignedIn<Text>) -> Viewer {
  claim result.reader.owner == caller.id

  Viewer { reader: private_rows.read_as(caller.id) }
}

// Who a change is for, which a handler can't set.
pub fn writer_for(tx: Tx) -> Viewer {
  claim result.reader.owner == tx.user_id

  Viewer { reader: private_rows.read_as(tx.user_id) }
}

pub fn Viewer.id(self) -> Str { @reader.owner }

// Returns none unless the viewer is the drill's trainer.
pub fn read_drill(viewer: Viewer, stored: Private<SavedDrill>) -> read SavedDrill? {
  claim (result is not none) == (stored.owner == viewer.reader.owner)

  stored.read(viewer.reader)
}

// Someone else's drill gets 404, as if it didn't exist.
pub fn drill(state: State, viewer: Viewer, id: Str) -> SavedDrill {
  stored = error.found(state.drills.get((viewer.id(), id)))
  read_drill(viewer, stored) else fail error.not_found()
}

// A member's part in one rehearsal. It can read the trainer's rows, but only gives out those of
// this rehearsal.
pub check Seat {
  trainers_rows: Reader,
  member_id: Text,
  pub readonly key: Key,
  pub readonly rehearsal: Rehearsal,
}

// Anyone but the rehearsal's trainer and its announcer gets 404, as if it didn't exist.
pub fn seat(state: State, viewer: Viewer, id: Str) -> Seat {
  claim if succeeds {
    result.member_id == viewer.id() and result.key.0 == result.trainer_id()
  }

  claim if succeeds {
    viewer.id() == result.trainer_id() or viewer.id() == result.rehearsal.announcer_id
  }

  claim if succeeds {
    state.rehearsals.find(it => it.participant, (viewer.id(), id)) is some((key, stored))
      and key == result.key
      and stored.read(result.trainers_rows) == result.rehearsal
  }

  (key, stored) = error.found(state.rehearsals.find(it => it.participant, (viewer.id(), id)))
  if key.0 != stored.owner { panic("a rehearsal is under another's key") }
  trainers_rows = private_rows.read_as(stored.owner)
  rehearsal = stored.read(trainers_rows) else panic("a row's owner can read it")
  if viewer.id() != stored.owner and viewer.id() != rehearsal.announcer_id {
    panic("the index lists a stranger as a participant")
  }

  Seat { trainers_rows, member_id: viewer.id(), key, rehearsal }
}

pub fn Seat.trainer_id(self) -> Str { @trainers_rows.owner }

pub fn Seat.require_trainer(self) {
  if @member_id != @trainer_id() { fail error.forbidden("only the trainer may do that") }
}

pub fn Seat.require_announcer(self) {
  if @member_id != @rehearsal.announcer_id {
    fail error.forbidden("only the announcer may do that")
  }
}

// The drill without the reports that are still to come, which an announcer mustn't learn of. It
// goes by the stopwatch in `state`, so save that first.
pub fn Seat.drill(self, state: State) -> Drill {
  stopwatch = @saved_stopwatch(state)
  @whole_drill(state).so_far(if stopwatch.stage is :ready { none } else { stopwatch.elapsed })
}

pub fn Seat.title(self, state: State) -> Text { @whole_drill(state).title }

fn Seat.whole_drill(self, state: State) -> Frozen<Drill> {
  stored = state.drills.get((@trainer_id(), @rehearsal.drill_id))
    else panic("a drill outlasts its rehearsals")
  (stored.read(@trainers_rows) else panic("a drill is its trainer's")).drill
}

// Unlike the one in `rehearsal`, this has any change that was made since the seat was found.
pub fn Seat.saved_stopwatch(self, state: State) -> Stopwatch {
  stored = state.rehearsals.get(@key) else panic("a seat is in a rehearsal")
  (stored.read(@trainers_rows) else panic("a rehearsal is its trainer's")).stopwatch
}

pub fn Seat.transcript(self, state: State) -> Transcript {
  stored = state.transcripts.get(@key) else panic("every rehearsal has a transcript")
  stored.read(@trainers_rows) else panic("a transcript is its trainer's")
}

pub fn Seat.save_stopwatch(self, edit state: State, stopwatch: Stopwatch) {
  state.rehearsals.put(@key, Private(@trainer_id(), Rehearsal { ..@rehearsal, stopwatch }))
}

// Most polls add nothing, and then nothing is written.
pub fn Seat.save_transcript(self, edit state: State, transcript: Transcript) {
  stored = Private(@trainer_id(), transcript)
  if state.transcripts.get(@key) != stored { state.transcripts.put(@key, stored) }
}
