// The routes that set up rehearsals, in each of which one announcer reads one drill.
import json { Json }
import server/http { Created, Reply, Request, Response, SignedIn }
import server/members { Members }
import server/private_rows { Private }
import server/verbs { Verbs }
import ./access { Seat }
import ./input { invalid }
import ./state { database, Rehearsal, State }
import ./stopwatch { Stage }
import ./transcript { Transcript }

pub fn add_routes(edit router: http.Router<Text>) {
  router.write("POST /rehearsals", create)
  router.read("GET /rehearsals", list)
  router.read("GET /rehearsals/:id", show)
  router.write("DELETE /rehearsals/:id", delete)
}

// A name is null once its account has been deleted.
data RehearsalView {
  id: Text,
  drill: Text,
  title: Text,
  trainer: Text?,
  announcer: Text?,
  stage: Stage,
}

RehearsalView is Json { writes_null = true }

fn view(state: State, accounts: Members, seat: Seat) -> RehearsalView {
  RehearsalView {
    id: seat.key.1,
    drill: seat.rehearsal.drill_id,
    title: seat.title(state),
    trainer: accounts.get(seat.trainer_id())?.name,
    announcer: accounts.get(seat.rehearsal.announcer_id)?.name,
    stage: seat.rehearsal.stopwatch.stage,
  }
}

data NewRehearsal is Json { drill: Text, announcer: Text? = none }

fn create(caller: SignedIn<Text>, request: Request, new: NewRehearsal) -> Response {
  database.write(request, caller, (state, tx) => {
    if not state.drills.has((tx.user_id, new.drill)) { fail invalid("drill", "isn't one of yours") }
    announcer_id = match new.announcer {
      some(name) => tx.members.by_name(name)?.id else fail invalid("announcer", "isn't a member")
      none => tx.user_id
    }

    id = tx.new_id()
    rehearsal = Rehearsal { drill_id: new.drill, announcer_id }
    state.rehearsals.insert((tx.user_id, id), Private(tx.user_id, rehearsal))
    state.transcripts.insert((tx.user_id, id), Private(tx.user_id, Transcript()))
    Created(view(state, tx.members, access.seat(state, access.writer_for(tx), id))).respond()
  })
}

type PageSize = Int where 1 <= it <= 200
data Wanted is http.Query { from: Text = "", limit: PageSize = 50 }

data RehearsalList { rehearsals: List<RehearsalView>, next: Text? }
RehearsalList is Json { writes_null = true }

// Lists the newest first.
fn list(caller: SignedIn<Text>, request: Request, wanted: Wanted) -> RehearsalList {
  accounts = database.members()
  database.read(request, state => {
    viewer = access.viewer_for(caller)
    rows = state.rehearsals.all_by(it => it.participant).under(viewer.id()).reversed()
    page = rows.page(wanted.from, wanted.limit, ((_, id), _) => some(copy id))
    rehearsals = page.items.map(id => view(state, accounts, access.seat(state, viewer, id)))
    RehearsalList { rehearsals, next: page.next }
  })
}

fn show(caller: SignedIn<Text>, request: Request, id: Str) -> RehearsalView {
  accounts = database.members()
  database.read(request, state => {
    view(state, accounts, access.seat(state, access.viewer_for(caller), id))
  })
}

fn delete(caller: SignedIn<Text>, request: Request, id: Str) -> Response {
  database.write(request, caller, (state, tx) => {
    seat = access.seat(state, access.writer_for(tx), id)
    seat.require_trainer()
    state.rehearsals.remove(seat.key)
    state.transcripts.remove(seat.key)
    http.empty(204)
  })
}
