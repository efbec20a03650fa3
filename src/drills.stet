// The routes for a trainer's drills.
import error
import json { Json }
import server/http { Created, Reply, Request, Response, SignedIn }
import server/private_rows { Private }
import server/verbs { Verbs }
import ./access
import ./drill { Drill, Script }
import ./state { database, SavedDrill }

pub fn add_routes(edit router: http.Router<Text>) {
  router.with(http.Options { max_body: 2_000_000 }, group => group.write("POST /drills", create))
  router.read("GET /drills", list)
  router.read("GET /drills/:id", show)
  router.write("DELETE /drills/:id", delete)
}

data DrillSummary is Json { id: Text, title: Text }
data DrillList is Json { drills: List<DrillSummary> }

fn create(caller: SignedIn<Text>, request: Request, script: Script) -> Response {
  drill = Drill(script)
  script_json = json.encode_deep(script) catch _ { panic("a drill's places are never that deep") }
  saved = SavedDrill { drill: Frozen.of(drill), script_json: Frozen.of(script_json) }
  database.write(request, caller, (state, tx) => {
    id = tx.new_id()
    state.drills.insert((tx.user_id, id), Private(tx.user_id, saved))
    Created(DrillSummary { id, title: saved.drill.title }).respond()
  })
}

// The quota on drills keeps this short enough for one page.
fn list(caller: SignedIn<Text>, request: Request) -> DrillList {
  database.read(request, state => {
    viewer = access.viewer_for(caller)
    var drills = List<DrillSummary>()
    for row in state.drills.all().under(viewer.id()) {
      stored = row.value()
      saved = access.read_drill(viewer, stored) else panic("a drill is under another's key")
      drills.push(DrillSummary { id: row.key().1, title: saved.drill.title })
    }

    DrillList { drills }
  })
}

fn show(caller: SignedIn<Text>, request: Request, id: Str) -> Response {
  database.read(request, state => {
    http.json(200, access.drill(state, access.viewer_for(caller), id).script_json.value)
  })
}

fn delete(caller: SignedIn<Text>, request: Request, id: Str) -> Response {
  database.write(request, caller, (state, tx) => {
    if not state.drills.has((tx.user_id, id)) { fail error.not_found() }
    state.drills.remove((tx.user_id, id))
    http.empty(204)
  })
}
