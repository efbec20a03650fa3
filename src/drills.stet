// The routes for a trainer's drills.
import json { Json }
import server/http { Created, Reply, Request, Response, SignedIn }
import server/private_rows { Private }
import server/verbs { Verbs }
import ./drill { Drill, Script }
import ./state { database }

pub fn add_routes(edit router: http.Router<Text>) {
  router.with(http.Options { max_body: 2_000_000 }, group => group.write("POST /drills", create))
}

data DrillSummary is Json { id: Text, title: Text }

fn create(caller: SignedIn<Text>, request: Request, script: Script) -> Response {
  drill = Drill(script)
  database.write(request, caller, (state, tx) => {
    id = tx.new_id()
    state.drills.insert((tx.user_id, id), Private(tx.user_id, drill))
    Created(DrillSummary { id, title: drill.title }).respond()
  })
}
