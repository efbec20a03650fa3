// These tests run the real server on a simulated network, disk and clock.
import server/access_test { Customer }
import server/request_search
import server/scenarios { day, kill, start, wait }
import ./clients { log_in, sign_up }
import ./samples

with scenarios

fn with_server(scene: fn()) { scenarios.run(main, scene) }

test "a drill is saved once for each idempotency key, even across a crash" {
  with_server(() => {
    tom = sign_up("tom").with_header("idempotency-key", "k")
    first = tom.post("/drills", samples.script_json())
    expect first.status() == 201 and first.text_at("title") == "Quake"
    kill()
    start([])
    expect tom.post("/drills", samples.script_json()).text_at("id") == first.text_at("id")
  })
}

test "a mistake in a script is refused, with the field that has it" {
  with_server(() => {
    reply = sign_up("tom").post("/drills", samples.script_json().replace("Vale", "Hill"))
    expect reply.status() == 400
    expect reply.text_at("field") == "places[0].places[1].places[1].name"
  })
}

test "a trainer lists, fetches and deletes a drill, and nobody else can" {
  with_server(() => {
    (tom, eve) = (sign_up("tom"), sign_up("eve"))
    id = tom.post("/drills", samples.script_json()).text_at("id")
    expect eve.get("/drills").int_at("drills.size") == 0
    expect eve.get("/drills/{id}").status() == 404 and eve.delete("/drills/{id}").status() == 404

    expect tom.get("/drills").text_at("drills.0.id") == id
    expect tom.get("/drills/{id}").body == samples.script_json()
    expect tom.delete("/drills/{id}").status() == 204
    expect tom.get("/drills/{id}").status() == 404
  })
}

test "places go 20 levels deep, and no further" {
  with_server(() => {
    tom = sign_up("tom")
    for levels in [20, 21, 2_000] {
      var place = `{"name":"Deep"}`  // This goes in place of Vale, which is on the third level.
      for level in 3..levels { place = "\{\"name\":\"{level}\",\"places\":[{place}]}" }
      script = samples.script_json().replace(`{"name":"Vale","places":[]}`, place)
      expect tom.post("/drills", script).status() == if levels <= 20 { 201 } else { 400 }
    }
  })
}

fn set_up_customer(name: Str) -> Customer {
  (trainer, spare) = (sign_up(name), log_in(name))
  expect trainer.post("/drills", samples.script_json("{name}'s quake")).status() == 201
  Customer { people: [trainer], leavers: [(spare, spare.new_request("POST", "/logout", ""))] }
}

test "each route keeps customers apart" {
  set_time_limit(5m)
  access_test.run(with_server, set_up_customer)
}

test "no sequence of requests breaks a rule" (seed: request_search.Seed) {
  request_search.run(with_server, seed, set_up_customer)
}

test "an old session needs the password to delete the account" {
  with_server(() => {
    ann = sign_up("ann")
    wait(day)
    expect ann.delete("/me").status() == 403
    expect ann.call("DELETE", "/me", `{"password":"ann password"}`).status() == 204
  })
}
