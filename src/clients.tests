// Clients for the tests that run the server.
import server/scenarios { TestClient, anonymous, as_user }

pub fn sign_up(name: Str) -> TestClient { sign_in_by("/join", name) }

pub fn log_in(name: Str) -> TestClient { sign_in_by("/login", name) }

fn sign_in_by(path: Str, name: Str) -> TestClient {
  as_user(name).with_login(anonymous().post(path, "name={name}&password={name}+password", :form))
}
