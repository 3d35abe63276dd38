// These tests run the real server beside an empty database, on a simulated network and clock.
import keys { FakeKeys }
import server/db { Schema }
import server/scenarios { TestClient, anonymous, as_user }
import server/test_db

with scenarios

// The test database accepts any client, so its password is empty.
with Keys, KeyChecks = FakeKeys.with_keys([("DATABASE_URL", "".bytes)])

fn with_server(scene: fn()) { test_db.run(main, database.Migrations.steps, scene) }

fn sign_up(name: Str) -> TestClient {
  as_user(name).with_login(anonymous().post("/join", "name={name}&password={name}+password", :form))
}

test "anyone who has joined can start a team, under any name" {
  with_server(() => {
    body = `{"name":"Payments"}`
    expect anonymous().post("/teams", body).status() == 401
    (first, second) = (sign_up("ann").post("/teams", body), sign_up("bo").post("/teams", body))
    expect first.status() == 201 and first.text_at("name") == "Payments"
    expect second.text_at("id") != first.text_at("id")
  })
}
