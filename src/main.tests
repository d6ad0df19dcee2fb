// These tests run the real server beside an empty database, on a simulated network and clock.
import keys { FakeKeys }
import server/db { Schema }
import server/scenarios { TestClient, anonymous, as_user }
import server/test_db

with scenarios

const leader_token: Str = "the leader's token for tests"

// The test database accepts any client, so its password is empty.
with Keys, KeyChecks =
  FakeKeys.with_keys([("DATABASE_URL", "".bytes), ("LEADER_TOKEN", leader_token.bytes)])

fn with_server(scene: fn()) { test_db.run(main, database.Migrations.steps, scene) }

fn with_token(name: Str, token: Str) -> TestClient {
  as_user(name).with_header("authorization", "Bearer {token}")
}

fn leader() -> TestClient { with_token("leader", leader_token) }

// ## Members

test "the leader adds a member, and a stranger can't" {
  with_server(() => {
    expect leader().post("/members", `{"name":"芭蕉"}`).body == `{"id":2,"name":"芭蕉"}`
    expect leader().post("/members", `{"name":""}`).status() == 400
    expect anonymous().post("/members", `{"name":"Sora"}`).status() == 401
    expect with_token("stranger", "a guess").post("/members", `{"name":"Sora"}`).status() == 401
  })
}
