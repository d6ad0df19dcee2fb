// These tests run the real server beside an empty database, on a simulated network and clock.
import json
import keys { FakeKeys }
import server/db { Schema }
import server/scenarios { TestClient, anonymous, as_user }
import server/test_db

with scenarios

const leader_token: Str = "the leader's token for tests"

// The test database accepts any client, so its password is empty.
with Keys, KeyChecks =
  FakeKeys.with_keys([("DATABASE_URL", "".bytes), ("LEADER_TOKEN", leader_token.bytes)])

fn with_server(scene: fn()) { test_db.run(main, database.Migrations.steps, scene) }

fn with_token(name: Str, token: Str) -> TestClient {
  as_user(name).with_header("authorization", "Bearer {token}")
}

fn leader() -> TestClient { with_token("leader", leader_token) }

// ## Members

fn add_member(name: Str) -> TestClient {
  id = leader().post("/members", json.object().put("name", name).finish()).int_at("id")
  with_token(name, leader().post("/members/{id}/token", "").text_at("token"))
}

test "the leader adds a member, and a stranger can't" {
  with_server(() => {
    expect leader().post("/members", `{"name":"芭蕉"}`).body == `{"id":2,"name":"芭蕉"}`
    expect leader().post("/members", `{"name":""}`).status() == 400
    expect anonymous().post("/members", `{"name":"Sora"}`).status() == 401
    expect with_token("stranger", "a guess").post("/members", `{"name":"Sora"}`).status() == 401
  })
}

test "only the leader hands out tokens, and a new token ends the last one" {
  with_server(() => {
    sora = add_member("sora")
    expect sora.get("/members").status() == 200 and anonymous().get("/members").status() == 401
    expect sora.post("/members", `{"name":"Kyorai"}`).status() == 403
    expect sora.post("/members/2/token", "").status() == 403
    expect leader().post("/members/1/token", "").text_at("code") == "is_leader"
    expect leader().post("/members/3/token", "").status() == 404
    expect leader().post("/members/2/token", "").status() == 201
    expect sora.get("/members").status() == 401
  })
}

test "the leader takes a pen name" {
  with_server(() => {
    sora = add_member("sora")
    expect sora.put("/members/1", `{"name":"nobody"}`).status() == 403
    expect leader().put("/members/1", `{"name":"芭蕉"}`).status() == 204
    expect sora.get("/members").json_at("items")
      == `[{"id":1,"name":"芭蕉"},{"id":2,"name":"sora"}]`
  })
}
