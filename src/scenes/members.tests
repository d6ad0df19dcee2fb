// The circle's members, and their tokens.
import codec
import server/scenarios { anonymous }
import server/test_db
import ../main { with_server }
import ./requests { add_member, leader, with_token }

with main

test "the leader adds a member, and a stranger can't" {
  with_server(() => {
    expect leader().post("/members", `{"name":"芭蕉"}`).body == `{"id":2,"name":"芭蕉"}`
    expect leader().post("/members", `{"name":""}`).status() == 400
    expect anonymous().post("/members", `{"name":"Sora"}`).status() == 401
    expect with_token("stranger", "a guess").post("/members", `{"name":"Sora"}`).status() == 401
  })
}

test "only the leader hands out tokens, and a new token ends the last one" {
  with_server(() => {
    sora = add_member("sora")
    expect sora.get("/members").status() == 200 and anonymous().get("/members").status() == 401
    expect sora.post("/members", `{"name":"Kyorai"}`).status() == 403
    expect sora.post("/members/2/token", "").status() == 403
    expect leader().post("/members/1/token", "").text_at("code") == "is_leader"
    expect leader().post("/members/3/token", "").status() == 404
    expect leader().post("/members/2/token", "").status() == 201
    expect sora.get("/members").status() == 401
  })
}

test "a token is never stored, even for a retry" {
  with_server(() => {
    _ = add_member("sora")
    token =
      leader().with_header("idempotency-key", "k").post("/members/2/token", "").text_at("token")
    expect with_token("sora", token).get("/members").status() == 200

    tables = test_db.rows("""
      select query_to_xml(format('select each::text from %I each', tablename), true, true, '')
      from pg_tables where schemaname = 'public'
      """)
    stored_text = tables.filter_map(columns => columns[0]).join("")
    expect stored_text.contains("sora")
    expect not stored_text.contains(token) and not stored_text.contains(codec.hex(token))
  })
}

test "the leader takes a pen name" {
  with_server(() => {
    sora = add_member("sora")
    expect sora.put("/members/1", `{"name":"nobody"}`).status() == 403
    expect leader().put("/members/1", `{"name":"芭蕉"}`).status() == 204
    expect sora.get("/members").json_at("items")
      == `[{"id":1,"name":"芭蕉"},{"id":2,"name":"sora"}]`
  })
}
