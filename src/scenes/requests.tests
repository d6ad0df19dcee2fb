// Short ways for the scenes to call the server, read its replies and reach its database.
import json
import sql
import server/db
import server/scenarios { Reply, TestClient, as_user }
import server/test_db
import ../main { leader_token }
import ./sample_plans { autumn_plan, customs, length_at, open_plan, with_runs }

// ## Callers

pub fn with_token(name: Str, token: Str) -> TestClient {
  as_user(name).with_header("authorization", "Bearer {token}")
}

pub fn leader() -> TestClient { with_token("leader", leader_token) }

pub fn add_member(name: Str) -> TestClient {
  id = leader().post("/members", json.object().put("name", name).finish()).int_at("id")
  with_token(name, leader().post("/members/{id}/token", "").text_at("token"))
}

// ## Sequences

pub fn post_sequence(client: TestClient, plan: Str, title: Str = "Autumn") -> Reply {
  client.post("/sequences", "\{\"title\":{json.quote(title)},\"plan\":{plan}}")
}

// Returns the new sequence's path.
pub fn start_sequence(plan: Str = autumn_plan) -> Text {
  "/sequences/{post_sequence(leader(), plan).int_at("id")}"
}

pub fn start_with_customs() -> Text { start_sequence(with_runs(open_plan(), customs)) }

fn next_position(sequence: Str) -> Int { leader().get(sequence).int_at("next_position") }

// ## Verses

// The tags of a verse with no season and no topics.
pub const plain: Str = "seasonless"

// `tags` is the length, the season, and then the topics.
fn tags_object(tags: Str) -> json.Writer {
  words = tags.words().map(word => copy word)
  json.object().put("length", words[0]).put("season", words[1]).put("topics", copy words[2..])
}

pub fn tags_json(tags: Str) -> Text { tags_object(tags).finish() }

// Neither a correction nor a choice may send these.
pub const malformed_tags: List<Text> = [
  `{"length":"short","season":"winter"}`,
  `{"length":"short","topics":[]}`,
  `{"season":"winter","topics":[]}`,
  `{"length":"short","season":"winter","topics":null}`,
  `{"length":"short","season":"monsoon","topics":[]}`,
  `{"length":"short","season":"winter","topics":[" "]}`,
  `{"length":"short","season":"winter","topics":[],"text":"improved"}`,
  `{"length":"short","season":"winter","topics":[],"poet_id":1}`,
]

// If `tags` leaves out the length, it's long at an odd position and short at an even one.
fn with_length(tags: Str, position: Int) -> Text {
  if tags.starts_with("long ") or tags.starts_with("short ") { return tags }
  "{length_at(position)} {tags}"
}

pub fn post_verse(poet: TestClient, sequence: Str, tags: Str, text: Str = "a verse") -> Reply {
  poet.post("{sequence}/verses", tags_object(tags).put("text", text).finish())
}

pub fn submit(poet: TestClient, sequence: Str, tags: Str, text: Str = "a verse") -> Int {
  post_verse(poet, sequence, tags, text).int_at("id")
}

pub fn correct(client: TestClient, id: Int, tags: Str) -> Reply {
  client.put("/verses/{id}/tags", tags_json(tags))
}

// Submits a verse for the next position, and returns how it fits.
pub fn fit_of(sequence: Str, tags: Str) -> Reply {
  id = submit(leader(), sequence, with_length(tags, next_position(sequence)))
  leader().get("/verses/{id}/fit")
}

// Returns the ids on every page.
pub fn candidate_ids(sequence: Str, query: Str) -> List<Int> {
  var ids = List<Int>(), after = "0"
  while after != "null" {
    page = leader().get("{sequence}/candidates?{query}&after={after}")
    for at in 0..page.int_at("items.size") { ids.push(page.int_at("items.{at}.verse.id")) }
    after = page.json_at("next")
  }

  ids
}

// ## Links

// `seen` is the JSON of the tags that the choice names.
pub fn choose(
  client: TestClient,
  sequence: Str,
  position: Int,
  verse_id: Int,
  seen: Str? = none,
) -> Reply {
  tags = if seen is some(sent) { ",\"tags\":{sent}" } else { "" }
  client.post("{sequence}/links", "\{\"position\":{position},\"verse_id\":{verse_id}{tags}}")
}

// Has `poet` write each of `verses` for the leader to link, and returns their ids.
pub fn link_all(poet: TestClient, sequence: Str, verses: [Str]) -> List<Int> {
  verses.map(tags => {
    position = next_position(sequence)
    id = submit(poet, sequence, with_length(tags, position))
    expect choose(leader(), sequence, position, id).status() == 201
    id
  })
}

// ## Replies

// Returns the status and the code, as in "409 ineligible".
pub fn refusal(reply: Reply) -> Text { "{reply.status()} {reply.text_at("code")}" }

pub fn codes(reply: Reply) -> List<Text> {
  List.filled_by(reply.int_at("reasons.size"), at => reply.text_at("reasons.{at}.code"))
}

// Returns the code of the reply's only reason, and the run that it names.
pub fn only_breach(reply: Reply) -> Text {
  expect reply.int_at("reasons.size") == 1
  "{reply.text_at("reasons.0.code")} {reply.json_at("reasons.0.run")}"
}

// Returns the position that the reply's only reason names as a dead end.
pub fn dead_end(reply: Reply) -> Int? {
  expect codes(reply) == ["dead_end"]
  reply.text_at("reasons.0.message").trim_suffix(".").cut_text("position ").1?.to_int()
}

// ## The database

// Runs a statement as another program would, and fails if the database refuses it.
pub fn run_sql(statement: Sql) {
  with db.Pool = db.new_pool(), db.Db = test_db.of_scene() {
    _ = db.execute(db.unchecked(statement))
  }
}

// Returns every verse, with any position that it has.
pub fn verse_rows() -> List<List<Text?>> {
  test_db.rows("select * from verse left join link on link.verse_id = verse.id order by verse.id")
}

// Gives the leader `count` verses in the first sequence. Every 150th fits its first position.
pub fn add_many_verses(count: Int) {
  run_sql("""
    insert into verse (sequence_id, poet_id, text, length, season, topics)
    select 1, 1, 'a verse', case when n % 150 = 0 then 'long' else 'short' end, 'autumn', '\{}'
    from generate_series(1, {count}) n order by n
    """)
}
