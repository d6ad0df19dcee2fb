// Submitting and withdrawing a verse, and keeping its text.
import error
import tasks
import unicode
import server/scenarios { kill, start }
import server/test_db
import ../main { with_server }
import ./requests {
  add_many_verses, add_member, choose, leader, post_verse, run_sql, start_sequence, submit,
}

with main

// ## Submitting and withdrawing

test "a verse has to be tagged, with the plan's topics" {
  with_server(() => {
    (sora, sequence) = (add_member("sora"), start_sequence())
    misspelled = post_verse(sora, sequence, "long autumn rain mooon")
    expect misspelled.status() == 400 and misspelled.text_at("field") == "topics[1]"

    untagged = `{"text":"a verse","length":"long","season":"autumn"}`
    expect sora.post("{sequence}/verses", untagged).status() == 400
    expect post_verse(sora, "/sequences/9", "long autumn").status() == 404

    id = submit(sora, sequence, "long autumn ＭＯＯＮ Rain")
    expect sora.get("/verses/{id}").json_at("topics") == `["moon","rain"]`
  })
}

test "only its poet withdraws a verse" {
  with_server(() => {
    (sora, kyorai) = (add_member("sora"), add_member("kyorai"))
    verse = "/verses/{submit(sora, start_sequence(), "long autumn")}"
    expect kyorai.get(verse).text_at("poet") == "sora"
    expect kyorai.delete(verse).status() == 403 and leader().delete(verse).status() == 403
    expect sora.delete(verse).status() == 204
    expect sora.get(verse).status() == 404 and sora.delete(verse).status() == 404
  })
}

test "a retry doesn't submit twice, even if a reply is lost" {
  with_server(() => {
    (sora, sequence) = (add_member("sora").with_header("idempotency-key", "k"), start_sequence())
    _ = simulate(only: [:lost_reply], () => post_verse(sora, sequence, "long autumn"))
    expect post_verse(sora, sequence, "long autumn").status() == 201
    expect test_db.rows("select * from verse").size == 1
  })
}

test "a poet's quota holds when they submit twice at once" {
  with_server(() => {
    sequence = start_sequence()
    add_many_verses(499)
    statuses = tasks.map_index(2, _ => post_verse(leader(), sequence, "long autumn").status())
    expect statuses.sorted() == [201, 409]
    expect post_verse(add_member("sora"), sequence, "long autumn").status() == 201
    expect post_verse(leader(), start_sequence(), "long autumn").status() == 201
  })
}

// ## Keeping the text

// Each has something that trimming, normalizing or careless quoting would change.
const awkward_texts: List<Text> = [
  "古池や　蛙飛び込む　水の音",
  "\u{3000} leading and trailing \t\r\n\n",
  "か\u{3099}ん がん ｶﾞﾝ Ｍｏｏｎ 神\u{FA19} 葛\u{E0100} 𠮷 〜～ ¥\\",
  "\u{FEFF}\u{200B}\u{202E}\u{2028}\u{1}\u{7F}\u{FFFD}\u{FFFF} 👩‍👩‍👧",
  `'); drop table verse; -- "<b>&amp;" {a,b} $1 %s \u0041`,
  "NULL",
  "𠮷".repeat(1000),
]

test "a verse's text is kept character for character, through a restart" {
  with_server(() => {
    (sora, sequence) = (add_member("sora"), start_sequence())
    ids = awkward_texts.map(text => submit(sora, sequence, "long autumn", text))
    kill()
    start([])
    for at, id in ids {
      expect leader().get("/verses/{id}").text_at("text") == awkward_texts[at]
    }
  })
}

test "any text is refused, or shown exactly as it was sent wherever it appears" (text: Text) {
  set_time_limit(5m)
  with_server(() => {
    sequence = start_sequence()
    reply = post_verse(leader(), sequence, "long autumn", text)
    is_valid = text.char_count() <= 1000 and not text.has(0) and not unicode.trim(text).is_empty()
    expect reply.status() == if is_valid { 201 } else { 400 }
    if not is_valid { return }

    id = reply.int_at("id")
    expect leader().get("/verses/{id}").text_at("text") == text
    expect leader().get("/verses/{id}/fit").text_at("verse.text") == text
    expect leader().get("{sequence}/candidates").text_at("items.0.verse.text") == text
    expect choose(leader(), sequence, 1, id).status() == 201
    expect leader().get(sequence).text_at("verses.0.text") == text
  })
}

test "text that can't be kept exactly is refused, and not altered" {
  with_server(() => {
    sequence = start_sequence()
    for text in [`a\u0000b`, `a\ud800b`, "", " \u{3000}", "a".repeat(1001)] {
      body = `{"text":"TEXT","length":"long","season":"autumn","topics":[]}`.replace("TEXT", text)
      expect leader().post("{sequence}/verses", body).status() == 400
    }

    // This is "月" in Shift JIS.
    shift_jis =
      concat([`{"text":"`, [0x8C, 0x8E], `","length":"long","season":"autumn","topics":[]}`])
    sender = leader().with_header("content-type", "application/json")
    expect sender.call_with_bytes("POST", "{sequence}/verses", shift_jis).status() == 400

    expect test_db.rows("select * from verse").is_empty()
  })
}

test "the database refuses to change a verse's text" {
  with_server(() => {
    id = submit(leader(), start_sequence(), "long autumn", "as written")
    expect run_sql("update verse set text = 'improved'") fails error.Error { .. }
    expect leader().get("/verses/{id}").text_at("text") == "as written"
  })
}
