// Correcting a verse's tags.
import server/scenarios { Reply, anonymous, kill, start }
import ../main { with_server }
import ./requests {
  add_many_verses, add_member, candidate_ids, choose, codes, correct, leader, link_all,
  malformed_tags, only_breach, plain, post_verse, refusal, start_sequence, submit, verse_rows,
}
import ./sample_plans { moon_plan, open_kasen_plan }

with main

// ## A held verse

test "a poet corrects a held verse, which keeps its place among the candidates" {
  with_server(() => {
    (sora, sequence) = (add_member("sora"), start_sequence(moon_plan()))
    ids = ["short seasonless", "long seasonless"].map(tags => submit(sora, sequence, tags))
    fit = "/verses/{ids[0]}/fit"
    expect codes(sora.get(fit)) == ["wrong_length"]

    expect correct(sora, ids[0], "long seasonless").status() == 204
    expect candidate_ids(sequence, "") == ids and candidate_ids(sequence, "fits_next=true") == ids
    expect sora.get("{sequence}/candidates").json_at("items.0.later_positions") == "[3,5,9,11]"

    expect correct(sora, ids[0], "long autumn").status() == 204
    expect codes(sora.get(fit)) == ["dead_end"]
  })
}

test "nobody else corrects a poet's verse, and nor do they once it's linked" {
  with_server(() => {
    (sora, kyorai) = (add_member("sora"), add_member("kyorai"))
    sequence = start_sequence(moon_plan())
    linked = link_all(sora, sequence, [plain])[0]
    held = submit(sora, sequence, "short seasonless")
    before = verse_rows()
    for id in [linked, held] {
      expect correct(kyorai, id, "long winter").status() == 403
      expect correct(kyorai, id, "long winter cat").status() == 403
      expect correct(anonymous(), id, "long winter").status() == 401
    }

    for tags in ["long winter", "long seasonless", "long winter cat"] {
      reply = correct(sora, linked, tags)
      expect refusal(reply) == "409 already_linked"
    }

    for client in [leader(), sora] { expect correct(client, 99, "long winter").status() == 404 }
    expect verse_rows() == before
  })
}

test "corrected tags are read as a submission's are" {
  with_server(() => {
    (sora, sequence) = (add_member("sora"), start_sequence(moon_plan()))
    id = submit(sora, sequence, "long seasonless")
    (path, before) = ("/verses/{id}/tags", verse_rows())
    unlisted = correct(sora, id, "short winter rain cat")
    expect refusal(unlisted) == "400 unlisted_topic"
    expect unlisted.text_at("field") == "topics[1]"
    expect correct(sora, id, "short winter{" rain".repeat(21)}").status() == 400
    for body in malformed_tags { expect sora.put(path, body).status() == 400 }
    expect verse_rows() == before

    expect correct(sora, id, "short winter{" rain".repeat(20)}").status() == 204
    for _ in 0..2 {
      expect sora.put(path, `{"length":"long","season":"winter","topics":[" ＲＡＩＮ"]}`).status()
        == 204
      expect sora.get("/verses/{id}").json_at("topics") == `["rain"]`
    }
  })
}

test "the leader corrects a held verse, so that its topic can leave the plan" {
  with_server(() => {
    (sora, sequence) = (add_member("sora"), start_sequence(moon_plan()))
    id = submit(sora, sequence, "long seasonless bird")
    without_bird = moon_plan().replace(`,{"topics":["bird"],"gap":2}`, "")
    reply = leader().put("{sequence}/plan", without_bird)
    expect refusal(reply) == "409 topic_in_use"

    expect correct(leader(), id, "long seasonless").status() == 204
    expect leader().put("{sequence}/plan", without_bird).status() == 204
    expect correct(leader(), id, "long seasonless bird").text_at("code") == "unlisted_topic"
    expect sora.get("/verses/{id}").text_at("poet") == "sora"
  })
}

test "a poet whose quota is full can still correct a verse" {
  with_server(() => {
    sequence = start_sequence()
    add_many_verses(499)
    expect correct(leader(), 1, "long winter").status() == 204
    id = submit(leader(), sequence, "long autumn")
    expect correct(leader(), id, "long winter").status() == 204
    expect post_verse(leader(), sequence, "long autumn").text_at("code") == "too_many_verses"
  })
}

test "a retried correction doesn't undo a later one" {
  with_server(() => {
    sora = add_member("sora")
    retrying = sora.with_header("idempotency-key", "k")
    id = submit(sora, start_sequence(), "long autumn")
    expect correct(retrying, id, "long winter").status() == 204
    expect correct(leader(), id, "long spring").status() == 204
    expect correct(retrying, id, "long winter").status() == 204
    expect sora.get("/verses/{id}").text_at("season") == "spring"
  })
}

// ## A linked verse

test "the leader corrects a linked verse, and held ones are judged by its new tags" {
  with_server(() => {
    (sora, sequence) = (add_member("sora"), start_sequence(moon_plan()))
    first = link_all(sora, sequence, [plain, plain])[0]
    fit = "/verses/{submit(sora, sequence, "long seasonless snow")}/fit"
    expect sora.get(fit).json_at("fits_next") == "true"

    expect correct(leader(), first, "long winter rain").status() == 204
    poem = sora.get(sequence)
    expect poem.int_at("next_position") == 3
    expect poem.json_at("verses.0")
      == `{"id":1,"sequence_id":1,"position":1,"poet_id":2,"poet":"sora","text":"a verse",`
        + `"length":"long","season":"winter","topics":["rain"]}`

    snow = sora.get(fit)
    expect codes(snow) == ["too_soon"] and snow.json_at("later_positions") == "[5,9,11]"
    expect snow.json_at("reasons.0.conflict")
      == `{"topic":"snow","other_topic":"rain","position":1,"required_gap":2,"gap":1}`

    expect correct(leader(), first, "long seasonless").status() == 204
    expect sora.get(fit).json_at("fits_next") == "true"
  })
}

test "a correction may begin a run, and outlasts the verse's link" {
  with_server(() => {
    (sora, sequence) = (add_member("sora"), start_sequence(moon_plan()))
    second = link_all(sora, sequence, [plain, plain])[1]
    expect correct(leader(), second, "short seasonless love").status() == 204
    expect sora.get(sequence).json_at("wanted.topics") == `["love"]`
    expect only_breach(sora.get("/verses/{submit(sora, sequence, "long seasonless")}/fit"))
      == `run_too_short {"topic":"love","from":2,"to":2}`

    expect leader().delete("{sequence}/links/2").status() == 204
    fit = sora.get("/verses/{second}/fit")
    expect fit.json_at("verse.position") == "null" and fit.json_at("verse.topics") == `["love"]`
    expect fit.json_at("fits_next") == "true"
  })
}

test "a corrected verse keeps its text character for character, through a restart" {
  with_server(() => {
    (sora, sequence) = (add_member("sora"), start_sequence(moon_plan()))
    text = " 冬の鳥\r\nか\u{3099}ん ｶﾞﾝ"
    id = submit(sora, sequence, "long seasonless", text)
    expect correct(sora, id, "long winter").status() == 204
    expect choose(leader(), sequence, 1, id).status() == 201
    expect correct(leader(), id, "long summer bird").status() == 204

    kill()
    start([])
    verse = sora.get("/verses/{id}")
    expect verse.int_at("position") == 1 and verse.text_at("poet") == "sora"
    expect verse.text_at("season") == "summer" and verse.json_at("topics") == `["bird"]`
    expect verse.text_at("text") == text
  })
}

// Once `linked` are, giving the one at `position` these `tags` would leave the one at `refused`
// with this `reason`.
data Miscorrection { linked: List<Text>, position: Int, tags: Text, refused: Int, reason: Text }

const up_to_moon: List<Text> = [plain, plain, plain, plain, "autumn", "autumn", "autumn moon"]

const miscorrections: List<Miscorrection> = [
  Miscorrection {
    linked: [plain],
    position: 1,
    tags: "short seasonless",
    refused: 1,
    reason: "wrong_length",
  },
  Miscorrection {
    linked: up_to_moon,
    position: 7,
    tags: "long autumn",
    refused: 7,
    reason: "lacks_reserved_topic",
  },
  Miscorrection {
    linked: up_to_moon[..3],
    position: 3,
    tags: "long seasonless moon",
    refused: 3,
    reason: "blocks_reserved_position",
  },
  Miscorrection {
    linked: [plain, "winter snow"],
    position: 1,
    tags: "long winter rain",
    refused: 2,
    reason: "too_soon",
  },
  Miscorrection {
    linked: [plain, plain],
    position: 1,
    tags: "long seasonless love",
    refused: 2,
    reason: "run_too_short",
  },
  Miscorrection {
    linked: [plain, "winter love", "winter love", "winter love"],
    position: 1,
    tags: "long winter love",
    refused: 4,
    reason: "run_too_long",
  },

  // The database's rules would let these two through.
  Miscorrection {
    linked: [plain],
    position: 1,
    tags: "long autumn",
    refused: 1,
    reason: "dead_end",
  },
  Miscorrection {
    linked: [plain, plain, "autumn"],
    position: 2,
    tags: "short autumn",
    refused: 2,
    reason: "dead_end",
  },
]

test "not even the leader's correction can break a rule, or leave no way to finish" {
  slip = each(miscorrections)
  with_server(() => {
    sequence = start_sequence(moon_plan())
    ids = link_all(add_member("sora"), sequence, slip.linked.map(tags => tags[..]))
    before = (verse_rows(), leader().get(sequence).body)
    reply = correct(leader(), ids[slip.position - 1], slip.tags)
    expect refusal(reply) == "409 ineligible"
    expect codes(reply) == [slip.reason]
    expect reply.text_at("error").contains("position {slip.refused} ")
    expect (verse_rows(), leader().get(sequence).body) == before
  })
}

test "a linked verse's wrong length is mended only by taking links back" {
  with_server(() => {
    sequence = start_sequence(moon_plan())
    (id, path) = (link_all(add_member("sora"), sequence, [plain])[0], "{sequence}/plan")
    opens_short = moon_plan().replace(`[{"length":"long"}`, `[{"length":"short"}`)
    expect codes(correct(leader(), id, "short seasonless")) == ["wrong_length"]
    expect codes(leader().put(path, opens_short)) == ["wrong_length"]

    expect leader().delete("{sequence}/links/1").status() == 204
    expect correct(leader(), id, "short seasonless").status() == 204
    expect leader().put(path, opens_short).status() == 204
    expect choose(leader(), sequence, 1, id).status() == 201
  })
}

fn expect_run_too_short(reply: Reply, message: Str) {
  expect refusal(reply) == "409 ineligible" and codes(reply) == ["run_too_short"]
  expect reply.text_at("error") == message
}

test "a run that nobody tagged is tagged while a revision lowers its min" {
  with_server(() => {
    (plan, sequence) = (open_kasen_plan(), start_sequence(open_kasen_plan()))
    ids = link_all(add_member("sora"), sequence, ["summer", "summer", plain])
    (path, love) = ("{sequence}/plan", `"love","min":2`)
    expect_run_too_short(
      correct(leader(), ids[0], "long summer love"),
      "With those tags, the verse that's linked at position 2 wouldn't be allowed.",
    )
    expect_run_too_short(
      correct(leader(), ids[1], "short summer love"),
      "With those tags, the verse that's linked at position 3 wouldn't be allowed.",
    )

    expect leader().put(path, plan.replace(love, `"love","min":1`)).status() == 204
    expect correct(leader(), ids[0], "long summer love").status() == 204
    expect correct(leader(), ids[1], "short summer love").status() == 204
    expect leader().put(path, plan).status() == 204
    expect_run_too_short(
      leader().put(path, plan.replace(love, `"love","min":3`)),
      "That plan wouldn't allow the verse that's linked at position 3.",
    )
  })
}

test "a finished sequence's verses can be corrected, or given the tags that they have" {
  with_server(() => {
    sequence = start_sequence(moon_plan())
    ids = link_all(leader(), sequence, up_to_moon.map(tags => tags[..]) + [plain; 5])
    expect correct(leader(), ids[6], "long autumn moon").status() == 204
    expect correct(leader(), ids[11], "short winter love").status() == 204
    expect correct(leader(), ids[11], "short winter cat").text_at("code") == "unlisted_topic"
    expect leader().get(sequence).json_at("verses.11.topics") == `["love"]`
  })
}
