// Choosing the next verse, and taking a link back.
import json
import sim
import tasks
import server/scenarios { anonymous }
import ../main { with_server }
import ./requests {
  add_member, candidate_ids, choose, codes, correct, leader, link_all, malformed_tags, refusal,
  start_sequence, submit, tags_json, verse_rows, with_token,
}
import ./sample_plans { open_kasen_plan }

with main

// ## Choosing

test "only the leader chooses, and a linked verse stays" {
  with_server(() => {
    (sora, sequence) = (add_member("sora"), start_sequence())
    id = submit(sora, sequence, "long autumn rain", " 秋の雨\n")
    expect choose(sora, sequence, 1, id).status() == 403
    expect choose(anonymous(), sequence, 1, id).status() == 401
    expect choose(leader(), sequence, 1, id).status() == 201
    expect sora.delete("/verses/{id}").text_at("code") == "already_linked"

    poem = sora.get(sequence)
    expect poem.int_at("next_position") == 2 and poem.int_at("verses.size") == 1
    expect poem.text_at("verses.0.text") == " 秋の雨\n" and poem.text_at("verses.0.poet") == "sora"
  })
}

test "not even the leader can link a verse that isn't eligible" {
  with_server(() => {
    sequence = start_sequence()
    _ = link_all(leader(), sequence, ["long autumn rain"])
    reply = choose(leader(), sequence, 2, submit(leader(), sequence, "short autumn snow star"))
    expect refusal(reply) == "409 ineligible"
    expect reply.text_at("reasons.0.code") == "too_soon"
    expect reply.text_at("reasons.1.code") == "blocks_reserved_position"
    expect reply.json_at("reasons.1.conflict")
      == `{"topic":"star","other_topic":"moon","position":3,"required_gap":1,"gap":0}`
    expect leader().get(sequence).int_at("next_position") == 2
  })
}

test "a choice names the next position, and a held verse of the same sequence" {
  with_server(() => {
    (sequence, other) = (start_sequence(), start_sequence())
    first = link_all(leader(), sequence, ["long autumn"])[0]
    id = submit(leader(), sequence, "short autumn")
    for position in [0, 1, 3, Int.max_value()] {
      expect choose(leader(), sequence, position, id).text_at("code") == "not_next_position"
    }

    expect choose(leader(), sequence, 2, first).text_at("code") == "already_linked"
    expect choose(leader(), sequence, 2, submit(leader(), other, "short autumn")).status() == 404
  })
}

test "a sequence is written to its end" {
  with_server(() => {
    sequence = start_sequence()
    _ = link_all(leader(), sequence, [
      "long autumn star",
      "short seasonless rain",
      "long autumn moon",
      "short seasonless snow",
      "long spring blossom",
      "short spring rain",
    ])

    expect leader().get(sequence).json_at("next_position") == "null"
    late = submit(leader(), sequence, "long autumn")
    expect choose(leader(), sequence, 7, late).text_at("code") == "finished"
  })
}

test "of two choices at once, only one is linked" {
  with_server(() => {
    sequence = start_sequence()
    ids = ["long autumn", "long autumn rain"].map(tags => submit(leader(), sequence, tags))
    statuses = tasks.map_index(2, at => choose(leader(), sequence, 1, ids[at]).status())
    expect statuses.sorted() == [201, 409]
    expect leader().get(sequence).int_at("verses.0.id")
      == ids[statuses.find(201) else panic("one won")]
  })
}

test "a verse that's chosen as it's withdrawn is either linked or gone" {
  with_server(() => {
    (sora, sequence) = (add_member("sora"), start_sequence())
    id = submit(sora, sequence, "long autumn")
    statuses = tasks.map_index(2, at => {
      if at == 0 { return choose(leader(), sequence, 1, id).status() }
      sora.delete("/verses/{id}").status()
    })

    is_linked = sora.get(sequence).int_at("verses.size") == 1
    expect statuses == if is_linked { [201, 409] } else { [404, 204] }
  })
}

test "a choice that's retried after a lost reply is linked once" {
  with_server(() => {
    (retrying, sequence) = (leader().with_header("idempotency-key", "k"), start_sequence())
    id = submit(leader(), sequence, "long autumn")
    _ = simulate(only: [:lost_reply], () => choose(retrying, sequence, 1, id))
    expect choose(retrying, sequence, 1, id).status() == 201
    expect leader().get(sequence).int_at("verses.size") == 1
  })
}

// The service and the database's rules have to agree on which topics are the same.
test "topics that are special in a SQL array are spaced like any other" {
  name = each("NULL", "a,b", `{"}`, `\`, "'", "two words", "か\u{3099}ん")
  with_server(() => {
    plan =
      `{"positions":[{"length":"long"},{"length":"long"},{"length":"long","reserved_for":NAME}],`
        + `"spacing":[{"topics":[NAME],"gap":1}]}`
    sequence = start_sequence(plan.replace("NAME", json.quote(name)))
    body = `{"text":"a verse","length":"long","season":"autumn","topics":[NAME]}`
    ids = List.filled_by(
      2,
      _ => leader().post("{sequence}/verses", body.replace("NAME", json.quote(name))).int_at("id"),
    )

    expect choose(leader(), sequence, 1, ids[0]).status() == 201
    expect choose(leader(), sequence, 2, ids[1]).text_at("reasons.0.code") == "too_soon"
    _ = link_all(leader(), sequence, ["long autumn"])
    expect choose(leader(), sequence, 3, ids[1]).status() == 201
    expect leader().put("{sequence}/plan", leader().get("{sequence}/plan").body).status() == 204

    expect correct(leader(), ids[0], "long autumn").status() == 204
    tags = `{"length":"long","season":"autumn","topics":[NAME]}`.replace("NAME", json.quote(name))
    expect leader().put("/verses/{ids[0]}/tags", tags).status() == 204
    expect leader().get(sequence).json_at("verses.0.topics")
      == leader().get(sequence).json_at("verses.2.topics")
  })
}

// ## Choosing by the tags that were seen

test "a verse isn't linked if its poet has changed the tags that the leader saw" {
  with_server(() => {
    (sora, sequence) = (add_member("sora"), start_sequence(open_kasen_plan()))
    first = link_all(sora, sequence, ["summer rain"])[0]
    (id, seen) = (submit(sora, sequence, "short summer"), tags_json("short summer snow"))
    expect correct(leader(), id, "short summer snow").status() == 204
    snowy = choose(leader(), sequence, 2, id, seen)
    expect refusal(snowy) == "409 ineligible" and codes(snowy) == ["too_soon"]
    expect refusal(choose(leader(), sequence, 2, id, tags_json("short summer")))
      == "409 tags_changed"

    expect correct(sora, id, "short summer").status() == 204
    before = verse_rows()
    expect refusal(choose(leader(), sequence, 2, id, seen)) == "409 tags_changed"
    expect refusal(choose(leader(), sequence, 3, id, seen)) == "409 not_next_position"
    expect refusal(choose(leader(), sequence, 2, first, seen)) == "409 already_linked"
    expect choose(leader(), sequence, 2, 99, seen).status() == 404
    for tags in malformed_tags + ["null", "\{}"] {
      expect choose(leader(), sequence, 2, id, tags).status() == 400
    }

    expect verse_rows() == before
    expect choose(leader(), sequence, 2, id).status() == 201
  })
}

test "each tag that was seen counts, but not the topics' order, repeats or spelling" {
  with_server(() => {
    (sora, sequence) = (add_member("sora"), start_sequence(open_kasen_plan()))
    _ = link_all(sora, sequence, ["summer", "summer"])
    id = submit(sora, sequence, "long seasonless rain bird")
    for seen in [
      "short seasonless rain bird",
      "long winter rain bird",
      "long seasonless rain",
      "long seasonless rain bird cat",
    ] {
      expect refusal(choose(leader(), sequence, 3, id, tags_json(seen))) == "409 tags_changed"
    }

    tags = `{"length":"long","season":"seasonless","topics":[" ＢＩＲＤ","rain","rain"]}`
    linked = choose(leader(), sequence, 3, id, tags)
    expect linked.status() == 201 and linked.body == `{"position":3,"verse_id":3}`

    // Repeats don't count even past the 20 topics that a verse may have.
    expect leader().delete("{sequence}/links/3").status() == 204
    repeated = tags_json("long seasonless bird{" rain".repeat(20)}")
    expect choose(leader(), sequence, 3, id, repeated).status() == 201
  })
}

test "tags that were changed and then changed back count as those that were seen" {
  with_server(() => {
    (sora, sequence) = (add_member("sora"), start_sequence(open_kasen_plan()))
    id = submit(sora, sequence, "long summer rain")
    for tags in ["long summer", "long summer rain"] {
      expect correct(sora, id, tags).status() == 204
    }

    expect choose(leader(), sequence, 1, id, tags_json("long summer rain")).status() == 201
  })
}

test "a verse that's corrected as it's chosen is only linked with the tags that were seen" (
  _seed: sim.Seed,
) {
  set_time_limit(5m)
  with_server(() => {
    (sora, sequence) = (add_member("sora"), start_sequence(open_kasen_plan()))
    _ = link_all(sora, sequence, ["summer", "summer"])
    id = submit(sora, sequence, "long seasonless rain")
    replies = simulate(only: [], () => tasks.map_index(2, at => {
      if at == 0 { return correct(sora, id, "long seasonless") }
      choose(leader(), sequence, 3, id, tags_json("long seasonless rain"))
    }))

    verse = sora.get("/verses/{id}")
    if verse.json_at("position") == "null" {
      expect replies[0].status() == 204 and refusal(replies[1]) == "409 tags_changed"
    } else {
      expect replies[1].status() == 201 and refusal(replies[0]) == "409 already_linked"
      expect verse.json_at("topics") == `["rain"]`
    }
  })
}

// ## Taking back

test "the leader takes back the last link, whose verse is then held again" {
  with_server(() => {
    (sora, sequence, other) = (add_member("sora"), start_sequence(), start_sequence())
    ids = link_all(leader(), sequence, ["long autumn", "short autumn"])
    _ = link_all(leader(), other, ["long autumn", "short autumn"])
    expect sora.delete("{sequence}/links/2").status() == 403
    expect leader().delete("{sequence}/links/1").text_at("code") == "not_last_link"
    expect leader().delete("{sequence}/links/2").status() == 204
    expect leader().delete("{sequence}/links/2").status() == 404
    expect candidate_ids(sequence, "fits_next=true") == [ids[1]]
    expect sora.get(other).int_at("verses.size") == 2
  })
}

test "a choice may follow another verse than the one that it was written to answer" {
  with_server(() => {
    (sora, sequence) = (add_member("sora"), start_sequence(open_kasen_plan()))
    _ = link_all(sora, sequence, ["summer rain"])
    answer = submit(sora, sequence, "short summer")
    expect leader().delete("{sequence}/links/1").status() == 204
    _ = link_all(sora, sequence, ["summer"])
    expect choose(leader(), sequence, 2, answer, tags_json("short summer")).status() == 201
  })
}

test "a verse that's taken back can be withdrawn, with the token that its poet has now" {
  with_server(() => {
    (sora, sequence) = (add_member("sora"), start_sequence(open_kasen_plan()))
    verse = "/verses/{link_all(sora, sequence, ["summer"])[0]}"
    renewed = with_token("sora", leader().post("/members/2/token", "").text_at("token"))
    expect sora.delete(verse).status() == 401
    expect refusal(renewed.delete(verse)) == "409 already_linked"

    expect leader().delete("{sequence}/links/1").status() == 204
    expect leader().delete(verse).status() == 403
    expect renewed.delete(verse).status() == 204
    expect leader().get(verse).status() == 404
  })
}

test "taking back a link as the next is chosen leaves no hole" (_seed: sim.Seed) {
  set_time_limit(5m)
  with_server(() => {
    sequence = start_sequence()
    _ = link_all(leader(), sequence, ["long autumn"])
    id = submit(leader(), sequence, "short autumn")
    statuses = simulate(only: [], () => tasks.map_index(2, at => {
      if at == 0 { return choose(leader(), sequence, 2, id).status() }
      leader().delete("{sequence}/links/1").status()
    }))

    linked = leader().get(sequence).int_at("verses.size")
    expect (statuses, linked) is ([201, 409], 2) | ([409, 204], 0)
  })
}
