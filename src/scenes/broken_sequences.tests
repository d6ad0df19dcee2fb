// Sequences that another program has left with no way to be finished, or with a rule broken.
import sim
import server/scenarios { TestClient }
import ../main { with_server }
import ./requests {
  add_member, choose, codes, correct, leader, link_all, post_verse, refusal, run_sql,
  start_sequence, submit, verse_rows,
}
import ./sample_plans { open_kasen_plan, with_runs, without_runs }

with main

// Autumn can't begin it, since that would have to run on into the winter.
const winter_plan: Str = `{"positions":[{"length":"long"},{"length":"short","seasons":["winter"]}],`
  + `"spacing":[],"runs":[{"season":"autumn","min":3,"max":5,"gap":5}]}`

// In sequence 1, another program links verse 1, which is a dead end. Verse 2 is held.
fn with_dead_end(scene: fn(TestClient)) {
  with_server(() => {
    (sora, sequence) = (add_member("sora"), start_sequence(winter_plan))
    for tags in ["long autumn", "short winter"] { _ = submit(sora, sequence, tags) }
    run_sql("insert into link values (1, 1, 1)")
    scene(sora)
  })
}

test "a dead end that another program linked is explained, and can be taken back" {
  with_dead_end(sora => {
    before = verse_rows()
    for reply in [
      sora.get("/sequences/1"),
      sora.get("/sequences/1/candidates"),
      sora.get("/verses/2/fit"),
      choose(leader(), "/sequences/1", 2, 2),
      leader().delete("/sequences/1/links/2"),
    ] {
      expect refusal(reply) == "409 broken_sequence"
      expect reply.text_at("error").contains("take back each link down to position 1")
    }

    expect sora.delete("/sequences/1/links/1").status() == 403 and verse_rows() == before
    expect leader().delete("/sequences/1/links/1").status() == 204
    expect sora.get("/sequences/1").int_at("next_position") == 1
    expect codes(sora.get("/verses/1/fit")) == ["dead_end"]
  })
}

test "a correction or a revision mends a dead end too" {
  is_corrected = each(true, false)
  with_dead_end(sora => {
    mending = if is_corrected {
      correct(leader(), 1, "long winter")
    } else {
      leader().put("/sequences/1/plan", with_runs(without_runs(winter_plan), ""))
    }

    expect mending.status() == 204 and sora.get("/sequences/1").int_at("next_position") == 2
  })
}

test "a saved plan that no verses could fill is explained, and a revision mends it" {
  change = each(0..4)
  with_server(() => {
    (sora, sequence) = (add_member("sora"), start_sequence(winter_plan))
    id = submit(sora, sequence, "long winter")
    run_sql(match change {
      0 => "update plan_position set seasons = array['autumn'] where number = 1"
      1 => "update plan_position set seasons = array[]::text[] where number = 1"
      2 => "update plan_position set seasons = array['monsoon'] where number = 1"
      else => "update plan_position set length = 'medium' where number = 1"
    })

    for reply in [
      sora.get(sequence),
      sora.get("{sequence}/plan"),
      sora.get("{sequence}/candidates"),
      sora.get("/verses/{id}/fit"),
      post_verse(sora, sequence, "long winter"),
      correct(sora, id, "long spring"),
      choose(leader(), sequence, 1, id),
      leader().delete("{sequence}/links/1"),
    ] {
      expect refusal(reply) == "409 broken_sequence"
      expect reply.text_at("error").contains("revise the plan")
    }

    expect refusal(leader().put("{sequence}/plan", without_runs(winter_plan)))
      == "409 runs_left_out"
    expect leader().put("{sequence}/plan", winter_plan).status() == 204
    expect sora.get(sequence).status() == 200
  })
}

test "under a plan that no verses could fill, the last link can go, but the plan can't be read" {
  with_server(() => {
    sequence = start_sequence(open_kasen_plan())
    _ = link_all(add_member("sora"), sequence, ["summer", "summer"])
    run_sql("update plan_position set seasons = array['summer'] where number = 4")
    expect refusal(leader().delete("{sequence}/links/1")) == "409 broken_sequence"
    expect leader().delete("{sequence}/links/2").status() == 204
    expect refusal(leader().get("{sequence}/plan")) == "409 broken_sequence"

    expect leader().put("{sequence}/plan", open_kasen_plan()).status() == 204
    expect leader().get(sequence).int_at("next_position") == 2
  })
}

test "links that got past the database's rules are never built on" {
  sim.allow_panics(1)
  (position, tags) = each((1, "short autumn"), (2, "long autumn"))
  with_server(() => {
    sequence = start_sequence()
    id = submit(leader(), sequence, tags)
    run_sql("alter table link disable trigger user")
    run_sql("insert into link values (1, {position}, {id})")
    expect choose(leader(), sequence, 2, submit(leader(), sequence, "short autumn")).status() == 500
  })
}
