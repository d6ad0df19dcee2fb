// Revising a sequence's plan. A flaw that refuses a new plan too is in plans.tests.
import sim
import tasks
import ../main { with_server }
import ./requests {
  add_member, choose, codes, dead_end, leader, link_all, plain, post_sequence, refusal, run_sql,
  start_sequence, start_with_customs, submit,
}
import ./sample_plans {
  autumn_plan, customs, moon_plan, open_kasen_plan, open_plan, with_rule_for, with_runs,
  without_runs,
}

with main

test "the leader revises a plan, and held verses are judged by the new one" {
  with_server(() => {
    (sora, sequence, other) = (add_member("sora"), start_sequence(), start_sequence())
    _ = link_all(leader(), sequence, ["long autumn rain"])
    fit = "/verses/{submit(sora, sequence, "short autumn snow")}/fit"
    expect sora.get(fit).json_at("fits_next") == "false"

    revised = autumn_plan.replace(`["rain","snow"]`, `["snow","hail"]`)
    expect sora.put("{sequence}/plan", revised).status() == 403
    expect leader().put("/sequences/9/plan", revised).status() == 404
    expect leader().put("{sequence}/plan", revised).status() == 204
    expect sora.get(fit).json_at("fits_next") == "true"
    expect sora.get("{sequence}/plan").body == with_runs(revised, "")
    expect sora.get("{other}/plan").body == with_runs(autumn_plan, "")
  })
}

// ## What a revision has to allow

test "a revision can't put a linked verse in the wrong, or drop a topic that's in use" {
  with_server(() => {
    sequence = start_sequence()
    _ = link_all(leader(), sequence, ["long autumn star", "short autumn"])
    _ = submit(leader(), sequence, "long winter snow")
    path = "{sequence}/plan"

    wider = leader().put(path, autumn_plan.replace(`"star"],"gap":1`, `"star"],"gap":2`))
    expect wider.status() == 409 and wider.text_at("reasons.0.code") == "blocks_reserved_position"

    shorter = `{"positions":[{"length":"long"}],"spacing":[{"topics":["star","snow"],"gap":0}]}`
    expect leader().put(path, shorter).text_at("reasons.0.code") == "finished"
    expect leader().put(path, autumn_plan.replace("snow", "hail")).text_at("code") == "topic_in_use"
    expect leader().get(path).body == with_runs(autumn_plan, "")
  })
}

test "a revision has to leave a way to finish" {
  with_server(() => {
    sequence = start_with_customs()
    _ = link_all(leader(), sequence, [plain, plain, plain, plain, "autumn"])
    revised = with_runs(open_plan([6]), customs)
    reply = leader().put("{sequence}/plan", revised)
    expect reply.status() == 409 and dead_end(reply) == 6

    expect leader().delete("{sequence}/links/5").status() == 204
    expect leader().put("{sequence}/plan", revised).status() == 204
  })
}

// A simulation with a parameter gets a new order of its tasks for each value. Without one, a run as
// long as this would get only 16 orders.
test "a revision and a choice that contradict each other aren't both saved" (_seed: sim.Seed) {
  set_time_limit(5m)
  with_server(() => {
    sequence = start_sequence()
    id = submit(leader(), sequence, "long autumn star")
    wider = autumn_plan.replace(`"star"],"gap":1`, `"star"],"gap":2`)
    statuses = simulate(only: [], () => tasks.map_index(2, at => {
      if at == 0 { return choose(leader(), sequence, 1, id).status() }
      leader().put("{sequence}/plan", wider).status()
    }))

    is_linked = leader().get(sequence).int_at("verses.size") == 1
    expect statuses == if is_linked { [201, 409] } else { [409, 204] }
  })
}

// ## Replacing and removing runs

test "a plan shows its runs as they were sent, and a revision replaces them" {
  with_server(() => {
    (path, other) = ("{start_with_customs()}/plan", "{start_with_customs()}/plan")
    expect leader().get(path).json_at("runs") == "[{customs}]"

    revised = with_runs(open_plan(), `{"topic":" Love","min":1,"max":5}`)
    expect leader().put(path, revised).status() == 204
    expect leader().get(path).json_at("runs") == `[{"topic":"love","min":1,"max":5}]`
    expect leader().put(path, with_runs(open_plan(), "")).status() == 204
    expect leader().get(path).json_at("runs") == "[]"
    expect leader().get(other).json_at("runs") == "[{customs}]"
  })
}

test "a revision only removes the runs if it says so" {
  with_server(() => {
    (sora, sequence) = (add_member("sora"), start_sequence(open_kasen_plan()))
    _ = link_all(sora, sequence, ["summer", "summer", plain, plain, "autumn moon"])
    (path, bare) = ("{sequence}/plan", without_runs(open_kasen_plan()))
    before = sora.get(path)
    expect refusal(leader().put(path, bare)) == "409 runs_left_out"
    expect sora.get(path).body == before.body and before.int_at("runs.size") == 8

    spring = submit(sora, sequence, "short spring")
    choice = choose(leader(), sequence, 6, spring)
    expect refusal(choice) == "409 ineligible" and codes(choice) == ["run_too_short"]

    expect leader().put(path, with_runs(bare, "")).status() == 204
    expect leader().put(path, bare).status() == 204
    expect choose(leader(), sequence, 6, spring).status() == 201
  })
}

test "leaving out the runs is refused after a 400 or a 404, and before any other 409" {
  with_server(() => {
    sequence = start_sequence(moon_plan())
    _ = link_all(leader(), sequence, [plain])
    _ = submit(leader(), sequence, "short winter bird")
    (path, bare) = ("{sequence}/plan", without_runs(moon_plan()))
    expect leader().put("/sequences/9/plan", bare).status() == 404
    expect leader().put(path, bare.replace(`"positions"`, `"runs":null,"positions"`)).status()
      == 400
    expect refusal(leader().put(path, bare.replace(`["moon"]`, `["sun"]`))) == "400 unlisted_topic"
    expect refusal(leader().put(path, bare.replace("love", "love\u{200B}")))
      == "400 invisible_character"

    for (old_word, new_word, code) in [
      ("long", "short", "ineligible"),
      ("bird", "cat", "topic_in_use"),
    ] {
      revised = bare.replace(old_word, new_word)
      expect refusal(leader().put(path, revised)) == "409 runs_left_out"
      expect refusal(leader().put(path, with_runs(revised, ""))) == "409 {code}"
    }

    // Another sequence's runs don't count.
    expect leader().put("{start_sequence(bare)}/plan", bare).status() == 204
  })
}

// ## Topics that an earlier build saved

test "a saved topic with an invisible character goes on as it is, but only in its own sequence" {
  with_server(() => {
    (sora, sequence) = (add_member("sora"), start_sequence(open_kasen_plan()))
    (path, other) = ("{sequence}/plan", "{start_sequence(open_kasen_plan())}/plan")
    moon = "moon\u{200B}"
    plan = leader().get(path).body.replace(`"moon","sun"`, "\"{moon}\",\"sun\"")

    // These are the rows that an earlier build saved.
    run_sql("update spacing set topics[1] = {moon} where sequence_id = 1 and number = 3")
    run_sql("insert into verse values (default, 1, 2, '夏の月', 'long', 'summer', array[{moon}])")
    expect sora.get(path).body == plan and sora.get("/verses/1").text_at("topics.0") == moon

    text = "辻\u{E0100}の\u{200B}月"
    expect sora.get("/verses/{submit(sora, sequence, "long summer {moon}", text)}").text_at("text")
      == text

    expect leader().put(path, plan).status() == 204
    expect refusal(leader().put(path, with_rule_for(plan, "sun\u{200B}")))
      == "400 invisible_character"
    expect sora.get(path).body == plan
    expect leader().put(path, with_rule_for(plan, moon)).status() == 204

    expect refusal(leader().put(other, plan)) == "400 invisible_character"
    expect refusal(post_sequence(leader(), plan)) == "400 invisible_character"
  })
}

test "once a revision drops a topic with an invisible character, no later one brings it back" {
  with_server(() => {
    path = "{start_sequence(open_kasen_plan())}/plan"
    run_sql("update spacing set topics[1] = topics[1] || chr(8203) where number = 3")
    saved = leader().get(path).body
    expect leader().put(path, saved).status() == 204
    expect leader().put(path, open_kasen_plan()).status() == 204

    reply = leader().put(path, saved)
    expect refusal(reply) == "400 invisible_character"
    expect reply.text_at("error")
      == "Spacing rule 3 lists a topic with an invisible character, U+200B."
  })
}
