// How runs bear on what may come next, where a verse might fit later, and what's wanted.
import json
import server/scenarios { kill, start }
import ../main { with_server }
import ./requests {
  candidate_ids, choose, codes, dead_end, fit_of, leader, link_all, only_breach, plain,
  start_sequence, start_with_customs, submit,
}
import ./sample_plans { customs, open_kasen, open_plan, with_runs }

with main

test "autumn can't begin where it could neither reach the moon nor be gone in time" {
  with_server(() => {
    sequence = start_with_customs()
    expect leader().get(sequence).json_at("wanted")
      == `{"length":"long","seasons":["new_year","spring","summer","winter","seasonless"],"topics":[]}`

    fit = fit_of(sequence, "autumn")
    expect dead_end(fit) == 7 and fit.json_at("later_positions") == "[3,5,9]"

    reply = choose(leader(), sequence, 1, fit.int_at("verse.id"))
    expect reply.status() == 409 and dead_end(reply) == 7
  })
}

test "night can't begin where it would have to run into the moon" {
  with_server(() => {
    sequence = start_with_customs()
    _ = link_all(leader(), sequence, [plain, plain, plain, plain])
    fit = fit_of(sequence, "seasonless night")
    expect dead_end(fit) == 6 and fit.json_at("later_positions") == "[9]"
    expect candidate_ids(sequence, "fits_next=true") == []

    expect leader().delete("{sequence}/links/4").status() == 204
    _ = link_all(leader(), sequence, ["seasonless night"])
    expect leader().get("/verses/{fit.int_at("verse.id")}/fit").json_at("fits_next") == "true"
  })
}

test "autumn can't end before its time" {
  with_server(() => {
    sequence = start_with_customs()
    _ = link_all(leader(), sequence, [plain, plain, plain, plain, "autumn"])
    expect leader().get(sequence).json_at("wanted.seasons") == `["autumn"]`

    fit = fit_of(sequence, plain)
    expect only_breach(fit) == `run_too_short {"season":"autumn","from":5,"to":5}`
    expect fit.json_at("later_positions") == "[8,10,12]"
    expect only_breach(choose(leader(), sequence, 6, fit.int_at("verse.id"))) == only_breach(fit)
  })
}

test "autumn can't outlast its time, or return too soon" {
  with_server(() => {
    sequence = start_with_customs()
    _ = link_all(leader(), sequence, [
      plain,
      plain,
      "autumn",
      "autumn",
      "autumn",
      "autumn",
      "autumn moon",
    ])
    expect only_breach(fit_of(sequence, "autumn"))
      == `run_too_long {"season":"autumn","from":3,"to":7}`

    _ = link_all(leader(), sequence, [plain])
    fit = fit_of(sequence, "autumn")
    expect only_breach(fit) == `season_too_soon {"season":"autumn","from":3,"to":7}`
    expect fit.json_at("later_positions") == "[]"

    // Taking back a link opens the run again.
    expect leader().delete("{sequence}/links/8").status() == 204
    expect only_breach(fit_of(sequence, "autumn"))
      == `run_too_long {"season":"autumn","from":3,"to":7}`

    shorter = with_runs(open_plan(), customs.replace(`"max":5`, `"max":4`))
    expect leader().put("{sequence}/plan", shorter).status() == 409
  })
}

test "love lasts two or three verses, and is then spaced from each" {
  with_server(() => {
    sequence = start_with_customs()
    _ = link_all(leader(), sequence, ["seasonless love"])
    expect leader().get(sequence).json_at("wanted.topics") == `["love"]`
    expect only_breach(fit_of(sequence, plain)) == `run_too_short {"topic":"love","from":1,"to":1}`

    _ = link_all(leader(), sequence, ["seasonless love", "seasonless love"])
    fourth = fit_of(sequence, "seasonless love")
    expect only_breach(fourth) == `run_too_long {"topic":"love","from":1,"to":3}`
    expect fourth.json_at("later_positions") == "[8,10,12]"

    _ = link_all(leader(), sequence, [plain])
    again = fit_of(sequence, "seasonless love")
    expect codes(again) == ["too_soon", "too_soon"] and again.json_at("later_positions") == "[9]"
    expect [0, 1].map(at => again.int_at("reasons.{at}.conflict.position")) == [2, 3]

    // Without its run, the linked love would be too soon.
    expect codes(leader().put("{sequence}/plan", with_runs(open_plan(), ""))) == ["too_soon"]
  })
}

test "a reserved topic is wanted along with those that are due, in order" {
  with_server(() => {
    plan = `{"positions":[{"length":"long"},`
      + `{"length":"short","seasons":["winter","spring","winter"],"reserved_for":"moon"}],`
      + `"spacing":[{"topics":["travel","moon","love","rain"],"gap":0}]}`
    runs = `{"topic":"travel","min":2,"max":2},{"topic":"rain","min":1,"max":2},{"topic":"love","min":3,"max":3}`
    sequence = start_sequence(with_runs(plan, runs))
    _ = link_all(leader(), sequence, ["seasonless travel rain love love"])
    expect leader().get(sequence).json_at("wanted")
      == `{"length":"short","seasons":["spring","winter"],"topics":["love","moon","travel"]}`
  })
}

test "without runs, a second love verse is too soon" {
  with_server(() => {
    sequence = start_sequence(open_plan())
    _ = link_all(leader(), sequence, ["seasonless love"])
    expect codes(fit_of(sequence, "seasonless love")) == ["too_soon"]
  })
}

test "the plan's end may cut runs short" {
  with_server(() => {
    sequence = start_with_customs()
    _ = link_all(leader(), sequence, [
      plain,
      plain,
      plain,
      plain,
      "autumn",
      "autumn",
      "autumn moon",
    ])
    _ = link_all(leader(), sequence, [plain, plain, plain, "spring blossom", "spring love"])
    late = "/verses/{submit(leader(), sequence, "long spring love")}/fit"
    paths = [sequence, "{sequence}/plan", late]
    before = paths.map(path => leader().get(path).body)
    expect codes(leader().get(late)) == ["finished"]
    expect leader().get(sequence).json_at("wanted") == "null"

    kill()
    start([])
    expect paths.map(path => leader().get(path).body) == before
  })
}

test "the open kasen is written to its end by verses that are just what's wanted" {
  takes_first = each(true, false)
  with_server(() => {
    expect leader().post("/sequences", open_kasen).status() == 201
    for _ in 0..36 {
      poem = leader().get("/sequences/1")
      seasons = json.decode<List<Text>>(poem.json_at("wanted.seasons"))
      topics = json.decode<List<Text>>(poem.json_at("wanted.topics"))
      season = seasons[if takes_first { 0 } else { seasons.size - 1 }]
      _ = link_all(leader(), "/sequences/1", ["{season} {topics.join(" ")}"])
    }

    expect leader().get("/sequences/1").json_at("wanted") == "null"
  })
}
