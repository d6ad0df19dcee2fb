// Starting a sequence, and what any plan is refused for.
import json
import server/scenarios { anonymous }
import ../main { with_server }
import ./requests { add_member, leader, post_sequence, refusal, start_sequence, start_with_customs }
import ./sample_plans {
  autumn_plan, customs, kasen, open_kasen_plan, open_plan, with_moon_as, with_position,
  with_rule_for, with_run, with_runs,
}

with main

test "only the leader starts a sequence, and the circle reads its plan" {
  with_server(() => {
    sora = add_member("sora")
    expect post_sequence(sora, autumn_plan).status() == 403
    sequence = start_sequence()
    expect sora.get("/sequences").json_at("items") == `[{"id":1,"title":"Autumn"}]`
    expect sora.get("{sequence}/plan").body == with_runs(autumn_plan, "")
    expect sora.get("/sequences/2/plan").status() == 404
    expect anonymous().get("{sequence}/plan").status() == 401
  })
}

test "the example kasen is accepted" {
  with_server(() => {
    expect leader().post("/sequences", kasen).status() == 201
    expect leader().get("/sequences/1/plan").int_at("positions.size") == 36
  })
}

test "a position with no seasons takes any, and a plan needs no rules" {
  with_server(() => {
    sequence = start_sequence(`{"positions":[{"length":"long"}],"spacing":[]}`)
    expect leader().get("{sequence}/plan").int_at("positions.0.seasons.size") == 6
  })
}

test "a plan that can't be followed is refused" {
  with_server(() => {
    crowded = post_sequence(leader(), autumn_plan.replace(`for":"blossom`, `for":"moon`))
    expect crowded.status() == 400
    expect crowded.text_at("error")
      == "The reserved positions 3 and 5 are closer than the spacing allows."

    misspelled = post_sequence(leader(), autumn_plan.replace(`for":"moon`, `for":"mon`))
    expect misspelled.text_at("code") == "unlisted_topic"

    for (good, bad) in [
      (`["spring"]`, "[]"),
      (`"gap":3`, `"gap":-1`),
      (`["rain"]`, `[" "]`),
      (`["rain"]`, `["a\u0000"]`),
    ] {
      expect post_sequence(leader(), autumn_plan.replace(good, bad)).status() == 400
    }

    expect post_sequence(leader(), `{"positions":[],"spacing":[]}`).status() == 400
    expect leader().get("/sequences").int_at("items.size") == 0
  })
}

test "a plan's flaw is put in words, with the position or the run rule that has it" {
  plan = open_kasen_plan()
  moon = `{"length":"long","seasons":["autumn"],"reserved_for":"moon\u200B"}`
  (flawed, code, message) = each(
    (
      with_position(plan, 5, moon),
      "unlisted_topic",
      "Position 5 is reserved for a topic that no spacing rule lists.",
    ),
    (
      with_run(plan, `{"topic":"rain\u200B","min":1,"max":2}`),
      "unlisted_topic",
      "Run rule 9 is for a topic that no spacing rule lists.",
    ),
    (
      with_run(plan, `{"topic":"moon","min":1,"max":2}`),
      "reserved_topic",
      "Run rule 9 is for a topic that has a reserved place.",
    ),
    (
      with_run(plan, `{"topic":"love","min":1,"max":2}`),
      "repeated_run",
      "Run rules 6 and 9 are for the same season or topic.",
    ),
    (
      with_position(plan, 4, `{"length":"short","seasons":["summer"]}`),
      "unfillable_plan",
      "No verses could fill this plan. Every choice of seasons would break a rule by position 4.",
    ),
  )

  with_server(() => {
    reply = post_sequence(leader(), flawed)
    expect refusal(reply) == "400 {code}" and reply.text_at("error") == message
  })
}

test "a title may be just a space" {
  with_server(() => {
    expect post_sequence(leader(), open_kasen_plan(), " ").status() == 201
  })
}

// ## Run rules

test "a null in a run rule is the same as a field that's left out" {
  with_server(() => {
    plan = open_kasen_plan().replace(`"topic":"love"`, `"season":null,"gap":null,"topic":"love"`)
    expect plan != open_kasen_plan() and post_sequence(leader(), plan).status() == 201
    expect leader().get("/sequences/1/plan").json_at("runs.5") == `{"topic":"love","min":2,"max":5}`
  })
}

const bad_run_rules: List<Text> = [
  `{"topic":"moon","min":2,"max":3}`,
  `{"topic":"lvoe","min":2,"max":3}`,
  `{"topic":"love","min":2,"max":3},{"topic":"LOVE","min":1,"max":2}`,
  `{"topic":"love","min":4,"max":3}`,
  `{"topic":"love","min":0,"max":3}`,
  `{"topic":"love","min":2,"max":6}`,
  `{"topic":"love","min":2,"max":3,"gap":0}`,
  `{"topic":"love","min":2}`,
  `{"topic":"love","max":3}`,
  `{"season":"seasonless","min":1,"max":5,"gap":0}`,
  `{"season":"winter","min":1,"max":3,"gap":2},{"season":"winter","min":1,"max":3,"gap":2}`,
  `{"season":"winter","min":1,"max":3}`,
  `{"season":"winter","min":1,"max":3,"gap":-1}`,
  `{"season":"winter","min":1,"max":3,"gap":8}`,
  `{"season":"winter","topic":"love","min":1,"max":3,"gap":2}`,
  `{"min":1,"max":3}`,
]

test "a run rule that isn't allowed is refused, in a new plan or a revised one" {
  with_server(() => {
    path = "{start_with_customs()}/plan"
    for runs in bad_run_rules {
      expect post_sequence(leader(), with_runs(open_plan(), runs)).status() == 400
      expect leader().put(path, with_runs(open_plan(), runs)).status() == 400
    }
  })
}

test "16 topics may have run rules, beside the seasons" {
  with_server(() => {
    names = List.filled_by(17, at => "t{at}")
    plan = `{"positions":[{"length":"long"}],"spacing":[{"topics":NAMES,"gap":0}]}`.replace(
      "NAMES",
      json.encode(names),
    )
    runs = [copy `{"season":"winter","min":1,"max":3,"gap":2}`]
      + names.map(name => json.object().put("topic", name).put("min", 1).put("max", 2).finish())
    expect post_sequence(leader(), with_runs(plan, runs[..17].join(","))).status() == 201
    expect post_sequence(leader(), with_runs(plan, runs.join(","))).status() == 400
  })
}

test "a plan that no verses could fill is refused" {
  with_server(() => {
    reply = post_sequence(leader(), with_runs(open_plan([6, 9]), customs))
    expect refusal(reply) == "400 unfillable_plan"
    expect post_sequence(leader(), open_plan([6, 9])).status() == 201
    expect leader().put("/sequences/1/plan", with_runs(open_plan([6, 9]), customs)).status() == 400
  })
}

// ## How topics are spelled

test "a plan that lists a topic with an invisible character is refused, and told which" {
  (plan, name) = each(
    (with_moon_as("moon\u{200B}"), "U+200B"),
    (with_moon_as("mo\u{AD}on"), "U+00AD"),
    (with_rule_for(open_kasen_plan(), "辻\u{E0100}"), "U+E0100"),
    // The moon's places are then for an unlisted topic too.
    (open_kasen_plan().replace(`["moon"`, "[\"moon\u{200B}\""), "U+200B"),
  )

  with_server(() => {
    path = "{start_sequence(open_kasen_plan())}/plan"
    before = leader().get(path).body
    for reply in [post_sequence(leader(), plan), leader().put(path, plan)] {
      expect refusal(reply) == "400 invisible_character" and reply.text_at("error").contains(name)
    }

    expect leader().get("/sequences").int_at("items.size") == 1
    expect leader().get(path).body == before
  })
}

// Default_Ignorable_Code_Point, from Unicode 17's DerivedCoreProperties.txt.
const invisible_ranges: List<(Int, Int)> = [
  (0xAD, 0xAD),
  (0x34F, 0x34F),
  (0x61C, 0x61C),
  (0x115F, 0x1160),
  (0x17B4, 0x17B5),
  (0x180B, 0x180F),
  (0x200B, 0x200F),
  (0x202A, 0x202E),
  (0x2060, 0x206F),
  (0x3164, 0x3164),
  (0xFE00, 0xFE0F),
  (0xFEFF, 0xFEFF),
  (0xFFA0, 0xFFA0),
  (0xFFF0, 0xFFF8),
  (0x1_BCA0, 0x1_BCA3),
  (0x1_D173, 0x1_D17A),
  (0xE_0000, 0xE_0FFF),
]

test "every invisible character is refused and named, and the characters beside them are let in" {
  set_time_limit(5m)
  plan = `{"positions":[{"length":"long"}],"spacing":[{"topics":["rain","TOPIC"],"gap":0}]}`
  with_server(() => {
    for (first, last) in invisible_ranges {
      for code in first - 1..=last + 1 {
        char = Char.of(u32(code)) else panic("none is a surrogate")
        topic = ["{char}moon", "mo{char}on", "moon{char}"][code % 3]
        reply = post_sequence(leader(), plan.replace("TOPIC", topic))
        if first <= code <= last {
          expect refusal(reply) == "400 invisible_character"
          expect reply.text_at("error").contains("U+{code.hex(4).upper_ascii()}")
        } else {
          expect reply.status() == 201
        }
      }
    }
  })
}

test "a wide space is trimmed from a plan's topic, and a misspelling is a new topic" {
  with_server(() => {
    for (sent, shown) in [("moon\u{3000}", "moon"), ("mooon", "mooon")] {
      sequence = start_sequence(with_moon_as(sent))
      expect leader().get("{sequence}/plan").text_at("spacing.2.topics.0") == shown
    }
  })
}

test "a title and a name may have invisible characters" {
  with_server(() => {
    name = "辻\u{E0100}\u{200B}"
    expect post_sequence(leader(), autumn_plan, name).text_at("title") == name
    expect leader().post("/members", json.object().put("name", name).finish()).text_at("name")
      == name
  })
}
