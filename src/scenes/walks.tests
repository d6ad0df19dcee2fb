// Walks the server beside the plain model, and compares all that a member sees after each step.
import random { Rng }
import ../main
import ../model { Image, Place, Plan, Rule, Slip }
import ./actions { Action, Custom, Step, Subject, in_newest }
import ./generators {
  listing_every_image, pick, some_action, some_action_among_corrections, some_actions_among_runs,
  some_actions_beside_another_program, some_actions_with_seen_tags, some_open_place, some_place,
  some_plan_with_runs, some_rule,
}
import ./twins { with_twins }

with main

// ## Short walks

type Steps = List<Step> where it.size <= 14
type SpacingRules = List<Rule> where it.size <= 4

test "the server agrees with the model on generated plans and steps" (
  places: model.Places,
  spacing: SpacingRules,
  steps: Steps,
) {
  set_time_limit(5m)
  with_twins(twins => twins.walk(listing_every_image(places, spacing), steps))
}

type Customs = List<Custom> where 1 <= it.size <= 4

test "the server agrees with the model on generated plans that have runs" (
  places: model.Places,
  spacing: SpacingRules,
  drawn: Customs,
  steps: Steps,
) {
  set_time_limit(5m)
  plan = Plan { ..listing_every_image(places, spacing), runs: drawn.map(custom => custom.run()) }
  with_twins(twins => twins.walk(plan, steps))
}

test "the server agrees with the model on a held verse of each image, to the end of a sequence" {
  var actions = List<Action>()
  for image in Image.all {
    for length in model.Length.all {
      actions.push(:submit(:sora, Slip { length, season: :autumn, topics: [image] }))
    }
  }

  for extra in [some(Image.moon), :rain, none, :snow, :star, :rain, none, :moon, none] {
    actions.push(:advance(:kyorai, extra))
  }

  with_twins(twins => twins.walk(model.sample_plan, in_newest(actions)))
}

// ## Seeded walks

// A plan to start a sequence with, and the steps to take from there.
data Walk { plan: Plan, steps: List<Step> }

// Takes `count` walks on one server, and expects them to meet each of `outcomes`. The seed is fixed
// so that they do, and a change to what's drawn may need more walks.
fn walk_and_meet(outcomes: [Text], count: Size, draw: fn(edit Rng) -> Walk) {
  var rng = random.new(1)
  with_twins(twins => {
    for _ in 0..count {
      walk = draw(edit rng)
      twins.walk(walk.plan, walk.steps)
    }

    expect outcomes.filter(outcome => not twins.outcomes.has(outcome)) == []
  })
}

const rare_outcomes: List<Text> = [
  "start 400 crowded_plan",
  "submit 400 unlisted_topic",
  "withdraw 403",
  "withdraw 409 already_linked",
  "choose 409 already_linked",
  "choose 409 finished",
  "choose 409 not_next_position",
  "choose wrong_length",
  "choose wrong_season",
  "choose lacks_reserved_topic",
  "choose too_soon",
  "choose blocks_reserved_position",
  "take_back 409 not_last_link",
  "revise 204",
  "revise 400 crowded_plan",
  "revise 400 unlisted_topic",
  "revise 409 topic_in_use",
  "revise finished",
  "revise wrong_length",
  "revise wrong_season",
  "revise lacks_reserved_topic",
  "revise too_soon",
  "revise blocks_reserved_position",
]

// Generated steps are too few to revise a plan under a long chain, as these do.
test "the server agrees with the model on a long walk, which meets even the rare refusals" {
  set_time_limit(5m)
  walk_and_meet(rare_outcomes, count: 20, rng => {
    places = List.filled_by(1 + rng.below(8), _ => some_place(edit rng))
    spacing = List.filled_by(rng.below(5), _ => some_rule(edit rng))
    steps = List.filled_by(30, _ => Step {
      is_in_newest: rng.below(2) == 0,
      action: some_action(edit rng),
    })

    Walk { plan: listing_every_image(places, spacing), steps }
  })
}

const outcomes_of_runs: List<Text> = [
  "start 400 repeated_run",
  "start 400 reserved_topic",
  "choose run_too_short",
  "choose run_too_long",
  "choose season_too_soon",
  "choose too_soon",
  "choose dead_end",
  "revise 204",
  "revise 400 unfillable_plan",
  "revise run_too_short",
  "revise run_too_long",
  "revise too_soon",
  "revise dead_end",
  "revise_without_runs 204",
  "revise_without_runs 409 runs_left_out",
]

test "the server agrees with the model on a long walk among runs, which meets each of their refusals" {
  set_time_limit(10m)
  walk_and_meet(outcomes_of_runs, count: 30, rng => {
    plan = some_plan_with_runs(edit rng)
    actions = List.filled_by(20, _ => some_actions_among_runs(edit rng)).join([])
    Walk { plan, steps: in_newest(actions) }
  })
}

const outcomes_of_corrections: List<Text> = [
  "correct 204",
  "correct 400 unlisted_topic",
  "correct 403",
  "correct 404",
  "correct 409 already_linked",
  "correct wrong_length",
  "correct wrong_season",
  "correct lacks_reserved_topic",
  "correct too_soon",
  "correct blocks_reserved_position",
  "correct run_too_short",
  "correct run_too_long",
  "correct season_too_soon",
  "correct dead_end",
]

test "the server agrees with the model on a long walk among corrections, which meets each of their refusals" {
  set_time_limit(10m)
  walk_and_meet(outcomes_of_corrections, count: 30, rng => {
    plan = some_plan_with_runs(edit rng)
    actions = List.filled_by(30, _ => some_action_among_corrections(edit rng))
    Walk { plan, steps: in_newest(actions) }
  })
}

const outcomes_of_seen_tags: List<Text> = [
  "choose_as_seen 201",
  "choose_as_seen 409 already_linked",
  "choose_as_seen 409 finished",
  "choose_as_seen 409 tags_changed",
  "choose_as_seen 409 ineligible",
]

test "the server agrees with the model on a walk among choices that name their tags" {
  set_time_limit(5m)
  walk_and_meet(outcomes_of_seen_tags, count: 8, rng => {
    actions = List.filled_by(12, _ => some_actions_with_seen_tags(edit rng)).join([])
    plan = listing_every_image(List.filled(3, Place { length: :long }), [some_rule(edit rng)])
    Walk { plan, steps: in_newest(actions) }
  })
}

const outcomes_when_broken: List<Text> = [
  "choose 409 broken_sequence",
  "submit 409 broken_sequence",
  "correct 409 broken_sequence",
  "take_back 409 broken_sequence",
  "take_back mends",
  "correct mends",
  "revise mends",
]

test "the server agrees with the model beside another program, which leaves sequences that can't be finished" {
  set_time_limit(10m)
  walk_and_meet(outcomes_when_broken, count: 30, rng => {
    places = List.filled_by(3 + rng.below(4), _ => some_open_place(edit rng))
    runs = [Subject.spring(2), :autumn(2), :topic(pick(edit rng, Image.all))].map(
      subject => Custom { subject, spans: [3, 4] }.run()
    )
    actions = List.filled_by(16, _ => some_actions_beside_another_program(edit rng)).join([])
    plan = Plan { ..listing_every_image(places, [some_rule(edit rng)]), runs }
    Walk { plan, steps: in_newest(actions) }
  })
}
