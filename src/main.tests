// These tests run the real server beside an empty database, on a simulated network and clock.
import random { Rng }
import sim
import sql
import tasks
import server/db { Schema }
import server/scenarios { Reply, set_peer, wait }
import server/test_db
import ./model { Call, Circle, Image, Place, Plan, Poet, Rule, Slip, View }
import ./scenes/actions { Action, Custom, Revision, Step, Subject, in_newest, revised }
import ./scenes/twins { Twins, compare, with_twins }

with scenarios

with Keys, KeyChecks = secrets(leader_token)

pub fn with_server(scene: fn()) { test_db.run(main, database.Migrations.steps, scene) }

// ## Members

test "the server won't start with a leader's token that could be guessed"
    with Keys, KeyChecks = secrets("fifteen letters") {
  test_db.run(main, database.Migrations.steps, autostart: false, () => {
    expect scenarios.start_command("").wait_for_exit(10s) == 2
  })
}

// ## Rows that the server didn't write

// The earlier builds whose databases have to open, and how many of the migrations each had. They
// end with create_link, the drop of verse_topics_are_listed and the drop of topics_are_spaced.
pub table Build        | step_count: Size {
  before_rules_on_rows | 7
  before_runs          | 17
  before_corrections   | 22
}

// Starts this build on a database in which an earlier one saved `rows`.
pub fn with_upgrade_from(build: Build, rows: [Sql], scene: fn()) {
  test_db.run(main, database.Migrations.steps[..build.step_count], inserts: rows, scene)
}

// ## Against the plain model

fn listing_every_image(positions: model.Places, rules: [Rule]) -> Plan {
  Plan { positions, spacing: rules + [Rule { topics: Image.all, gap: 0 }] }
}

type Steps = List<Step> where it.size <= 14
type Rules = List<Rule> where it.size <= 4

test "the server agrees with the model on generated plans and steps" (
  places: model.Places,
  rules: Rules,
  steps: Steps,
) {
  set_time_limit(5m)
  with_twins(twins => twins.walk(listing_every_image(places, rules), steps))
}

type Customs = List<Custom> where 1 <= it.size <= 4

test "the server agrees with the model on generated plans that have runs" (
  places: model.Places,
  rules: Rules,
  drawn: Customs,
  steps: Steps,
) {
  set_time_limit(5m)
  plan = Plan { ..listing_every_image(places, rules), runs: drawn.map(custom => custom.run()) }
  with_twins(twins => twins.walk(plan, steps))
}

test "the server agrees with the model on a held verse of each image, to the end of a sequence" {
  var actions = List<Action>()
  for image in Image.all {
    for length in model.Length.all {
      actions.push(:submit(:sora, Slip { length, season: :autumn, topics: [image] }))
    }
  }

  for extra in [some(Image.moon), :rain, none, :snow, :star, :rain, none, :moon, none] {
    actions.push(:advance(:kyorai, extra))
  }

  with_twins(twins => twins.walk(model.sample_plan, in_newest(actions)))
}

fn pick<T: Copy>(edit rng: Rng, choices: [T]) -> T { choices[rng.below(choices.size)] }

fn some_images(edit rng: Rng, count: Size) -> List<Image> {
  List.filled_by(count, _ => pick(edit rng, Image.all))
}

fn some_place(edit rng: Rng) -> Place {
  seasons: List<model.Seasons> = [[:autumn], [:winter], [:winter, :autumn]]
  Place {
    length: pick(edit rng, model.Length.all),
    seasons: pick(edit rng, seasons),
    reserved_for: if rng.below(3) == 0 { pick(edit rng, Image.all) } else { none },
  }
}

fn some_rule(edit rng: Rng) -> Rule {
  Rule { topics: some_images(edit rng, 1 + rng.below(3)), gap: rng.below(5) }
}

fn some_action(edit rng: Rng) -> Action {
  (poet, image, n) = (pick(edit rng, Poet.all), pick(edit rng, Image.all), u8(rng.below(8)))
  match rng.below(22) {
    0..=1 => :submit(poet, Slip {
      ..some_place(edit rng).verse(),
      topics: some_images(edit rng, rng.below(4)),
    })
    2..=6 => :advance(poet, image)
    7 => :advance(poet, none)
    8 => :choose(0)
    9 => :choose(n)
    10 => :choose_from_old_view(n)
    11..=12 => :withdraw(poet, n)
    13 => :take_back(n)
    14 => :revise(:set_place(n, some_place(edit rng)))
    15 => :revise(:add_place(some_place(edit rng)))
    16 => :revise(:shorten)
    17..=19 => :revise(:add_rule(some_rule(edit rng)))
    20 => :revise(:drop_rule(n))
    else => :revise(:drop_topic(image))
  }
}

// A plan to start a sequence with, and the steps to take from there.
data Walk { plan: Plan, steps: List<Step> }

// Takes `count` walks on one server, and expects them to meet each of `outcomes`. The seed is fixed
// so that they do, and a change to what's drawn may need more walks.
fn walk_and_meet(outcomes: [Text], count: Size, draw: fn(edit Rng) -> Walk) {
  var rng = random.new(1)
  with_twins(twins => {
    for _ in 0..count {
      walk = draw(edit rng)
      twins.walk(walk.plan, walk.steps)
    }

    expect outcomes.filter(outcome => not twins.outcomes.has(outcome)) == []
  })
}

const rare_outcomes: List<Text> = [
  "start 400 crowded_plan",
  "submit 400 unlisted_topic",
  "withdraw 403",
  "withdraw 409 already_linked",
  "choose 409 already_linked",
  "choose 409 finished",
  "choose 409 not_next_position",
  "choose wrong_length",
  "choose wrong_season",
  "choose lacks_reserved_topic",
  "choose too_soon",
  "choose blocks_reserved_position",
  "take_back 409 not_last_link",
  "revise 204",
  "revise 400 crowded_plan",
  "revise 400 unlisted_topic",
  "revise 409 topic_in_use",
  "revise finished",
  "revise wrong_length",
  "revise wrong_season",
  "revise lacks_reserved_topic",
  "revise too_soon",
  "revise blocks_reserved_position",
]

// Generated steps are too few to revise a plan under a long chain, as these do.
test "the server agrees with the model on a long walk, which meets even the rare refusals" {
  set_time_limit(5m)
  walk_and_meet(rare_outcomes, count: 20, rng => {
    places = List.filled_by(1 + rng.below(8), _ => some_place(edit rng))
    rules = List.filled_by(rng.below(5), _ => some_rule(edit rng))
    steps = List.filled_by(30, _ => Step {
      is_in_newest: rng.below(2) == 0,
      action: some_action(edit rng),
    })

    Walk { plan: listing_every_image(places, rules), steps }
  })
}

fn some_custom(edit rng: Rng) -> Custom {
  (gap, image) = (rng.below(8), pick(edit rng, Image.all))
  subjects: List<Subject> = [:spring(gap), :autumn(gap), :winter(gap), :topic(image), :topic(image)]
  Custom { subject: pick(edit rng, subjects), spans: [1 + rng.below(3), 1 + rng.below(4)] }
}

// Most have the same length and take any season, so that it's the runs that decide.
fn some_open_place(edit rng: Rng) -> Place {
  if rng.below(4) == 0 {
    Place { ..some_place(edit rng), length: :long }
  } else {
    Place { length: :long }
  }
}

fn some_plan_with_runs(edit rng: Rng) -> Plan {
  places = List.filled_by(5 + rng.below(4), _ => some_open_place(edit rng))
  rules = List.filled_by(rng.below(5), _ => some_rule(edit rng))
  runs = List.filled_by(1 + rng.below(3), _ => some_custom(edit rng).run())
  Plan { ..listing_every_image(places, rules), runs }
}

fn some_actions_among_runs(edit rng: Rng) -> List<Action> {
  (poet, n) = (pick(edit rng, Poet.all), u8(rng.below(256)))
  season = pick(edit rng, model.Season.all)
  slip = Slip { length: :long, season, topics: some_images(edit rng, rng.below(3)) }
  match rng.below(16) {
    0..=6 => [:submit(poet, slip), :choose(0)]
    7..=9 => [:follow(poet, n)]
    10 => [:take_back(0)]
    11 => [:revise(:set_run(some_custom(edit rng)))]
    12 => [:revise(:set_run(Custom { ..some_custom(edit rng), spans: [1, 1] }))]
    13 => [:revise(:drop_run(n))]
    14 => {
      revision = Revision.set_place(n, some_place(edit rng))
      [:revise_without_runs(revision), :revise(revision)]
    }
    else => [some_action(edit rng)]
  }
}

const outcomes_of_runs: List<Text> = [
  "start 400 repeated_run",
  "start 400 reserved_topic",
  "choose run_too_short",
  "choose run_too_long",
  "choose season_too_soon",
  "choose too_soon",
  "choose dead_end",
  "revise 204",
  "revise 400 unfillable_plan",
  "revise run_too_short",
  "revise run_too_long",
  "revise too_soon",
  "revise dead_end",
  "revise_without_runs 204",
  "revise_without_runs 409 runs_left_out",
]

test "the server agrees with the model on a long walk among runs, which meets each of their refusals" {
  set_time_limit(10m)
  walk_and_meet(outcomes_of_runs, count: 30, rng => {
    plan = some_plan_with_runs(edit rng)
    actions = List.filled_by(20, _ => some_actions_among_runs(edit rng)).join([])
    Walk { plan, steps: in_newest(actions) }
  })
}

fn some_action_among_corrections(edit rng: Rng) -> Action {
  (poet, n) = (pick(edit rng, Poet.all), u8(rng.below(256)))
  (season, topics) = (pick(edit rng, model.Season.all), some_images(edit rng, rng.below(3)))
  recent = n % 6
  match rng.below(16) {
    0..=3 => :follow(poet, n)
    4 => :submit(poet, Slip { length: :long, season, topics })
    5..=7 => :correct(:leader, recent, :set_season(season))
    8..=10 => :correct(:leader, recent, :set_topics(topics))
    11..=12 => :correct(poet, recent, :set_all(some_place(edit rng).verse()))
    13 => :correct(poet, 0, :set_topics(topics))
    14 => :revise(:drop_topic(pick(edit rng, Image.all)))
    else => some_action(edit rng)
  }
}

const outcomes_of_corrections: List<Text> = [
  "correct 204",
  "correct 400 unlisted_topic",
  "correct 403",
  "correct 404",
  "correct 409 already_linked",
  "correct wrong_length",
  "correct wrong_season",
  "correct lacks_reserved_topic",
  "correct too_soon",
  "correct blocks_reserved_position",
  "correct run_too_short",
  "correct run_too_long",
  "correct season_too_soon",
  "correct dead_end",
]

test "the server agrees with the model on a long walk among corrections, which meets each of their refusals" {
  set_time_limit(10m)
  walk_and_meet(outcomes_of_corrections, count: 30, rng => {
    plan = some_plan_with_runs(edit rng)
    actions = List.filled_by(30, _ => some_action_among_corrections(edit rng))
    Walk { plan, steps: in_newest(actions) }
  })
}

// There are few topics to draw from, so that two lists often differ only in order or repeats.
fn some_actions_with_seen_tags(edit rng: Rng) -> List<Action> {
  few = [Image.rain, :star]
  lists = List.filled_by(2, _ => List.filled_by(rng.below(4), _ => pick(edit rng, few)))
  slip = Slip { length: pick(edit rng, model.Length.all), season: :autumn, topics: lists[0] }
  [
    :submit(:sora, slip),
    :choose_as_seen(0, :set_topics(lists[1])),
    :choose_as_seen(0, :set_all(Slip { ..some_place(edit rng).verse(), topics: lists[0] })),
  ]
}

const outcomes_of_seen_tags: List<Text> = [
  "choose_as_seen 201",
  "choose_as_seen 409 already_linked",
  "choose_as_seen 409 finished",
  "choose_as_seen 409 tags_changed",
  "choose_as_seen 409 ineligible",
]

test "the server agrees with the model on a walk among choices that name their tags" {
  set_time_limit(5m)
  walk_and_meet(outcomes_of_seen_tags, count: 8, rng => {
    actions = List.filled_by(12, _ => some_actions_with_seen_tags(edit rng)).join([])
    plan = listing_every_image(List.filled(3, Place { length: :long }), [some_rule(edit rng)])
    Walk { plan, steps: in_newest(actions) }
  })
}

fn some_actions_beside_another_program(edit rng: Rng) -> List<Action> {
  (poet, n) = (pick(edit rng, Poet.all), u8(rng.below(256)))
  season = pick(edit rng, model.Season.all)
  slip = Slip { length: :long, season, topics: some_images(edit rng, rng.below(2)) }
  match rng.below(16) {
    0..=1 => [:submit(poet, slip), :link_by_sql(0)]
    2..=3 => [:submit(poet, slip), :link_by_sql(0), :take_back(0)]
    4..=5 => [:submit(poet, slip), :link_by_sql(0), :correct(:leader, 0, :set_season(:seasonless))]
    6..=8 => [:fix_season_by_sql(n, season)]
    9..=10 => [:take_back(n)]
    11..=12 => [:correct(:leader, n % 4, :set_season(season))]
    13 => [:revise(:drop_run(n))]
    14 => [:choose(0)]
    else => [some_action(edit rng)]
  }
}

const outcomes_when_broken: List<Text> = [
  "choose 409 broken_sequence",
  "submit 409 broken_sequence",
  "correct 409 broken_sequence",
  "take_back 409 broken_sequence",
  "take_back mends",
  "correct mends",
  "revise mends",
]

test "the server agrees with the model beside another program, which leaves sequences that can't be finished" {
  set_time_limit(10m)
  walk_and_meet(outcomes_when_broken, count: 30, rng => {
    places = List.filled_by(3 + rng.below(4), _ => some_open_place(edit rng))
    runs = [Subject.spring(2), :autumn(2), :topic(pick(edit rng, Image.all))].map(
      subject => Custom { subject, spans: [3, 4] }.run()
    )
    actions = List.filled_by(16, _ => some_actions_beside_another_program(edit rng)).join([])
    plan = Plan { ..listing_every_image(places, [some_rule(edit rng)]), runs }
    Walk { plan, steps: in_newest(actions) }
  })
}

// ## Races against the plain model

// One sequence on the sample plan has linked verse 1. Verses 2 and 3 are held, and both fit next.
fn Twins.set_up_race(edit self) {
  @act(1, :advance(:sora, none))
  @call(:submit(:sora, 1, Slip { length: :short, season: :autumn, topics: [:star] }))
  @call(:submit(:kyorai, 1, Slip { length: :short, season: :autumn, topics: [] }))
}

// Each pair of calls has answers, or leaves rows, that depend on which came first.
fn rivals() -> List<(Call, Call)> {
  plan = model.sample_plan
  wider = Call.revise(1, revised(plan, :add_rule(Rule { topics: [:star, :moon], gap: 2 })))
  opens_short = Call.revise(1, revised(plan, :set_place(0, Place { length: :short })))
  without_snow = Call.revise(1, revised(plan, :drop_topic(:snow)))
  without_star = Call.revise(1, revised(plan, :drop_topic(:star)))
  star_runs =
    Call.revise(1, revised(plan, :set_run(Custom { subject: :topic(:star), spans: [2, 2] })))
  snow = Call.submit(:kyorai, 1, Slip { length: :long, season: :winter, topics: [:snow] })
  opens_with_star =
    Call.correct(:leader, 1, Slip { length: :long, season: :winter, topics: [:star] })
  opens_in_winter = Slip { length: :long, season: :winter, topics: [] }
  only_spring =
    Call.revise(1, revised(plan, :set_place(0, Place { length: :long, seasons: [:spring] })))
  snowy = Slip { length: :short, season: :winter, topics: [:snow] }
  seen_with_star =
    Call.choose_as_seen(1, 2, 2, Slip { length: :short, season: :autumn, topics: [:star] })
  [
    (:choose(1, 2, 2), :choose(1, 2, 3)),
    (:choose(1, 2, 2), :withdraw(:sora, 2)),
    (:choose(1, 2, 2), :take_back(1, 1)),
    (:choose(1, 2, 2), wider),
    (:choose(1, 2, 2), star_runs),
    (:take_back(1, 1), :take_back(1, 1)),
    (:take_back(1, 1), :withdraw(:sora, 1)),
    (:take_back(1, 1), opens_short),
    (snow, without_snow),
    (:withdraw(:sora, 2), without_star),
    (wider, without_snow),
    (:revise_without_runs(1, plan), star_runs),
    (:correct(:sora, 2, snowy), :choose(1, 2, 2)),
    (:correct(:sora, 2, snowy), seen_with_star),
    (:correct(:leader, 2, Slip { ..snowy, length: :long }), :choose(1, 2, 2)),
    (:correct(:leader, 2, snowy), :withdraw(:sora, 2)),
    (
      :correct(:leader, 2, snowy),
      :correct(:sora, 2, Slip { ..snowy, season: :autumn, length: :long }),
    ),
    (:correct(:kyorai, 3, snowy), without_snow),
    (:correct(:sora, 1, opens_in_winter), :take_back(1, 1)),
    (opens_with_star, :choose(1, 2, 2)),
    (opens_with_star, only_spring),
  ]
}

// Whether the server did what the model does when it gets the calls one at a time, in this order.
fn explains(take circle: Circle, order: [(Call, Reply)], view: View) -> Bool {
  for (call, reply) in order {
    (real, modeled) = compare(edit circle, call, reply)
    if real != modeled { return false }
  }

  circle.view(1) == view
}

// No call takes as many round trips to the database as this.
const most_trips = 22

// One call starts each possible number of round trips ahead of the other.
test "two calls at once end as if one had come first, however they overlap" {
  set_time_limit(10m)
  (one, other) = each(rivals())
  head_start = each(-most_trips..most_trips + 1)
  with_twins(twins => {
    twins.set_up_race()
    set_peer("sql", :slow(10ms))
    server = twins.server
    made = tasks.map([(one, -head_start), (other, head_start)], ((call, trips)) => {
      wait(10ms * max(trips, 0))
      (call, server.send(call))
    })

    view = server.view(1)
    expect (head_start > -most_trips and explains(twins.circle, made, view))
      or (head_start < most_trips and explains(twins.circle, made.reversed(), view))
  })
}

test "any three rival calls at once end as if they had come one at a time" (seed: sim.Seed) {
  set_time_limit(5m)
  var rng = random.new(u64(seed))
  choices = rivals().flat_map(((one, other)) => [one, other])
  calls = List.filled_by(3, _ => pick(edit rng, choices))
  with_twins(twins => {
    twins.set_up_race()
    server = twins.server
    made = simulate(only: [], () => tasks.map(calls, call => (call, server.send(call))))

    view = server.view(1)
    orders = [[0, 1, 2], [0, 2, 1], [1, 0, 2], [1, 2, 0], [2, 0, 1], [2, 1, 0]]
    expect orders.any(order => explains(twins.circle, order.map(at => made[at]), view))
  })
}
