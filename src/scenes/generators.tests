// Draws plans and actions for the seeded walks. Each mix of actions favors one feature's refusals.
import random { Rng }
import ../model { Image, Place, Plan, Poet, Rule, Slip }
import ./actions { Action, Custom, Revision, Subject }

// ## Plans

pub fn pick<T: Copy>(edit rng: Rng, choices: [T]) -> T { choices[rng.below(choices.size)] }

fn some_images(edit rng: Rng, count: Size) -> List<Image> {
  List.filled_by(count, _ => pick(edit rng, Image.all))
}

pub fn some_place(edit rng: Rng) -> Place {
  seasons: List<model.Seasons> = [[:autumn], [:winter], [:winter, :autumn]]
  Place {
    length: pick(edit rng, model.Length.all),
    seasons: pick(edit rng, seasons),
    reserved_for: if rng.below(3) == 0 { pick(edit rng, Image.all) } else { none },
  }
}

// Most have the same length and take any season, so that it's the runs that decide.
pub fn some_open_place(edit rng: Rng) -> Place {
  if rng.below(4) == 0 {
    Place { ..some_place(edit rng), length: :long }
  } else {
    Place { length: :long }
  }
}

pub fn some_rule(edit rng: Rng) -> Rule {
  Rule { topics: some_images(edit rng, 1 + rng.below(3)), gap: rng.below(5) }
}

fn some_custom(edit rng: Rng) -> Custom {
  (gap, image) = (rng.below(8), pick(edit rng, Image.all))
  subjects: List<Subject> = [:spring(gap), :autumn(gap), :winter(gap), :topic(image), :topic(image)]
  Custom { subject: pick(edit rng, subjects), spans: [1 + rng.below(3), 1 + rng.below(4)] }
}

pub fn listing_every_image(positions: model.Places, spacing: [Rule]) -> Plan {
  Plan { positions, spacing: spacing + [Rule { topics: Image.all, gap: 0 }] }
}

pub fn some_plan_with_runs(edit rng: Rng) -> Plan {
  places = List.filled_by(5 + rng.below(4), _ => some_open_place(edit rng))
  spacing = List.filled_by(rng.below(5), _ => some_rule(edit rng))
  runs = List.filled_by(1 + rng.below(3), _ => some_custom(edit rng).run())
  Plan { ..listing_every_image(places, spacing), runs }
}

// ## Mixes of actions

pub fn some_action(edit rng: Rng) -> Action {
  (poet, image, n) = (pick(edit rng, Poet.all), pick(edit rng, Image.all), u8(rng.below(8)))
  match rng.below(22) {
    0..=1 => :submit(poet, Slip {
      ..some_place(edit rng).verse(),
      topics: some_images(edit rng, rng.below(4)),
    })
    2..=6 => :advance(poet, image)
    7 => :advance(poet, none)
    8 => :choose(0)
    9 => :choose(n)
    10 => :choose_from_old_view(n)
    11..=12 => :withdraw(poet, n)
    13 => :take_back(n)
    14 => :revise(:set_place(n, some_place(edit rng)))
    15 => :revise(:add_place(some_place(edit rng)))
    16 => :revise(:shorten)
    17..=19 => :revise(:add_rule(some_rule(edit rng)))
    20 => :revise(:drop_rule(n))
    else => :revise(:drop_topic(image))
  }
}

pub fn some_actions_among_runs(edit rng: Rng) -> List<Action> {
  (poet, n) = (pick(edit rng, Poet.all), u8(rng.below(256)))
  season = pick(edit rng, model.Season.all)
  slip = Slip { length: :long, season, topics: some_images(edit rng, rng.below(3)) }
  match rng.below(16) {
    0..=6 => [:submit(poet, slip), :choose(0)]
    7..=9 => [:follow(poet, n)]
    10 => [:take_back(0)]
    11 => [:revise(:set_run(some_custom(edit rng)))]
    12 => [:revise(:set_run(Custom { ..some_custom(edit rng), spans: [1, 1] }))]
    13 => [:revise(:drop_run(n))]
    14 => {
      revision = Revision.set_place(n, some_place(edit rng))
      [:revise_without_runs(revision), :revise(revision)]
    }
    else => [some_action(edit rng)]
  }
}

pub fn some_action_among_corrections(edit rng: Rng) -> Action {
  (poet, n) = (pick(edit rng, Poet.all), u8(rng.below(256)))
  (season, topics) = (pick(edit rng, model.Season.all), some_images(edit rng, rng.below(3)))
  recent = n % 6
  match rng.below(16) {
    0..=3 => :follow(poet, n)
    4 => :submit(poet, Slip { length: :long, season, topics })
    5..=7 => :correct(:leader, recent, :set_season(season))
    8..=10 => :correct(:leader, recent, :set_topics(topics))
    11..=12 => :correct(poet, recent, :set_all(some_place(edit rng).verse()))
    13 => :correct(poet, 0, :set_topics(topics))
    14 => :revise(:drop_topic(pick(edit rng, Image.all)))
    else => some_action(edit rng)
  }
}

// There are few topics to draw from, so that two lists often differ only in order or repeats.
pub fn some_actions_with_seen_tags(edit rng: Rng) -> List<Action> {
  few = [Image.rain, :star]
  lists = List.filled_by(2, _ => List.filled_by(rng.below(4), _ => pick(edit rng, few)))
  slip = Slip { length: pick(edit rng, model.Length.all), season: :autumn, topics: lists[0] }
  [
    :submit(:sora, slip),
    :choose_as_seen(0, :set_topics(lists[1])),
    :choose_as_seen(0, :set_all(Slip { ..some_place(edit rng).verse(), topics: lists[0] })),
  ]
}

pub fn some_actions_beside_another_program(edit rng: Rng) -> List<Action> {
  (poet, n) = (pick(edit rng, Poet.all), u8(rng.below(256)))
  season = pick(edit rng, model.Season.all)
  slip = Slip { length: :long, season, topics: some_images(edit rng, rng.below(2)) }
  match rng.below(16) {
    0..=1 => [:submit(poet, slip), :link_by_sql(0)]
    2..=3 => [:submit(poet, slip), :link_by_sql(0), :take_back(0)]
    4..=5 => [:submit(poet, slip), :link_by_sql(0), :correct(:leader, 0, :set_season(:seasonless))]
    6..=8 => [:fix_season_by_sql(n, season)]
    9..=10 => [:take_back(n)]
    11..=12 => [:correct(:leader, n % 4, :set_season(season))]
    13 => [:revise(:drop_run(n))]
    14 => [:choose(0)]
    else => [some_action(edit rng)]
  }
}
