// The actions that a walk is made of. Each suits any state of the model, and twins.tests turns it
// into calls.
import ../model { Image, Place, Plan, Poet, Rule, Run, Slip }
import ./requests { choose, correct, submit }

pub type Span = Int where 1 <= it <= 5
pub type Rest = Int where 0 <= it <= 7
pub type Subject = spring(Rest) | autumn(Rest) | winter(Rest) | topic(Image)

// A run rule of a form that's allowed. The smaller span is its `min`.
pub data Custom { subject: Subject, spans: [Span; 2] }

pub fn Custom.run(self) -> Run {
  run = Run { min: min(@spans[0], @spans[1]), max: max(@spans[0], @spans[1]) }
  match @subject {
    :spring(gap) => Run { ..run, season: :spring, gap }
    :autumn(gap) => Run { ..run, season: :autumn, gap }
    :winter(gap) => Run { ..run, season: :winter, gap }
    :topic(topic) => Run { ..run, topic }
  }
}

// Most revisions are small, since a wholly new plan seldom allows what's linked.
pub type Revision =
  | set_place(u8, Place)
  | add_place(Place)
  | shorten
  | add_rule(Rule)
  | drop_rule(u8)
  | drop_topic(Image)
  | set_run(Custom)
  | drop_run(u8)

pub fn revised(take plan: Plan, revision: Revision) -> Plan {
  var places = copy plan.positions[..], spacing = plan.spacing, runs = plan.runs
  match revision {
    :set_place(n, place) => places[Int(n) % places.size] = place
    :add_place(place) => if places.size < 8 { places.push(place) }
    :shorten => if places.size > 1 { _ = places.pop() }
    :add_rule(rule) => spacing.push(rule)
    :drop_rule(n) => if not spacing.is_empty() { _ = spacing.remove(Int(n) % spacing.size) }
    :drop_topic(image) => spacing = spacing.filter_map(rule => Rule {
      topics: try model.Similar.of(rule.topics.filter(topic => topic != image)),
      gap: rule.gap,
    })
    :set_run(custom) => {
      new = custom.run()
      runs =
        runs.last_items(3).filter(run => (run.season, run.topic) != (new.season, new.topic)) + [new]
    }
    :drop_run(n) => if not runs.is_empty() { _ = runs.remove(Int(n) % runs.size) }
  }

  Plan { positions: places, spacing, runs }
}

// Most corrections are small too.
pub type Correction = set_all(Slip) | set_season(model.Season) | set_topics(model.Images)

pub fn corrected(slip: Slip, correction: Correction) -> Slip {
  match correction {
    :set_all(new) => new
    :set_season(season) => Slip { ..slip, season }
    :set_topics(topics) => Slip { ..slip, topics }
  }
}

// `advance` writes a verse for the next position and chooses it, so that chains get long, and
// `follow` does so with one that the runs allow. Any other `u8` picks from all verses, even those
// that are linked or in the other sequence. Another program does those that are `by_sql`.
pub type Action =
  | submit(Poet, Slip)
  | advance(Poet, Image?)
  | follow(Poet, u8)
  | choose(u8)
  | choose_from_old_view(u8)
  | choose_as_seen(u8, Correction)
  | withdraw(Poet, u8)
  | correct(Poet, u8, Correction)
  | take_back(u8)
  | revise(Revision)
  | revise_without_runs(Revision)
  | link_by_sql(u8)
  | fix_season_by_sql(u8, model.Season)

// A step is taken in the newest sequence, or in the one before it.
pub data Step { is_in_newest: Bool, action: Action }

pub fn in_newest(actions: [Action]) -> List<Step> {
  actions.map(action => Step { is_in_newest: true, action })
}
