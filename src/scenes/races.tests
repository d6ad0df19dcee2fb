// Calls that overlap have to end as the plain model does when it gets them one at a time.
import random
import sim
import tasks
import server/scenarios { Reply, set_peer, wait }
import ../main
import ../model { Call, Circle, Place, Rule, Slip, View }
import ./actions { Custom, revised }
import ./generators { pick }
import ./twins { Twins, compare, with_twins }

with main

// One sequence on the sample plan has linked verse 1. Verses 2 and 3 are held, and both fit next.
fn Twins.set_up_race(edit self) {
  @act(1, :advance(:sora, none))
  @call(:submit(:sora, 1, Slip { length: :short, season: :autumn, topics: [:star] }))
  @call(:submit(:kyorai, 1, Slip { length: :short, season: :autumn, topics: [] }))
}

// Each pair of calls has answers, or leaves rows, that depend on which came first.
fn rivals() -> List<(Call, Call)> {
  plan = model.sample_plan
  wider = Call.revise(1, revised(plan, :add_rule(Rule { topics: [:star, :moon], gap: 2 })))
  opens_short = Call.revise(1, revised(plan, :set_place(0, Place { length: :short })))
  without_snow = Call.revise(1, revised(plan, :drop_topic(:snow)))
  without_star = Call.revise(1, revised(plan, :drop_topic(:star)))
  star_runs =
    Call.revise(1, revised(plan, :set_run(Custom { subject: :topic(:star), spans: [2, 2] })))
  snow = Call.submit(:kyorai, 1, Slip { length: :long, season: :winter, topics: [:snow] })
  opens_with_star =
    Call.correct(:leader, 1, Slip { length: :long, season: :winter, topics: [:star] })
  opens_in_winter = Slip { length: :long, season: :winter, topics: [] }
  only_spring =
    Call.revise(1, revised(plan, :set_place(0, Place { length: :long, seasons: [:spring] })))
  snowy = Slip { length: :short, season: :winter, topics: [:snow] }
  seen_with_star =
    Call.choose_as_seen(1, 2, 2, Slip { length: :short, season: :autumn, topics: [:star] })
  [
    (:choose(1, 2, 2), :choose(1, 2, 3)),
    (:choose(1, 2, 2), :withdraw(:sora, 2)),
    (:choose(1, 2, 2), :take_back(1, 1)),
    (:choose(1, 2, 2), wider),
    (:choose(1, 2, 2), star_runs),
    (:take_back(1, 1), :take_back(1, 1)),
    (:take_back(1, 1), :withdraw(:sora, 1)),
    (:take_back(1, 1), opens_short),
    (snow, without_snow),
    (:withdraw(:sora, 2), without_star),
    (wider, without_snow),
    (:revise_without_runs(1, plan), star_runs),
    (:correct(:sora, 2, snowy), :choose(1, 2, 2)),
    (:correct(:sora, 2, snowy), seen_with_star),
    (:correct(:leader, 2, Slip { ..snowy, length: :long }), :choose(1, 2, 2)),
    (:correct(:leader, 2, snowy), :withdraw(:sora, 2)),
    (
      :correct(:leader, 2, snowy),
      :correct(:sora, 2, Slip { ..snowy, season: :autumn, length: :long }),
    ),
    (:correct(:kyorai, 3, snowy), without_snow),
    (:correct(:sora, 1, opens_in_winter), :take_back(1, 1)),
    (opens_with_star, :choose(1, 2, 2)),
    (opens_with_star, only_spring),
  ]
}

// Whether the server did what the model does when it gets the calls one at a time, in this order.
fn explains(take circle: Circle, order: [(Call, Reply)], view: View) -> Bool {
  for (call, reply) in order {
    (real, modeled) = compare(edit circle, call, reply)
    if real != modeled { return false }
  }

  circle.view(1) == view
}

// No call takes as many round trips to the database as this.
const most_trips = 22

// One call starts each possible number of round trips ahead of the other.
test "two calls at once end as if one had come first, however they overlap" {
  set_time_limit(10m)
  (one, other) = each(rivals())
  head_start = each(-most_trips..most_trips + 1)
  with_twins(twins => {
    twins.set_up_race()
    set_peer("sql", :slow(10ms))
    server = twins.server
    made = tasks.map([(one, -head_start), (other, head_start)], ((call, trips)) => {
      wait(10ms * max(trips, 0))
      (call, server.send(call))
    })

    view = server.view(1)
    expect (head_start > -most_trips and explains(twins.circle, made, view))
      or (head_start < most_trips and explains(twins.circle, made.reversed(), view))
  })
}

test "any three rival calls at once end as if they had come one at a time" (seed: sim.Seed) {
  set_time_limit(5m)
  var rng = random.new(u64(seed))
  choices = rivals().flat_map(((one, other)) => [one, other])
  calls = List.filled_by(3, _ => pick(edit rng, choices))
  with_twins(twins => {
    twins.set_up_race()
    server = twins.server
    made = simulate(only: [], () => tasks.map(calls, call => (call, server.send(call))))

    view = server.view(1)
    orders = [[0, 1, 2], [0, 2, 1], [1, 0, 2], [1, 2, 0], [2, 0, 1], [2, 1, 0]]
    expect orders.any(order => explains(twins.circle, order.map(at => made[at]), view))
  })
}
