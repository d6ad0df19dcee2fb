// Finds where a topic that has a run rule could still appear.
import ./chains { Chain, Tags }
import ./endings
import ./runs { RunRule }
import ./topics { Distances, Topic }

// It's worked out once for a chain, so that each verse then takes a few lookups. Each list says,
// for each position, whether the topic could be there.
pub type Lane {
  topic: Topic,

  // The other topics that it can't be next to.
  similar: Set<Topic>,
  in_any_run: List<Bool>,
  in_run_of_one: List<Bool>,
}

// What one position is sure to have, as it bears on a lane's topic, which has to keep `gap` verses
// away from it.
data Spot { has_topic: Bool, has_similar: Bool, gap: Int }

pub fn Lane.new(chain: Chain, rule: RunRule, topic: Topic) -> Lane {
  (plan, next) = (chain.plan, chain.links.size)
  distances = Distances(plan.rules, [topic])
  var similar = topics.barred_by(plan.rules, [topic], 0)
  _ = similar.swap_remove(topic)

  spots = List.filled_by(plan.positions.size, at => {
    sure = endings.sure_topics(plan, chain.links, at)
    Spot {
      has_topic: sure.has(topic),
      has_similar: sure.any(other => similar.has(other)),
      gap: distances.widest_clash(sure)?.gap else 0,
    }
  })

  Lane {
    topic,
    similar,
    in_any_run: List.filled_by(spots.size, at => any first in max(at + 1 - rule.max, 0)..=at {
      any end in at + 1..=first + rule.max { has_room(rule, spots, next, first, end) }
    }),
    in_run_of_one: List.filled_by(spots.size, at => has_room(rule, spots, next, at, at + 1)),
  }
}

// Whether a whole run could take the positions from `first` up to `end`. It may begin among the
// links, which are before `next`.
fn has_room(rule: RunRule, spots: [Spot], next: Size, first: Int, end: Int) -> Bool {
  length = end - first
  if end > spots.size or length > rule.max or (length < rule.min and end < spots.size) {
    return false
  }

  every at, spot in spots {
    if first <= at < end {
      (at >= next or spot.has_topic) and (length == 1 or not spot.has_similar)
    } else {
      between = if at < first { first - at - 1 } else { at - end }
      between >= spot.gap and (between > 0 or not spot.has_topic)
    }
  }
}

// Whether this verse could be at `at`, as far as the lane's topic goes. One that also has a similar
// topic can't have this one beside it.
pub fn Lane.admits(self, verse: Tags, at: Size) -> Bool {
  not verse.topics.has(@topic)
    or @in_run_of_one[at]
    or (@in_any_run[at] and not verse.topics.any(other => @similar.has(other)))
}
