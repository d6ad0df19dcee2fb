// Finds where a topic that has a run rule could still appear.
part proofs/lanes

import ./chains { Chain, Tags, follows, is_sound }
import ./endings { is_sure }
import ./runs { RunRule }
import ./topics { Distances, Topic, are_apart }

// ## What a run needs

// Whether `topic` may have `between` verses between it and all that `at` is sure to have.
pub spec fn keeps_away(chain: Chain, topic: Topic, at: Int, between: Int) -> Bool {
  every other: Topic {
    if is_sure(chain.plan, chain.links, at, other) {
      are_apart(chain.plan.spacing, topic, other, between)
    }
  }
}

spec fn is_similar(chain: Chain, topic: Topic, other: Topic) -> Bool {
  other != topic and not are_apart(chain.plan.spacing, topic, other, 0)
}

// Whether the position `at` lets a whole run of this topic take those from `first` up to `end`.
pub spec fn is_clear_of(chain: Chain, topic: Topic, first: Int, end: Int, at: Int) -> Bool {
  has_topic = is_sure(chain.plan, chain.links, at, topic)
  if first <= at < end {
    (at >= chain.links.size or has_topic)
      and (end - first == 1 or every other: Topic {
        not (is_sure(chain.plan, chain.links, at, other) and is_similar(chain, topic, other))
      })
  } else {
    between = if at < first { first - at - 1 } else { at - end }
    keeps_away(chain, topic, at, between) and (between > 0 or not has_topic)
  }
}

pub spec fn can_run(chain: Chain, rule: RunRule, topic: Topic, first: Int, end: Int) -> Bool {
  0 <= first < end <= chain.plan.positions.size
    and end - first <= rule.max
    and (end - first >= rule.min or end == chain.plan.positions.size)
    and every at in 0..chain.plan.positions.size { is_clear_of(chain, topic, first, end, at) }
}

// Whether a verse at `at` could be in that run. If it also has a similar topic, it can't have this
// one beside it.
pub spec fn is_run_for(
  chain: Chain,
  rule: RunRule,
  topic: Topic,
  verse: Tags,
  at: Int,
  first: Int,
  end: Int,
) -> Bool {
  first <= at < end
    and can_run(chain, rule, topic, first, end)
    and (end - first == 1 or every other in verse.topics { not is_similar(chain, topic, other) })
}

pub spec fn has_run_for(chain: Chain, rule: RunRule, topic: Topic, verse: Tags, at: Int) -> Bool {
  any first in 0..=at {
    any end in at + 1..=chain.plan.positions.size {
      is_run_for(chain, rule, topic, verse, at, first, end)
    }
  }
}

// ## Lanes

// It's worked out once for a chain, so that each verse then takes a few lookups.
pub type Lane {
  pub readonly topic: Topic,

  // The other topics that it can't be next to.
  similar: Set<Topic>,

  // For each position, whether the topic could be there.
  in_any_run: List<Bool>,
  in_run_of_one: List<Bool>,
}

pub spec fn Lane.is_for(self, chain: Chain, rule: RunRule) -> Bool {
  opaque
  size = chain.plan.positions.size
  @in_any_run.size == size
    and @in_run_of_one.size == size
    and (every other: Topic { @similar.has(other) == is_similar(chain, @topic, other) })
    and (every at, is_open in @in_run_of_one {
      is_open == can_run(chain, rule, @topic, at, at + 1)
    })
    and every at, is_open in @in_any_run { is_open == is_in_a_run(chain, rule, @topic, at) }
}

spec fn is_in_a_run(chain: Chain, rule: RunRule, topic: Topic, at: Int) -> Bool {
  any first in 0..=at {
    any end in at + 1..=chain.plan.positions.size { can_run(chain, rule, topic, first, end) }
  }
}

pub fn Lane.new(chain: Chain, rule: RunRule, topic: Topic) -> Lane {
  claim result.topic == topic and result.is_for(chain, rule)

  var similar = topics.barred_by(chain.plan.spacing, [topic], 0)
  _ = similar.swap_remove(topic)

  distances = Distances(chain.plan.spacing, [topic])
  spots =
    List.filled_by(chain.plan.positions.size, at => Spot(chain, topic, similar, distances, at))
  Lane {
    topic,
    similar,
    in_any_run: List.filled_by(spots.size, at => has_room_around(chain, rule, topic, spots, at)),
    in_run_of_one: List.filled_by(
      spots.size,
      at => has_room(chain, rule, topic, spots, at, at + 1),
    ),
  }
}

// What one position is sure to have, as it bears on a lane's topic, which has to keep `gap` verses
// away from it.
data Spot { has_topic: Bool, has_similar: Bool, gap: Int }

spec fn Spot.is_for(self, chain: Chain, topic: Topic, at: Int) -> Bool {
  @has_topic == is_sure(chain.plan, chain.links, at, topic)
    and @has_similar == (any other: Topic {
      is_sure(chain.plan, chain.links, at, other) and is_similar(chain, topic, other)
    })
    and @gap >= 0
    and keeps_away(chain, topic, at, @gap)
    and (@gap == 0 or not keeps_away(chain, topic, at, @gap - 1))
}

fn Spot.new(
  chain: Chain,
  topic: Topic,
  similar: Set<Topic>,
  distances: Distances,
  at: Size,
) -> Spot {
  proved require at < chain.plan.positions.size and distances.are_for(chain.plan.spacing, [topic])
  proved require every other: Topic { similar.has(other) == is_similar(chain, topic, other) }
  claim result.is_for(chain, topic, at)

  sure = endings.sure_topics(chain.plan, chain.links, at)
  Spot {
    has_topic: sure.has(topic),
    has_similar: sure.any(other => similar.has(other)),
    gap: distances.gap_from(sure),
  }
}

spec fn are_spots(chain: Chain, topic: Topic, spots: [Spot]) -> Bool {
  spots.size == chain.plan.positions.size
    and every at, spot in spots { spot.is_for(chain, topic, at) }
}

fn has_room_around(chain: Chain, rule: RunRule, topic: Topic, spots: [Spot], at: Size) -> Bool {
  proved require are_spots(chain, topic, spots) and at < spots.size
  claim result == is_in_a_run(chain, rule, topic, at)

  for first in max(at + 1 - rule.max, 0)..at + 1 {
    for end in at + 1..first + rule.max + 1 {
      invariant every done in at + 1..end { not can_run(chain, rule, topic, first, done) }

      if has_room(chain, rule, topic, spots, first, end) { return true }
    }
  }

  false
}

// Whether a whole run could take the positions from `first` up to `end`. It may begin among the
// links.
fn has_room(
  chain: Chain,
  rule: RunRule,
  topic: Topic,
  spots: [Spot],
  first: Size,
  end: Size,
) -> Bool {
  proved require are_spots(chain, topic, spots) and first < end
  claim result == can_run(chain, rule, topic, first, end)

  length = end - first
  if end > spots.size or length > rule.max or (length < rule.min and end < spots.size) {
    return false
  }

  prove every at, spot in spots {
    spot.is_clear(at, chain.links.size, first, end) == is_clear_of(chain, topic, first, end, at)
  }

  every at, spot in spots { spot.is_clear(at, chain.links.size, first, end) }
}

fn Spot.is_clear(self, at: Size, next: Size, first: Size, end: Size) -> Bool {
  if first <= at < end {
    return (at >= next or @has_topic) and (end - first == 1 or not @has_similar)
  }

  between = if at < first { first - at - 1 } else { at - end }
  between >= @gap and (between > 0 or not @has_topic)
}

// Whether this verse could be at `at`, as far as the lane's topic goes.
pub fn Lane.admits(self, verse: Tags, at: Size) -> Bool {
  not verse.topics.has(@topic)
    or @in_run_of_one[at]
    or (@in_any_run[at] and not verse.topics.any(other => @similar.has(other)))
}
