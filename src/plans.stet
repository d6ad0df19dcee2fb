// The leader's plan for a sequence.
//
// Positions are counted from 0 here, in chains.stet and runs.stet, and in the searches and their
// proofs. The API and the database number them from 1.
import json { Json }
import sql { Row }
import ./chains { Tags }
import ./runs { RunRule, RunRules }
import ./seasons { Almanac }
import ./topics { Distances, Spacing, Topic, are_spaced }

// A long verse has 5-7-5 sounds, and a short one 7-7.
pub type Length = long | short
pub Length is Json
pub Length is Row

pub type Season = new_year | spring | summer | autumn | winter | seasonless
pub Season is Json
pub Season is Row

pub type Seasons = List<Season> where 1 <= it.size <= 6

// What a position asks of its verse. A place for the moon or blossoms is reserved for that topic.
pub data Position is Json, Row {
  length: Length,
  seasons: Seasons = Season.all,
  reserved_for: Topic? = none,
}

// The longest classical form has 100 verses.
pub type Positions = List<Position> where 1 <= it.size <= 200

// The work of judging a verse grows with this total.
pub type SpacingRules = List<Spacing>
  where it.sum(rule => rule.topics.size) <= 2000, "may name at most 2000 topics in all"

pub type Plan {
  pub readonly positions: Positions,
  pub readonly spacing: SpacingRules,
  pub readonly runs: RunRules,
  pub readonly almanac: Almanac,
}
  // A place is only reserved for a topic that a poet may submit.
  claim every position in @positions { can_be_filled(@spacing, position) }

  // No reserved place blocks another.
  claim every later in 0..@positions.size {
    every earlier in 0..later { are_places_spaced(@positions, @spacing, earlier, later) }
  }

  // A topic only runs if a poet may submit it, and it has no place of its own.
  claim every run in @runs {
    if run.topic is some(topic) {
      is_listed(@spacing, topic) and not is_reserved(@positions, topic)
    }
  }

  claim @almanac.positions == @positions and @almanac.runs == @runs

  // Some choice of seasons fills it.
  claim @almanac.can_reach([], @positions.size)

  // A season or a topic has at most one run rule.
  claim every later in 0..@runs.size {
    every earlier in 0..later { not @runs[earlier].has_same_subject(@runs[later]) }
  }

// The spacing rules are also the circle's list of topics. Any other is refused, since a misspelled
// topic would slip past them.
pub spec fn is_listed(spacing: [Spacing], topic: Topic) -> Bool {
  any rule in spacing { rule.topics.has(topic) }
}

pub spec fn is_reserved(positions: [Position], topic: Topic) -> Bool {
  any position in positions { position.reserved_for == topic }
}

pub spec fn can_be_filled(spacing: [Spacing], position: Position) -> Bool {
  if position.reserved_for is some(topic) { is_listed(spacing, topic) }
}

pub spec fn are_places_spaced(
  positions: [Position],
  spacing: [Spacing],
  earlier: Int,
  later: Int,
) -> Bool {
  if positions.get(earlier)?.reserved_for is some(one)
      and positions.get(later)?.reserved_for is some(other) {
    are_spaced(spacing, [other], [one], later - earlier - 1)
  }
}

// Why a plan can't be used.
pub type Flaw =
  | unlisted_topic(at: Size, topic: Topic)
  | crowded(earlier: Size, later: Size)
  | unlisted_run(index: Size)
  | reserved_run(index: Size)
  | repeated_run(earlier: Size, later: Size)
  | unfillable(at: Size)

pub fn Plan.new(positions: Positions, spacing: SpacingRules, runs: RunRules = []) -> Plan {
  claim if succeeds {
    result.positions == positions and result.spacing == spacing and result.runs == runs
  }

  // A plan is only refused for a flaw that it has, and that no Plan can have.
  claim if fails Flaw.unlisted_topic(at, topic) {
    positions.get(at)?.reserved_for == topic and not is_listed(spacing, topic)
  }

  claim if fails Flaw.crowded(earlier, later) {
    earlier < later and not are_places_spaced(positions, spacing, earlier, later)
  }

  claim if fails Flaw.unlisted_run(index) {
    runs.get(index)?.topic is some(topic) and not is_listed(spacing, topic)
  }

  claim if fails Flaw.reserved_run(index) {
    runs.get(index)?.topic is some(topic) and is_reserved(positions, topic)
  }

  claim if fails Flaw.repeated_run(earlier, later) {
    earlier < later < runs.size and runs[earlier].has_same_subject(runs[later])
  }

  claim if fails Flaw.unfillable(at) {
    at < positions.size and every poem: List<Tags> {
      if seasons.are_allowed(positions, runs, poem) { poem.size <= at }
    }
  }

  for later, position in positions {
    topic = position.reserved_for else continue
    if not lists(spacing, topic) { fail Flaw.unlisted_topic(later, topic) }

    distances = Distances(spacing, [topic])
    for earlier in 0..later {
      other = positions[earlier].reserved_for else continue
      if distances.widest_clash([other]) is some(clash) and later - earlier - 1 < clash.gap {
        fail Flaw.crowded(earlier, later)
      }
    }
  }

  for index, run in runs {
    if runs[..index].find_where(other => other.has_same_subject(run)) is some(earlier) {
      fail Flaw.repeated_run(earlier, index)
    }

    topic = run.topic else continue
    if not lists(spacing, topic) { fail Flaw.unlisted_run(index) }
    if positions.any(position => position.reserved_for == topic) { fail Flaw.reserved_run(index) }
  }

  almanac = Almanac(positions, runs)
  reach = almanac.reach([])
  if reach < positions.size { fail Flaw.unfillable(reach) }

  Plan { positions, spacing, runs, almanac }
}

// Returns the index of a topic that a poet may not submit, or none if they may submit them all.
pub fn Plan.find_unlisted(self, topics: [Topic]) -> Size? {
  claim (result is none) == every topic in topics { is_listed(@spacing, topic) }
  claim if result is some(at) { at < topics.size and not is_listed(@spacing, topics[at]) }

  topics.find_where(topic => not lists(@spacing, topic))
}

fn lists(spacing: [Spacing], topic: Topic) -> Bool { spacing.any(rule => rule.topics.has(topic)) }
