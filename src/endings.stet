// Finds how far a poem can go on. One more topic never helps a verse to keep the rules, unless a
// run or a place needs it. So for topics, the best way on has only those that it's sure to have.
part proofs/endings

import ./chains { Tags, can_reach, follows, is_sound, leaves_open, suits }
import ./plans { Plan, Position, Season }
import ./runs { RunRule, has_rule, is_due, runs_on }
import ./seasons
import ./topics { Distances, Topic, are_apart, are_spaced }

// An open position may need the 16 topics that can have run rules, and one that it's reserved for.
// That's within the 20 that a verse may have, so a poet can always write one that has them all.
pub const max_sure_topics = 17

pub spec fn is_sure(plan: Plan, links: [Tags], at: Int, topic: Topic) -> Bool {
  if links.get(at) is some(link) { return link.topics.has(topic) }
  plan.positions.get(at)?.reserved_for == topic or is_due(plan.runs, links, at, topic)
}

// Returns the topics that a position is sure to have.
pub fn sure_topics(plan: Plan, links: [Tags], at: Size) -> List<Topic> {
  proved require is_sound(plan, links) and at < plan.positions.size
  claim every topic: Topic { result.has(topic) == is_sure(plan, links, at, topic) }
  claim if at >= links.size { result.size <= max_sure_topics }

  if links.get(at) is some(link) { return link.topics }
  var sure = runs.due_at(plan.runs, links, at)
  if plan.positions[at].reserved_for is some(topic) { sure.push(topic) }
  sure
}

// Returns the most verses that a poem which begins with `links` can have and break no rule.
pub fn reach(plan: Plan, links: [Tags]) -> Size {
  proved require is_sound(plan, links)
  claim result <= plan.positions.size and can_reach(plan, links, result)
  claim every size in result + 1..=plan.positions.size { not can_reach(plan, links, size) }

  (by_seasons, by_topics) = (plan.almanac.reach(links), reach_of_topics(plan, links))
  most = min(by_seasons, by_topics)
  proof is_reached(plan, links, by_seasons, most)
  prove every poem: List<Tags> {
    if links.is_prefix_of(poem) and is_sound(plan, poem) { poem.size <= most }
  } by {
    if by_topics < poem.size { sound_poem_is_not_stuck(plan, links, poem, by_topics) }
  }

  most
}

// A topic that's due gets stuck if a similar one shares the last verse, or once it blocks a place.
pub spec fn is_stuck(plan: Plan, links: [Tags], at: Int) -> Bool {
  any topic: Topic {
    is_due(plan.runs, links, at, topic)
      and (is_hemmed(plan, links, topic) or blocks(plan, topic, at))
  }
}

spec fn is_hemmed(plan: Plan, links: [Tags], topic: Topic) -> Bool {
  links.last() is some(last) and any other in last.topics {
    other != topic and not are_apart(plan.spacing, topic, other, 0)
  }
}

spec fn blocks(plan: Plan, topic: Topic, at: Int) -> Bool {
  any place, position in plan.positions {
    place > at
      and position.reserved_for is some(other)
      and not are_apart(plan.spacing, topic, other, place - at - 1)
  }
}

fn reach_of_topics(plan: Plan, links: [Tags]) -> Size {
  proved require is_sound(plan, links)
  claim links.size <= result <= plan.positions.size
  claim every at in links.size..result { not is_stuck(plan, links, at) }
  claim result == plan.positions.size or is_stuck(plan, links, result)

  last = links.last() else return plan.positions.size
  for at in links.size..plan.positions.size {
    invariant every done in links.size..at { not is_stuck(plan, links, done) }

    due = runs.due_at(plan.runs, links, at)
    if due.is_empty() { break }

    clash = topics.widest_clash_in_run(plan.spacing, due, last.topics, due)
    is_too_near = clash is some(widest) and widest.gap > 0
    prove is_too_near == any topic in due { is_hemmed(plan, links, topic) }
    if is_too_near or blocks_a_place(plan, due, at) { return at }
  }

  plan.positions.size
}

fn blocks_a_place(plan: Plan, due: [Topic], at: Size) -> Bool {
  claim result == any topic in due { blocks(plan, topic, at) }

  distances = Distances(plan.spacing, due)
  any place, position in plan.positions {
    place > at
      and position.reserved_for is some(topic)
      and distances.widest_clash([topic]) is some(clash)
      and place - at - 1 < clash.gap
  }
}
