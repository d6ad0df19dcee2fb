// Finds how far a poem can go on. One more topic never helps a verse to keep the rules, unless a
// run or a place needs it. So for topics, the best way on has only those that it's sure to have.
import ./chains { Tags, can_reach, is_sound }
import ./plans { Plan }
import ./runs
import ./topics { Distances, Topic }

// Returns the topics that a position is sure to have.
pub fn sure_topics(plan: Plan, links: [Tags], at: Size) -> List<Topic> {
  proved require is_sound(plan, links) and at < plan.positions.size

  if links.get(at) is some(link) { return link.topics }
  var sure = runs.due_at(plan.runs, links, at)
  if plan.positions[at].reserved_for is some(topic) { sure.push(topic) }
  sure
}

// Returns the most verses that a poem which begins with `links` can have and break no rule.
pub fn reach(plan: Plan, links: [Tags]) -> Size {
  proved require is_sound(plan, links)
  claim result <= plan.positions.size and can_reach(plan, links, result)
  claim every size in result + 1..=plan.positions.size { not can_reach(plan, links, size) }

  min(plan.almanac.reach(links), reach_of_topics(plan, links))
}

// A topic that's due gets stuck if a similar one shares the last verse, or once it blocks a place.
fn reach_of_topics(plan: Plan, links: [Tags]) -> Size {
  last = links.last() else return plan.positions.size
  for at in links.size..plan.positions.size {
    due = runs.due_at(plan.runs, links, at)
    if due.is_empty() { break }

    clash = topics.widest_clash_in_run(plan.rules, due, last.topics, due)
    if (clash?.gap else 0) > 0 or blocks_a_place(plan, due, at) { return at }
  }

  plan.positions.size
}

fn blocks_a_place(plan: Plan, due: [Topic], at: Size) -> Bool {
  distances = Distances(plan.rules, due)
  any place, position in plan.positions {
    place > at
      and position.reserved_for is some(topic)
      and distances.widest_clash([topic]) is some(clash)
      and place - at - 1 < clash.gap
  }
}
