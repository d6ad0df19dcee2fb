part of chains

proof fn empty_poem_can_be_finished(plan: Plan) {
  claim is_sound(plan, []) and can_reach(plan, [], plan.positions.size)

  endings.is_reached(plan, [], plan.positions.size, plan.positions.size)
}

// A verse is allowed next exactly if the poem can be finished from it.
pub proof fn allows_next(chain: Chain, verse: Tags) {
  spec longer = chain.links + [verse]
  claim chain.allows(verse, chain.links.size)
    == can_reach(chain.plan, longer, chain.plan.positions.size)
  claim if chain.allows(verse, chain.links.size) { is_sound(chain.plan, longer) }

  prove every poem: List<Tags> {
    if longer.is_prefix_of(poem) and is_sound(chain.plan, poem) { is_sound(chain.plan, longer) }
  } by {
    endings.prefix_is_sound(chain.plan, poem, longer)
  }
}

proof fn is_spaced_from_links(chain: Chain, verse: Tags) {
  spec next = chain.links.size

  require next < chain.plan.positions.size

  claim follows(chain.plan, chain.links + [verse], verse, next)
    == every other in 0..next { not chain.breaks(verse, :distance_from(other)) }
}

// The demands are all that it takes for one more verse to break no rule.
proof fn demands_are_enough(chain: Chain, verse: Tags) {
  spec (plan, next, longer) = (chain.plan, chain.links.size, chain.links + [verse])

  require next < plan.positions.size

  claim is_sound(plan, longer)
    == (suits(plan.positions[next], verse)
      and (every other in 0..plan.positions.size { not chain.breaks(verse, :distance_from(other)) })
      and every rule in plan.runs { rule.is_kept(longer) })

  is_spaced_from_links(chain, verse)
  prove leaves_open(plan, next + 1, verse, next)
    == every other in next..plan.positions.size { not chain.breaks(verse, :distance_from(other)) }
}

pub proof fn allowed_by(chain: Chain, poem: [Tags], at: Int) {
  require is_sound(chain.plan, poem), poem.size == chain.plan.positions.size
  require chain.links.is_prefix_of(poem), chain.links.size <= at < poem.size
  claim chain.allows(poem[at], at)
}

pub proof fn leads_up_to(now: Chain, verse: Tags, at: Size) {
  require now.allows(verse, at)
  claim can_lead_up_to(now, verse, at)

  prove every poem: List<Tags> {
    if poem.size == now.plan.positions.size
        and now.links.is_prefix_of(poem)
        and poem[at] == verse
        and is_sound(now.plan, poem) {
      can_lead_up_to(now, verse, at)
    }
  } by {
    endings.prefix_is_sound(now.plan, poem, poem[..at])
    endings.reached_by(now.plan, poem[..at], poem)
    then = Chain { plan: now.plan, links: poem[..at] }
    allowed_by(then, poem, at)
  }
}
