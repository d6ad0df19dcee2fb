part of lanes

// In a finished poem, each run has had room.
pub proof fn run_had_room(chain: Chain, rule: RunRule, topic: Topic, poem: [Tags], at: Int) {
  require chain.plan.runs.has(rule), rule.topic == topic, rule.is_at(poem, at)
  require is_sound(chain.plan, poem),
    poem.size == chain.plan.positions.size,
    chain.links.is_prefix_of(poem)
  claim has_run_for(chain, rule, topic, poem[at], at)

  (plan, first, end) = (chain.plan, rule.first_of_run(poem, at), rule.end_of_run(poem, at))
  prove every each in 0..poem.size { rule.is_at(poem, each) == poem[each].topics.has(topic) }
  prove rule.is_kept(poem)
  prove end - first <= rule.max by {
    if end - first > 1 { prove rule.allows_pair(poem, first, end - 1) }
  }

  prove end - first >= rule.min or end == poem.size

  prove every inside in first..end {
    end - first == 1 or every other in poem[inside].topics {
      other == topic or are_apart(plan.spacing, topic, other, 0)
    }
  } by {
    if inside > first {
      prove follows(plan, poem, poem[inside], inside) and poem[inside - 1].topics.has(topic)
    } else {
      prove if inside + 1 < end {
        follows(plan, poem, poem[inside + 1], inside + 1) and poem[inside + 1].topics.has(topic)
      }
    }
  }

  prove every other in 0..poem.size { is_clear_of(chain, topic, first, end, other) } by {
    endings.has_sure_topics(plan, chain.links, poem, other)
    if other < first {
      prove other == first - 1 or not runs.runs_on(plan.runs, poem, other, first, topic)

      prove every theirs in poem[other].topics {
        are_apart(plan.spacing, topic, theirs, first - other - 1)
      }
    }

    if other >= end {
      prove follows(plan, poem, poem[other], other) and poem[end - 1].topics.has(topic)
      prove not poem[end].topics.has(topic)
      prove every theirs in poem[other].topics {
        are_apart(plan.spacing, theirs, topic, other - end)
      }
    }
  }
}

pub proof fn admits_exactly(lane: Lane, chain: Chain, rule: RunRule, verse: Tags, at: Size) {
  require lane.is_for(chain, rule), at < chain.plan.positions.size
  claim lane.admits(verse, at)
    == (not verse.topics.has(lane.topic) or has_run_for(chain, rule, lane.topic, verse, at))
}
