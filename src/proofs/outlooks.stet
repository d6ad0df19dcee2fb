part of outlooks

// ## What an outlook tests

spec fn has_room(chain: Chain, verse: Tags, at: Int) -> Bool {
  chain.plan.positions.get(at)?.length == verse.length
    and chain.plan.almanac.could_have(chain.links, at, verse.season)
    and (every topic: Topic {
      if is_sure(chain.plan, chain.links, at, topic) { verse.topics.has(topic) }
    })
    and every rule in chain.plan.runs {
      if rule.topic is some(topic) and verse.topics.has(topic) {
        lanes.has_run_for(chain, rule, topic, verse, at)
      }
    }
}

// Whether the verse's topics that have no run rule are far enough from what `other` is sure to
// have.
spec fn is_far_from(chain: Chain, verse: Tags, at: Int, other: Int) -> Bool {
  every mine in verse.topics {
    other == at
      or has_rule(chain.plan.runs, mine)
      or lanes.keeps_away(chain, mine, other, max(at - other, other - at) - 1)
  }
}

spec fn is_gap(chain: Chain, verse: Tags, other: Int, gap: Int) -> Bool {
  gap >= 0
    and (every mine in verse.topics {
      has_rule(chain.plan.runs, mine) or lanes.keeps_away(chain, mine, other, gap)
    })
    and (gap == 0 or any mine in verse.topics {
      not has_rule(chain.plan.runs, mine) and not lanes.keeps_away(chain, mine, other, gap - 1)
    })
}

spec fn are_gaps(chain: Chain, verse: Tags, gaps: [Int]) -> Bool {
  gaps.size == chain.plan.positions.size
    and every other, gap in gaps { is_gap(chain, verse, other, gap) }
}

proof fn is_gap_for_verse(
  chain: Chain,
  verse: Tags,
  still: [Topic],
  other: Int,
  sure: [Topic],
  gap: Int,
) {
  require every topic: Topic {
    still.has(topic) == (verse.topics.has(topic) and not has_rule(chain.plan.runs, topic))
  }

  require every topic: Topic {
    sure.has(topic) == is_sure(chain.plan, chain.links, other, topic)
  }

  require gap >= 0, topics.are_spaced(chain.plan.spacing, still, sure, gap)
  require gap == 0 or not topics.are_spaced(chain.plan.spacing, still, sure, gap - 1)
  claim is_gap(chain, verse, other, gap)
}

spec fn is_barred_next(chain: Chain, topic: Topic) -> Bool {
  next = chain.links.size
  not has_rule(chain.plan.runs, topic) and any other in 0..chain.plan.positions.size {
    other != next and not lanes.keeps_away(chain, topic, other, max(next - other, other - next) - 1)
  }
}

spec fn fits(chain: Chain, verse: Tags, at: Int) -> Bool {
  chain.links.size <= at < chain.plan.positions.size
    and has_room(chain, verse, at)
    and every other in 0..chain.plan.positions.size { is_far_from(chain, verse, at, other) }
}

// ## Every verse of a finished poem passes those tests

proof fn finished_verse_fits(chain: Chain, poem: [Tags], at: Int) {
  require is_sound(chain.plan, poem), poem.size == chain.plan.positions.size
  require chain.links.is_prefix_of(poem), chain.links.size <= at < poem.size
  claim fits(chain, poem[at], at)

  (plan, verse) = (chain.plan, poem[at])
  endings.seasons_are_allowed(plan, poem)
  prove plan.almanac.could_have(chain.links, at, verse.season)
  endings.has_sure_topics(plan, chain.links, poem, at)
  prove every rule in plan.runs {
    if rule.topic is some(topic) and verse.topics.has(topic) {
      lanes.has_run_for(chain, rule, topic, verse, at)
    }
  } by {
    if rule.topic is some(topic) and verse.topics.has(topic) {
      lanes.run_had_room(chain, rule, topic, poem, at)
    }
  }

  prove every other in 0..poem.size { is_far_from(chain, verse, at, other) } by {
    endings.has_sure_topics(plan, chain.links, poem, other)
    prove follows(plan, poem, verse, at) and follows(plan, poem, poem[other], other)
  }
}

// ## A verse that passes them is in a finished poem
//
// That's the plain poem, with the verse in its place and a run around it for each topic that needs
// one.

spec data Span { first: Int, end: Int }

spec fn is_span_for(chain: Chain, verse: Tags, at: Int, topic: Topic, span: Span) -> Bool {
  span.first <= at < span.end
    and if has_rule(chain.plan.runs, topic) {
      every rule in chain.plan.runs {
        if rule.topic == topic {
          lanes.is_run_for(chain, rule, topic, verse, at, span.first, span.end)
        }
      }
    } else {
      span.end == span.first + 1
    }
}

spec fn span_of(chain: Chain, verse: Tags, at: Int, topic: Topic) -> Span {
  opaque

  claim if fits(chain, verse, at) and verse.topics.has(topic) {
    is_span_for(chain, verse, at, topic, result)
  }

  alone = Span { first: at, end: at + 1 }
  rule = chain.plan.runs.first_where(each => each.topic == topic) else return alone
  prove every other in chain.plan.runs {
    if other.topic == topic { other == rule }
  }

  first = range_list(at - 4, at + 1).first_where(start => any end in at + 1..at + 6 {
    lanes.is_run_for(chain, rule, topic, verse, at, start, end)
  }) else return alone

  end = range_list(at + 1, at + 6)
      .first_where(stop => lanes.is_run_for(chain, rule, topic, verse, at, first, stop))
    else return alone
  Span { first, end }
}

spec fn is_added(chain: Chain, verse: Tags, at: Int, topic: Topic, other: Int) -> Bool {
  span = span_of(chain, verse, at, topic)
  verse.topics.has(topic) and span.first <= other < span.end
}

spec fn is_grown_at(
  chain: Chain,
  verse: Tags,
  at: Int,
  base: Tags,
  other: Int,
  grown: Tags,
) -> Bool {
  grown.length == base.length and grown.season == base.season and every topic: Topic {
    grown.topics.has(topic) == (base.topics.has(topic) or is_added(chain, verse, at, topic, other))
  }
}

spec fn is_base(chain: Chain, verse: Tags, at: Int, base: [Tags]) -> Bool {
  fits(chain, verse, at)
    and is_sound(chain.plan, base)
    and base.size == chain.plan.positions.size
    and chain.links.is_prefix_of(base)
    and base[at].season == verse.season
    and every other, plain in base {
      every topic: Topic {
        plain.topics.has(topic) == is_sure(chain.plan, chain.links, other, topic)
      }
    }
}

spec fn grown_verse(chain: Chain, verse: Tags, at: Int, base: [Tags], other: Int) -> Tags {
  opaque

  require is_base(chain, verse, at, base), 0 <= other < base.size
  claim is_grown_at(chain, verse, at, base[other], other, result)
  claim if other < chain.links.size { result == chain.links[other] }
  claim if other == at { result == verse }

  prove chains.suits(chain.plan.positions[other], base[other])

  if other == at { return verse }

  prove every topic: Topic {
    if is_added(chain, verse, at, topic, other) {
      span = span_of(chain, verse, at, topic)
      has_rule(chain.plan.runs, topic)
        and lanes.is_clear_of(chain, topic, span.first, span.end, other)
    }
  }

  if other < chain.links.size { return chain.links[other] }

  running = endings.run_topics(chain.plan)
    .filter(topic => base[other].topics.has(topic) or is_added(chain, verse, at, topic, other))
  endings.verse_for(chain.plan.positions[other], base[other].season, running)
}

spec fn is_grown(chain: Chain, verse: Tags, at: Int, base: [Tags], poem: [Tags]) -> Bool {
  is_base(chain, verse, at, base)
    and poem.size == base.size
    and every other, grown in poem { is_grown_at(chain, verse, at, base[other], other, grown) }
}

// A topic that's added at one position is spaced from each topic at another, or runs between them.
proof fn added_topic_is_spaced(
  chain: Chain,
  verse: Tags,
  at: Int,
  mine: Topic,
  one: Int,
  theirs: Topic,
  other: Int,
) {
  require fits(chain, verse, at),
    is_added(chain, verse, at, mine, one),
    other != one,
    0 <= other < chain.plan.positions.size
  require is_sure(chain.plan, chain.links, other, theirs)
    or is_added(chain, verse, at, theirs, other)
  claim are_apart(chain.plan.spacing, mine, theirs, max(one - other, other - one) - 1)
    or (mine == theirs
      and has_rule(chain.plan.runs, mine)
      and is_added(chain, verse, at, mine, other))

  span = span_of(chain, verse, at, mine)
  prove is_span_for(chain, verse, at, mine, span)
  if is_added(chain, verse, at, theirs, other) {
    prove is_span_for(chain, verse, at, theirs, span_of(chain, verse, at, theirs))
    prove mine == theirs
      or are_apart(chain.plan.spacing, mine, theirs, 0)
      or are_apart(chain.plan.spacing, theirs, mine, 0)
  } else {
    if has_rule(chain.plan.runs, mine) {
      prove lanes.is_clear_of(chain, mine, span.first, span.end, other)
    }
  }
}

proof fn grown_pair_is_spaced(
  chain: Chain,
  verse: Tags,
  at: Int,
  base: [Tags],
  poem: [Tags],
  earlier: Int,
  later: Int,
  mine: Topic,
  theirs: Topic,
) {
  require is_grown(chain, verse, at, base, poem), 0 <= earlier < later < poem.size
  require poem[later].topics.has(mine), poem[earlier].topics.has(theirs)
  claim are_apart(chain.plan.spacing, mine, theirs, later - earlier - 1)
    or (mine == theirs and runs_on(chain.plan.runs, poem, earlier, later, mine))

  if is_added(chain, verse, at, mine, later) {
    added_topic_is_spaced(chain, verse, at, mine, later, theirs, earlier)
  } else {
    if is_added(chain, verse, at, theirs, earlier) {
      added_topic_is_spaced(chain, verse, at, theirs, earlier, mine, later)
    } else {
      prove follows(chain.plan, base, base[later], later)
      prove base[later].topics.has(mine) and base[earlier].topics.has(theirs)
    }
  }
}

proof fn grown_run_is_kept(
  chain: Chain,
  verse: Tags,
  at: Int,
  base: [Tags],
  poem: [Tags],
  rule: RunRule,
) {
  require is_grown(chain, verse, at, base, poem), chain.plan.runs.has(rule)
  claim rule.is_kept(poem)

  prove rule.is_kept(base)

  if rule.topic is some(topic) and verse.topics.has(topic) {
    span = span_of(chain, verse, at, topic)

    runs.is_kept_with_run(rule, base, poem, span.first, span.end)
  } else {
    runs.is_kept_by_likeness(rule, base, poem)
  }
}

proof fn grown_poem_is_sound(chain: Chain, verse: Tags, at: Int, base: [Tags], poem: [Tags]) {
  require is_grown(chain, verse, at, base, poem)
  claim is_sound(chain.plan, poem)

  prove every later in 0..poem.size {
    every earlier in 0..later {
      every mine in poem[later].topics {
        every theirs in poem[earlier].topics {
          are_apart(chain.plan.spacing, mine, theirs, later - earlier - 1)
            or (mine == theirs and runs_on(chain.plan.runs, poem, earlier, later, mine))
        }
      }
    }
  } by {
    grown_pair_is_spaced(chain, verse, at, base, poem, earlier, later, mine, theirs)
  }

  prove every rule in chain.plan.runs { rule.is_kept(poem) } by {
    grown_run_is_kept(chain, verse, at, base, poem, rule)
  }
}

proof fn base_allows(chain: Chain, verse: Tags, at: Int, base: [Tags]) {
  require is_base(chain, verse, at, base)
  claim chain.allows(verse, at)

  poem = range_list(0, base.size).map(other => grown_verse(chain, verse, at, base, other))
  grown_poem_is_sound(chain, verse, at, base, poem)
  prove chain.links.is_prefix_of(poem) and poem[at] == verse
}

proof fn fits_exactly(chain: Chain, verse: Tags, at: Int) {
  claim chain.allows(verse, at) == fits(chain, verse, at)

  (plan, links) = (chain.plan, chain.links)
  if links.size <= at < plan.positions.size {
    prove every poem: List<Tags> {
      if poem.size == plan.positions.size
          and links.is_prefix_of(poem)
          and poem[at] == verse
          and is_sound(plan, poem) {
        fits(chain, verse, at)
      }
    } by {
      finished_verse_fits(chain, poem, at)
    }
  }

  if fits(chain, verse, at) {
    endings.no_topic_is_stuck(plan, links)
    prove every model: List<Tags> {
      if model.size == plan.positions.size
          and links.is_prefix_of(model)
          and plan.almanac.allows(model)
          and model[at].season == verse.season {
        chain.allows(verse, at)
      }
    } by {
      base = endings.plain_poem(plan, links, model)
      endings.plain_is_sound(plan, links, base)
      base_allows(chain, verse, at, base)
    }
  }
}

// ## What's wanted

spec fn is_plain_next(chain: Chain, verse: Tags) -> Bool {
  next = chain.links.size
  chain.plan.positions.get(next)?.length == verse.length
    and chain.plan.almanac.could_have(chain.links, next, verse.season)
    and every topic: Topic {
      verse.topics.has(topic) == is_sure(chain.plan, chain.links, next, topic)
    }
}

proof fn plain_verse_is_allowed(chain: Chain, verse: Tags) {
  require is_plain_next(chain, verse)
  claim chain.allows(verse, chain.links.size)

  (plan, links, next) = (chain.plan, chain.links, chain.links.size)
  endings.no_topic_is_stuck(plan, links)
  prove every model: List<Tags> {
    if model.size == plan.positions.size
        and links.is_prefix_of(model)
        and plan.almanac.allows(model)
        and model[next].season == verse.season {
      chain.allows(verse, next)
    }
  } by {
    poem = endings.plain_poem(plan, links, model).with_item_at(next, verse)
    endings.plain_is_sound(plan, links, poem)
  }
}

proof fn has_a_season(chain: Chain) {
  require chain.links.size < chain.plan.positions.size

  spec has_one = any season: Season {
    chain.plan.almanac.could_have(chain.links, chain.links.size, season)
  }

  claim has_one
}

proof fn any_season_will_do(chain: Chain, verse: Tags, at: Size) {
  require chain.plan.runs.is_empty(), chain.links.size <= at < chain.plan.positions.size

  spec could_have = chain.plan.almanac.could_have(chain.links, at, verse.season)
  claim could_have == chain.plan.positions[at].seasons.has(verse.season)

  prove every poem: List<Tags> {
    if poem.size == chain.plan.positions.size
        and chain.links.is_prefix_of(poem)
        and is_sound(chain.plan, poem)
        and chain.plan.positions[at].seasons.has(verse.season) {
      could_have
    }
  } by {
    changed = poem.with_item_at(at, verse)
    prove chain.plan.almanac.allows(changed)
      and chain.links.is_prefix_of(changed)
      and changed[at].season == verse.season
  }
}
