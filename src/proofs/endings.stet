part of endings

pub proof fn prefix_is_sound(plan: Plan, poem: [Tags], links: [Tags]) {
  require is_sound(plan, poem), links.is_prefix_of(poem)
  claim is_sound(plan, links)

  prove every rule in plan.runs { rule.is_kept(links) } by {
    runs.is_kept_by_likeness(rule, poem, links)
  }

  prove every at, verse in links { leaves_open(plan, links.size, verse, at) } by {
    prove every place in links.size..poem.size {
      if plan.positions[place].reserved_for is some(topic) {
        are_spaced(plan.spacing, verse.topics, [topic], place - at - 1)
      }
    } by {
      prove suits(plan.positions[place], poem[place]) and follows(plan, poem, poem[place], place)
    }
  }
}

pub proof fn has_sure_topics(plan: Plan, links: [Tags], poem: [Tags], at: Int) {
  require is_sound(plan, poem), links.is_prefix_of(poem), 0 <= at < poem.size
  claim every topic: Topic {
    if is_sure(plan, links, at, topic) { poem[at].topics.has(topic) }
  }
}

proof fn due_topic_is_running(plan: Plan, links: [Tags], at: Int, topic: Topic) {
  require is_sound(plan, links), is_due(plan.runs, links, at, topic)
  claim links.size > 0 and links[links.size - 1].topics.has(topic) and has_rule(plan.runs, topic)
  claim every sooner in links.size..at { is_due(plan.runs, links, sooner, topic) }
}

// ## No poem gets past a topic that's stuck

proof fn sound_poem_is_not_stuck(plan: Plan, links: [Tags], poem: [Tags], at: Int) {
  require is_sound(plan, poem), links.is_prefix_of(poem), links.size <= at < poem.size
  claim not is_stuck(plan, links, at)

  prefix_is_sound(plan, poem, poem[..at + 1])
  has_sure_topics(plan, links, poem, at)
  has_sure_topics(plan, links, poem, links.size)
  prove every topic: Topic {
    if is_due(plan.runs, links, at, topic) {
      not is_hemmed(plan, links, topic) and not blocks(plan, topic, at)
    }
  }
}

// ## Until then, plain verses will do

// Whether each verse after `links` has its position's length, and only the topics that it's sure
// to.
pub spec fn is_plain(plan: Plan, links: [Tags], poem: [Tags]) -> Bool {
  links.is_prefix_of(poem)
    and poem.size <= plan.positions.size
    and every at in links.size..poem.size {
      poem[at].length == plan.positions[at].length and every topic: Topic {
        poem[at].topics.has(topic) == is_sure(plan, links, at, topic)
      }
    }
}

// Returns a verse that has what its position asks for, and `running` too.
pub spec fn verse_for(position: Position, season: Season, running: [Topic]) -> Tags {
  opaque

  require running.size <= 16
  claim result.length == position.length and result.season == season
  claim every topic: Topic {
    result.topics.has(topic) == (running.has(topic) or position.reserved_for == topic)
  }

  topics = if position.reserved_for is some(topic) { running + [topic] } else { running }
  Tags { length: position.length, season, topics }
}

pub spec fn run_topics(plan: Plan) -> [Topic] {
  opaque

  claim result.size <= 16
  claim every topic: Topic { result.has(topic) == has_rule(plan.runs, topic) }

  runs.topics_of(plan.runs)
}

spec fn plain_verse(plan: Plan, links: [Tags], at: Int, season: Season) -> Tags {
  opaque

  require links.size <= at < plan.positions.size
  claim result.length == plan.positions[at].length and result.season == season
  claim every topic: Topic { result.topics.has(topic) == is_sure(plan, links, at, topic) }

  verse_for(
    plan.positions[at],
    season,
    run_topics(plan).filter(topic => is_due(plan.runs, links, at, topic)),
  )
}

// Returns `links`, and then plain verses with the seasons that `model` has.
pub spec fn plain_poem(plan: Plan, links: [Tags], model: [Tags]) -> [Tags] {
  opaque

  require links.is_prefix_of(model), model.size <= plan.positions.size
  claim result.size == model.size and is_plain(plan, links, result)
  claim every at, verse in result { verse.season == model[at].season }

  range_list(0, model.size).map(at => if at < links.size {
    links[at]
  } else {
    plain_verse(plan, links, at, model[at].season)
  })
}

proof fn reserved_topic_is_spaced(
  plan: Plan,
  links: [Tags],
  poem: [Tags],
  earlier: Int,
  place: Int,
  topic: Topic,
) {
  require is_sound(plan, links), is_plain(plan, links, poem)
  require 0 <= earlier < poem.size, earlier < place < plan.positions.size, place >= links.size
  require plan.positions[place].reserved_for == topic,
    earlier < links.size or not is_stuck(plan, links, earlier)
  claim every theirs in poem[earlier].topics {
    are_apart(plan.spacing, theirs, topic, place - earlier - 1)
  }
}

proof fn due_topic_is_spaced(
  plan: Plan,
  links: [Tags],
  poem: [Tags],
  earlier: Int,
  at: Int,
  mine: Topic,
  theirs: Topic,
) {
  require is_sound(plan, links), is_plain(plan, links, poem)
  require every each in links.size..poem.size { not is_stuck(plan, links, each) }
  require 0 <= earlier < at < poem.size,
    is_due(plan.runs, links, at, mine),
    poem[earlier].topics.has(theirs)
  claim are_apart(plan.spacing, mine, theirs, at - earlier - 1)
    or (mine == theirs and runs_on(plan.runs, poem, earlier, at, mine))

  last = links.size - 1
  due_topic_is_running(plan, links, at, mine)
  prove runs_on(plan.runs, poem, last, at, mine)
  prove not is_hemmed(plan, links, mine)
  if earlier < last {
    prove are_apart(plan.spacing, mine, theirs, last - earlier - 1)
      or (mine == theirs and runs_on(plan.runs, links, earlier, last, mine))
  } else {
    if earlier > last and plan.positions[earlier].reserved_for == theirs {
      reserved_topic_is_spaced(plan, links, poem, earlier - 1, earlier, theirs)
    }
  }
}

proof fn plain_verse_follows(plan: Plan, links: [Tags], poem: [Tags], at: Int) {
  require is_sound(plan, links), is_plain(plan, links, poem), 0 <= at < poem.size
  require every each in links.size..poem.size { not is_stuck(plan, links, each) }
  claim follows(plan, poem, poem[at], at)

  if at >= links.size {
    prove every earlier in 0..at {
      every mine in poem[at].topics {
        every theirs in poem[earlier].topics {
          are_apart(plan.spacing, mine, theirs, at - earlier - 1)
            or (mine == theirs and runs_on(plan.runs, poem, earlier, at, mine))
        }
      }
    } by {
      if plan.positions[at].reserved_for == mine {
        reserved_topic_is_spaced(plan, links, poem, earlier, at, mine)
      } else {
        due_topic_is_spaced(plan, links, poem, earlier, at, mine, theirs)
      }
    }
  }
}

proof fn plain_run_is_kept(plan: Plan, links: [Tags], poem: [Tags], rule: RunRule, topic: Topic) {
  require is_sound(plan, links),
    is_plain(plan, links, poem),
    plan.runs.has(rule),
    rule.topic == topic
  claim rule.is_kept(poem)

  runs.is_kept_by_due_verses(rule, links, poem)
}

pub proof fn plain_is_sound(plan: Plan, links: [Tags], poem: [Tags]) {
  require is_sound(plan, links), is_plain(plan, links, poem), plan.almanac.allows(poem)
  require every at in links.size..poem.size { not is_stuck(plan, links, at) }
  claim is_sound(plan, poem)

  prove every at, verse in poem { follows(plan, poem, verse, at) } by {
    plain_verse_follows(plan, links, poem, at)
  }

  prove every rule in plan.runs { rule.is_kept(poem) } by {
    if rule.topic is some(topic) { plain_run_is_kept(plan, links, poem, rule, topic) }
  }

  prove every at, verse in poem { leaves_open(plan, poem.size, verse, at) } by {
    prove every place in poem.size..plan.positions.size {
      if plan.positions[place].reserved_for is some(topic) {
        are_spaced(plan.spacing, verse.topics, [topic], place - at - 1)
      }
    } by {
      if plan.positions[place].reserved_for is some(topic) {
        reserved_topic_is_spaced(plan, links, poem, at, place, topic)
      }
    }
  }
}

// ## Seasons and topics together

pub proof fn reached_by(plan: Plan, links: [Tags], poem: [Tags]) {
  require is_sound(plan, poem), links.is_prefix_of(poem)
  claim can_reach(plan, links, poem.size)
}

pub proof fn is_reached(plan: Plan, links: [Tags], seasons_reach: Int, size: Int) {
  require is_sound(plan, links),
    plan.almanac.can_reach(links, seasons_reach),
    links.size <= size <= seasons_reach
  require every at in links.size..size { not is_stuck(plan, links, at) }
  claim can_reach(plan, links, size)

  prove every model: List<Tags> {
    if model.size == seasons_reach and links.is_prefix_of(model) and plan.almanac.allows(model) {
      can_reach(plan, links, size)
    }
  } by {
    poem = plain_poem(plan, links, model[..size])
    seasons.allows_likeness(plan.almanac, model, poem)
    plain_is_sound(plan, links, poem)
  }
}

pub proof fn seasons_are_allowed(plan: Plan, poem: [Tags]) {
  require is_sound(plan, poem)
  claim plan.almanac.allows(poem)
}

pub proof fn no_topic_is_stuck(plan: Plan, links: [Tags]) {
  require can_reach(plan, links, plan.positions.size)
  claim every at in links.size..plan.positions.size { not is_stuck(plan, links, at) }

  prove every poem: List<Tags> {
    every at in links.size..poem.size {
      if links.is_prefix_of(poem) and is_sound(plan, poem) { not is_stuck(plan, links, at) }
    }
  } by {
    sound_poem_is_not_stuck(plan, links, poem, at)
  }
}
