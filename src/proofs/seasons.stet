part of seasons

// ## The states

// Returns the state that these verses lead to.
spec fn walk(moves: [Moves], poem: [Tags]) -> Int {
  last = poem.last() else return start
  from = moves.get(walk(moves, poem[..poem.size - 1])) else return broken
  from[Int(last.season)]
}

spec fn is_closed(moves: [Moves]) -> Bool {
  moves.size >= 2
    and (every season: Season { moves[broken][Int(season)] == broken })
    and every from in moves {
      every season: Season { from[Int(season)] < moves.size }
    }
}

// Whether `to` is the state that a verse of this season leads to from these phases.
spec fn is_move(
  runs: [RunRule],
  states: [List<Phase>],
  from: [Phase],
  season: Season,
  to: Int,
) -> Bool {
  from.size == runs.size
    and if has_fault(runs, from, season) {
      to == broken
    } else {
      0 < to < states.size and are_next(runs, from, season, states[to])
    }
}

spec fn has_fault(runs: [RunRule], phases: [Phase], season: Season) -> Bool {
  any at, rule in runs {
    phases.get(at) is some(phase) and rule.fault(phase, rule.season == season) is not none
  }
}

spec fn are_next(runs: [RunRule], phases: [Phase], season: Season, next: [Phase]) -> Bool {
  next.size == runs.size and phases.size == runs.size and every at, rule in runs {
    next[at] == rule.next_phase(phases[at], rule.season == season)
  }
}

spec fn are_explored(runs: [RunRule], states: [List<Phase>], found: [Moves]) -> Bool {
  1 <= found.size <= states.size
    and states.size >= 2
    and (every season: Season { found[broken][Int(season)] == broken })
    and (every state in 1..states.size { states[state].size == runs.size })
    and (every phase in states[start] { phase == :resting(0) })
    and every state in 1..found.size {
      every season: Season {
        is_move(runs, states, states[state], season, found[state][Int(season)])
      }
    }
}

proof fn walk_follows_phases(runs: [RunRule], states: [List<Phase>], moves: [Moves], poem: [Tags]) {
  require are_explored(runs, states, moves), moves.size == states.size
  require every rule in runs { rule.topic is none }
  decreases poem.size
  claim 0 <= walk(moves, poem) < moves.size
  claim (walk(moves, poem) != broken) == every rule in runs { rule.is_kept(poem) }
  claim if walk(moves, poem) != broken {
    every at, rule in runs { rule.is_in_phase(poem, states[walk(moves, poem)][at]) }
  }

  if poem.last() is some(last) {
    before = poem[..poem.size - 1]
    walk_follows_phases(runs, states, moves, before)
    state = walk(moves, before)
    if state != broken {
      prove is_move(runs, states, states[state], last.season, walk(moves, poem))
      prove every at, rule in runs {
        rule.is_kept(poem) == (rule.fault(states[state][at], rule.season == last.season) is none)
          and if rule.is_kept(poem) {
            rule.is_in_phase(poem, rule.next_phase(states[state][at], rule.season == last.season))
          }
      } by {
        phase_is_enough(rule, before, states[state][at], last)
      }
    }
  }
}

// ## The table

spec fn is_best(from: Moves, position: Position, reaches: [u8], stuck: Int, best: Int) -> Bool {
  best >= stuck
    and (every season in position.seasons {
      reaches.get(from[Int(season)]) is some(reach) and reach <= best
    })
    and (best == stuck or any season in position.seasons {
      reaches.get(from[Int(season)]) is some(reach) and reach == best
    })
}

// Whether the table is right for poems of `size` verses.
spec fn is_row(positions: [Position], moves: [Moves], reaches: [List<u8>], size: Int) -> Bool {
  0 <= size <= positions.size
    and reaches.size == positions.size + 1
    and reaches[size].size == moves.size
    and reaches[size].get(broken) == 0
    and every state in 1..moves.size {
      reach = reaches[size][state]
      size <= reach <= positions.size
        and (size == positions.size
          or is_best(moves[state], positions[size], reaches[size + 1], size, reach))
    }
}

spec fn Almanac.is_worked_out(self) -> Bool {
  opaque
  is_closed(@moves)
    and (every poem: List<Tags> { (walk(@moves, poem) != broken) == keeps_runs(@runs, poem) })
    and every size in 0..=@positions.size { is_row(@positions, @moves, @reaches, size) }
}

spec fn Almanac.lookup(self, poem: [Tags]) -> Int {
  Int(@reaches.get(poem.size)?.get(walk(@moves, poem)) else 0)
}

pub proof fn allows_likeness(almanac: Almanac, poem: [Tags], like: [Tags]) {
  require almanac.allows(poem), like.size <= poem.size
  require every at, verse in like { verse.season == poem[at].season }
  claim almanac.allows(like)

  prove every rule in almanac.runs {
    if rule.season is not none { rule.is_kept(like) }
  }
}

// No poem gets further than the table says of its first verses.
proof fn table_misses_nothing(almanac: Almanac, links: [Tags], poem: [Tags]) {
  require almanac.allows(poem), links.is_prefix_of(poem)
  decreases poem.size - links.size
  claim poem.size <= almanac.lookup(links)

  if links.size < poem.size {
    verse = poem[links.size]
    table_misses_nothing(almanac, links + [verse], poem)
  }
}

spec fn verse_in(season: Season) -> Tags { Tags { length: :long, season, topics: [] } }

// And some poem gets that far.
proof fn table_is_reached(almanac: Almanac, links: [Tags]) {
  require almanac.allows(links)
  decreases almanac.positions.size - links.size
  claim almanac.can_reach(links, almanac.lookup(links))

  if almanac.lookup(links) > links.size {
    from = almanac.moves[walk(almanac.moves, links)]
    best = almanac.positions[links.size].seasons.first_where(season => {
      almanac.reaches[links.size + 1].get(from[Int(season)]) is some(reach)
        and reach == almanac.lookup(links)
    })

    if best is some(season) {
      longer = links + [verse_in(season)]

      table_is_reached(almanac, longer)
    }
  }
}

// ## Looking ahead

// Whether some poem of `size` verses that begins with `links` leads to this state.
spec fn Almanac.meets(self, links: [Tags], size: Int, state: Int) -> Bool {
  opaque
  any poem: List<Tags> {
    poem.size == size and links.is_prefix_of(poem) and @allows(poem) and walk(@moves, poem) == state
  }
}

proof fn met_by(almanac: Almanac, links: [Tags], poem: [Tags]) {
  require almanac.allows(poem), links.is_prefix_of(poem)
  claim almanac.meets(links, poem.size, walk(almanac.moves, poem))
}

spec fn Almanac.are_met(self, links: [Tags], size: Int, is_met: [Bool]) -> Bool {
  is_met.size == @moves.size
    and every state in 1..is_met.size { is_met[state] == @meets(links, size, state) }
}

proof fn meets_at_first(almanac: Almanac, links: [Tags], state: Int) {
  require almanac.allows(links)
  claim almanac.meets(links, links.size, state) == (state == walk(almanac.moves, links))
}

spec fn leads_to(moves: [Moves], is_met: [Bool], position: Position, done: Int, to: Int) -> Bool {
  any state, from in moves {
    state < done
      and is_met.get(state) == true
      and any season in position.seasons { from[Int(season)] == to }
  }
}

proof fn meets_next(almanac: Almanac, links: [Tags], at: Int, is_met: [Bool], to: Int) {
  require links.size <= at < almanac.positions.size,
    almanac.are_met(links, at, is_met),
    to != broken

  spec is_led_to = leads_to(almanac.moves, is_met, almanac.positions[at], almanac.moves.size, to)
  claim almanac.meets(links, at + 1, to) == is_led_to

  prove every poem: List<Tags> {
    if poem.size == at + 1
        and links.is_prefix_of(poem)
        and almanac.allows(poem)
        and walk(almanac.moves, poem) == to {
      is_led_to
    }
  } by {
    allows_likeness(almanac, poem, poem[..at])
  }

  prove every state in 1..almanac.moves.size {
    every season in almanac.positions[at].seasons {
      if is_met[state] and almanac.moves[state][Int(season)] == to {
        almanac.meets(links, at + 1, to)
      }
    }
  } by {
    goes_on(almanac, links, at, state, season)
  }
}

// From a state that's met, a season that breaks no rule leads to another, and on to the end if the
// table says so.
proof fn goes_on(almanac: Almanac, links: [Tags], at: Int, state: Int, season: Season) {
  require links.size <= at < almanac.positions.size, 0 < state < almanac.moves.size
  require almanac.meets(links, at, state), almanac.positions[at].seasons.has(season)

  spec to = almanac.moves[state][Int(season)]

  require to != broken

  spec ends =
    almanac.reaches.get(at + 1)?.get(to) is some(reach) and reach == almanac.positions.size
  claim almanac.meets(links, at + 1, to)
  claim if ends { almanac.could_have(links, at, season) }

  prove every poem: List<Tags> {
    if poem.size == at
        and links.is_prefix_of(poem)
        and almanac.allows(poem)
        and walk(almanac.moves, poem) == state {
      almanac.meets(links, at + 1, to) and if ends { almanac.could_have(links, at, season) }
    }
  } by {
    longer = poem + [verse_in(season)]
    table_is_reached(almanac, longer)
  }
}

proof fn could_have_next(almanac: Almanac, links: [Tags], at: Int, is_met: [Bool], season: Season) {
  require links.size <= at < almanac.positions.size, almanac.are_met(links, at, is_met)

  spec is_open = almanac.positions[at].seasons.has(season) and any state, from in almanac.moves {
    is_met[state]
      and almanac.reaches.get(at + 1)?.get(from[Int(season)]) is some(reach)
      and reach == almanac.positions.size
  }

  claim almanac.could_have(links, at, season) == is_open

  prove every poem: List<Tags> {
    if poem.size == almanac.positions.size
        and links.is_prefix_of(poem)
        and almanac.allows(poem)
        and poem[at].season == season {
      is_open
    }
  } by {
    before = poem[..at]
    met_by(almanac, links, before)
    table_misses_nothing(almanac, before + [poem[at]], poem)
  }

  prove every state, from in almanac.moves {
    if almanac.positions[at].seasons.has(season)
        and is_met[state]
        and almanac.reaches[at + 1].get(from[Int(season)]) is some(reach)
        and reach == almanac.positions.size {
      almanac.could_have(links, at, season)
    }
  } by {
    goes_on(almanac, links, at, state, season)
  }
}
