// Finds how far a poem's seasons can go on. No rule ties a verse's season to its topics, so they're
// searched by themselves.
//
// What may come next depends only on the phase of each season's rule. Those phases make up a state,
// and the most that any rules have is 13,297. So the search is done once for a plan, for
// every state at every position, and each question about a chain is then a lookup.
part proofs/seasons

import ./chains { Tags }
import ./plans { Position, Positions, Season }
import ./runs { Phase, RunRule, RunRules, phase_is_enough }

// States are numbered. Verses that have broken a rule are all in one, which they never leave.
type State = u32
const broken: State = 0
const start: State = 1

// The state that each season leads to.
type Moves = [State; 6]

pub type Almanac {
  pub readonly positions: Positions,
  pub readonly runs: RunRules,
  moves: List<Moves>,

  // How many verses a poem can come to have, by how many it has and then by its state.
  reaches: List<List<u8>>,
}
  claim @is_worked_out()

// Whether these verses' seasons break no rule.
pub spec fn are_allowed(positions: [Position], runs: [RunRule], poem: [Tags]) -> Bool {
  poem.size <= positions.size
    and (every at, verse in poem { positions[at].seasons.has(verse.season) })
    and keeps_runs(runs, poem)
}

pub spec fn Almanac.allows(self, poem: [Tags]) -> Bool { are_allowed(@positions, @runs, poem) }

pub spec fn keeps_runs(runs: [RunRule], poem: [Tags]) -> Bool {
  every rule in runs {
    if rule.season is not none { rule.is_kept(poem) }
  }
}

pub spec fn Almanac.can_reach(self, links: [Tags], size: Int) -> Bool {
  any poem: List<Tags> {
    poem.size == size and links.is_prefix_of(poem) and @allows(poem)
  }
}

// Whether some finished poem that begins with `links` has this season at `at`.
pub spec fn Almanac.could_have(self, links: [Tags], at: Int, season: Season) -> Bool {
  any poem: List<Tags> {
    0 <= at < poem.size
      and poem.size == @positions.size
      and links.is_prefix_of(poem)
      and @allows(poem)
      and poem[at].season == season
  }
}

// ## Working it out

pub fn Almanac.new(positions: Positions, runs: RunRules) -> Almanac {
  claim result.positions == positions and result.runs == runs

  moves = explore(runs.filter(rule => rule.season is not none))
  var reaches = List.filled(positions.size + 1, List.filled(moves.size, u8(positions.size)))
  reaches[positions.size][broken] = 0
  for at, position in reverse positions {
    invariant every size in at..=positions.size { is_row(positions, moves, reaches, size) }

    var row = moves.map(from => furthest(from, position, reaches[at + 1], u8(at)))
    row[broken] = 0
    reaches[at] = row
  }

  Almanac { positions, runs, moves, reaches }
}

fn explore(runs: [RunRule]) -> List<Moves> {
  proved require every rule in runs { rule.topic is none }
  claim is_closed(result)
  claim every poem: List<Tags> {
    (walk(result, poem) != broken) == every rule in runs { rule.is_kept(poem) }
  }

  var states: List<List<Phase>> = [[], List.filled(runs.size, Phase.resting(0))]
  var numbers = Map.of_pairs([(states[start], start)]), found: List<Moves> = [[broken; 6]]
  while found.size < states.size {
    invariant are_explored(runs, states, found)
    invariant every phases, state in numbers { 0 < state < states.size and states[state] == phases }

    var moves: Moves = [broken; 6]
    for done, season in Season.all {
      invariant are_explored(runs, states, found) and found.size < states.size
      invariant every phases, state in numbers {
        0 < state < states.size and states[state] == phases
      }

      invariant every each: Season {
        to = moves[Int(each)]
        if Int(each) < done {
          is_move(runs, states, states[found.size], each, to)
        } else {
          to == broken
        }
      }

      next = phases_after(runs, states[found.size], season) else continue
      moves[Int(season)] = numbers.get_or_insert(next, State(states.size))
      if moves[Int(season)] == states.size { states.push(next) }
    }

    found.push(moves)
  }

  prove every poem: List<Tags> {
    (walk(found, poem) != broken) == every rule in runs { rule.is_kept(poem) }
  } by {
    walk_follows_phases(runs, states, found, poem)
  }

  found
}

fn phases_after(runs: [RunRule], phases: [Phase], season: Season) -> List<Phase>? {
  require phases.size == runs.size
  claim (result is none) == has_fault(runs, phases, season)
  claim if result is some(next) { are_next(runs, phases, season, next) }

  if any at, rule in runs { rule.fault(phases[at], rule.season == season) is not none } {
    return none
  }

  List.filled_by(runs.size, at => runs[at].next_phase(phases[at], runs[at].season == season))
}

// Returns the best of the reaches that a verse at this position can lead to, or else `stuck`.
fn furthest(moves: Moves, position: Position, reaches: [u8], stuck: u8) -> u8 {
  claim is_best(moves, position, reaches, stuck, result)

  var best = stuck
  for season in position.seasons { best = max(best, reaches[moves[Int(season)]]) }

  best
}

// ## Asking it

// Returns how many verses a poem that begins with `links` can come to have.
pub fn Almanac.reach(self, links: [Tags]) -> Size {
  proved require @allows(links)
  claim links.size <= result <= @positions.size and @can_reach(links, result)
  claim every poem: List<Tags> {
    if links.is_prefix_of(poem) and @allows(poem) { poem.size <= result }
  }

  proof table_is_reached(self, links)
  prove every poem: List<Tags> {
    if links.is_prefix_of(poem) and @allows(poem) { poem.size <= @lookup(links) }
  } by {
    table_misses_nothing(self, links, poem)
  }

  @reaches[links.size][@state_of(links)]
}

// Returns, for each position, the seasons that it has in any finished poem that begins with
// `links`.
pub fn Almanac.seasons_ahead(self, links: [Tags]) -> List<List<Season>> {
  proved require @allows(links)
  claim result.size == @positions.size
  claim every at in links.size..result.size {
    every season: Season { result[at].has(season) == @could_have(links, at, season) }
  }

  var found: List<List<Season>> = links.map(link => [link.season])
  var is_met = List.filled(@moves.size, false)
  is_met[@state_of(links)] = true
  prove every state in 1..is_met.size { is_met[state] == @meets(links, links.size, state) } by {
    meets_at_first(self, links, state)
  }

  for at in links.size..@positions.size {
    invariant found.size == at and @are_met(links, at, is_met)
    invariant every done in links.size..at {
      every season: Season { found[done].has(season) == @could_have(links, done, season) }
    }

    open = Season.all.filter(season => @can_finish_with(season, at, is_met))
    prove every season: Season { open.has(season) == @could_have(links, at, season) } by {
      could_have_next(self, links, at, is_met, season)
    }

    found.push(open)
    after = states_after(@moves, is_met, @positions[at])
    prove every state in 1..after.size { after[state] == @meets(links, at + 1, state) } by {
      meets_next(self, links, at, is_met, state)
    }

    is_met = after
  }

  found
}

fn Almanac.can_finish_with(self, season: Season, at: Size, is_met: [Bool]) -> Bool {
  @positions[at].seasons.has(season) and any state, from in @moves {
    is_met[state] and @reaches[at + 1][from[Int(season)]] == @positions.size
  }
}

// Marks each state that a verse at this position can lead to, from one that's marked.
fn states_after(moves: [Moves], is_met: [Bool], position: Position) -> List<Bool> {
  claim result.size == moves.size
  claim every to, is_led_to in result {
    is_led_to == leads_to(moves, is_met, position, moves.size, to)
  }

  var after = List.filled(moves.size, false)
  for state, from in moves {
    // The marks so far are those that the states before this one lead to.
    invariant every to, is_led_to in after {
      is_led_to == leads_to(moves, is_met, position, state, to)
    }

    if not is_met[state] { continue }
    for season in position.seasons { after[from[Int(season)]] = true }
  }

  after
}

fn Almanac.state_of(self, links: [Tags]) -> State {
  claim result == walk(@moves, links)

  var state = start
  for link in links { state = @moves[state][Int(link.season)] }

  state
}
