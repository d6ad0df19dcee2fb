// Finds how far a poem's seasons can go on. No rule ties a verse's season to its topics, so they're
// searched by themselves.
//
// What may come next depends only on the phase of each season's rule. Those phases make up a state,
// and the most that any rules have is 13,297. So the search is done once for a plan, for
// every state at every position, and each question about a chain is then a lookup.
import ./chains { Tags }
import ./plans { Position, Positions, Season }
import ./runs { Phase, RunRule }

// States are numbered. Verses that have broken a rule are all in one, which they never leave.
type State = u32
const broken: State = 0
const start: State = 1

// The state that each season leads to.
type Moves = [State; 6]

pub type Almanac {
  moves: List<Moves>,

  // How many verses a poem can come to have, by how many it has and then by its state.
  reaches: List<List<u8>>,
}

pub fn Almanac.new(positions: Positions, runs: [RunRule]) -> Almanac {
  moves = explore(runs.filter(rule => rule.season is not none))
  var reaches = List.filled(positions.size + 1, List.filled(moves.size, u8(positions.size)))
  reaches[positions.size][broken] = 0
  for at, position in reverse positions {
    reaches[at] = moves.map(from => furthest(from, position, reaches[at + 1], u8(at)))
    reaches[at][broken] = 0
  }

  Almanac { moves, reaches }
}

fn explore(rules: [RunRule]) -> List<Moves> {
  var states: List<List<Phase>> = [[], List.filled(rules.size, Phase.resting(0))]
  var numbers = Map.of_pairs([(states[start], start)]), found: List<Moves> = [[broken; 6]]
  while found.size < states.size {
    var moves: Moves = [broken; 6]
    for season in Season.all {
      next = phases_after(rules, states[found.size], season) else continue
      moves[Int(season)] = numbers.get_or_insert(next, State(states.size))
      if moves[Int(season)] == states.size { states.push(next) }
    }

    found.push(moves)
  }

  found
}

fn phases_after(rules: [RunRule], phases: [Phase], season: Season) -> List<Phase>? {
  if any at, rule in rules { rule.fault(phases[at], rule.season == season) is not none } {
    return none
  }

  List.filled_by(rules.size, at => rules[at].next_phase(phases[at], rules[at].season == season))
}

// Returns the best of the reaches that a verse at this position can lead to, or else `stuck`.
fn furthest(moves: Moves, position: Position, reaches: [u8], stuck: u8) -> u8 {
  var best = stuck
  for season in position.seasons { best = max(best, reaches[moves[Int(season)]]) }

  best
}

// Returns how many verses a poem that begins with `links` can come to have.
pub fn Almanac.reach(self, links: [Tags]) -> Size { @reaches[links.size][@state_of(links)] }

// Returns, for each position, the seasons that it has in any finished poem that begins with
// `links`.
pub fn Almanac.seasons_ahead(self, positions: Positions, links: [Tags]) -> List<List<Season>> {
  var found: List<List<Season>> = links.map(link => [link.season])
  var is_met = List.filled(@moves.size, false)
  is_met[@state_of(links)] = true
  for at in links.size..positions.size {
    found.push(
      Season.all.filter(
        season => positions[at].seasons.has(season) and any state, moves in @moves {
          is_met[state] and @reaches[at + 1][moves[Int(season)]] == positions.size
        }
      )
    )

    is_met = @states_after(is_met, positions[at])
  }

  found
}

// Marks each state that a verse at this position can lead to, from one that's marked.
fn Almanac.states_after(self, is_met: [Bool], position: Position) -> List<Bool> {
  var after = List.filled(@moves.size, false)
  for state, moves in @moves {
    if not is_met[state] { continue }
    for season in position.seasons { after[moves[Int(season)]] = true }
  }

  after
}

fn Almanac.state_of(self, links: [Tags]) -> State {
  var state = start
  for link in links { state = @moves[state][Int(link.season)] }
  state
}
