// Finds how far a poem's seasons can go on. No rule ties a verse's season to its topics, so they're
// searched by themselves.
//
// What may come next depends only on the phase of each season's rule. Those phases make up a state,
// and the most that any rules have is 13,296. So the search is done once for a plan, for
// every state at every position, and each question about a chain is then a lookup.
import ./chains { Tags }
import ./plans { Position, Positions, Season }
import ./runs { Phase, RunRule }

// The state that each season leads to, or none if it would break a rule. States are numbered from
// that of an empty poem.
type Moves = [Size?; 6]

pub type Almanac {
  moves: List<Moves>,

  // How many verses a poem can come to have, by how many it has and then by its state.
  reaches: List<List<u8>>,
}

pub fn Almanac.new(positions: Positions, runs: [RunRule]) -> Almanac {
  moves = explore(runs.filter(rule => rule.season is not none))
  var reaches = List.filled(positions.size + 1, List.filled(moves.size, u8(positions.size)))
  for at, position in reverse positions {
    reaches[at] = moves.map(from => furthest(from, position, reaches[at + 1], u8(at)))
  }

  Almanac { moves, reaches }
}

fn explore(rules: [RunRule]) -> List<Moves> {
  var states: List<List<Phase>> = [List.filled(rules.size, Phase.resting(0))]
  var numbers = Map.of_pairs([(states[0], Size(0))]), found = List<Moves>()
  while found.size < states.size {
    var moves: Moves = [none; 6]
    for season in Season.all {
      next = phases_after(rules, states[found.size], season) else continue
      if not numbers.has(next) {
        numbers[next] = states.size
        states.push(next)
      }

      moves[Int(season)] = numbers.get(next)
    }

    found.push(moves)
  }

  found
}

fn phases_after(rules: [RunRule], phases: [Phase], season: Season) -> List<Phase>? {
  if any at, rule in rules { rule.fault(phases[at], rule.season == season) is not none } {
    return none
  }

  List.filled_by(rules.size, at => rules[at].next_phase(phases[at], rules[at].season == season))
}

// Returns the best of the reaches that a verse at this position can lead to, or else `stuck`.
fn furthest(moves: Moves, position: Position, reaches: [u8], stuck: u8) -> u8 {
  var best = stuck
  for season in position.seasons {
    if moves[Int(season)] is some(next) { best = max(best, reaches[next]) }
  }

  best
}

// Returns how many verses a poem that begins with `links` can come to have.
pub fn Almanac.reach(self, links: [Tags]) -> Size { @reaches[links.size][@state_of(links)] }

// Returns, for each position, the seasons that it has in any finished poem that begins with
// `links`.
pub fn Almanac.seasons_ahead(self, positions: Positions, links: [Tags]) -> List<List<Season>> {
  var found: List<List<Season>> = links.map(link => [link.season])
  var is_met = List.filled(@moves.size, false)
  is_met[@state_of(links)] = true
  for at in links.size..positions.size {
    found.push(
      Season.all.filter(
        season => positions[at].seasons.has(season) and any state, moves in @moves {
          is_met[state]
            and moves[Int(season)] is some(next)
            and @reaches[at + 1][next] == positions.size
        }
      )
    )

    is_met = @states_after(is_met, positions[at])
  }

  found
}

// Marks each state that a verse at this position can lead to, from one that's marked.
fn Almanac.states_after(self, is_met: [Bool], position: Position) -> List<Bool> {
  var after = List.filled(@moves.size, false)
  for state, moves in @moves {
    if not is_met[state] { continue }
    for season in position.seasons {
      if moves[Int(season)] is some(next) { after[next] = true }
    }
  }

  after
}

fn Almanac.state_of(self, links: [Tags]) -> Size {
  var state: Size = 0
  for link in links {
    state = @moves[state][Int(link.season)] else panic("the links keep the seasons' rules")
  }

  state
}
