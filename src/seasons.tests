import ./samples { long, season_run }

// Each letter is a position, which takes any season, or only "a" for autumn or "-" for seasonless.
fn almanac_of(letters: Str, runs: RunRules) -> Almanac {
  positions = letters.bytes.map(letter => match letter {
    'a' => Position { length: :long, seasons: [:autumn] }
    '-' => Position { length: :long, seasons: [:seasonless] }
    else => Position { length: :long }
  })

  Almanac(positions, runs)
}

fn reach_of(letters: Str) -> Size {
  almanac_of(letters, [season_run(:autumn, 2, 3, 2)]).reach([])
}

test "a poem stops at the first position that no choice of seasons gets past" {
  expect reach_of("-a-?") == 2
  expect reach_of("aaaa") == 3
  expect reach_of("a?-a?") == 3
  expect reach_of("a???a?") == 6
  expect reach_of("--a") == 3
}

test "where a run begins decides whether it can reach a place, or be gone in time for it" {
  almanac = almanac_of("????a-", [season_run(:autumn, 2, 3, 2)])
  reaches = List.filled_by(4, at => almanac.reach(List.filled(at, long("")) + [long("", :autumn)]))
  expect reaches == [5, 4, 6, 6]
}

test "seasons may have to take turns" {
  either = Position { length: :long, seasons: [:spring, :autumn] }
  runs = [season_run(:spring, 1, 2, 3), season_run(:autumn, 1, 3, 2)]
  almanac = Almanac(List.filled(9, either), runs)
  expect almanac.reach([long("", :spring), long("", :autumn)]) == 9
  expect almanac.reach([long("", :autumn), long("", :spring), long("", :spring)]) == 9

  hurried = [season_run(:spring, 1, 2, 4), season_run(:autumn, 1, 3, 2)]
  expect Almanac(List.filled(9, either), hurried).reach([]) == 8
}

test "the rules that have the most states are searched in full" {
  runs = Season.all[..5].map(season => season_run(season, 1, 5, 7))
  expect explore(runs).size == 13_297
  expect almanac_of("?".repeat(200), runs).reach([]) == 200
}
