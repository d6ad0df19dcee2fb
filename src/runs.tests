import ./samples { long, season_run, topic_run }

// Each letter is a verse, "a" for autumn or "-" for none, and the last is the one that's judged.
fn breach_of(letters: Str) -> (Fault, Int, Int)? {
  poem = letters.bytes.map(letter => long("", if letter == 'a' { :autumn } else { :seasonless }))
  breach = try season_run(:autumn, 2, 3, 2).breach(poem[..poem.size - 1], poem[poem.size - 1])
  (breach.fault, breach.run.first, breach.run.end)
}

test "a run may be exactly as short or as long as its rule says, and return after exactly its gap" {
  expect breach_of(each("a", "-", "aa-", "aaa", "aaa-", "aa--a")) is none
}

test "a breach names the last run" {
  expect breach_of("aa--a-") == (:too_short, 4, 5)
  expect breach_of("-aaaa") == (:too_long, 1, 4)
  expect breach_of("aa--aa-a") == (:too_soon, 4, 6)
}

test "a topic's run rule doesn't keep it away" {
  expect topic_run("love", 1, 1).breach([long("love"), long("")], long("love")) is none
}
