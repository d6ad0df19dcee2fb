import ./outlooks { Outlook }
import ./samples { long, positions, short, spacing_rule, topic, topic_run }

fn chain_of(places: Str, links: [Tags] = [], run_rules: runs.RunRules = []) -> Chain {
  spacing = [
    spacing_rule("moon", 3),
    spacing_rule("moon sun", 1),
    spacing_rule("rain", 2),
    spacing_rule("rain snow", 1),
  ]
  var chain = Chain(Plan(positions(places), spacing, run_rules))
  for verse in links { expect chain.link(verse) }
  chain
}

test "a topic may return after exactly the required number of verses" {
  expect not chain_of("- - - -", [long("rain")]).is_eligible(short("rain"))
  expect not chain_of("- - - -", [long("rain"), short("")]).is_eligible(long("rain"))
  expect chain_of("- - - -", [long("rain"), short(""), long("")]).is_eligible(short("rain"))
}

test "similar images keep their own distance" {
  expect not chain_of("- - -", [long("rain")]).is_eligible(short("snow"))
  expect chain_of("- - -", [long("rain"), short("")]).is_eligible(long("snow"))
}

test "a verse that would block a reserved place isn't eligible" {
  expect not chain_of("- - - moon").is_eligible(long("moon"))
  expect chain_of("- - - - moon").is_eligible(long("moon"))
  expect not chain_of("- moon").is_eligible(long("sun"))
  expect chain_of("- - moon").is_eligible(long("sun"))
}

test "a reserved place takes only its topic, and doesn't block itself" {
  expect not chain_of("moon").is_eligible(long("sun"))
  expect chain_of("moon").is_eligible(long("sun moon moon"))
}

test "a verse needs its position's length and one of its seasons" {
  chain = Chain(Plan([Position { length: :long, seasons: [:spring, :seasonless] }], []))
  expect chain.is_eligible(long("", each(:spring, :seasonless)))
  expect not chain.is_eligible(long("", :autumn))
  expect not chain.is_eligible(short("", :spring))
}

test "a finished sequence takes no more verses" {
  var chain = chain_of("-", [long("")])
  expect not chain.link(each(long(""), short("")))
  expect chain.links.size == 1
}

test "relinking stops at the first verse that the plan doesn't allow" {
  plan = chain_of("- - - -").plan
  verses = [long("rain"), short(""), long("rain"), short("")]
  (stopped, whole) = (relink(plan, verses), relink(plan, verses[..2]))
  expect stopped.chain.links == verses[..2] and stopped.refused == verses[2]
  expect whole.chain.links == verses[..2] and whole.refused is none
}

fn clash(mine: Str, other: Str, gap: topics.Gap) -> Clash {
  Clash { topic: topic(mine), other_topic: topic(other), gap }
}

test "every reason is given, and not just the first" {
  chain = chain_of("- - sun - - moon", [long("rain"), short("")])
  expect chain.objections(short("rain moon")) == [
    :wrong_length(:long),
    :lacks_reserved_topic(topic("sun")),
    :too_soon(0, clash("rain", "rain", 2)),
    :blocks_place(5, clash("moon", "moon", 3)),
  ]
}

test "several clashes with one position give one reason, from the widest rule" {
  chain = chain_of("- - moon", [long("snow rain")])
  expect chain.objections(short(each("snow rain sun moon", "moon sun rain snow")))
    == [:too_soon(0, clash("rain", "rain", 2)), :blocks_place(2, clash("moon", "moon", 3))]
}

expect chain_of("- -", [long("rain")]).objections(short("snow"))
  == [:too_soon(0, clash("snow", "rain", 1))]

expect chain_of("-", [long("")]).objections(short("")) == [:finished]
expect chain_of("-").objections(long("")) == []

fn Chain.later_positions(self, verse: Tags) -> List<Size> { Outlook(self).later_positions(verse) }

test "a held verse might fit once its topic may return" {
  chain = chain_of("- - - - - - - -", [long("rain")])
  expect chain.later_positions(long("rain")) == [4, 6]
  expect chain.later_positions(short("rain")) == [3, 5, 7]
}

test "a reserved place that isn't filled yet rules out the positions on both sides of it" {
  chain = chain_of("- - - - moon - - - - - -")
  expect chain.later_positions(long("moon")) == [4, 8, 10]
  expect chain.later_positions(short("sun")) == [1, 7, 9]
}

expect chain_of("-").later_positions(long("")) == []
expect chain_of("-", [long("")]).later_positions(long("")) == []

fn raining(links: [Tags]) -> Chain {
  chain_of("- - - - - - - -", links, [topic_run("rain", 1, 3)])
}

test "a topic with a run rule doesn't clash with itself inside its run" {
  expect raining([long("rain"), short("rain")]).is_eligible(long("rain"))
  expect not raining([long("moon")]).is_eligible(short("moon"))
}

test "once a topic's run ends, it's spaced from each of the run's verses" {
  chain = raining([long("rain"), short("rain"), long("")])
  expect chain.objections(short("rain")) == [:too_soon(1, clash("rain", "rain", 2))]
}

test "similar topics are spaced inside a run too, by their own rule" {
  expect raining([long("rain")]).objections(short(each("rain snow", "snow rain")))
    == [:too_soon(0, clash("snow", "rain", 1))]
  expect raining([long("rain snow")]).objections(short("rain"))
    == [:too_soon(0, clash("rain", "snow", 1))]
}

fn with_long_runs(places: Str) -> Chain {
  chain_of(places, [], [topic_run("sun", 3, 5), topic_run("rain", 2, 2)])
}

test "a run that would have to go on too near a reserved place is a dead end, where it would block it" {
  expect with_long_runs("- - moon").objections(long("sun")) == [:dead_end(1)]
  expect with_long_runs("- - - moon").objections(long("sun")) == [:dead_end(2)]
  expect with_long_runs("- - - - moon").is_eligible(long("sun"))
  expect with_long_runs("- moon").is_eligible(long("rain"))
}

test "a run can't go on from a verse that has a similar topic, unless the plan ends there" {
  expect with_long_runs("- -").objections(long("snow rain")) == [:dead_end(1)]
  expect with_long_runs("-").is_eligible(long("snow rain"))
  expect with_long_runs("- -").is_eligible(long("sun rain"))
}

test "a verse that has another reason isn't called a dead end" {
  expect with_long_runs("- - moon").objections(short("sun")) == [:wrong_length(:long)]
}

test "the verses before a later position may carry on a run, or end it and begin another" {
  chain = raining([long("rain")])
  expect chain.later_positions(long("rain")) == [2, 4, 6]

  // With a similar topic it has to be a run of its own, which is too soon at 2.
  expect chain.later_positions(long("rain snow")) == [4, 6]
}

test "a later position has to have the topics that are due, and keep away from them" {
  var chain = with_long_runs("- - - - - -")
  expect chain.link(long("sun"))
  expect chain.later_positions(long("")) == [4]
  expect chain.later_positions(long("sun")) == [2, 4]
  expect chain.later_positions(short("moon")) == [5]
}

test "a later position needs room for a whole run, unless the plan ends" {
  expect with_long_runs("- - - moon - - -").later_positions(short("sun")) == [5]
  expect with_long_runs("- - - - - -").later_positions(short("rain snow")) == [5]
}
