import ./plans { Plan }
import ./samples { long, positions, season_run, short, spacing_rule, topic_run }

test "each reason is put in words, with positions numbered from 1" {
  var planned = positions("- 花 - 月")
  planned[1].seasons = [:spring, :seasonless]
  var chain = Chain(Plan(planned, [
    spacing_rule("月", 3),
    spacing_rule("rain snow", 1),
    spacing_rule("花", 3),
  ]))
  expect chain.link(long("rain"))
  expect reasons(chain, long("snow 月", :winter)).map(each => each.message) == [
    "Position 2 needs a short verse, and this one is long.",
    "Position 2 has to be spring or seasonless, and this verse is winter.",
    "Position 2 is reserved for “花”, which this verse doesn't have.",
    "“snow” comes too soon after “rain” at position 1. They need 1 verse between them, and would have 0.",
    "“月” would block position 4, which is reserved for “月”. They need 3 verses between them, and would have 1.",
  ]

  expect reasons(chain, short("花")).is_empty()
}

test "each season or topic at fault gets a reason, after the others" {
  runs = [season_run(:spring, 1, 1, 2), topic_run("love", 1, 1), season_run(:autumn, 2, 3, 0)]
  var chain = Chain(Plan(positions("- - - -"), [spacing_rule("love", 0)], runs))
  expect chain.link(long("", :spring)) and chain.link(short("love", :autumn))
  expect reasons(chain, short("love love", :spring)).map(each => each.message) == [
    "Position 3 needs a long verse, and this one is short.",
    "The run of spring ended at position 1. It has to stay away for 2 verses, and has for 1.",
    "The run of “love” that began at position 2 may last at most 1 verse, and this one would carry it on.",
    "The run of autumn that began at position 2 has to last at least 2 verses, and this one would end it.",
  ]
}
