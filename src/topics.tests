import ./samples { spacing_rule, topic, topic_list }

test "a topic is the same however it's typed" {
  expect topic(each("Moon", " moon\n", "ＭＯＯＮ", "\u{3000}moon")) == topic("moon")
  expect topic("ｾﾐ") == topic("セミ")
  expect topic("か\u{3099}ん") == topic("がん")
  expect topic("かん") != topic("がん")
}

expect Topic.read(each("", " ", "\u{3000}")) is none
expect Topic.read("月".repeat(40)) is not none
expect Topic.read("月".repeat(41)) is none

fn gap_between(one: Str, other: Str) -> Int? {
  spacing = [
    spacing_rule("moon sun star", 2),
    spacing_rule("moon", 5),
    spacing_rule("sun fire", 1),
    spacing_rule("star", 1),
  ]
  Distances(spacing, topic_list(one)).widest_clash(topic_list(other))?.gap
}

test "the strictest rule that covers both verses decides" {
  expect gap_between("moon", "moon") == 5
  expect gap_between("star", "star") == 2
  expect gap_between("moon", "sun") == 2
  expect gap_between("fire moon", "sun moon") == 5
}

test "being similar to a third image doesn't make two similar" {
  expect gap_between("moon", "fire") is none
  expect gap_between("", "moon") is none
}

// Otherwise a plan that the leader read and sent back could have different topics.
test "a topic reads back from its own name" (text: Text) {
  if Topic.read(text) is some(first) { expect Topic.read(first.name) == first }
}

test "a topic of any one character reads back from its own name, with or without an accent" {
  for code in 0..0x2_0000 {
    char = Char.of(u32(code)) else continue
    for text in ["{char}", "{char}\u{301}", "{char}\u{331}"] {
      if Topic.read(text) is some(first) { expect Topic.read(first.name) == first }
    }
  }
}
