// Topics, and the circle's rules for how far apart they have to be.
import json { Json }
import sql { Row }
import unicode

pub const max_topic_chars = 40

// A topic's name, in one spelling: "Moon" and " ＭＯＯＮ" are the same topic, as are "ｾﾐ" and
// "セミ".
pub type Topic { name: Text }

pub Topic is Ordered

pub Topic is Shown {
  fn text(self) -> Text { @name }
}

pub Topic is FromText {
  misfit = "must have 1 to 40 characters"

  fn read(text: Str) -> Topic? {
    name = unicode.name_key(unicode.nfkc(text))
    if 1 <= name.char_count() <= max_topic_chars { Topic { name } } else { none }
  }

  // A later Unicode mustn't change a name that's stored.
  fn read_saved(text: Str) -> Topic? { Topic { name: text } }
}

// A topic with an invisible character looks just like another, whose rules it escapes.
pub spec fn Topic.is_visible(self) -> Bool {
  every char in @name.char_list() { not unicode.is_default_ignorable(char) }
}

pub fn Topic.invisible_char(self) -> Char? {
  claim (result is none) == @is_visible()

  @name.char_list().first_where(char => unicode.is_default_ignorable(char))
}

// A number of intervening verses. Neighbors have 0 between them.
pub type Gap = Int where 0 <= it <= 200

pub type Similar = List<Topic> where it.size >= 1

// Two verses that each have one of these topics need at least `gap` verses between them. So a rule
// with one topic says when it may return, and one with several also keeps similar images apart.
pub data Spacing is Json, Row { topics: Similar, gap: Gap }

// Whether each of the rules' topics is visible, apart from those in `kept`.
pub spec fn are_visible(spacing: [Spacing], kept: [Topic]) -> Bool {
  every rule in spacing {
    every topic in rule.topics { topic.is_visible() or kept.has(topic) }
  }
}

pub spec fn covers(rule: Spacing, topics: [Topic]) -> Bool {
  any topic in topics { rule.topics.has(topic) }
}

// Whether every rule allows these two topics to have `between` verses between them.
pub spec fn are_apart(spacing: [Spacing], one: Topic, other: Topic, between: Int) -> Bool {
  every rule in spacing {
    if rule.topics.has(one) and rule.topics.has(other) { between >= rule.gap }
  }
}

// The same, for two verses.
pub spec fn are_spaced(spacing: [Spacing], one: [Topic], other: [Topic], between: Int) -> Bool {
  every mine in one {
    every theirs in other { are_apart(spacing, mine, theirs, between) }
  }
}

// A topic that's `running` from one verse to the other doesn't clash with itself.
pub spec fn are_spaced_in_run(
  spacing: [Spacing],
  one: [Topic],
  other: [Topic],
  between: Int,
  running: [Topic],
) -> Bool {
  every mine in one {
    every theirs in other {
      are_apart(spacing, mine, theirs, between) or (mine == theirs and running.has(mine))
    }
  }
}

// Whether a rule keeps `topic` out of a verse that has `between` verses between it and `other`.
pub spec fn is_barred(spacing: [Spacing], topic: Topic, other: [Topic], between: Int) -> Bool {
  any rule in spacing {
    between < rule.gap and covers(rule, other) and rule.topics.has(topic)
  }
}

pub fn barred_by(spacing: [Spacing], other: [Topic], between: Int) -> Set<Topic> {
  claim every topic: Topic {
    result.has(topic) == is_barred(spacing, topic, other, between)
  }

  var barred = Set<Topic>()
  for rule in spacing {
    if between < rule.gap and other.any(topic => rule.topics.has(topic)) {
      barred.extend(rule.topics)
    }
  }

  barred
}

// A verse's `topic` has to be `gap` verses away from another verse's `other_topic`.
pub data Clash { topic: Topic, other_topic: Topic, gap: Gap }

// Whether one of the rules really says so.
pub spec fn is_ruled(spacing: [Spacing], clash: Clash) -> Bool {
  any rule in spacing {
    rule.gap == clash.gap and rule.topics.has(clash.topic) and rule.topics.has(clash.other_topic)
  }
}

// How far one verse has to keep from each topic. It's worked out once for a verse, so that
// comparing that with each position takes a few lookups, however many rules there are.
pub type Distances { widest: Map<Topic, Clash> }

// Whether these are the distances for a verse that has `topics`.
pub spec fn Distances.are_for(self, spacing: [Spacing], topics: [Topic]) -> Bool {
  are_all_ruled(@widest, spacing, topics) and every rule in spacing {
    if covers(rule, topics) { keeps(@widest, rule.topics, rule.gap) }
  }
}

spec fn are_all_ruled(widest: Map<Topic, Clash>, spacing: [Spacing], topics: [Topic]) -> Bool {
  every other, clash in widest {
    clash.other_topic == other and topics.has(clash.topic) and is_ruled(spacing, clash)
  }
}

spec fn keeps(widest: Map<Topic, Clash>, others: [Topic], gap: Int) -> Bool {
  every other in others { widest.get(other) is some(clash) and clash.gap >= gap }
}

pub fn Distances.new(spacing: [Spacing], topics: [Topic]) -> Distances {
  claim result.are_for(spacing, topics)

  var widest = Map<Topic, Clash>()
  for rule in spacing {
    topic = topics.first_where(each => rule.topics.has(each)) else continue
    for other_topic in rule.topics {
      if widest.get(other_topic) is some(known) and known.gap >= rule.gap { continue }
      widest[other_topic] = Clash { topic, other_topic, gap: rule.gap }
    }
  }

  Distances { widest }
}

// Returns the clash that needs the widest gap from a verse that has `others`.
pub fn Distances.widest_clash(self, others: [Topic]) -> Clash? {
  others.filter_map(other => @widest.get(other)).max_by(clash => clash.gap)
}

// Returns how many verses have to come between this one and one that has `others`.
pub fn Distances.gap_from(self, others: [Topic]) -> Int { @widest_clash(others)?.gap else 0 }

// Whether `found` is the clash that needs the widest gap between two verses, or none if none does.
pub spec fn is_widest(
  spacing: [Spacing],
  one: [Topic],
  other: [Topic],
  found: Clash?,
  running: [Topic],
) -> Bool {
  clash = found else return are_spaced_in_run(spacing, one, other, -1, running)
  one.has(clash.topic)
    and other.has(clash.other_topic)
    and not (clash.topic == clash.other_topic and running.has(clash.topic))
    and is_ruled(spacing, clash)
    and are_spaced_in_run(spacing, one, other, clash.gap, running)
}

// Distances can't leave out a running topic's clash with itself, so this reads every rule instead.
pub fn widest_clash_in_run(
  spacing: [Spacing],
  one: [Topic],
  other: [Topic],
  running: [Topic],
) -> Clash? {
  claim is_widest(spacing, one, other, result, running)

  (mine, theirs) = (Set.of(one), Set.of(other))
  spacing.filter_map(rule => rule.clash(mine, theirs, running)).max_by(clash => clash.gap)
}

fn Spacing.clash(self, mine: Set<Topic>, theirs: Set<Topic>, running: [Topic]) -> Clash? {
  topic = try @topics.first_where(each => mine.has(each))
  other_topic = try @topics.first_where(each => theirs.has(each))
  clash = Clash { topic, other_topic, gap: @gap }
  if topic != other_topic or not running.has(topic) { return clash }

  // It takes a second topic, in either verse.
  second = try @topics.first_where(each => each != topic and (mine.has(each) or theirs.has(each)))
  if mine.has(second) {
    Clash { ..clash, topic: second }
  } else {
    Clash { ..clash, other_topic: second }
  }
}
