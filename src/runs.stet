// A run is an unbroken stretch of verses that have one season, or one topic.
part proofs/runs

import json { Json }
import sql { Row }
import ./chains { Tags }
import ./plans { Season }
import ./topics { Topic }

pub type Span = Int where 1 <= it <= 5
pub type Rest = Int where 0 <= it <= 7

// Each run of this season or topic lasts from `min` to `max` verses, unless the plan's end cuts it
// short. A season then stays away for `gap` verses. For a topic, that's up to the spacing rules.
pub data RunRule is Json, Row {
  season: Season? = none,
  topic: Topic? = none,
  min: Span,
  max: Span,
  gap: Rest? = none,
}
  where (season is none) != (topic is none), "must have either a season or a topic",
    season != :seasonless, "can't be for seasonless",
    min <= max, "can't have a min above its max",
    (gap is none) == (season is none), "needs a gap for a season, and takes none for a topic"

// A verse may have 20 topics, so one can carry on all of these runs at a reserved place.
pub type RunRules = List<RunRule>
  where topics_of(it).size <= 16, "may have at most 16 rules for topics"

pub fn topics_of(runs: [RunRule]) -> List<Topic> { runs.filter_map(run => run.topic) }

pub spec fn has_rule(runs: [RunRule], topic: Topic) -> Bool {
  any run in runs { run.topic == topic }
}

// Returns the topics that have a run rule, and are in each of `links` from `first` to the last.
pub fn running_from(runs: [RunRule], links: [Tags], first: Size) -> List<Topic> {
  claim every topic: Topic {
    result.has(topic) == (first < links.size and runs_on(runs, links, first, links.size, topic))
  }

  if first >= links.size { return [] }
  runs.filter_map(run => if links[first..].all(link => run.is_in(link)) { run.topic } else { none })
}

pub spec fn runs_on(runs: [RunRule], poem: [Tags], first: Int, end: Int, topic: Topic) -> Bool {
  has_rule(runs, topic) and every at, verse in poem {
    if first <= at < end { verse.topics.has(topic) }
  }
}

pub fn RunRule.has_same_subject(self, other: RunRule) -> Bool {
  @season == other.season and @topic == other.topic
}

pub fn RunRule.is_in(self, verse: Tags) -> Bool {
  @season == verse.season or (@topic is some(topic) and verse.topics.has(topic))
}

pub fn RunRule.rest(self) -> Rest { @gap else 0 }

// As it's put in a message.
pub fn RunRule.name(self) -> Text {
  if @topic is some(topic) { return "“{topic}”" }
  (@season else panic("a rule has a season or a topic")).name
}

// ## The rule

pub spec fn RunRule.is_at(self, poem: [Tags], at: Int) -> Bool {
  0 <= at < poem.size and @is_in(poem[at])
}

// Whether these verses keep the rule. The last run may be short, since it hasn't ended.
pub spec fn RunRule.is_kept(self, poem: [Tags]) -> Bool {
  every later in 0..poem.size {
    every earlier in 0..later { @allows_pair(poem, earlier, later) }
  }
}

pub spec fn RunRule.allows_pair(self, poem: [Tags], earlier: Int, later: Int) -> Bool {
  is_unbroken = every at in earlier..=later { @is_at(poem, at) }
  starts = @is_at(poem, earlier) and not @is_at(poem, earlier - 1)
  ends = @is_at(poem, earlier) and not @is_at(poem, earlier + 1)
  (if is_unbroken { later - earlier < @max })
    and (if starts and later - earlier < @min { @is_at(poem, later) })
    and (if ends and @is_at(poem, later) { later - earlier - 1 >= @rest() })
}

// ## Judging the next verse

// The positions from `first` up to `end`, which isn't one of them.
pub data Stretch { first: Size, end: Size }

pub spec fn RunRule.is_last_run(self, links: [Tags], run: Stretch) -> Bool {
  run.first < run.end
    and not @is_at(links, run.first - 1)
    and (every at in run.first..run.end { @is_at(links, at) })
    and every at in run.end..links.size { not @is_at(links, at) }
}

fn RunRule.last_run(self, links: [Tags]) -> Stretch? {
  claim if result is some(run) { @is_last_run(links, run) }
  claim if result is none {
    every link in links { not @is_in(link) }
  }

  last = try links.find_last_where(link => @is_in(link))
  before = links[..last].find_last_where(link => not @is_in(link))
  Stretch { first: (before else -1) + 1, end: last + 1 }
}

// All that matters about the verses so far: how long their open run is, or else for how many more
// verses it has to stay away.
pub type Phase = running(length: Int) | resting(left: Int)

pub type Fault = too_short | too_long | too_soon

pub fn RunRule.fault(self, phase: Phase, is_in: Bool) -> Fault? {
  match phase {
    :running(length) if is_in and length >= @max => :too_long
    :running(length) if not is_in and length < @min => :too_short
    :resting(left) if is_in and left > 0 => :too_soon
    else => none
  }
}

pub fn RunRule.next_phase(self, phase: Phase, is_in: Bool) -> Phase {
  match phase {
    :running(length) => if is_in { :running(length + 1) } else { :resting(max(@rest() - 1, 0)) }
    :resting(left) => if is_in { :running(1) } else { :resting(max(left - 1, 0)) }
  }
}

// How a verse would break a rule, and the linked run that's concerned.
pub data Breach { rule: RunRule, fault: Fault, run: Stretch }

pub spec fn Breach.is_true(self, links: [Tags], verse: Tags) -> Bool {
  (is_open, length) = (@run.end == links.size, @run.end - @run.first)
  @rule.is_last_run(links, @run) and match @fault {
    :too_short => is_open and not @rule.is_in(verse) and length < @rule.min
    :too_long => is_open and @rule.is_in(verse) and length >= @rule.max
    :too_soon =>
      not is_open and @rule.is_in(verse) and @rule.gap is some(gap) and links.size - @run.end < gap
  }
}

pub fn RunRule.breach(self, links: [Tags], verse: Tags) -> Breach? {
  claim if @is_kept(links) { (result is none) == @is_kept(links + [verse]) }
  claim if result is some(breach) { breach.rule == self and breach.is_true(links, verse) }

  run = try @last_run(links)
  phase: Phase = if run.end == links.size {
    :running(run.end - run.first)
  } else {
    :resting(max(@rest() - (links.size - run.end), 0))
  }

  Breach { rule: self, fault: try @fault(phase, @is_in(verse)), run }
}

// ## Runs that have to go on

// Whether a run that began among `links` would be too short unless it's still going on at `at`.
pub spec fn RunRule.is_due(self, links: [Tags], at: Int) -> Bool {
  at >= links.size and any first in 0..links.size {
    @is_at(links, first) and not @is_at(links, first - 1) and at - first < @min
  }
}

pub spec fn is_due(runs: [RunRule], links: [Tags], at: Int, topic: Topic) -> Bool {
  any rule in runs { rule.topic == topic and rule.is_due(links, at) }
}

// Returns the topics that the verse at `at` has to have, for their runs to be long enough.
pub fn due_at(runs: [RunRule], links: [Tags], at: Size) -> List<Topic> {
  proved require at >= links.size and every rule in runs { rule.is_kept(links) }
  claim every topic: Topic { result.has(topic) == is_due(runs, links, at, topic) }
  claim result.size <= topics_of(runs).size

  runs.filter_map(rule => {
    run = try rule.last_run(links)
    if at - run.first < rule.min { rule.topic } else { none }
  })
}
