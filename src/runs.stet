// A run is an unbroken stretch of verses that have one season, or one topic.
import json { Json }
import sql { Row }
import ./plans { Season }
import ./topics { Topic }

pub type Span = Int where 1 <= it <= 5
pub type Rest = Int where 0 <= it <= 7

// Each run of this season or topic lasts from `min` to `max` verses, unless the plan's end cuts it
// short. A season then stays away for `gap` verses. For a topic, that's up to the spacing rules.
pub data RunRule is Json, Row {
  season: Season? = none,
  topic: Topic? = none,
  min: Span,
  max: Span,
  gap: Rest? = none,
}
  where (season is none) != (topic is none), "must have either a season or a topic",
    season != :seasonless, "can't be for seasonless",
    min <= max, "can't have a min above its max",
    (gap is none) == (season is none), "needs a gap for a season, and takes none for a topic"

// A verse may have 20 topics, so one can carry on all of these runs at a reserved place.
pub type RunRules = List<RunRule>
  where topics_of(it).size <= 16, "may have at most 16 rules for topics"

pub fn topics_of(runs: [RunRule]) -> List<Topic> { runs.filter_map(run => run.topic) }

pub fn RunRule.has_same_subject(self, other: RunRule) -> Bool {
  @season == other.season and @topic == other.topic
}
