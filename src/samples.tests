// Short ways for tests to write topics, rules, plans and verses.
import ./chains { Tags }
import ./plans { Position, Season }
import ./runs { Rest, RunRule, Span }
import ./topics { Gap, Spacing, Topic }

pub fn topic(name: Str) -> Topic { Topic.read(name) else panic("not a topic's name") }

pub fn topic_list(names: Str) -> List<Topic> { names.words().map(name => topic(name)) }

pub fn spacing_rule(names: Str, gap: Gap) -> Spacing { Spacing { topics: topic_list(names), gap } }

pub fn season_run(season: Season, min: Span, max: Span, gap: Rest) -> RunRule {
  RunRule { season, min, max, gap }
}

pub fn topic_run(name: Str, min: Span, max: Span) -> RunRule {
  RunRule { topic: topic(name), min, max }
}

// Alternates long and short, in any season. Each word is a reserved topic, or "-" for none.
pub fn positions(places: Str) -> List<Position> {
  words = places.words().list()
  List.filled_by(words.size, at => Position {
    length: if at % 2 == 0 { :long } else { :short },
    reserved_for: if words[at] == "-" { none } else { topic(words[at]) },
  })
}

pub fn long(names: Str, season: Season = :seasonless) -> Tags {
  Tags { length: :long, season, topics: topic_list(names) }
}

pub fn short(names: Str, season: Season = :seasonless) -> Tags {
  Tags { length: :short, season, topics: topic_list(names) }
}
