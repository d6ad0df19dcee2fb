// Short ways for tests to write topics and rules.
import ./topics { Gap, Spacing, Topic }

pub fn topic(name: Str) -> Topic { Topic.read(name) else panic("not a topic's name") }

pub fn topic_list(names: Str) -> List<Topic> { names.words().map(name => topic(name)) }

pub fn rule(names: Str, gap: Gap) -> Spacing { Spacing { topics: topic_list(names), gap } }
