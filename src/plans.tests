import ./samples { positions, spacing_rule, topic_list }

fn plan_with(places: Str) -> Plan {
  Plan(positions(places), [
    spacing_rule("moon", 3),
    spacing_rule("blossom", 0),
    spacing_rule("moon blossom", 1),
  ])
}

test "reserved places may be exactly as far apart as the rules ask" {
  expect plan_with("moon - - - moon - blossom").positions.size == 7
}

test "a plan whose reserved places block each other is refused" {
  expect plan_with("moon - - moon") fails :crowded(0, 3)
  expect plan_with("- blossom moon") fails :crowded(1, 2)
}

test "a place can't be reserved for a topic that no rule lists" {
  expect plan_with("- blossoms") fails :unlisted_topic(1, _)
}

test "a poet may submit the topics that any rule lists, even with a gap of 0" {
  plan = plan_with("-")
  expect plan.find_unlisted(topic_list(each("", "blossom", "moon blossom moon"))) is none
  expect plan.find_unlisted(topic_list("moon mooon blossoms")) == 1
}
