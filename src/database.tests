// No route should ever break the database's rules, so these tests send it plain statements.
import fake_net
import sql
import tasks
import server/db { Schema }
import server/test_db

with fake_net.Network = test_db.network(),
  Net = fake_net.FakeNet {},
  test_db.TestDb = test_db.new(Migrations.steps)

// Two sequences have this plan. The first has linked "rain" and then a verse with no topics, and
// the second has linked nothing. A verse's id begins with its sequence's.
const circle: List<Sql> = [
  "insert into sequence (id, title) values (1, 'begun'), (2, 'new')",
  """
    insert into plan_position
    select id, number, 'long', array['autumn', 'winter'], case number when 5 then 'moon' end
    from sequence, generate_series(1, 7) number
    """,
  """
    insert into spacing select id, rule.* from sequence, (values
      (1, array['rain'], 2),
      (2, array['rain', 'snow'], 1),
      (3, array['moon', 'star'], 2),
      (4, array['pine'], 0)) rule
    """,
  """
    insert into verse (id, sequence_id, poet_id, text, length, season, topics)
    select id, id / 10, 1, 'a verse', length, season, string_to_array(topics, ' ') from (values
      (10, 'long', 'autumn', 'rain rain'),
      (11, 'long', 'winter', 'pine'),
      (12, 'long', 'autumn', ''),
      (13, 'long', 'autumn', 'pine snow'),
      (14, 'long', 'autumn', 'pine rain'),
      (15, 'long', 'autumn', 'star'),
      (16, 'long', 'autumn', 'moon star'),
      (17, 'short', 'autumn', ''),
      (18, 'long', 'spring', ''),
      (20, 'long', 'autumn', 'star')) written (id, length, season, topics)
    """,
  "insert into link values (1, 1, 10), (1, 2, 11)",
]

fn commit(statements: [Sql]) {
  db.transaction(tx => for statement in statements { tx.execute(db.unchecked(statement)) })
}

// Tries `change` on the rows above, once any `earlier` changes have been committed, and returns why
// the database refused it.
fn refusal_of(change: Sql, earlier: [Sql] = []) -> Text? {
  test_db.connect(connection => with db.Pool = db.new_pool(), db.Db = connection {
    commit(circle + earlier)
    commit([change]) catch e { return "{e.detail()}" }
    none
  })
}

// Each of these changes is as close to breaking a rule as it can be.
const fair_changes: List<Sql> = [
  "insert into link values (1, 3, 13), (1, 4, 12), (1, 5, 16)",
  "insert into link values (1, 3, 12), (1, 4, 14)",
  "insert into link values (2, 1, 20)",
  "delete from link where position = 2",
  "delete from plan_position where sequence_id = 1 and number > 2",
  "update plan_position set reserved_for = 'rain' where number in (1, 4)",
  "delete from spacing where (sequence_id, number) in ((1, 1), (2, 2))",
  "update spacing set topics = array['snow'] where number = 2",
  "delete from verse where id = 12",
  "insert into run values (2, 1, 'autumn', null, 1, 5, 7), (2, 2, null, 'pine', 5, 5, null)",
  """
    with listed as (insert into spacing select 2, 4 + n, array[n::text], 0 from generate_series(1, 16) n)
    insert into run select 2, n, null, n::text, 1, 1 from generate_series(1, 16) n
    """,
  "insert into run values (1, 1, null, 'pine', 5, 5), (1, 2, null, 'rain', 1, 1)",
  "with ruled as (insert into run values (1, 1, 'autumn', null, 1, 2, 1)) insert into link values (1, 3, 12), (1, 4, 13)",
  "update verse set length = 'short', season = 'spring', topics = array['rain', 'moon'] where id = 12",
  "update verse set season = 'autumn', topics = array['star'] where id = 11",
]

test "a change that keeps the rules is saved" { expect refusal_of(each(fair_changes)) is none }

// Each change breaks only the rule or the constraint that's named.
const slips: List<(Text, Sql)> = [
  // Choosing.
  ("link_pkey", "insert into link values (1, 2, 12)"),
  ("link_verse_id_key", "insert into link values (1, 3, 11)"),
  ("link_sequence_id_verse_id_fkey", "insert into link values (2, 1, 12)"),
  ("links_have_no_hole", "insert into link values (1, 4, 12)"),
  ("link_suits_position", "insert into link values (1, 3, 17)"),
  ("link_suits_position", "insert into link values (1, 3, 18)"),
  ("link_suits_position", "insert into link values (1, 3, 13), (1, 4, 12), (1, 5, 15)"),
  ("topics_are_spaced_or_run_on", "insert into link values (1, 3, 14)"),
  ("topics_are_spaced_or_run_on", "insert into link values (1, 3, 13), (1, 4, 14)"),
  ("topics_are_spaced_or_run_on", "insert into link values (1, 3, 15)"),
  ("topics_are_spaced_or_run_on", "update link set verse_id = 13 where position = 2"),

  // Taking back.
  ("links_have_no_hole", "delete from link where position = 1"),

  // Planning.
  ("plan_has_no_hole", "insert into sequence (id, title) values (3, 'unplanned')"),
  ("plan_has_no_hole", "delete from plan_position where number = 3"),
  ("link_suits_position", "delete from plan_position where number > 1"),
  ("link_suits_position", "update plan_position set length = 'short' where number = 2"),
  ("link_suits_position", "update plan_position set seasons = array['autumn']"),
  ("link_suits_position", "update plan_position set reserved_for = 'pine' where number = 1"),
  ("topics_are_spaced_or_run_on", "insert into spacing values (1, 5, array['pine', 'rain'], 1)"),
  (
    "topics_are_spaced_or_run_on",
    "update plan_position set reserved_for = 'rain' where number = 3",
  ),
  (
    "topics_are_spaced_or_run_on",
    "update plan_position set reserved_for = 'star' where number = 7",
  ),
  ("reserved_topics_are_listed", "update plan_position set reserved_for = 'mon' where number = 5"),
  ("reserved_topics_are_listed", "update spacing set topics = array['star'] where sequence_id = 2"),
  ("deleted_spacing_keeps_topics", "delete from spacing where number = 2"),
  ("updated_spacing_keeps_topics", "update spacing set topics = array['rain'] where number = 2"),
  (
    "updated_spacing_keeps_topics",
    "update spacing set sequence_id = 2, number = 5 where sequence_id = 1 and number = 2",
  ),

  // Planning runs.
  ("run_has_one_subject", "insert into run values (2, 1, 'autumn', 'pine', 1, 1, 0)"),
  ("run_has_a_season", "insert into run values (2, 1, 'seasonless', null, 1, 1, 0)"),
  ("run_has_a_span", "insert into run values (2, 1, 'autumn', null, 3, 2, 0)"),
  ("run_has_a_gap", "insert into run values (2, 1, 'autumn', null, 1, 1, null)"),
  ("run_has_a_gap", "insert into run values (2, 1, null, 'pine', 1, 1, 0)"),
  (
    "run_sequence_id_topic_key",
    "insert into run values (2, 1, null, 'pine', 1, 1), (2, 2, null, 'pine', 1, 2)",
  ),
  ("run_topics_may_run", "insert into run values (2, 1, null, 'pin', 1, 1)"),
  ("run_topics_may_run", "insert into run values (2, 1, null, 'moon', 1, 1)"),
  (
    "run_topics_may_run",
    """
      with listed as (insert into spacing select 2, 4 + n, array[n::text], 0 from generate_series(1, 17) n)
      insert into run select 2, n, null, n::text, 1, 1 from generate_series(1, 17) n
      """,
  ),

  // Keeping runs.
  ("runs_are_kept", "insert into run values (1, 1, 'autumn', null, 2, 2, 0)"),
  ("runs_are_kept", "insert into run values (1, 1, null, 'rain', 2, 2)"),
  (
    "runs_are_kept",
    "with ruled as (insert into run values (1, 1, null, 'pine', 1, 1)) insert into link values (1, 3, 13)",
  ),
  (
    "runs_are_kept",
    "with ruled as (insert into run values (1, 1, 'autumn', null, 1, 2, 2)) insert into link values (1, 3, 12)",
  ),

  // Submitting and withdrawing.
  (
    "new_verse_topics_are_listed",
    "insert into verse values (19, 1, 1, 'a', 'long', 'autumn', array['mon'])",
  ),
  ("link_sequence_id_verse_id_fkey", "delete from verse where id = 11"),

  // Correcting.
  ("only_a_verses_tags_change", "update verse set id = 19 where id = 12"),
  ("only_a_verses_tags_change", "update verse set sequence_id = 2 where id = 12"),
  ("only_a_verses_tags_change", "update verse set text = 'a verse ' where id = 12"),
  (
    "only_a_verses_tags_change",
    "with joined as (insert into member values (2, 'sora')) update verse set poet_id = 2 where id = 12",
  ),
  ("corrected_topics_are_listed", "update verse set topics = array['mon'] where id = 12"),
  ("link_suits_position", "update verse set length = 'short' where id = 11"),
  ("link_suits_position", "update verse set season = 'spring' where id = 10"),
  ("topics_are_spaced_or_run_on", "update verse set topics = array['snow'] where id = 11"),
]

test "a change that breaks a rule is refused" {
  (rule, statement) = each(slips)
  expect (refusal_of(statement) else "").contains(rule)
}

// The first sequence goes on with autumn and pine at 3, and autumn at 4.
const longer_chain: List<Sql> = [
  "insert into link values (1, 3, 13), (1, 4, 12)",
  "insert into run values (1, 1, 'autumn', null, 1, 2, 1), (1, 2, null, 'pine', 2, 2, null)",
]

const slips_in_longer_chain: List<(Text, Sql)> = [
  ("runs_are_kept", "update verse set season = 'autumn' where id = 11"),
  ("runs_are_kept", "update verse set topics = array['snow'] where id = 13"),
  ("topics_are_spaced_or_run_on", "update verse set topics = array['star'] where id = 12"),
]

test "a correction can't break a run, or block a reserved place" {
  (rule, statement) = each(slips_in_longer_chain)
  expect (refusal_of(statement, longer_chain) else "").contains(rule)
}

// Links verses with these topics in the second sequence, in which rain and snow may run on.
fn refusal_of_run(topics: List<Text>) -> Text? {
  refusal_of("""
    with ruled as (insert into run values (2, 1, null, 'rain', 1, 3), (2, 2, null, 'snow', 1, 3)),
      written as (
        insert into verse (id, sequence_id, poet_id, text, length, season, topics)
        select 20 + n, 2, 1, 'a verse', 'long', 'autumn', string_to_array(topics, ' ')
        from unnest({topics}::text[]) with ordinality written (topics, n)
        returning id)
    insert into link select 2, id - 20, id from written
    """)
}

test "a topic may run on" {
  expect refusal_of_run(["rain", "rain rain pine", "rain"]) is none
}

test "a topic that may run on is still spaced from its last run, and from similar topics" {
  clashing: List<List<Text>> = [
    ["rain", "", "rain"],
    ["rain", "snow"],
    ["rain", "rain snow"],
    ["rain snow", "rain"],
    ["rain snow", "rain snow"],
    ["star", "star"],
  ]

  expect (refusal_of_run(each(clashing)) else "").contains("topics_are_spaced_or_run_on")
}

// Different rules check these two changes, and neither transaction waits until its commit to check.
test "a topic can't be dropped as a verse takes it up, even at read committed" {
  takings: List<Sql> = [
    "insert into verse values (21, 2, 1, 'a', 'long', 'autumn', array['pine'])",
    "update verse set topics = array['pine'] where id = 20",
  ]

  changes: List<Sql> = [each(takings), "delete from spacing where sequence_id = 2 and number = 4"]

  test_db.connect(db.all_read_committed(), connection => {
    with db.Pool = db.new_pool(), db.Db = connection {
      commit(circle)
      were_saved = tasks.map(changes, change => {
        commit([change, "set constraints all immediate"]) catch _ { return false }
        true
      })

      expect were_saved.sorted() == [false, true]
    }
  })
}
