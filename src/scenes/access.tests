// What no route may let a caller see or change. These tests find each route by themselves,
// including any that's added later.
import server/access_test { Customer }
import server/scenarios { anonymous }
import server/test_db
import server/two_worlds
import ../main { with_server }
import ./requests { add_member, choose, correct, leader, start_sequence, submit }
import ./sample_plans { autumn_plan, with_runs }

with main

test "no reply to a member depends on another's token" {
  set_time_limit(5m)
  two_worlds.run(with_server, worlds => {
    (sora, sequence) = (add_member("sora"), start_sequence())
    kyorai = add_member("kyorai")
    _ = choose(leader(), sequence, 1, submit(kyorai, sequence, "long autumn"))
    _ = submit(kyorai, sequence, "short autumn")
    _ = worlds.secretly(
      owner: kyorai,
      outsiders: [sora, anonymous()],
      () => leader().post("/members/3/token", ""),
    )
  })
}

fn set_up_circle(name: Str) -> Customer {
  (poet, other) = (add_member(name), add_member("{name}'s friend"))
  plan = with_runs(
    autumn_plan,
    `{"season":"autumn","min":1,"max":5,"gap":2},{"topic":"snow","min":1,"max":2}`,
  )
  sequence = start_sequence(plan)
  linked = submit(poet, sequence, "long autumn rain", "by {name}")
  held = submit(poet, sequence, "short autumn", "also by {name}")
  _ = choose(leader(), sequence, 1, linked)
  _ = correct(poet, held, "short autumn snow")
  _ = leader().put("{sequence}/plan", plan.replace(`"gap":2`, `"gap":3`))
  _ = poet.delete("/verses/{submit(poet, sequence, "long winter", "a draft by {name}")}")
  _ = submit(other, sequence, "short autumn", "by {name}'s friend")
  Customer {
    people: [leader(), poet, other],
    never_changes: [
      ([poet, other], "select * from link"),
      ([poet, other], "select * from plan_position"),
      ([poet, other], "select * from spacing"),
      ([poet, other], "select * from run"),
      ([poet, other], "select * from sequence"),
      ([poet, other], "select id, name, token_hash::text from member"),
      ([poet, other], "select verse.* from verse join link on link.verse_id = verse.id"),
      ([other], "select * from verse where id in ({linked}, {held})"),
      (
        [leader()],
        "select id, sequence_id, poet_id, text from verse where id in ({linked}, {held})",
      ),
    ],
  }
}

test "no route lets a member do the leader's work, or anyone touch another's verse, but for the leader its tags" {
  set_time_limit(5m)
  access_test.run(with_server, set_up_circle, [:shared("/*")], read_rows: test_db.rows)
}
