// The leader starts a sequence and keeps its plan, and the circle reads it.
import error { Sentence }
import json { Json }
import server/db { Page, Tx }
import server/http { Created }
import server/owned
import server/verbs { Verbs }
import ./access { Leader, Poet, Sequence }
import ./chains { Chain }
import ./explain
import ./outlooks { Outlook, Wanted }
import ./plans { Flaw, Plan, Positions, Rules }
import ./runs { RunRules }
import ./stored { Verse }
import ./topics { Topic }

pub fn add_routes(edit router: http.Router<Text>) {
  router.read("GET /sequences", list_sequences)
  router.query("GET /sequences/:id", show_sequence)
  router.query("GET /sequences/:id/plan", show_plan)

  // The largest plan fits, even if each character is escaped.
  router.with(http.Options { max_body: 2_000_000 }, group => {
    group.change("POST /sequences", add_sequence)
    group.change("PUT /sequences/:id/plan", revise_plan)
  })
}

fn list_sequences(_: Poet, paging: owned.Wanted<100>) -> Page<Sequence> {
  db.page<Sequence>(access.sequences(), "id", paging.page())
}

// A plan as it's sent and shown. Its `runs` are none if they were left out.
pub data WrittenPlan { positions: Positions, spacing: Rules, runs: RunRules? = none }
WrittenPlan is Json { null_is_none = false }

// Fails with 400 if no sequence could follow the plan, or if it lists a topic with an invisible
// character that isn't among those that are `kept` from a saved plan.
fn WrittenPlan.checked(self, kept: [Topic]) -> Plan {
  check_visible(@spacing, kept)
  Plan(@positions, @spacing, @runs else []) catch flaw {
    fail match flaw {
      :unlisted_topic(at, _) => error.bad_request(
        "Position {at + 1} is reserved for a topic that no spacing rule lists.",
        code: "unlisted_topic",
      )
      :crowded(earlier, later) => error.bad_request(
        "The reserved positions {earlier + 1} and {later + 1} are closer than the spacing allows.",
        code: "crowded_plan",
      )
      :unlisted_run(index) => error.bad_request(
        "Run rule {index + 1} is for a topic that no spacing rule lists.",
        code: "unlisted_topic",
      )
      :reserved_run(index) => error.bad_request(
        "Run rule {index + 1} is for a topic that has a reserved place.",
        code: "reserved_topic",
      )
      :repeated_run(earlier, later) => error.bad_request(
        "Run rules {earlier + 1} and {later + 1} are for the same season or topic.",
        code: "repeated_run",
      )
      :unfillable(at) => error.bad_request(
        "No verses could fill this plan. Every choice of seasons would break a rule by position {at + 1}.",
        code: "unfillable_plan",
      )
    }
  }
}

fn check_visible(rules: Rules, kept: [Topic]) {
  claim succeeds == topics.are_visible(rules, kept)

  for index, rule in rules {
    for topic in rule.topics {
      if topic.invisible_char() is some(char) and not kept.has(topic) {
        fail error.bad_request(
          "Spacing rule {index + 1} lists a topic with an invisible character, {name_as_sent(char)}.",
          code: "invisible_character",
        )
      }
    }
  }
}

// A topic is in NFKC by now, which spells these three Hangul fillers alike, and changes no other
// invisible character.
fn name_as_sent(char: Char) -> Sentence {
  if char == '\u{1160}' { return "U+1160, U+3164 or U+FFA0" }

  // A Sentence can't take a Text, so it's put together from literals.
  var name: Sentence = "U+"
  for digit in Int(char).hex(4).bytes {
    name = "{name}{hex_digits[digit.to_digit(16) else panic("it's hexadecimal")]}"
  }

  name
}

const hex_digits: [Literal; 16] = [
  "0", "1", "2", "3", "4", "5", "6", "7", "8", "9", "A", "B", "C", "D", "E", "F",
]

type Title = Text where 1 <= it.char_count() <= 200
data NewSequence is Json { title: Title, plan: WrittenPlan }

fn add_sequence(leader: Leader, edit tx: Tx, new: NewSequence) -> Created<Sequence> {
  Created(stored.add_sequence(edit tx, leader, new.title, new.plan.checked(kept: [])))
}

// A finished sequence has no next position, and wants nothing.
data Poem { id: Int, title: Text, next_position: Int?, wanted: Wanted?, verses: List<Verse> }
Poem is Json { writes_null = true }

fn show_sequence(_: Poet, edit tx: Tx, id: Int) -> Poem {
  sequence = error.found(tx.find<Sequence>(access.sequences(), id))
  outlook = Outlook(stored.chain(edit tx, id))
  Poem {
    id,
    title: sequence.title,
    next_position: explain.next_position(outlook.chain),
    wanted: outlook.wanted(),
    verses: stored.linked_verses(edit tx, id),
  }
}

fn show_plan(_: Poet, edit tx: Tx, id: Int) -> WrittenPlan {
  plan = stored.plan(edit tx, id)
  WrittenPlan { positions: plan.positions, spacing: plan.rules, runs: plan.runs }
}

// The new plan has to allow all that's been linked, and to list each topic that a verse has.
fn revise_plan(leader: Leader, edit tx: Tx, id: Int, written: WrittenPlan) -> http.Response {
  _ = error.found(tx.find<Sequence>(access.sequences(), id))
  plan = written.checked(kept: stored.listed_topics(edit tx, id))
  if written.runs is none and stored.has_runs(edit tx, id) {
    fail error.conflict(
      "This plan has run rules. Send them in \"runs\", or an empty list there to remove them.",
      code: "runs_left_out",
    )
  }

  linked = stored.linked_verses(edit tx, id).map(verse => verse.tags())
  chain = chains.relink(plan, linked)
  if linked.get(chain.links.size) is some(refused) {
    message = "That plan wouldn't allow the verse that's linked at position {chain.links.size + 1}."
    return explain.refusal(message, chain, refused)
  }

  if stored.verse_outside(edit tx, id, plan) is some(verse_id) {
    fail error.conflict("Verse {verse_id} has a topic that this plan drops.", code: "topic_in_use")
  }

  stored.replace_plan(edit tx, leader, id, chain)
  http.empty(204)
}
