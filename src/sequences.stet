// The leader starts a sequence and keeps its plan, and the circle reads it.
import error
import json { Json }
import server/db { Page, Tx }
import server/http { Created }
import server/owned
import server/verbs { Verbs }
import ./access { Leader, Poet, Sequence }
import ./chains { Relinked }
import ./explain
import ./outlooks { Outlook, Wanted }
import ./stored { Verse }
import ./written_plans { WrittenPlan }

pub fn add_routes(edit router: http.Router<Text>) {
  router.read("GET /sequences", list_sequences)
  router.query("GET /sequences/:id", show_sequence)
  router.query("GET /sequences/:id/plan", show_plan)

  // The largest plan fits, even if each character is escaped.
  router.with(http.Options { max_body: 2_000_000 }, group => {
    group.change("POST /sequences", add_sequence)
    group.change("PUT /sequences/:id/plan", revise_plan)
  })
}

fn list_sequences(_: Poet, paging: owned.Wanted<100>) -> Page<Sequence> {
  db.page<Sequence>(access.sequences(), "id", paging.page())
}

type Title = Text where 1 <= it.char_count() <= 200
data NewSequence is Json { title: Title, plan: WrittenPlan }

fn add_sequence(leader: Leader, edit tx: Tx, new: NewSequence) -> Created<Sequence> {
  Created(stored.add_sequence(edit tx, leader, new.title, new.plan.checked(kept: [])))
}

// A finished sequence has no next position, and wants nothing.
data Poem { id: Int, title: Text, next_position: Int?, wanted: Wanted?, verses: List<Verse> }
Poem is Json { writes_null = true }

fn show_sequence(_: Poet, edit tx: Tx, id: Int) -> Poem {
  sequence = error.found(tx.find<Sequence>(access.sequences(), id))
  outlook = Outlook(stored.chain(edit tx, id))
  Poem {
    id,
    title: sequence.title,
    next_position: explain.next_position(outlook.chain),
    wanted: outlook.wanted(),
    verses: stored.linked_verses(edit tx, id),
  }
}

fn show_plan(_: Poet, edit tx: Tx, id: Int) -> WrittenPlan {
  plan = stored.plan(edit tx, id)
  WrittenPlan { positions: plan.positions, spacing: plan.spacing, runs: plan.runs }
}

// The new plan has to allow all that's been linked, and to list each topic that a verse has.
fn revise_plan(leader: Leader, edit tx: Tx, id: Int, written: WrittenPlan) -> http.Response {
  _ = error.found(tx.find<Sequence>(access.sequences(), id))
  plan = written.checked(kept: stored.listed_topics(edit tx, id))
  if written.runs is none and stored.has_runs(edit tx, id) {
    fail error.conflict(
      "This plan has run rules. Send them in \"runs\", or an empty list there to remove them.",
      code: "runs_left_out",
    )
  }

  linked = stored.linked_verses(edit tx, id).map(verse => verse.tags())
  Relinked { chain, refused } = chains.relink(plan, linked)
  if refused is some(verse) {
    message = "That plan wouldn't allow the verse that's linked at position {chain.links.size + 1}."
    return explain.refusal(message, chain, verse)
  }

  if stored.verse_outside(edit tx, id, plan) is some(verse_id) {
    fail error.conflict("Verse {verse_id} has a topic that this plan drops.", code: "topic_in_use")
  }

  stored.replace_plan(edit tx, leader, id, chain)
  http.empty(204)
}
