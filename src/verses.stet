// Poets submit verses, which are held until they're linked or withdrawn. Their tags can be
// corrected.
import error
import json { Json }
import sql { Row }
import unicode
import server/db { Tx }
import server/http { Created }
import server/row
import server/row_ids { Id }
import server/verbs { Verbs }
import ./access { Poet, PoetOrLeader, Verses }
import ./chains { Relinked, Tags, Topics }
import ./explain
import ./plans { Length, Plan, Season }
import ./stored { Verse }

pub fn add_routes(edit router: http.Router<Text>) {
  router.change("POST /sequences/:id/verses", submit)
  router.query("GET /verses/:id", show_verse)
  router.change("DELETE /verses/:id", withdraw)
  router.change("PUT /verses/:id/tags", correct_tags)
}

// For each poet in each sequence.
const max_verses = 500

// This is only ever measured. It's never trimmed or normalized, as a topic is.
type VerseText = Text
  where it.char_count() <= 1000 and not unicode.trim(it).is_empty(),
    "must have 1 to 1000 characters, and not be blank"

// No field has a default, since a verse whose topics were forgotten would pass every rule.
data NewVerse is Json { text: VerseText, length: Length, season: Season, topics: Topics }
data Submitted is Json, Row { id: Id<Verses> }

fn check_listed(plan: Plan, topics: Topics) {
  claim succeeds == every topic in topics { plans.is_listed(plan.spacing, topic) }

  if plan.find_unlisted(topics) is some(at) {
    fail error.with_field(
      error.bad_request("That topic isn't in the plan's spacing rules.", code: "unlisted_topic"),
      "topics[{at}]",
    )
  }
}

fn submit(poet: Poet, edit tx: Tx, id: Int, new: NewVerse) -> Created<Submitted> {
  check_listed(stored.plan(edit tx, id), new.topics)

  own = access.own_verses(poet)
  count = row.required(tx.one<Int>("select count(*) from {own} where sequence_id = {id}"))
  if count >= max_verses {
    fail error.conflict(
      "You have {max_verses} verses in this sequence. Withdraw one first.",
      code: "too_many_verses",
    )
  }

  Created(row.required(tx.execute_one<Submitted>("""
    insert into {own} (sequence_id, text, length, season, topics)
    values ({id}, {new.text}, {new.length}, {new.season}, {new.topics}::text[])
    returning id
    """)))
}

fn show_verse(_: Poet, edit tx: Tx, id: Int) -> Verse { stored.verse(edit tx, id) }

fn withdraw(poet: Poet, edit tx: Tx, id: Int) {
  stored.verse(edit tx, id).check_held()
  if tx.execute_and_count("delete from {access.own_verses(poet)} where id = {id}") == 0 {
    fail error.forbidden("Only its poet can withdraw a verse.")
  }
}

// A held verse needn't fit anywhere. With a linked one's new tags, the plan still has to allow each
// link, including those that come after it.
fn correct_tags(member: PoetOrLeader, edit tx: Tx, id: Int, tags: Tags) -> http.Response {
  verse = stored.verse(edit tx, id)
  access.check_may_correct(member, verse)
  plan = stored.plan(edit tx, verse.sequence_id)
  check_listed(plan, tags.topics)

  if verse.position is not none {
    linked = stored.linked_verses(edit tx, verse.sequence_id)
    poem = linked.map(link => if link.id == verse.id { tags } else { link.tags() })
    Relinked { chain, refused } = chains.relink(plan, poem)
    if refused is some(link) {
      position = chain.links.size + 1
      message =
        "With those tags, the verse that's linked at position {position} wouldn't be allowed."
      return explain.refusal(message, chain, link)
    }
  }

  stored.replace_tags(edit tx, member, verse, tags)
  http.empty(204)
}
