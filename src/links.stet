// The leader chooses which verse comes next.
import error
import json { Json }
import server/db { Tx }
import server/http
import server/verbs { Verbs }
import ./access { Leader }
import ./explain
import ./plans { Length, Season }
import ./stored { Verse }
import ./topics { Topic }

pub fn add_routes(edit router: http.Router<Text>) {
  router.change("POST /sequences/:id/links", choose)
  router.change("DELETE /sequences/:id/links/:position", take_back)
}

// The position is named so that a verse isn't linked anywhere but where the leader meant it. The
// tags may be named too, since a correction can change them after the leader has looked.
pub data Choice { position: Int, verse_id: Int, tags: SeenTags? = none }
Choice is Json { null_is_none = false }

// Unlike a verse's, these may have any number of topics, since repeats don't count.
pub data SeenTags { length: Length, season: Season, topics: List<Topic> }

fn SeenTags.are_of(self, verse: Verse) -> Bool {
  @length == verse.length and @season == verse.season and Set.of(@topics) == Set.of(verse.topics)
}

data Linked is Json { position: Int, verse_id: Int }

fn choose(leader: Leader, edit tx: Tx, id: Int, choice: Choice) -> http.Response {
  chain = stored.chain(edit tx, id)
  verse = stored.verse(edit tx, choice.verse_id)
  if verse.sequence_id != id { fail error.not_found() }
  verse.check_held()

  next = explain.next_position(chain)
    else fail error.conflict("The sequence is finished.", code: "finished")
  if choice.position != next {
    fail error.conflict("The next position is {next}.", code: "not_next_position")
  }

  if choice.tags is some(seen) and not seen.are_of(verse) {
    fail error.conflict("That verse's tags aren't the ones that you saw.", code: "tags_changed")
  }

  if not chain.is_eligible(verse.tags()) {
    return explain.refusal("That verse can't come next.", chain, verse.tags())
  }

  stored.add_link(edit tx, leader, chain, verse)

  // The reply has only numbers from the request, so a retry may be sent it again.
  http.json(201, json.encode(Linked { position: choice.position, verse_id: choice.verse_id }))
    .any_repeat()
}

// The verse is held again. Only the last link can go, since each verse answers the one before it.
fn take_back(leader: Leader, edit tx: Tx, id: Int, position: Int) {
  // This doesn't read the chain, so that it can mend a sequence which can't be finished.
  if stored.linked_verses(edit tx, id).last()?.position == position {
    return stored.remove_link(edit tx, leader, id, position)
  }

  last = stored.chain(edit tx, id).links.size
  if not 1 <= position <= last { fail error.not_found() }
  fail error.conflict("Only the last link, at position {last}, can go.", code: "not_last_link")
}
