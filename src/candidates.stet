// Shows which held verses fit the next position, why the others don't, and where they might later.
import json { Json }
import server/db { Tx }
import server/http
import server/verbs { Verbs }
import ./access { Poet }
import ./explain { Reason }
import ./outlooks { Outlook }
import ./stored { Verse }

pub fn add_routes(edit router: http.Router<Text>) {
  router.query("GET /sequences/:id/candidates", list_candidates)
  router.query("GET /verses/:id/fit", show_fit)
}

data Candidate is Json {
  verse: Verse,
  fits_next: Bool,
  reasons: List<Reason>,
  later_positions: List<Int>,
}

fn judge(outlook: Outlook, verse: Verse) -> Candidate {
  claim result.verse == verse
  claim result.fits_next == outlook.chain.allows(verse.tags(), outlook.chain.links.size)
  claim result.fits_next == result.reasons.is_empty()
  claim explain.are_exact(result.reasons, outlook.chain, verse.tags())
  claim every position in result.later_positions {
    position > outlook.chain.links.size + 1 and outlook.chain.allows(verse.tags(), position - 1)
  }

  claim every at in outlook.chain.links.size + 1..outlook.chain.plan.positions.size {
    if outlook.chain.allows(verse.tags(), at) { result.later_positions.has(at + 1) }
  }

  reasons = explain.reasons(outlook.chain, verse.tags())
  Candidate {
    verse,
    fits_next: reasons.is_empty(),
    reasons,
    later_positions: outlook.later_positions(verse.tags()).map(at => at + 1),
  }
}

fn show_fit(_: Poet, edit tx: Tx, id: Int) -> Candidate {
  verse = stored.verse(edit tx, id)
  verse.check_held()
  judge(Outlook(stored.chain(edit tx, verse.sequence_id)), verse)
}

const batch_size = 100

type PageSize = Int where 1 <= it <= 100
data PageQuery is http.Query { fits_next: Bool? = none, after: Int = 0, limit: PageSize = 100 }

// `next` is the `after` for the following page, if there is one.
data Candidates { next_position: Int?, items: List<Candidate>, next: Int? }
Candidates is Json { writes_null = true }

// The database can't tell which verses fit, so this reads batches until it has filled a page.
fn list_candidates(_: Poet, edit tx: Tx, id: Int, query: PageQuery) -> Candidates {
  outlook = Outlook(stored.chain(edit tx, id))
  next_position = explain.next_position(outlook.chain)
  screen = outlook.screen()
  var items = List<Candidate>(), after = query.after
  loop {
    batch = stored.held_verses(edit tx, id, after, batch_size)
    for verse in batch {
      if query.fits_next is none or query.fits_next == screen.admits(verse.tags()) {
        if items.size == query.limit { return Candidates { next_position, items, next: after } }
        items.push(judge(outlook, verse))
      }

      after = verse.id
    }

    if batch.size < batch_size { return Candidates { next_position, items, next: none } }
  }
}
