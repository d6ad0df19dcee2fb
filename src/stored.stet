// Reads and writes a sequence's rows. As in the API, positions are numbered from 1. The claims in
// main.stet say what a caller has to read before each write.
import error
import json { Json }
import sql { Row }
import server/db { Tx }
import server/row
import ./access { Leader, PoetOrLeader, Sequence }
import ./chains { Chain, Relinked, Tags, Topics }
import ./plans { Length, Plan, Position, Season, Seasons }
import ./runs { RunRule }
import ./topics { Spacing, Topic }

// Fails with 404 if there's no such sequence, since every plan has a position. The database doesn't
// search ahead, so another program may have saved a plan that no verses could fill. That gets 409.
pub fn plan(edit tx: Tx, sequence_id: Int) -> Plan {
  saved = tx.all<SavedPosition>("select * from {access.positions(sequence_id)} order by number")
  if saved.is_empty() { fail error.not_found() }

  positions = saved.map(position => position.checked())
  spacing = tx.all<Spacing>("select * from {access.spacing(sequence_id)} order by number")
  runs = tx.all<RunRule>("select * from {access.runs(sequence_id)} order by number")

  // allow(slow-guard): counting the spacing rules' topics costs less than reading them did.
  Plan(positions, spacing, runs) catch flaw {
    if flaw is not :unfillable(_) { panic("the database refuses any other flaw") }
    fail unfillable()
  }
}

// The database lets a position take no season, or ask for a length or a season that no verse has.
data SavedPosition is Row { length: Text, seasons: List<Text>, reserved_for: Topic? }

fn SavedPosition.checked(self) -> Position {
  seasons = @seasons.map(name => Season.from_name(name) else fail unfillable())
  Position {
    length: Length.from_name(@length) else fail unfillable(),
    seasons: Seasons.of(seasons) else fail unfillable(),
    reserved_for: @reserved_for,
  }
}

fn unfillable() -> error.Error {
  error.conflict(
    "No verses could fill this sequence's plan. To mend it, the leader can revise the plan.",
    code: "broken_sequence",
  )
}

// Unlike `plan`, these two work on any saved rows, so that a revision can mend them.
pub fn has_runs(edit tx: Tx, sequence_id: Int) -> Bool {
  row.required(tx.one<Bool>("select exists (select from {access.runs(sequence_id)})"))
}

pub fn listed_topics(edit tx: Tx, sequence_id: Int) -> List<Topic> {
  tx.all<Topic>("""
    select topic from {access.spacing(sequence_id)}, unnest(spacing.topics) topic
    where topic is not null
    """)
}

data PositionRow is Row { sequence_id: Int, number: Int, position: Position }
data SpacingRow is Row { sequence_id: Int, number: Int, rule: Spacing }
data RunRow is Row { sequence_id: Int, number: Int, run: RunRule }

pub fn add_sequence(edit tx: Tx, leader: Leader, title: Str, plan: Plan) -> Sequence {
  sequence = row.required(
    tx.execute_one<Sequence>(
      "insert into {access.sequences_to_change(leader)} (title) values ({title}) returning *"
    )
  )

  save_plan(edit tx, leader, sequence.id.value, plan)
  sequence
}

// `revised` is the sequence's linked verses under the new plan, which shows that it allows them.
pub fn replace_plan(edit tx: Tx, leader: Leader, sequence_id: Int, revised: Chain) {
  save_plan(edit tx, leader, sequence_id, revised.plan)
}

fn save_plan(edit tx: Tx, leader: Leader, sequence_id: Int, plan: Plan) {
  positions = access.positions_to_change(leader)
  tx.execute("delete from {positions} where sequence_id = {sequence_id}")
  _ = tx.insert_all(positions, List.filled_by(plan.positions.size, at => {
    PositionRow { sequence_id, number: at + 1, position: plan.positions[at] }
  }))

  spacing = access.spacing_to_change(leader)
  tx.execute("delete from {spacing} where sequence_id = {sequence_id}")
  _ = tx.insert_all(spacing, List.filled_by(plan.spacing.size, at => SpacingRow {
    sequence_id,
    number: at + 1,
    rule: plan.spacing[at],
  }))

  runs = access.runs_to_change(leader)
  tx.execute("delete from {runs} where sequence_id = {sequence_id}")
  _ = tx.insert_all(runs, List.filled_by(plan.runs.size, at => RunRow {
    sequence_id,
    number: at + 1,
    run: plan.runs[at],
  }))
}

// A verse as the circle sees it. It's held if it has no position.
pub data Verse is Row {
  id: Int,
  sequence_id: Int,
  position: Int?,
  poet_id: Int,
  poet: Text,
  text: Text,
  length: Length,
  season: Season,
  topics: Topics,
}

pub Verse is Json { writes_null = true }

pub fn Verse.tags(self) -> Tags {
  // The claims about a verse rest on this, so a tag that was left out would escape them too.
  claim result.length == @length and result.season == @season and result.topics == @topics

  Tags { length: @length, season: @season, topics: @topics }
}

pub fn Verse.check_held(self) {
  if @position is some(position) {
    fail error.conflict("That verse is linked at position {position}.", code: "already_linked")
  }
}

fn verses() -> sql.Rows<Verse> {
  """
    select verse.*, member.name as poet, link.position
    from {access.verses()}
    join {access.members()} on member.id = verse.poet_id
    left join {access.links()} on link.sequence_id = verse.sequence_id and link.verse_id = verse.id
    """
}

// Fails with 404 if there's no such verse.
pub fn verse(edit tx: Tx, id: Int) -> Verse { error.found(tx.find<Verse>(verses(), id)) }

pub fn linked_verses(edit tx: Tx, sequence_id: Int) -> List<Verse> {
  tx.all<Verse>("""
    select * from {verses().where("sequence_id = {sequence_id} and position is not null")}
    order by position
    """)
}

// Returns the oldest `limit` of those whose ids are above `after`.
pub fn held_verses(edit tx: Tx, sequence_id: Int, after: Int, limit: Int) -> List<Verse> {
  held = verses().where("sequence_id = {sequence_id} and position is null")
  tx.all<Verse>("select * from {held} where id > {after} order by id limit {limit}")
}

// Returns a verse that has a topic which `plan` doesn't list.
pub fn verse_outside(edit tx: Tx, sequence_id: Int, plan: Plan) -> Int? {
  listed = plan.spacing.flat_map(rule => rule.topics)

  // Postgres hashes this subquery once, whereas `<@` would scan `listed` for each verse's topics.
  tx.one<Int>("""
    select id from {access.verses()}, unnest(verse.topics) topic
    where sequence_id = {sequence_id} and topic not in (select unnest({listed}::text[]))
    order by id limit 1
    """)
}

data TagsRow is Row { id: Int, tags: Tags }

pub fn replace_tags(edit tx: Tx, member: PoetOrLeader, verse: Verse, tags: Tags) {
  before = TagsRow { id: verse.id, tags: verse.tags() }
  after = TagsRow { id: verse.id, tags }
  match member.staff {
    some(leader) => tx.save(access.verses_to_correct(leader), before, after)
    none => tx.save(access.own_verses(member.caller), before, after)
  }
}

// Links each stored verse afresh, so rows that broke a rule would never be built on. Fails with
// 409 if another program has saved a dead end, which the database doesn't refuse.
pub fn chain(edit tx: Tx, sequence_id: Int) -> Chain {
  claim if succeeds {
    plan(_, sequence_id) returned result.plan
      and last linked_verses(_, sequence_id) returned rows
      and result.links == rows.map(verse => verse.tags())
  }

  current = plan(edit tx, sequence_id)
  linked = linked_verses(edit tx, sequence_id)
  Relinked { chain, refused } = chains.relink(current, linked.map(verse => verse.tags()))
  if refused is some(link) and chain.objections(link) is [:dead_end(_)] {
    fail dead_end(chain.links.size + 1)
  }

  if refused is not none or any at, verse in linked { verse.position != at + 1 } {
    panic("the stored links follow the stored plan")
  }

  chain
}

fn dead_end(position: Int) -> error.Error {
  error.conflict(
    "This sequence can't be finished after its verse at position {position}. To mend it, the leader can take back each link down to position {position}, correct a linked verse's tags, or revise the plan.",
    code: "broken_sequence",
  )
}

// Saves `verse` as the one that follows `chain`.
pub fn add_link(edit tx: Tx, leader: Leader, chain: Chain, verse: Verse) {
  proved require chain.allows(verse.tags(), chain.links.size)

  tx.execute("""
    insert into {access.links_to_change(leader)} (sequence_id, position, verse_id)
    values ({verse.sequence_id}, {chain.links.size + 1}, {verse.id})
    """)
}

pub fn remove_link(edit tx: Tx, leader: Leader, sequence_id: Int, position: Int) {
  links = access.links_to_change(leader)
  tx.must_change("delete from {links} where sequence_id = {sequence_id} and position = {position}")
}
