// Who is calling, and which rows they may reach. The whole circle reads everything but tokens, so
// what matters here is who may write. A statement takes each table from one of these functions.

import error
import json { Json }
import keys
import sql { Row }
import server/auth
import server/http { MaybeStaff, SignedIn, Staff }
import server/row_ids { Id }
import server/tables
import ./chains { Tags }
import ./stored { Verse }

// ## Callers

// In order of rank, since the library knows a role by its number.
pub type Role = member | leader

// Any member of the circle, including the leader.
pub type Poet = SignedIn<Text>
pub type Leader = Staff<Text>

// Any member too, for a route on which the leader may do more than the others.
pub type PoetOrLeader = MaybeStaff<Text>

// The first migration adds this member.
pub const leader_id = 1

// The leader's token is a setting. Every other is stored as its hash, and is never the leader's.
pub fn sign_in(request: http.SignInRequest, leader_token: keys.Key) -> auth.SignIn<Text> {
  proof = auth.verify_key("LEADER_TOKEN", request.bearer(), leader_token) catch e {
    return auth.key_unavailable(e)
  }

  if proof is not none {
    return auth.by_proof_lookup(proof, _ => :found("{leader_id}", Int(Role.leader)))
  }

  auth.by_hash(request.bearer(), hash => {
    member = Members.whole().find_by_token<Member>("token_hash", hash) else return :unknown
    :found("{member.id}", Int(Role.member))
  })
}

// ## Members

pub type Members {}
pub data Member is Json, Row { id: Id<Members>, name: Text }

Members is tables.Unowned {
  name = "member"
  Public = Member
}

pub Members is row_ids.Table {
  Key = Int
  fn column() -> row_ids.Column { Members.whole().ids_in("id") }
}

pub fn members() -> sql.Rows<Member> { Members.readable() }

pub fn members_to_change(leader: Leader) -> sql.Writable<Members, sql.Everyone> {
  Members.whole().for_staff(leader)
}

// ## Sequences and their plans

pub type Sequences {}
pub data Sequence is Json, Row { id: Id<Sequences>, title: Text }

Sequences is tables.Unowned {
  name = "sequence"
  Public = Sequence
}

pub Sequences is row_ids.Table {
  Key = Int
  fn column() -> row_ids.Column { Sequences.whole().ids_in("id") }
}

pub fn sequences() -> sql.Rows<Sequence> { Sequences.readable() }

pub fn sequences_to_change(leader: Leader) -> sql.Writable<Sequences, sql.Everyone> {
  Sequences.whole().for_staff(leader)
}

pub type PlanPositions {}
PlanPositions is tables.Shared { name = "plan_position" }

pub fn positions(sequence_id: Int) -> sql.Rows<PlanPositions> {
  PlanPositions.rows().where("sequence_id = {sequence_id}").read_only()
}

pub fn positions_to_change(_: Leader) -> sql.Writable<PlanPositions, sql.Everyone> {
  PlanPositions.rows()
}

pub type Spacings {}
Spacings is tables.Shared { name = "spacing" }

pub fn spacing(sequence_id: Int) -> sql.Rows<Spacings> {
  Spacings.rows().where("sequence_id = {sequence_id}").read_only()
}

pub fn spacing_to_change(_: Leader) -> sql.Writable<Spacings, sql.Everyone> { Spacings.rows() }

pub type Runs {}
Runs is tables.Shared { name = "run" }

pub fn runs(sequence_id: Int) -> sql.Rows<Runs> {
  Runs.rows().where("sequence_id = {sequence_id}").read_only()
}

pub fn runs_to_change(_: Leader) -> sql.Writable<Runs, sql.Everyone> { Runs.rows() }

// ## Verses

pub type Verses {}

Verses is tables.OfMember {
  name = "verse"
  member_column = "poet_id"
}

pub Verses is row_ids.Table {
  Key = Int
  fn column() -> row_ids.Column { Verses.whole().ids_in("id") }
}

pub data VerseRow is Row { id: Int, sequence_id: Int, poet_id: Int, text: Text, tags: Tags }

// Every poet's.
pub fn verses() -> sql.Rows<VerseRow> { Verses.whole().any_owner_read<VerseRow>("true") }

pub fn own_verses(poet: Poet) -> sql.Writable<Verses> { Verses.writable(poet.owner()) }

pub fn verses_to_correct(leader: Leader) -> sql.Writable<Verses, sql.Everyone> {
  Verses.whole().for_staff(leader)
}

// The leader may correct any verse's tags, and its poet may while it's held.
pub fn check_may_correct(member: PoetOrLeader, verse: Verse) {
  claim succeeds
    == (member.staff is not none
      or (member.caller.id == "{verse.poet_id}" and verse.position is none))

  if member.staff is not none { return }
  if member.caller.id != "{verse.poet_id}" {
    fail error.forbidden("Only its poet or the leader can correct a verse's tags.")
  }

  verse.check_held()
}

// ## Links

pub type Links {}
Links is tables.Shared { name = "link" }

pub fn links() -> sql.Rows<Links> { Links.rows().read_only() }

// Only the leader chooses.
pub fn links_to_change(_: Leader) -> sql.Writable<Links, sql.Everyone> { Links.rows() }
