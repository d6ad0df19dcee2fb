// Reads and writes a sequence's rows. As in the API, positions are numbered from 1.
import error
import json { Json }
import sql { Row }
import server/db { Tx }
import ./access { Leader }
import ./chains { Tags, Topics }
import ./plans { Length, Plan, Position, Season }
import ./topics { Spacing }

// Fails with 404 if there's no such sequence, since every plan has a position.
pub fn plan(edit tx: Tx, sequence_id: Int) -> Plan {
  positions = tx.all<Position>("select * from {access.positions(sequence_id)} order by number")
  if positions.is_empty() { fail error.not_found() }

  rules = tx.all<Spacing>("select * from {access.rules(sequence_id)} order by number")
  Plan(positions, rules) catch _ { panic("only a sound plan is stored") }
}

data PositionRow is Row { sequence_id: Int, number: Int, position: Position }
data RuleRow is Row { sequence_id: Int, number: Int, rule: Spacing }

pub fn add_plan(edit tx: Tx, leader: Leader, sequence_id: Int, plan: Plan) {
  _ = tx.insert_all(
    access.positions_to_change(leader),
    List.filled_by(plan.positions.size, at => {
      PositionRow { sequence_id, number: at + 1, position: plan.positions[at] }
    }),
  )

  _ = tx.insert_all(
    access.rules_to_change(leader),
    List.filled_by(plan.rules.size, at => RuleRow {
      sequence_id,
      number: at + 1,
      rule: plan.rules[at],
    }),
  )
}

// A verse as the circle sees it.
pub data Verse is Json, Row {
  id: Int,
  sequence_id: Int,
  poet_id: Int,
  poet: Text,
  text: Text,
  length: Length,
  season: Season,
  topics: Topics,
}

pub fn verses() -> sql.Rows<Verse> {
  """
    select verse.*, member.name as poet
    from {access.verses()} join {access.members()} on member.id = verse.poet_id
    """
}
