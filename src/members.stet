// The leader keeps the circle's list of members.
import json { Json }
import server/db { Tx }
import server/http { Created }
import server/row
import server/verbs { Verbs }
import ./access { Leader, Member }

pub fn add_routes(edit router: http.Router<Text>) { router.change("POST /members", add_member) }

type Name = Text where 1 <= it.char_count() <= 100
data Named is Json { name: Name }

fn add_member(leader: Leader, edit tx: Tx, new: Named) -> Created<Member> {
  Created(
    row.required(
      tx.execute_one<Member>(
        "insert into {access.members_to_change(leader)} (name) values ({new.name}) returning id, name"
      )
    )
  )
}
