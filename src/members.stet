// The leader keeps the circle's list of members, and hands out their tokens.
import error
import json { Json }
import server/auth
import server/db { Page, Tx }
import server/http { Created }
import server/owned
import server/row
import server/verbs { Verbs }
import ./access { Leader, Member, Poet }

pub fn add_routes(edit router: http.Router<Text>) {
  router.read("GET /members", list_members)
  router.change("POST /members", add_member)
  router.change("PUT /members/:id", rename_member)

  // A token is never stored, so a retry can't be sent the same one. It gets a new one.
  router.change("POST /members/:id/token", replace_token, key: :ignored)
}

fn list_members(_: Poet, paging: owned.Wanted<100>) -> Page<Member> {
  db.page<Member>(access.members(), "id", paging.page())
}

type Name = Text where 1 <= it.char_count() <= 100
data Named is Json { name: Name }

fn add_member(leader: Leader, edit tx: Tx, new: Named) -> Created<Member> {
  Created(
    row.required(
      tx.execute_one<Member>(
        "insert into {access.members_to_change(leader)} (name) values ({new.name}) returning id, name"
      )
    )
  )
}

fn rename_member(leader: Leader, edit tx: Tx, id: Int, new: Named) {
  tx.must_change("update {access.members_to_change(leader)} set name = {new.name} where id = {id}")
}

// The member's last token stops working.
fn replace_token(leader: Leader, edit tx: Tx, id: Int) -> http.Response {
  if id == access.leader_id {
    fail error.conflict("The leader's token is the setting LEADER_TOKEN.", code: "is_leader")
  }

  token = auth.new_token()
  members = access.members_to_change(leader)
  tx.must_change("update {members} set token_hash = {token.hash} where id = {id}")
  http.json_with_token(201, "token", token)
}
