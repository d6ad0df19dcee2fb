// A renku circle's service. Any number of copies can share the database. database.stet has the
// tables, and access.stet says who may do what.

import cores
import keys
import settings
import system
import server/config
import server/db { Db }
import server/http
import ./access { Role }
import ./candidates
import ./chains
import ./database
import ./links
import ./members
import ./plans
import ./sequences
import ./stored
import ./topics
import ./verses
import ./written_plans

// These hold for every route, including any that's added later. Each write to a sequence rests on
// what the same transaction read of that sequence.

// A link is for a held verse, as it's stored, and follows the chain of that verse's own sequence.
claim before stored.add_link(_, _, chain, verse) inside db.change {
  last stored.verse returned verse
    and verse.position is none
    and last stored.chain(_, verse.sequence_id) returned chain
}

// It's for the verse that was chosen, and if the choice names tags, the verse has just those.
claim before stored.add_link(_, _, _, verse) inside db.change {
  any http.has_read<links.Choice>(_, _, choice) returned _ {
    last stored.verse(_, choice.verse_id) returned verse
      and if choice.tags is some(seen) {
        seen.length == verse.length
          and seen.season == verse.season
          and every topic: topics.Topic { seen.topics.has(topic) == verse.topics.has(topic) }
      }
  }
}

// Only the last link is taken back.
claim before stored.remove_link(_, _, id, position) inside db.change {
  last stored.linked_verses(_, id) returned linked and linked.last()?.position == position
}

// A revised plan allows all of the linked verses, and was checked against every verse's topics.
claim before stored.replace_plan(_, _, id, revised) inside db.change {
  last stored.linked_verses(_, id) returned linked
    and revised.links == linked.map(verse => verse.tags())
    and last stored.verse_outside(_, id, revised.plan) returned none
}

// No plan gains a topic that has an invisible character.
claim before stored.add_sequence(_, _, _, plan) inside db.change {
  topics.are_visible(plan.rules, [])
}

claim before stored.replace_plan(_, _, id, revised) inside db.change {
  last stored.listed_topics(_, id) returned kept and topics.are_visible(revised.plan.rules, kept)
}

// A revision only removes every run rule if the request says `"runs": []`.
claim before stored.replace_plan(_, _, id, revised) inside db.change {
  not revised.plan.runs.is_empty()
    or last stored.has_runs(_, id) returned false
    or any http.has_read<written_plans.WrittenPlan>(_, _, written) returned _ {
      written.runs is some(sent) and sent.is_empty()
    }
}

// Tags are only changed by the leader, or by the poet of a verse that's held.
claim before stored.replace_tags(_, member, verse, _) inside db.change {
  last stored.verse returned verse
    and (member.staff is not none
      or (member.caller.id == "{verse.poet_id}" and verse.position is none))
}

// New tags have only listed topics. With them, the linked verses break no rule, and the sequence
// can still be finished.
claim before stored.replace_tags(_, _, verse, tags) inside db.change {
  last stored.plan(_, verse.sequence_id) returned plan
    and (every topic in tags.topics { plans.is_listed(plan.rules, topic) })
    and if verse.position is not none {
      last stored.linked_verses(_, verse.sequence_id) returned linked
        and chains.can_reach(
          plan,
          linked.map(link => if link.id == verse.id { tags } else { link.tags() }),
          plan.positions.size,
        )
    }
}

// The transaction's own writes haven't put what it read out of date. It makes just one kind of
// write, and reads afresh before it links, takes back or corrects again, as a retry does.
claim before stored.add_link(_, _, _, verse) inside db.change {
  stored.remove_link never called
    and stored.replace_plan never called
    and stored.replace_tags never called
    and after stored.add_link returned _ {
      stored.verse returned _ and stored.chain(_, verse.sequence_id) returned _
    }
}

claim before stored.remove_link(_, _, id, _) inside db.change {
  stored.add_link never called
    and stored.replace_plan never called
    and stored.replace_tags never called
    and after stored.remove_link returned _ { stored.linked_verses(_, id) returned _ }
}

claim before stored.replace_plan inside db.change {
  stored.add_link never called
    and stored.remove_link never called
    and stored.replace_tags never called
}

claim before stored.replace_tags(_, _, verse, _) inside db.change {
  stored.add_link never called
    and stored.remove_link never called
    and stored.replace_plan never called
    and after stored.replace_tags returned _ {
      stored.verse returned _
        and (verse.position is none or stored.linked_verses(_, verse.sequence_id) returned _)
    }
}

fn add_routes(edit router: http.Router<Text>) {
  members.add_routes(edit router)
  sequences.add_routes(edit router)
  verses.add_routes(edit router)
  candidates.add_routes(edit router)
  links.add_routes(edit router)
  router.health("/healthz", () => true)
}

// HOSTS lists the names that the server answers to, and DATABASE_URL names the database.
fn main() {
  system.private_file_modes()  // so that this machine's other users can't read what it saves
  host = settings.host("HOST") else "127.0.0.1"
  port = settings.port("PORT") else 8080
  leader_token = Keys.get("LEADER_TOKEN") else fail config.invalid("LEADER_TOKEN", "it isn't set")
  if not keys.has_min_size(leader_token, 16) {
    fail config.invalid("LEADER_TOKEN", "it's under 16 bytes, so it could be guessed")
  }

  // Each request checks a whole sequence afresh. That's quick for a real plan, but the largest
  // that's allowed can need more than the usual CPU time (test/largest.py).
  http_config = http.Config { max_body: 65_536, cpu: 3s, staff_role: Int(Role.leader) }

  // Check the settings first, since a migration can't be undone.
  http_config.validate(host)

  // Transactions behave as if they ran one at a time, across all copies of the server. So what a
  // handler has checked is still true when it commits.
  var opened = db.open_from_settings(db.all_serializable())
  opened.migrate<database.Migrations>()

  // Up to four cores serve requests. They share what's created above, and the database's
  // connections. Each has its own copy of anything that's created inside this call
  // (`stet doc SERVICE.cores`).
  cores.each(config.core_count(port), _ => {
    with Db = opened {
      http.serve(
        host,
        port,
        http_config,
        request => access.sign_in(request, leader_token),
        http.json_errors,
        add_routes,
      )
    }
  })
}
