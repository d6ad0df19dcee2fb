// A renku circle's service. Any number of copies can share the database. database.stet has the
// tables, and access.stet says who may do what.

import cores
import keys
import settings
import system
import server/config
import server/db { Db }
import server/http
import ./access { Role }
import ./candidates
import ./chains
import ./database
import ./links
import ./members
import ./plans
import ./sequences
import ./stored
import ./topics
import ./verses
import ./written_plans

// The claims below hold for every route, including any that's added later. Each of the writes in
// stored.stet has a section, with all that guards it.
//
// A change to an existing sequence rests on what the same transaction read. So the last claim in
// its section says that the transaction's own writes haven't put that out of date. It lets the same
// write be made again after a fresh read, since that's what a retry does.

// ## Starting a sequence: add_sequence

// The plan has no topic with an invisible character.
claim before stored.add_sequence(_, _, _, plan) inside db.change {
  topics.are_visible(plan.spacing, [])
}

// ## Revising a plan: replace_plan

// The revised plan allows all of the linked verses, and was checked against every verse's topics.
claim before stored.replace_plan(_, _, id, revised) inside db.change {
  last stored.linked_verses(_, id) returned linked
    and revised.links == linked.map(verse => verse.tags())
    and last stored.verse_outside(_, id, revised.plan) returned none
}

// It gains no topic that has an invisible character.
claim before stored.replace_plan(_, _, id, revised) inside db.change {
  last stored.listed_topics(_, id) returned kept and topics.are_visible(revised.plan.spacing, kept)
}

// It only removes every run rule if the request says `"runs": []`.
claim before stored.replace_plan(_, _, id, revised) inside db.change {
  not revised.plan.runs.is_empty()
    or last stored.has_runs(_, id) returned false
    or any http.has_read<written_plans.WrittenPlan>(_, _, written) returned _ {
      written.runs is some(sent) and sent.is_empty()
    }
}

// The transaction hasn't changed the links or the tags that it read.
claim before stored.replace_plan inside db.change {
  stored.add_link never called
    and stored.remove_link never called
    and stored.replace_tags never called
}

// ## Linking a verse: add_link

// The verse is the last that was read, and the one that was chosen. If the choice names tags, the
// verse has just those.
claim before stored.add_link(_, _, _, verse) inside db.change {
  last stored.verse(_, id) returned verse
    and any http.has_read<links.Choice>(_, _, choice) returned _ {
      choice.verse_id == id
        and if choice.tags is some(seen) {
          seen.length == verse.length
            and seen.season == verse.season
            and every topic: topics.Topic { seen.topics.has(topic) == verse.topics.has(topic) }
        }
    }
}

// It's held, and follows the chain of its own sequence. add_link itself requires it to be eligible.
claim before stored.add_link(_, _, chain, verse) inside db.change {
  verse.position is none and last stored.chain(_, verse.sequence_id) returned chain
}

claim before stored.add_link(_, _, _, verse) inside db.change {
  // The transaction hasn't taken back a link, or changed a plan or any tags.
  stored.remove_link never called
    and stored.replace_plan never called
    and stored.replace_tags never called
    // Since any earlier link, it has read the verse and the chain again.
    and after stored.add_link returned _ {
      stored.verse returned _ and stored.chain(_, verse.sequence_id) returned _
    }
}

// ## Taking back a link: remove_link

// It's the sequence's last link.
claim before stored.remove_link(_, _, id, position) inside db.change {
  last stored.linked_verses(_, id) returned linked and linked.last()?.position == position
}

claim before stored.remove_link(_, _, id, _) inside db.change {
  // The transaction hasn't added a link, or changed a plan or any tags.
  stored.add_link never called
    and stored.replace_plan never called
    and stored.replace_tags never called
    // Since any earlier take-back, it has read the links again.
    and after stored.remove_link returned _ { stored.linked_verses(_, id) returned _ }
}

// ## Correcting tags: replace_tags

// The verse is the last that was read. The caller is the leader, or its poet while it's held.
claim before stored.replace_tags(_, member, verse, _) inside db.change {
  last stored.verse returned verse
    and (member.staff is not none
      or (member.caller.id == "{verse.poet_id}" and verse.position is none))
}

// The new tags have only listed topics. With them, the linked verses break no rule, and the
// sequence can still be finished.
claim before stored.replace_tags(_, _, verse, tags) inside db.change {
  last stored.plan(_, verse.sequence_id) returned plan
    and (every topic in tags.topics { plans.is_listed(plan.spacing, topic) })
    and if verse.position is not none {
      last stored.linked_verses(_, verse.sequence_id) returned linked
        and chains.can_reach(
          plan,
          linked.map(link => if link.id == verse.id { tags } else { link.tags() }),
          plan.positions.size,
        )
    }
}

claim before stored.replace_tags(_, _, verse, _) inside db.change {
  // The transaction hasn't added or taken back a link, or changed a plan.
  stored.add_link never called
    and stored.remove_link never called
    and stored.replace_plan never called
    // Since any earlier correction, it has read the verse again, and for a linked one the links.
    and after stored.replace_tags returned _ {
      stored.verse returned _
        and (verse.position is none or stored.linked_verses(_, verse.sequence_id) returned _)
    }
}

// ## The server

fn add_routes(edit router: http.Router<Text>) {
  members.add_routes(edit router)
  sequences.add_routes(edit router)
  verses.add_routes(edit router)
  candidates.add_routes(edit router)
  links.add_routes(edit router)
  router.health("/healthz", () => true)
}

// HOSTS lists the names that the server answers to, and DATABASE_URL names the database.
fn main() {
  system.private_file_modes()  // so that this machine's other users can't read what it saves
  host = settings.host("HOST") else "127.0.0.1"
  port = settings.port("PORT") else 8080
  leader_token = Keys.get("LEADER_TOKEN") else fail config.invalid("LEADER_TOKEN", "it isn't set")
  if not keys.has_min_size(leader_token, 16) {
    fail config.invalid("LEADER_TOKEN", "it's under 16 bytes, so it could be guessed")
  }

  // Each request checks a whole sequence afresh. That's quick for a real plan, but the largest
  // that's allowed can need more than the usual CPU time (test/largest.py).
  http_config = http.Config { max_body: 65_536, cpu: 3s, staff_role: Int(Role.leader) }

  // Check the settings first, since a migration can't be undone.
  http_config.validate(host)

  // Transactions behave as if they ran one at a time, across all copies of the server. So what a
  // handler has checked is still true when it commits.
  var opened = db.open_from_settings(db.all_serializable())
  opened.migrate<database.Migrations>()

  // Up to four cores serve requests. They share what's created above, and the database's
  // connections. Each has its own copy of anything that's created inside this call
  // (`stet doc SERVICE.cores`).
  cores.each(config.core_count(port), _ => {
    with Db = opened {
      http.serve(
        host,
        port,
        http_config,
        request => access.sign_in(request, leader_token),
        http.json_errors,
        add_routes,
      )
    }
  })
}
