// The tables, and the rules that the database keeps. Every rule that's written out here is in
// force.
import server/db
import server/db_rules
import server/idempotency_sql
import ./dropped_rules

pub type Migrations {}

// At startup the server runs any of these that it hasn't run before. To change a table or a rule,
// add a step at the end, and never edit or reorder those that have run. A rule that a step drops
// moves to dropped_rules.stet.
pub Migrations is db.Schema {
  steps = [
    // Another app has another id, so neither starts on the other's database.
    db.app_id("cc329ace4cee03a3"),
    idempotency_sql.create_table,
    create_member,
    create_sequence,
    create_verse,
    dropped_rules.verse_is_final,
    create_link,
    links_have_no_hole,
    link_suits_position,
    dropped_rules.topics_are_spaced,
    plan_has_no_hole,
    reserved_topics_are_listed,
    dropped_rules.verse_topics_are_listed,
    new_verse_topics_are_listed,
    deleted_spacing_keeps_topics,
    updated_spacing_keeps_topics,
    db_rules.drop("verse_topics_are_listed"),
    create_run,
    run_topics_may_run,
    runs_are_kept,
    topics_are_spaced_or_run_on,
    db_rules.drop("topics_are_spaced"),
    only_a_verses_tags_change,
    corrected_topics_are_listed,
    db_rules.drop("verse_is_final"),
  ]
}

// ## Tables

const create_member = db.step(
  "create_member",
  """
    create table member (
      id bigserial primary key,
      name text not null,
      token_hash bytea unique);
    insert into member (name) values ('leader')
    """,
)

const create_sequence = db.step(
  "create_sequence",
  """
    create table sequence (id bigserial primary key, title text not null);
    create table plan_position (
      sequence_id bigint not null references sequence,
      number bigint not null check (number >= 1),
      length text not null,
      seasons text[] not null,
      reserved_for text,
      primary key (sequence_id, number));
    create table spacing (
      sequence_id bigint not null references sequence,
      number bigint not null,
      topics text[] not null,
      gap bigint not null,
      primary key (sequence_id, number))
    """,
)

// A build that doesn't know of runs would link verses after which a sequence can't be finished, so
// none starts once this has run.
const create_run = db.step(
  "create_run",
  """
    create table run (
      sequence_id bigint not null references sequence,
      number bigint not null,
      season text,
      topic text,
      min bigint not null,
      max bigint not null,
      gap bigint,
      primary key (sequence_id, number),
      unique (sequence_id, season),
      unique (sequence_id, topic),
      constraint run_has_one_subject check ((season is null) <> (topic is null)),
      constraint run_has_a_season check (season <> 'seasonless'),
      constraint run_has_a_span check (1 <= min and min <= max and max <= 5),
      constraint run_has_a_gap check ((gap is null) = (season is null) and gap between 0 and 7))
    """,
).block_rollback()

const create_verse = db.step(
  "create_verse",
  """
    create table verse (
      id bigserial primary key,
      sequence_id bigint not null references sequence,
      poet_id bigint not null references member,
      text text not null,
      length text not null,
      season text not null,
      topics text[] not null,
      unique (sequence_id, id));
    create index verse_by_poet on verse (poet_id, sequence_id)
    """,
)

// A position gets one verse, and a verse one position.
const create_link = db.step(
  "create_link",
  """
    create table link (
      sequence_id bigint not null,
      position bigint not null check (position >= 1),
      verse_id bigint not null unique,
      primary key (sequence_id, position),
      foreign key (sequence_id, verse_id) references verse (sequence_id, id))
    """,
)

// ## Rules for plans

// From here on, the rules refuse a commit that would leave a sequence which stored.chain can't
// read, except that they don't search ahead for a dead end. Each ties all of its tables to one
// sequence, so that a write neither checks nor waits for any other.

const plan_has_no_hole = db_rules.always(
  "plan_has_no_hole",
  "sequence",
  """
    (select count(*) = max(place.number) from plan_position place
     where place.sequence_id = sequence.id)
    """,
)

const reserved_topics_are_listed = db_rules.always(
  "reserved_topics_are_listed",
  "sequence",
  """
    array(
      select place.reserved_for from plan_position place
      where place.sequence_id = sequence.id and place.reserved_for is not null)
    <@ array(select unnest(spacing.topics) from spacing where spacing.sequence_id = sequence.id)
    """,
)

const run_topics_may_run = db_rules.always(
  "run_topics_may_run",
  "sequence",
  """
    (select count(*) <= 16
       and coalesce(array_agg(run.topic), array[]::text[]) <@ array(
         select unnest(spacing.topics) from spacing where spacing.sequence_id = sequence.id
         except
         select place.reserved_for from plan_position place where place.sequence_id = sequence.id)
     from run where run.sequence_id = sequence.id and run.topic is not null)
    """,
)

// ## Rules for verses

const only_a_verses_tags_change = db_rules.on_update(
  "only_a_verses_tags_change",
  "verse",
  """
    new.id = old.id and new.sequence_id = old.sequence_id and new.poet_id = old.poet_id
      and new.text = old.text
    """,
)

const new_verse_topics_are_listed = db_rules.on_insert(
  "new_verse_topics_are_listed",
  "verse",
  """
    new.topics
      <@ array(select unnest(spacing.topics) from spacing where spacing.sequence_id = new.sequence_id)
    """,
)

const corrected_topics_are_listed = db_rules.on_update(
  "corrected_topics_are_listed",
  "verse",
  """
    new.topics
      <@ array(select unnest(spacing.topics) from spacing where spacing.sequence_id = new.sequence_id)
    """,
)

// These two name only a spacing row's sequence, so they're checked once however many of its rows
// change.
const deleted_spacing_keeps_topics =
  db_rules.on_delete("deleted_spacing_keeps_topics", "spacing", used_topics_stay_listed)

const updated_spacing_keeps_topics =
  db_rules.on_update("updated_spacing_keeps_topics", "spacing", used_topics_stay_listed)

const used_topics_stay_listed: Literal = """
  not exists (
    select unnest(verse.topics) from verse where verse.sequence_id = old.sequence_id
    except
    select unnest(spacing.topics) from spacing where spacing.sequence_id = old.sequence_id)
  """

// ## Rules for linked verses

// Those that read a verse's tags are checked again when it's corrected.

const links_have_no_hole = db_rules.always(
  "links_have_no_hole",
  "sequence",
  """
    (select count(*) = coalesce(max(link.position), 0) from link
     where link.sequence_id = sequence.id)
    """,
)

const link_suits_position = db_rules.always(
  "link_suits_position",
  "link",
  """
    (select verse.length = place.length
       and verse.season = any(place.seasons)
       and (place.reserved_for is null or place.reserved_for = any(verse.topics))
     from verse, plan_position place
     where verse.sequence_id = link.sequence_id and verse.id = link.verse_id
       and place.sequence_id = link.sequence_id and place.number = link.position)
    """,
)

// The positions in one run all exceed their rank by the same `lead`.
const runs_are_kept = db_rules.always(
  "runs_are_kept",
  "sequence",
  """
    not exists (
      select from (
        select used.min, used.max, used.gap, count(*) as length, max(used.position) as last,
          min(used.position) - 1
            - lag(max(used.position)) over (partition by used.number order by used.lead)
            as intervening
        from (
          select run.number, run.min, run.max, run.gap, link.position,
            link.position - row_number() over (partition by run.number order by link.position)
              as lead
          from run, link, verse
          where run.sequence_id = sequence.id and link.sequence_id = sequence.id
            and verse.sequence_id = sequence.id and verse.id = link.verse_id
            and (run.season = verse.season or run.topic = any(verse.topics))
        ) used
        group by used.number, used.min, used.max, used.gap, used.lead
      ) stretch
      where stretch.length > stretch.max
        or stretch.intervening < stretch.gap
        or (stretch.length < stretch.min
          and stretch.last < (select count(*) from link where link.sequence_id = sequence.id)))
    """,
)

// A position has its verse's topics and the one that it's reserved for, so this refuses an early
// return, a blocked place and a crowded plan alike. The join is full because Postgres never runs
// that as a nested loop, which takes a second on the largest plan.
//
// Neighbors are let off a spacing rule if, of its topics, both have only the same one, and that has
// a run rule. `running` is that rule's number, or else 0.
const topics_are_spaced_or_run_on = db_rules.always(
  "topics_are_spaced_or_run_on",
  "sequence",
  """
    not exists (
      select from (
        select covered.gap, covered.running,
          lag(covered.running) over (partition by covered.number order by covered.position) as ran,
          covered.position - 1
            - lag(covered.position) over (partition by covered.number order by covered.position)
            as intervening
        from (
          select listed.number, listed.gap, used.position,
            case when min(used.run) = max(used.run) then min(used.run) else 0 end as running
          from (
            select spacing.number, spacing.gap, unnest(spacing.topics) as topic from spacing
            where spacing.sequence_id = sequence.id and spacing.gap > 0
          ) listed
          full join (
            select tagged.position, tagged.topic, coalesce(run.number, 0) as run
            from (
              select link.position, unnest(verse.topics) as topic from link, verse
              where link.sequence_id = sequence.id
                and verse.sequence_id = sequence.id and verse.id = link.verse_id
              union
              select place.number, place.reserved_for from plan_position place
              where place.sequence_id = sequence.id
            ) tagged
            left join run on run.sequence_id = sequence.id and run.topic = tagged.topic
          ) used on used.topic = listed.topic
          group by listed.number, listed.gap, used.position
        ) covered
      ) repeats
      where repeats.intervening < repeats.gap
        and not (repeats.intervening = 0 and repeats.running > 0 and repeats.running = repeats.ran))
    """,
)
