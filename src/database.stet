// The tables.
import server/db
import server/db_rules
import server/idempotency_sql

pub type Migrations {}

// At startup the server runs any of these that it hasn't run before. To change a table, add a step
// at the end, and never edit one that has run.
pub Migrations is db.Schema {
  steps = [
    // Another app has another id, so neither starts on the other's database.
    db.app_id("cc329ace4cee03a3"),
    idempotency_sql.create_table,
    db.step(
      "create_member",
      """
        create table member (
          id bigserial primary key,
          name text not null,
          token_hash bytea unique);
        insert into member (name) values ('leader')
        """,
    ),
    db.step(
      "create_sequence",
      """
        create table sequence (id bigserial primary key, title text not null);
        create table plan_position (
          sequence_id bigint not null references sequence,
          number bigint not null check (number >= 1),
          length text not null,
          seasons text[] not null,
          reserved_for text,
          primary key (sequence_id, number));
        create table spacing (
          sequence_id bigint not null references sequence,
          number bigint not null,
          topics text[] not null,
          gap bigint not null,
          primary key (sequence_id, number))
        """,
    ),
    db.step(
      "create_verse",
      """
        create table verse (
          id bigserial primary key,
          sequence_id bigint not null references sequence,
          poet_id bigint not null references member,
          text text not null,
          length text not null,
          season text not null,
          topics text[] not null,
          unique (sequence_id, id));
        create index verse_by_poet on verse (poet_id, sequence_id)
        """,
    ),

    // Neither a verse's text nor the tags that it was judged by can change.
    db_rules.on_update("verse_is_final", "verse", "false"),

    // A position gets one verse, and a verse one position.
    db.step(
      "create_link",
      """
        create table link (
          sequence_id bigint not null,
          position bigint not null check (position >= 1),
          verse_id bigint not null unique,
          primary key (sequence_id, position),
          foreign key (sequence_id, verse_id) references verse (sequence_id, id))
        """,
    ),
  ]
}
