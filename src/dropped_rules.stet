// Rules that are no longer in force. A later migration drops each one, but they have run, so they
// have to stay as they are. The rules in force are in database.stet.
import server/db_rules

// This refused any change to a verse. Now its tags can be corrected, under
// only_a_verses_tags_change and corrected_topics_are_listed.
pub const verse_is_final = db_rules.on_update("verse_is_final", "verse", "false")

// This didn't let a topic run on, so it gave way to topics_are_spaced_or_run_on.
pub const topics_are_spaced = db_rules.always(
  "topics_are_spaced",
  "sequence",
  """
    not exists (
      select from (
        select listed.gap,
          used.number - 1 - lag(used.number) over (partition by listed.number order by used.number)
            as intervening
        from (
          select spacing.number, spacing.gap, unnest(spacing.topics) as topic from spacing
          where spacing.sequence_id = sequence.id and spacing.gap > 0
        ) listed
        full join (
          select link.position as number, unnest(verse.topics) as topic from link, verse
          where link.sequence_id = sequence.id
            and verse.sequence_id = sequence.id and verse.id = link.verse_id
          union
          select place.number, place.reserved_for from plan_position place
          where place.sequence_id = sequence.id
        ) used on used.topic = listed.topic
      ) repeats
      where repeats.intervening between 0 and repeats.gap - 1)
    """,
)

// This gathered the plan's topics again for each verse when a plan was revised. It gave way to
// new_verse_topics_are_listed, deleted_spacing_keeps_topics and updated_spacing_keeps_topics.
pub const verse_topics_are_listed = db_rules.always(
  "verse_topics_are_listed",
  "verse",
  """
    verse.topics
      <@ array(select unnest(spacing.topics) from spacing where spacing.sequence_id = verse.sequence_id)
    """,
)
