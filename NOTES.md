# Notes

## What must always hold
1. No run is too long or, before the plan's end, too short. No season, topic or similar image returns before the required number of verses has come between. A topic that has a run rule doesn't return while its run goes on.
2. Whatever the leader links, the sequence can still be finished, with its moon and blossoms in their places.
3. Every linked verse has the length, the season and the reserved topic that its position asks for.
4. All that I'm told about what fits, why not, where later and what's wanted is true.
5. Only the leader chooses. A position gets one verse, and a verse gets one position.
6. My text is kept character for character, and only someone who's signed in as me can take it away. That can be the leader, who can make me a new token and sign in with it.
7. My token is shown only to the leader, once, and is never stored.
8. A refused request changes nothing, and a correction that's accepted changes only that verse's tags.
9. Nobody but me and the leader can change my verse's tags, and once it's linked only the leader can.
10. No plan gains a topic that has an invisible character, even one that it used to have.
11. A revision removes every run rule only if it says `"runs": []`.
12. A choice that names tags links the verse only if it has those tags at that moment.

## Other rules

### The circle
- A server has one circle, with one leader, who may also submit verses.
- To shut someone out, the leader makes them a new token and doesn't pass it on. Their verses stay, and a request that they began a few seconds earlier may still be saved.
- A name or a title may be only spaces, or the same as another. A sequence can't be retitled or removed.

### Verses and topics
- Text that's blank, or has a NUL or half of a surrogate pair, is refused. A text can't be edited, so its poet withdraws the verse and submits another.
- Held verses aren't private. The whole circle sees each one, with its poet's name.
- Of two corrections to one verse, the later stands, so a poet may undo the leader's while the verse is held.
- Topics are compared and shown in lower case, trimmed, and in Unicode's NFKC, so "ＭＯＯＮ" is "moon" and "ｾﾐ" is "セミ". Kanji, hiragana and katakana stay different.
- A verse may have no topics, and its own never clash with each other. But if two of them are similar, neither can run on, since it would be too near the other.
- Being similar isn't passed along: two topics clash only if one spacing rule lists both.

### Plans
- Long and short needn't alternate.
- The moon or blossoms may appear outside their places, if the spacing allows it and no place is blocked. Such a verse doesn't release the place that's reserved.
- To drop a topic that a held verse has from the plan, the leader first corrects that verse's tags.
- In a run rule, a null is the same as a field that's left out. But a plan's `"runs": null` gets 400, as does a choice's `"tags": null`.
- A position that's saved with no season, or with a length or a season that doesn't exist, counts as one that no verse could fill.

### Choosing
- One poet may have two verses in a row.
- A choice has to name the next position, so one that was made when the chain was longer or shorter is refused. But if the leader replaces the last link on one device, a choice from an older view on another is still linked, provided that it's eligible after the new verse. A take-back likewise removes whichever verse is now last at its position.
- Tags that were changed and then changed back count as the ones that the leader saw.

### What the circle is told
- A verse that clashes with one position in several ways gets one reason for it.
- A plan's runs are shown in the order that they were sent, and their reasons come in that order, after the others.
- For a `dead_end`, blocking a reserved place breaks a rule where the blocking verse would stand, and not at that place.
- The `topics` that are wanted are sorted by code point.
- A later position is no promise, since a verse that's linked before it may rule it out.

### Which refusal comes first
- For a plan, `invisible_character` comes before its other flaws, and names the first such character in the spacing rules. NFKC spells U+1160, U+3164 and U+FFA0 alike, so for any of them the message names all three. A topic that's only in `reserved_for` or a run rule gets `unlisted_topic` instead.
- For a revision, `runs_left_out` comes after any 400 or 404, and before the other 409s.
- For a correction, a malformed body's 400 comes first, and then 404, 403, `already_linked`, `broken_sequence`, `unlisted_topic` and `ineligible`. So a poet gets `already_linked` even for the tags that their linked verse already has.
- For a choice, `tags_changed` comes just before `ineligible`, and after the other refusals.
- For a choice, or a take-back that isn't of the last link, `broken_sequence` comes before any other 404 or 409.

### Limits
- A plan may have 200 positions and 2,000 topics named in all of its spacing rules. A gap may be 200, and a topic may have 40 characters.
- A verse may have 1,000 characters and 20 topics, and a poet may have 500 verses in each sequence.
- A title may have 200 characters, and a name 100.
