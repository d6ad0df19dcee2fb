# Notes

## Open questions
None.

## What must always hold
1. No run is too long or, before the plan's end, too short. No season, topic or similar image returns before the required number of verses has come between. A topic that has a run rule doesn't return while its run goes on.
2. Whatever the leader links, the sequence can still be finished, with its moon and blossoms in their places.
3. Every linked verse has the length, the season and the reserved topic that its position asks for.
4. All that I'm told about what fits, why not, where later and what's wanted is true.
5. Only the leader chooses. A position gets one verse, and a verse gets one position.
6. My text is kept character for character, and nobody else can take it away.
7. My token is shown only to the leader, once, and is never stored.
8. A correction changes that verse's tags and nothing else, and one that's refused changes nothing.
9. Nobody but me and the leader can change my verse's tags, and once it's linked only the leader can.
10. No plan gains a topic that has an invisible character.
11. A revision removes every run rule only if it says `"runs": []`.
12. A choice that names tags links the verse only if it has those tags at that moment.
13. A refused request changes nothing.

## Other rules
- A server has one circle, with one leader, who may also submit verses. The leader can't choose an ineligible verse, but can revise the plan.
- The moon or blossoms may appear outside their places, if the spacing allows it and no place is blocked. Such a verse doesn't release the place that's reserved.
- A poet vouches for a verse's tags. The service doesn't count syllables or look for season words, so the leader should read the tags before choosing. A choice without `tags` goes by those that the verse has when it's made, even if its poet has corrected them since the leader looked.
- One poet may have two verses in a row. That's left to the leader's choice.
- Held verses aren't private. The whole circle sees each one, with its poet's name.
- Only its poet can set aside a held verse. To drop a topic that it has from the plan, the leader first corrects its tags.
- A name or a title may be only spaces, or the same as another. A member can be renamed, but a sequence can't be retitled or removed.
- The leader hands out tokens, and so could sign in as a member. To shut someone out, make them a new token and don't pass it on. Their verses stay, and a request that they began a few seconds earlier may still be saved.
- A verse's text can't be edited. Its poet withdraws it and submits another. Once it's linked, it can't be withdrawn.
- A correction to a linked verse gets 409 `ineligible` if the linked verses would then break a rule, or couldn't be finished. The reasons are for the first one that wouldn't be allowed, which may come after the corrected verse. Verses are corrected one at a time, so each step has to keep the rules.
- Of a correction's refusals, a malformed body's 400 comes first, and then 404, 403, `already_linked`, `broken_sequence`, `unlisted_topic` and `ineligible`. So a poet gets `already_linked` even for the tags that their linked verse already has.
- Of two corrections to one verse, the later stands. A poet may undo the leader's correction while the verse is held.
- Text that's blank, or has a NUL or half of a surrogate pair, is refused. Any other is kept as it was sent.
- Topics are compared and shown in lower case, trimmed, and in Unicode's NFKC, so "ＭＯＯＮ" is "moon" and "ｾﾐ" is "セミ". Kanji, hiragana and katakana stay different.
- `invisible_character` names the first such character in the spacing rules, and comes before a plan's other flaws. A topic that's only in `reserved_for` or a run rule isn't listed, so it gets `unlisted_topic`. NFKC spells U+1160, U+3164 and U+FFA0 alike, so for any of them the message names all three.
- Once a revision drops a saved topic that has an invisible character, no later one can bring it back.
- A verse may have no topics. Its own topics never clash with each other.
- Being similar isn't passed along: two topics clash only if one rule lists both.
- A plan is refused if its own reserved places are too close to each other. Long and short needn't alternate.
- A revised plan is refused if it wouldn't allow a linked verse, or if it drops a topic that a held or linked verse has. The reasons are for the first linked verse that it wouldn't allow, which may be a `dead_end`.
- `runs_left_out` comes after any 400 or 404, and before a revision's other 409s. `"runs": null` gets 400.
- A choice has to name the next position, so one that was made when the chain was longer or shorter is refused. It doesn't name the verse that it follows. So if the leader replaces the last link on one device, a choice from an older view on another is still linked, provided that it's eligible after the new verse. A take-back likewise removes whichever verse is now last at its position.
- `tags_changed` comes just before `ineligible`, and after a choice's other refusals. `"tags": null` gets 400. Tags that were changed and then changed back count as the same.
- A verse that clashes with one position in several ways gets one reason for it, from the rule with the widest gap.
- A plan's runs are shown in the order that they were sent, and their reasons come in that order, after the others. In a run rule, a null is the same as a field that's left out.
- Two similar topics may share a verse, but then neither can run on, since it would be too near the other.
- For a `dead_end`, blocking a reserved place breaks a rule where the blocking verse would stand, and not at that place.
- The `topics` that are wanted are sorted by code point.
- A later position is no promise, since a verse that's linked before it may rule it out.
- In a sequence that can't be finished, `broken_sequence` comes before any other 404 or 409 of a choice, or of a take-back that isn't of the last link. The last link can be taken back even if no verses could fill the plan.
- A position that's saved with no season, or with a length or a season that doesn't exist, counts as one that no verse could fill.
- A revision that mends a sequence is held to the same rules as any other, so it gets `runs_left_out` if it would mend it by leaving out the runs.
- If the database has rows that break a rule which a new build adds, that build won't start until they're repaired.
- Limits: 200 positions in a plan, 2,000 topics named in all of its spacing rules, a gap of 200, and 40 characters in a topic; 1,000 characters and 20 topics in a verse; 500 verses for each poet in each sequence; 200 characters in a title, and 100 in a name.
