# Notes

## Open questions
SPEC.md leaves these open. Each says what the service does until the circle decides otherwise.

- **May the moon or blossoms appear outside their places?** Yes, if the spacing allows it and no place is blocked. Such a verse doesn't release the place that's reserved.
- **Are there rules for seasons beyond the plan,** such as that autumn runs for three verses? No. The leader writes them into the plan, as the seasons that each position takes.
- **Who vouches for a verse's tags?** Its poet. The service doesn't count syllables or look for season words, so the leader should read the tags before choosing.
- **May one poet have two verses in a row?** Yes. That's left to the leader's choice.
- **Are held verses private?** No. The whole circle sees each one, with its poet's name.
- **Should a choice name the verse that it follows?** It only names its position. So if the leader replaces the last link on one device, a choice from an older view on another is still linked, provided that it's eligible after the new verse. A take-back likewise removes whichever verse is now last at its position. Naming the verse would stop both, but every client would have to send it.
- **May the leader set aside another's held verse?** No, only its poet can. So a topic that it has, even a misspelled one, can't leave the plan, and that's for good if its poet has left. The leader can give that topic a gap of 0.
- **May a name or a title be only spaces, or the same as another?** Yes. A member can be renamed, but a sequence can't be retitled or removed.

## What must always hold
1. A topic, or an image similar to it, never returns before the required number of verses has come between.
2. No verse is linked that would block a place reserved for the moon or blossoms, so a sequence can always be finished.
3. Every linked verse has the length, the season and the reserved topic that its position asks for.
4. When I'm told that my verse fits, doesn't fit, or might fit later, that's true, and so is every reason given.
5. Only the leader chooses. A position gets one verse, and a verse gets one position.
6. My text is kept character for character, and nobody else can take it away.
7. My token is shown only to the leader, once, and is never stored.

## Other rules
- A server has one circle, with one leader, who may also submit verses. The leader can't choose an ineligible verse, but can revise the plan.
- The leader hands out tokens, and so could sign in as a member. To shut someone out, make them a new token and don't pass it on. Their verses stay, and a request that they began a few seconds earlier may still be saved.
- A verse can't be edited or retagged. Its poet withdraws it and submits another. Once it's linked, it can't be withdrawn.
- Text that's blank, or has a NUL or half of a surrogate pair, is refused. Any other is kept as it was sent.
- Topics are compared and shown in lower case, trimmed, and in Unicode's NFKC, so "ＭＯＯＮ" is "moon" and "ｾﾐ" is "セミ". Kanji, hiragana and katakana stay different.
- A verse may have no topics. Its own topics never clash with each other.
- Being similar isn't passed along: two topics clash only if one rule lists both.
- A plan is refused if its own reserved places are too close to each other. Long and short needn't alternate.
- A revised plan is refused if it wouldn't allow a linked verse, or if it drops a topic that a held or linked verse has.
- A choice has to name the next position, so one that was made when the chain was longer or shorter is refused.
- A verse that clashes with one position in several ways gets one reason for it, from the rule with the widest gap.
- A later position is no promise, since a verse that's linked before it may rule it out.
- Limits: 200 positions in a plan, 2,000 topics named in all of its rules, a gap of 200, and 40 characters in a topic; 1,000 characters and 20 topics in a verse; 500 verses for each poet in each sequence; 200 characters in a title, and 100 in a name.
