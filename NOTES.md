# Notes

## Open questions
SPEC.md leaves these open. Each says what the service does until the circle decides otherwise.

- **May the moon or blossoms appear outside their places?** Yes, if the spacing allows it and no place is blocked. Such a verse doesn't release the place that's reserved.
- **Are there rules for seasons beyond the plan,** such as that autumn runs for three verses? No. The leader writes them into the plan, as the seasons that each position takes.
- **Who vouches for a verse's tags?** Its poet. The service doesn't count syllables or look for season words, so the leader should read the tags before choosing.
- **May one poet have two verses in a row?** Yes. That's left to the leader's choice.
- **Are held verses private?** No. The whole circle sees each one, with its poet's name.

## What must always hold
1. A topic, or an image similar to it, never returns before the required number of verses has come between.
2. No verse is linked that would block a place reserved for the moon or blossoms, so a sequence can always be finished.
3. Every linked verse has the length, the season and the reserved topic that its position asks for.
4. When I'm told that my verse fits, doesn't fit, or might fit later, that's true, and so is every reason given.
5. Only the leader chooses. A position gets one verse, and a verse gets one position.
6. My text is kept character for character, and nobody else can take it away.
