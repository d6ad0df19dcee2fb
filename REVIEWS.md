# Reviews

## 2027-01-07, at 53de9d0: no bug found

**Tried,** on the built server with Postgres:

- 369 random plans of up to 7 positions, with runs, against a list of every poem that each allows, worked out apart from the project's model. The two agreed on what fits, later positions and what's wanted, and on 1,865 links, 3,649 corrections of linked verses and 509 revisions.
- Corrections from a stranger and from another member, and with malformed bodies, odd ids and repeated topics. Topics with commas, quotes, braces and emoji, and unusual spellings read from a plan and sent back.
- Repeats with an `Idempotency-Key`: after a refusal, after a later correction, from another caller and after a restart.
- 150 races of a correction with a link, a revision or a withdrawal. 30 poets submitting and correcting while the leader linked, corrected and revised, with no request failing.
- A restart after `kill -9`, which kept a corrected verse's tags and its exact text.
- 200 positions with 2,000 long topics, every run rule and 196 links. No request took over 0.8 s.

**For the owner to decide.** NOTES.md allows each of these, and each was seen. They use the plan in TICKET.md's cases, where rain and snow need 2 verses between them.

1. **A poet can change a verse's tags between the leader's reading and the leader's choice.** A held verse has rain, and the leader sees that it fits. Its poet removes rain, and the leader's link at 1 gets 201. A snow verse then links at 2, and putting rain back gets 409. In the same way, a poet can undo the leader's correction to a held verse, so that a link that had got 409 gets 201. Nothing tells the leader that the tags changed. Should a choice name the tags that the leader saw?
2. **A linked verse's true tags can't always be recorded,** though the ticket lets the leader correct any verse. With a plain verse at 1 and snow at 2, adding rain to verse 1 gets 409 `too_soon`. The tags stay wrong, and every answer goes by them. This is the open question in NOTES.md.
3. **A linked verse's length can't be corrected where it stands, even by revising the plan.** README.md and NOTES.md offer a revision as one way round a refused correction. But with a long verse at 1, correcting it to short gets 409 `wrong_length`, and so does a revision that makes position 1 short. The only way is to take back every link down to it, which the ticket set out to avoid. Should the two be allowed to change together, or the pages say that they can't?
4. **A run that nobody tagged can't be tagged one verse at a time.** Link three plain verses, of which the first two are really about love. Adding love to either gets 409 `run_too_short`, though the poem with both would keep every rule. It works if the leader lowers love's `min` to 1, corrects both and puts the plan back. Should one request be able to correct several verses?
5. **A verse that's taken back is its poet's again.** If the leader takes links back to make one of the corrections above, a poet can withdraw such a verse before it's linked again, and its text is gone.
