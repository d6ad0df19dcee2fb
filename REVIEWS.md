# Reviews

## 2027-01-07, at 53de9d0: no bug found

**Tried,** on the built server with Postgres:

- 369 random plans of up to 7 positions, with runs, against a list of every poem that each allows, worked out apart from the project's model. The two agreed on what fits, later positions and what's wanted, and on 1,865 links, 3,649 corrections of linked verses and 509 revisions.
- Corrections from a stranger and from another member, and with malformed bodies, odd ids and repeated topics. Topics with commas, quotes, braces and emoji, and unusual spellings read from a plan and sent back.
- Repeats with an `Idempotency-Key`: after a refusal, after a later correction, from another caller and after a restart.
- 150 races of a correction with a link, a revision or a withdrawal. 30 poets submitting and correcting while the leader linked, corrected and revised, with no request failing.
- A restart after `kill -9`, which kept a corrected verse's tags and its exact text.
- 200 positions with 2,000 long topics, every run rule and 196 links. No request took over 0.8 s.

**For the owner to decide.** NOTES.md allows each of these, and each was seen. They use the plan in TICKET.md's cases, where rain and snow need 2 verses between them.

1. **A poet can change a verse's tags between the leader's reading and the leader's choice.** A held verse has rain, and the leader sees that it fits. Its poet removes rain, and the leader's link at 1 gets 201. A snow verse then links at 2, and putting rain back gets 409. In the same way, a poet can undo the leader's correction to a held verse, so that a link that had got 409 gets 201. Nothing tells the leader that the tags changed. Should a choice name the tags that the leader saw?
2. **A linked verse's true tags can't always be recorded,** though the ticket lets the leader correct any verse. With a plain verse at 1 and snow at 2, adding rain to verse 1 gets 409 `too_soon`. The tags stay wrong, and every answer goes by them. This is the open question in NOTES.md.
3. **A linked verse's length can't be corrected where it stands, even by revising the plan.** README.md and NOTES.md offer a revision as one way round a refused correction. But with a long verse at 1, correcting it to short gets 409 `wrong_length`, and so does a revision that makes position 1 short. The only way is to take back every link down to it, which the ticket set out to avoid. Should the two be allowed to change together, or the pages say that they can't?
4. **A run that nobody tagged can't be tagged one verse at a time.** Link three plain verses, of which the first two are really about love. Adding love to either gets 409 `run_too_short`, though the poem with both would keep every rule. It works if the leader lowers love's `min` to 1, corrects both and puts the plan back. Should one request be able to correct several verses?
5. **A verse that's taken back is its poet's again.** If the leader takes links back to make one of the corrections above, a poet can withdraw such a verse before it's linked again, and its text is gone.

## 2027-01-07, at 42b51fd: no bug found

This one looked where the review above didn't: long poems, several servers, upgrades, and the gaps that are older than corrections.

**Tried,** on the built server with Postgres:

- 220 random plans of 12 to 100 positions, with runs, each written to its end, four at a time. That made 9,180 links, 940 take-backs and 3,182 corrections. Every poem kept its rules by a separate check, and the database never refused what the server had allowed. Pages and filters agreed, a refused link had the reasons that the list gave, and each `conflict` matched its message.
- Malformed plans, a NUL in a name, title or topic, Shift JIS, repeated JSON fields, odd ids and page parameters, and README.md's commands.
- Two servers on one database: 60 races each of two links, of one `Idempotency-Key`, and of a submission with a revision that drops its topic. A replaced token stopped working on the other server.
- Cutting the database's connections 40 times while 8 poets submitted and retried. Each of the 1,200 verses was saved once, with its exact text.
- An upgrade from a real build from before runs, the build from before corrections running beside this one, a restore from `pg_dump`, and a new `LEADER_TOKEN`.
- 60 poets at once, in a database of over 200 sequences and 20,000 verses, with no request failing.

**For the owner to decide.** Each was seen, and README.md or NOTES.md allows it. Those that name no plan use examples/open_kasen.json.

1. **A misspelling in the plan turns a rule off without warning.** Misspellings in a verse are caught, but the plan's become new topics. Write `["mooon", "sun", "star"]`, and the plan gets 201. A star verse then links at 3, though it should block the moon at 5. The same happens with "moon" and a zero-width space, which can't be seen when the plan is read back. 辻 with and without a variation selector are also two topics. Should invisible characters be ignored, and should a plan list its topics apart from its rules?
2. **A revision that leaves out `runs` removes them all.** With an autumn moon at 5, a spring verse at 6 gets 409 `run_too_short`. Send the plan with just `positions` and `spacing`, and it gets 204 and the verse links. Putting the runs back then gets 409. Should a revision have to say `"runs": []` to remove them?
3. **A choice can follow a verse that it wasn't chosen for.** Link A at 1, and pick a verse that answers it. On another device, take A back and link B. The first choice then gets 201, and follows B. Should a choice name the verse before it?
4. **The leader can remove a held verse only by signing in as its poet.** The leader's own `DELETE` gets 403, so a shut-out member's verses stay among the candidates. But with a new token for that member it gets 204, and the text is gone for good. NOTES.md allows that sign-in, though its rule 6 says that nobody else can take a text away. Should the leader be able to set a verse aside, without deleting it?
5. **A dead end that another program saves can't be taken back.** Take a plan of two positions, the second only for winter, in which autumn runs for at least 3. Link an autumn verse at 1 by SQL. Reading the sequence, listing its candidates and taking back the link then all get 500. Correcting that verse to winter mends it, but nothing says so.
6. **The heaviest plans take longer than the 2 seconds that README.md gives for runs.** No real plan is near this. It has 200 positions, 195 links of up to 20 long topics, all 21 run rules with the topics' at `min` 5, and 2,000 spacing rules that repeat those topics. A page of candidates took 3.5 s and a revision 4.4 s. Of 8 requests for that page at once, 4 got 503.
