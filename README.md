# The Next Linked Verse

This is an HTTP service for a poetry circle that writes renku. A renku is one long poem by several poets, in which each verse answers the one before it. Custom says which season a verse may have, where the moon and blossoms belong, and how long an image has to stay away before it returns. The service keeps track of all that, so that the circle can see which verses may come next.

The circle's leader starts a poem, which is called a **sequence**, and gives it a **plan**, which has a position for each verse and the circle's rules. Members then submit verses. Each has **tags**, which are its length, its season and its topics, such as rain or love.

A submitted verse is **held** while it waits to be chosen. It's **eligible** if it may take the next position. The service shows which held verses are eligible, why the others aren't, and where they might fit later. The leader chooses an eligible one, which is then **linked** into the poem. A sequence's linked verses are its **chain**.

NOTES.md has the rules that must always hold, and the finer ones that this page leaves out.

## Running it

You need Stet, Postgres 14 or later, openssl, and curl 7.82 or later. Paste this into a shell in the project's folder. It builds the server, starts it on a new scratch database, and waits until it answers at http://127.0.0.1:8080.

    stet build
    export LEADER_TOKEN=$(openssl rand -hex 16)
    DATA=$(mktemp -d) kit/bin/with-database tmp/main &
    curl -s -w '\n' --retry 60 --retry-delay 1 --retry-all-errors 127.0.0.1:8080/healthz

For a real circle, `stet release` writes a build to ship in out/. Run that with LEADER_TOKEN, which is the leader's secret of at least 16 bytes, and with DATABASE_URL, which names a Postgres database in UTF8. The server makes its own tables. HOST and PORT say where it listens, and HOSTS lists the names that it answers to.

## A first link

Go on in the same shell. The leader adds a member, Sora, and starts a sequence. Sora submits a verse, and the leader links it. Sora then submits another, and asks how it fits.

    leader() { curl -s -w '\n' -H "Authorization: Bearer $LEADER_TOKEN" "127.0.0.1:8080$@"; }
    sora() { curl -s -w '\n' -H "Authorization: Bearer $SORA_TOKEN" "127.0.0.1:8080$@"; }

    leader /members --json '{"name": "曾良"}'
    SORA_TOKEN=$(leader /members/2/token -X POST | cut -d '"' -f 4)
    leader /sequences --json @examples/kasen.json

    sora /sequences/1/verses --json '{"text": "初しぐれ猿も小蓑をほしげなり", "length": "long", "season": "winter", "topics": ["rain", "beast"]}'
    leader /sequences/1/links --json '{"position": 1, "verse_id": 1, "tags": {"length": "long", "season": "winter", "topics": ["rain", "beast"]}}'

    sora /sequences/1/verses --json '{"text": "雪の晴れ間に星ひとつ見ゆ", "length": "short", "season": "winter", "topics": ["snow", "star"]}'
    sora /sequences/1/candidates

The last reply says that the second verse has to wait:

    "fits_next": false,
    "reasons": [
      {"code": "too_soon",
       "message": "“snow” comes too soon after “rain” at position 1. They need 2 verses between them, and would have 0.",
       "conflict": {"topic": "snow", "other_topic": "rain", "position": 1, "required_gap": 2, "gap": 0}},
      {"code": "blocks_reserved_position",
       "message": "“star” would block position 5, which is reserved for “moon”. They need 3 verses between them, and would have 2.",
       "conflict": {"topic": "star", "other_topic": "moon", "position": 5, "required_gap": 3, "gap": 2}}],
    "later_positions": [24]

When you're done, `kill $!` stops the server.

## Plans

A plan has `positions`, `spacing` and, if the circle likes, `runs`. A kasen is a renku of 36 verses. examples/kasen.json has a plan for one with its seasons fixed in advance, and examples/open_kasen.json has one that leaves most of them to its runs.

- **A position** has a `length`, `long` or `short`, and the `seasons` that it takes: `new_year`, `spring`, `summer`, `autumn`, `winter` or `seasonless`. Without `seasons` it takes any. A place for the moon or blossoms is `reserved_for` that topic. Positions are numbered from 1.
- **A spacing rule** has `topics` and a `gap`. Two verses that each have one of those topics need at least `gap` verses between them. So `{"topics": ["moon"], "gap": 5}` says when the moon may return, and `{"topics": ["moon", "sun", "star"], "gap": 3}` keeps similar images apart. Where rules overlap, all apply.
- **The spacing rules are also the list of topics,** in any language. A verse with any other is refused, so that a verse's misspelling can't slip past them. To list a topic that may return at once, give it a `gap` of 0.
- **A misspelling in the rules isn't caught,** since it can't be told from a new topic. With `["mooon", "sun", "star"]` the plan is accepted, and nothing keeps a star from the moon. So read a plan over before you use it.
- **A listed topic can't have an invisible character,** which is any that Unicode calls default-ignorable, such as a zero-width space or a variation selector. The plan gets 400 `invisible_character`, and the message names it, as in "U+200B". A revision may keep such a topic if the sequence's plan already lists it. Texts, titles and names may have these characters.

## Runs

A run is an unbroken stretch of verses with one season or topic. With these run rules, autumn lasts three to five verses and then stays away for five, and love lasts two or three:

    "runs": [{"season": "autumn", "min": 3, "max": 5, "gap": 5},
             {"topic": "love", "min": 2, "max": 3}]

- **A run lasts from `min` to `max` verses,** which are 1 to 5, except that the plan's end may cut it short.
- **A season then stays away for `gap` verses,** which is 0 to 7. A season with no rule is free, and `seasonless` can't have one.
- **A topic's rule has no `gap`.** The topic doesn't clash with itself inside one run, and afterward the spacing rules keep it away from each of the run's verses. Similar topics are spaced as usual, inside a run too. The topic has to be listed, and can't have a reserved place. Up to 16 topics may have rules.
- **A season or a topic has one rule at most,** and a plan that no verses could fill is refused.
- **A revision has to send `runs` if the saved plan has any,** or it gets 409 `runs_left_out`. To remove them all, send `"runs": []`.

A verse that breaks a run rule gets `run_too_short`, `run_too_long` or `season_too_soon`, with the linked `run` that's concerned, such as `{"season": "autumn", "from": 3, "to": 7}`. One that breaks no rule yet, but after which no verses could finish the sequence, gets `dead_end`. Its message names the first position at which every way of going on would break a rule.

A verse's `later_positions` are those where it would be eligible if suitable verses came between, which may have to begin or carry on a run. To help with the next verse, a sequence shows what's `wanted`: its length, the seasons that it could have and the topics that it must.

    "wanted": {"length": "short", "seasons": ["autumn"], "topics": ["love"]}

## Revising a plan

The leader may replace a plan at any time. The revision gets 409 `ineligible` if the linked verses would break its rules, or couldn't be finished under them. The `reasons` are for the first linked verse that it wouldn't allow, which may be a `dead_end`. It gets 409 `topic_in_use` if it drops a topic that a held or linked verse has.

## Correcting tags

A poet vouches for their verse's tags. The service doesn't count syllables or look for season words, so the leader should read the tags before choosing.

A poet may correct their own verse's tags while it's held, and the leader may correct any verse's. All three are replaced, and are read as in a submission. The verse keeps its id, its poet, its text and its place.

    sora /verses/2/tags -X PUT --json '{"length": "short", "season": "winter", "topics": ["snow"]}'

Since a verse's tags can change after the leader has read them, a choice may name the `tags` that the leader saw, as the first link above does. It needs all three, and gets 409 `tags_changed` if the verse's differ. Topics are spelled as in a submission, their order and any repeats don't count, and an unlisted one is simply a difference. A choice without `tags` goes by those that the verse has when it's made.

A held verse needn't fit anywhere. But a linked verse's new tags can't put any linked verse in the wrong, or leave the sequence with no way to be finished. Such a correction gets 409 `ineligible`, with the `reasons` of the first linked verse that wouldn't be allowed, which may come after the corrected one. For a season or a topic, the leader can take links back or revise the plan, and then send it again.

A linked verse's wrong length is mended only by taking links back, down to that verse. Their verses are then held again, so their poets may correct or withdraw them. A revision can't help, since a position takes just one length, and a revised plan has to allow the verse as it's tagged now.

### Tagging a run that nobody tagged

Verses are corrected one at a time, and each step has to keep the rules. Say that verses 1 and 2 of the open kasen turn out to be about love, and verse 3 is already linked. Love has to last two verses, so adding it to either one alone gets `run_too_short`. The leader can do it in three steps:

1. Revise the plan, so that love's `min` is 1.
2. Correct each verse of the run, from the first to the last.
3. Put the original plan back, which is accepted if the run is now long enough.

## Mending a broken sequence

The service never saves a sequence that can't be finished, but another program that writes to its database could. Requests then get 409 `broken_sequence`, with a message that says how to mend it.

- **After a link that's a dead end,** that's the answer to reading the sequence, its candidates or a held verse's fit, and to a choice. The leader can take links back, last first, down to the position that the message names. Correcting a linked verse or revising the plan works too, if that leaves a way to finish.
- **If no verses could fill the plan,** it's also the answer to reading the plan, to a submission and to a correction. The leader has to revise the plan, and can take back links before that, last first.

**Keep your own copy of each plan.** A revision sends the whole plan, with its runs, and a plan that no verses could fill can't be read back. So the leader needs their own copy to mend it.

## Routes

Each needs a bearer token, except `GET /healthz`.

| Route | Who | What it does |
|-|-|-|
| `GET /members` | Any member | Lists the circle |
| `POST /members`, `PUT /members/:id` | The leader | Adds or renames a member, from `{name}`. The leader is member 1 |
| `POST /members/:id/token` | The leader | Returns a new token, and ends the last one |
| `GET /sequences` | Any member | Lists the sequences |
| `POST /sequences` | The leader | Starts one, from `{title, plan}` |
| `GET /sequences/:id` | Any member | Shows the linked verses, the `next_position` and what's `wanted` there, which are null at the end |
| `GET /sequences/:id/plan` | Any member | Shows the plan |
| `PUT /sequences/:id/plan` | The leader | Replaces it, runs and all. It gets 409 if it leaves out `runs` and the plan has some, or if the linked verses break the new rules, or couldn't be finished under them |
| `POST /sequences/:id/verses` | Any member | Submits `{text, length, season, topics}`, which is held until it's linked or withdrawn |
| `GET /verses/:id` | Any member | Shows a verse |
| `PUT /verses/:id/tags` | The leader, or its poet while it's held | Replaces its tags, from `{length, season, topics}`. Once it's linked, its poet gets 409 `already_linked`, and the leader gets 409 `ineligible` if the linked verses would break a rule or couldn't be finished |
| `DELETE /verses/:id` | Its poet | Withdraws a held verse |
| `GET /sequences/:id/candidates` | Any member | Lists the held verses, oldest first, each with `fits_next`, `reasons` and `later_positions`. `?fits_next=true` or `false` narrows it |
| `GET /verses/:id/fit` | Any member | Shows the same for one held verse |
| `POST /sequences/:id/links` | The leader | Links `{position, verse_id}`, which may also have the `tags` that the leader saw. It gets 409 `tags_changed` if the verse's differ, and 409 `ineligible`, with its `reasons`, if the verse can't come next |
| `DELETE /sequences/:id/links/:position` | The leader | Takes back the last link, whose verse is held again, even in a broken sequence |

A reason's `code` is `wrong_length`, `wrong_season`, `lacks_reserved_topic`, `too_soon`, `blocks_reserved_position`, `run_too_short`, `run_too_long`, `season_too_soon`, `dead_end` or `finished`. A list has up to 100 `items`, or `?limit=`, and if it has a `next`, pass that as `?after=`. A write that's sent again with the same `Idempotency-Key` header is done once, except that asking for a token always makes a new one.

## What's proved, and what's tested

What's proved holds for every plan and every chain, and not just for those that someone thought to try. What's tested has been tried on many examples. All of it goes by the verses' tags, and nothing can tell whether those are true to the text.

### What's proved

**The poem keeps its rules.** In a chain, each verse has the length, season and reserved topic of its position. No run is too long or has ended too short, and no season, topic or similar image returns too soon.

**The poem can always be finished.** Until it is, there's a verse that could come next and has only topics that a poet may submit. Both of these promises still hold when the last links are taken back.

**No verse is turned away without cause.** A verse is eligible exactly when some verses could finish the sequence after it, with no rule broken. In a plan with no runs, that's when it suits the next position, is far enough from every linked verse, and blocks no reserved place.

**Nor is a plan.** Take one whose parts are well formed and within the limits, and whose topics have no invisible character. It's refused exactly when it has one of these flaws:

- It reserves a place for a topic that no spacing rule lists, or two of its reserved places block each other.
- It has a second run rule for one season or topic, or has one for a topic that's unlisted or reserved.
- No verses could fill it.

**The advice is true.**

- A verse gets one reason for each thing that's wrong with it, and no other. Each `code`, `run` and `conflict` is true, and a `conflict` comes from the widest rule between the two positions. For a dead end, the service finds the first position at which every way of going on breaks a rule. What a `message` says, including that position, is only tested.
- A verse's later positions are exactly those, after the next one, at which it would be eligible if suitable verses were linked first. Those verses may not have been written yet.
- Every eligible verse has the length, one of the seasons and all of the topics that are wanted. A verse of that length, with any of those seasons and just those topics, is eligible. The order of these lists, and of the later positions, is only tested.

**A change to a sequence is checked before it's saved.** This holds for every route, going by what the request has read from the database. If one request makes several of these changes, none is checked against what an earlier one has since changed.

- **When the leader links a verse,** it's a held one that's eligible to follow the chain of its own sequence. If the choice names tags, the verse has that length, that season and just those topics.
- **When the leader takes a link back,** it's the sequence's last.
- **When the leader starts a sequence,** its plan lists no topic with an invisible character. Which characters are invisible, and the message that names one, are only tested.
- **When the leader revises a plan,** the new one allows all of the linked verses, and lists a topic with an invisible character only if the old one did. It has no run rules only if the request says `"runs": []`, or the old plan had none. A search has also found no verse with a topic that it drops, though that search itself is only tested.
- **When tags are corrected,** the caller is the leader, or the poet of a verse that's held. The new topics are all listed. If the verse is linked, then with its new tags the linked verses break no rule, and the sequence can still be finished.

### What the database checks

The database checks each change again as it's saved, whichever program makes it. It refuses any that would leave one of these:

- two verses at one position, one verse at two or in another sequence, or a hole in the links or in the plan
- a linked verse that's gone, or lacks its position's length, season or reserved topic
- a topic that returns too soon, a blocked place, or reserved places that block each other
- a run that's too long or has ended too short, or a season that returns too soon
- a verse, a reserved place or a run rule with a topic that no spacing rule lists, or a run rule that a plan may not have
- a change to anything of a verse but its tags: its id, its sequence, its poet or its text

The database doesn't search ahead, so another program could save a dead end or a plan that can't be filled. But whenever the service reads a chain, it links the stored verses afresh under the plan, and the request fails if one isn't eligible. A dead end or such a plan gets 409 `broken_sequence`, and rows that got past the database's rules get 500.

Writes to one sequence take turns to commit. If an older database already breaks one of these rules, the server won't start until those rows are repaired. Once this build has run on a database, one from before runs won't start on it.

### What's only tested

The proofs stop short of all that follows.

- **Who may do what is tested.** A token signs in the right member, only the leader's counts as the leader, and a member's token isn't stored or given away to another member. Only the leader chooses, only its poet withdraws a verse, and a correction is the only way for a poet to change their verse's tags.
- **Keeping the text is tested.** It comes back character for character, for generated texts and for every character of Unicode but NUL.
- **Carrying out a request is tested.** A route accepts a valid request, such as a fair correction, and shows or changes the verse that the request names. A correction changes only that verse's tags, and a refused request changes nothing. This takes in what each SQL statement reads or writes, the JSON that's read and sent, the spelling of topics, the form of a run rule, pages, quotas and retries.
- **Requests that arrive together are tested.** They don't spoil each other's checks, as when a verse is corrected while it's chosen. Two or three that race end as if they had come one at a time.
- **Trouble in the database is tested.** It refuses each slip above, and accepts the nearest fair change. A broken sequence gets 409, and can be mended in each of the ways that this page gives.
- **The whole server is compared with a plain model,** which is a second, slow program that's written from the same rules. The two give the same answers, reasons and lists on generated plans of up to 8 positions. Those tests have runs, revisions, corrections, choices that name tags, another program's writes, three poets and several sequences.
- **Size and speed are tested on the built server.** It handles the largest plans (test/largest.py), and a sequence's routes stay quick with 2,000 topics and 15,000 held verses (test/full_circle.py). Each request takes under 2 seconds on the plan that test/largest_runs.py times, which has 200 open positions, 16 topics and every run rule that a plan may have. The heaviest plans, which have up to 2,000 spacing rules too, can take longer.

## For the next programmer

`stet prove` checks the proofs, and `stet test --scripts` runs the tests. Two of its scripts need psql.

| Where | What's there |
|-|-|
| src/topics.stet, src/runs.stet, src/plans.stet and src/chains.stet | The rules |
| src/seasons.stet and src/endings.stet | The searches for how far a poem can go on |
| src/lanes.stet and src/outlooks.stet | The searches for where a verse could stand |
| src/proofs/ | The lemmas for the rules and the searches |
| src/members.stet, src/sequences.stet, src/verses.stet, src/candidates.stet and src/links.stet | The routes |
| src/written_plans.stet and src/explain.stet | The reading of a plan, and the wording of reasons |
| src/stored.stet and src/access.stet | The reads and writes of a sequence's rows, and who may write what |
| src/main.stet | The claims about every route, by the write that they guard |
| src/database.stet | The tables and the database's rules, which src/database.tests tries |
| src/scenes/ | The tests of the whole server, by subject. They share requests.tests and sample_plans.tests |
| src/model.tests | The plain model, which walks.tests and races.tests in src/scenes/ compare with the server |
