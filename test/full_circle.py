#!/usr/bin/env python3
"""Times each route of a sequence that has the most topics, once 30 poets have filled their quotas.

Work that grows with the verses or with the topics takes about a second at most. Work that grows
with their product takes ten or more.
"""
from serving import call, correct, run_sql, server, slowest

POETS, QUOTA, POSITIONS, TOPICS_IN_VERSE = 30, 500, 200, 20
TOPICS = [f"季語{n:04}" for n in range(2000)]
TAGS = TOPICS[-TOPICS_IN_VERSE:]
MOST_SECONDS = 6


def plan_of(topics):
    spacing = [{"topics": [topic], "gap": 3} for topic in topics]
    return {"positions": [{"length": "long"}] * POSITIONS, "spacing": spacing}


def fill_quotas():
    """Adds the rows at once, with the statistics that Postgres would gather as they came in."""
    for n in range(POETS):
        call("POST", "/members", {"name": f"poet {n}"}, 201)

    run_sql(f"""
        insert into verse (sequence_id, poet_id, text, length, season, topics)
        select 1, member.id, 'a verse', 'long', 'autumn', array{TAGS}
        from member, generate_series(1, {QUOTA}) where member.id > 1;
        analyze""")


def count_candidates(query):
    return len(call("GET", f"/sequences/1/candidates?{query}")["items"])


def link_and_take_back():
    """Every verse fits at first, and none once one is linked, so each filter reads them all."""
    assert count_candidates("fits_next=false") == 0
    call("POST", "/sequences/1/links", {"position": 1, "verse_id": 1}, 201)
    assert count_candidates("fits_next=true") == 0
    assert count_candidates("") == 100
    assert call("GET", "/sequences/1")["next_position"] == 2
    for verse_id in [1, POETS * QUOTA]:
        correct(verse_id, "winter", TAGS[::-1])
    call("DELETE", "/sequences/1/links/1", status=204)


def submit_and_withdraw():
    verse = {"text": "a verse", "length": "long", "season": "autumn", "topics": TOPICS[:1]}
    path = f"/verses/{call('POST', '/sequences/1/verses', verse, 201)['id']}"
    assert call("GET", f"{path}/fit")["verse"] == call("GET", path)
    assert call("PUT", "/sequences/1/plan", plan_of(TOPICS[1:]), 409)["code"] == "topic_in_use"
    call("DELETE", path, status=204)


def revise():
    call("PUT", "/sequences/1/plan", plan_of(TOPICS[1:]), 204)
    assert len(call("GET", "/sequences/1/plan")["spacing"]) == len(TOPICS) - 1


with server():
    call("POST", "/sequences", {"title": "a full circle", "plan": plan_of(TOPICS)}, 201)
    fill_quotas()
    link_and_take_back()
    submit_and_withdraw()
    revise()

assert max(slowest.values()) < MOST_SECONDS
