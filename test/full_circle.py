#!/usr/bin/env python3
"""Runs the built server on a plan with the most topics, once 30 poets have filled their quotas."""
import os
import subprocess

from serving import call, server

POETS, QUOTA, POSITIONS, TOPICS_IN_VERSE = 30, 500, 200, 20
TOPICS = [f"季語{n:04}" for n in range(2000)]
TAGS = TOPICS[-TOPICS_IN_VERSE:]


def plan_of(topics):
    spacing = [{"topics": [topic], "gap": 3} for topic in topics]
    return {"positions": [{"length": "long"}] * POSITIONS, "spacing": spacing}


def fill_quotas():
    """Adds the rows directly, since that many requests would take minutes."""
    for n in range(POETS):
        call("POST", "/members", {"name": f"poet {n}"}, 201)

    statement = f"""
        insert into verse (sequence_id, poet_id, text, length, season, topics)
        select 1, member.id, 'a verse', 'long', 'autumn', array{TAGS}
        from member, generate_series(1, {QUOTA}) where member.id > 1"""
    subprocess.run(["psql", "-Xq", os.environ["DATABASE_URL"], "-c", statement], check=True)


with server():
    call("POST", "/sequences", {"title": "a full circle", "plan": plan_of(TAGS)}, 201)
    fill_quotas()
    call("PUT", "/sequences/1/plan", plan_of(TOPICS), 204)
