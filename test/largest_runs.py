#!/usr/bin/env python3
"""Times a whole sequence under the run rules that take the most searching."""
from serving import call, correct, run_sql, server, slowest

POSITIONS, PAGE, MOST_SECONDS = 200, 100, 2
SEASONS = ["new_year", "spring", "summer", "autumn", "winter"]
TOPICS = [f"恋{n:02}" for n in range(16)]
RUNS = [{"season": season, "min": 1, "max": 5, "gap": 7} for season in SEASONS] + [
    {"topic": topic, "min": 2, "max": 5} for topic in TOPICS
]
PLAN = {
    "positions": [{"length": "long"}] * POSITIONS,
    "spacing": [{"topics": [topic], "gap": 1} for topic in TOPICS],
    "runs": RUNS,
}


def submit(season, topics):
    verse = {"text": "a verse", "length": "long", "season": season, "topics": topics}
    return call("POST", "/sequences/1/verses", verse, 201)["id"]


def write_to_the_end():
    """Each season takes two verses in turn, and every topic runs for five and rests for one."""
    for at in range(POSITIONS):
        season, topics = SEASONS[at // 2 % 5], TOPICS if at % 6 < 5 else []
        if at % 7 == 0:
            assert len(call("GET", "/sequences/1/candidates")["items"]) == PAGE
            wanted = call("GET", "/sequences/1")["wanted"]
            assert season in wanted["seasons"]
            assert wanted["topics"] == (TOPICS if at % 6 == 1 else [])

        choice = {"position": at + 1, "verse_id": submit(season, topics)}
        call("POST", "/sequences/1/links", choice, 201)

    assert call("GET", "/sequences/1")["wanted"] is None


def correct_both_ends():
    verses = call("GET", "/sequences/1")["verses"]
    correct(verses[0]["id"], "seasonless", TOPICS[1:])
    refusal = correct(verses[-1]["id"], "autumn", TOPICS, 409)
    assert [reason["code"] for reason in refusal["reasons"]] == ["season_too_soon"]


def refuse_a_plan_that_fails_only_at_its_end():
    autumn = {"length": "long", "seasons": ["autumn"]}
    plan = {**PLAN, "positions": PLAN["positions"][6:] + [autumn] * 6}
    refusal = call("POST", "/sequences", {"title": "unfillable", "plan": plan}, 400)
    assert f"position {POSITIONS}" in refusal["error"]


def take_back_a_dead_end_near_the_end():
    """Another program ends the poem in spring, so the spring verse at 193 is a dead end."""
    run_sql(f"update plan_position set seasons = array['spring'] where number = {POSITIONS}")
    assert call("GET", "/sequences/1/candidates", status=409)["code"] == "broken_sequence"
    for position in range(POSITIONS - 1, 192, -1):
        assert "position 193" in call("GET", "/sequences/1", status=409)["error"]
        call("DELETE", f"/sequences/1/links/{position}", status=204)

    assert call("GET", "/sequences/1")["next_position"] == 193


def keep_the_most_topics_with_invisible_characters():
    """Each of them is looked for among all that the saved plan lists."""
    topics = ["𠮷" * 35 + f"{n:04}" for n in range(2000)]
    plan = {**PLAN, "spacing": [{"topics": [topic], "gap": 1} for topic in topics], "runs": []}
    number = call("POST", "/sequences", {"title": "older", "plan": plan}, 201)["id"]
    run_sql(f"update spacing set topics[1] = topics[1] || chr(8203) where sequence_id = {number}")

    path = f"/sequences/{number}/plan"
    plan = call("GET", path)
    call("PUT", path, plan, 204)
    plan["spacing"][-1]["topics"] = [topics[-1] + "\u200c"]
    assert "U+200C" in call("PUT", path, plan, 400)["error"]


def run_among_the_most_spacing_rules():
    """Each verse in a run is compared with the next by reading all of the spacing rules."""
    topics = ["𠮷" * 36 + f"{n:04}" for n in range(2000)]
    running, still = topics[-16:], topics[-20:-16]
    plan = {
        **PLAN,
        "spacing": [{"topics": [topic], "gap": int(topic not in still)} for topic in topics],
        "runs": RUNS[:5] + [{"topic": topic, "min": 5, "max": 5} for topic in running],
    }
    number = call("POST", "/sequences", {"title": "crowded", "plan": plan}, 201)["id"]
    statement = f"""
        with written as (
          insert into verse (sequence_id, poet_id, text, length, season, topics)
          select {number}, 1, n, 'long', 'seasonless',
            case when n % 6 = 0 and n < 197 then array{still} else array{still + running} end
          from generate_series(1, 296) n returning id, text::int as position)
        insert into link select {number}, position, id from written where position < 197"""
    run_sql(statement)

    sequence = f"/sequences/{number}"
    call("PUT", f"{sequence}/plan", plan, 204)
    page = call("GET", f"{sequence}/candidates?fits_next=true")["items"]
    assert len(page) == PAGE
    assert call("GET", sequence)["wanted"]["topics"] == running
    call("POST", f"{sequence}/links", {"position": 197, "verse_id": page[0]["verse"]["id"]}, 201)
    correct(page[0]["verse"]["id"], "winter", running + still)


with server():
    call("POST", "/sequences", {"title": "open", "plan": PLAN}, 201)
    for n in range(PAGE):
        submit(SEASONS[n % 5], TOPICS[n % 4 :])

    page = call("GET", "/sequences/1/candidates?fits_next=true")["items"]
    assert [len(item["later_positions"]) for item in page] == [POSITIONS - 1] * PAGE

    write_to_the_end()
    correct_both_ends()
    call("PUT", "/sequences/1/plan", PLAN, 204)
    call("DELETE", f"/sequences/1/links/{POSITIONS}", status=204)
    call("GET", "/verses/1/fit")
    refuse_a_plan_that_fails_only_at_its_end()
    take_back_a_dead_end_near_the_end()
    assert max(slowest.values()) < MOST_SECONDS

    # The limit is for PLAN, and README.md says that the heaviest plans can take longer. These two
    # have 2,000 spacing rules, so only their answers are checked, and their times are just printed.
    run_among_the_most_spacing_rules()
    keep_the_most_topics_with_invisible_characters()
