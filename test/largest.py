#!/usr/bin/env python3
"""Runs the built server on the largest plans and verses, a full quota, and all of Unicode."""
from serving import call, correct, server

POSITIONS, RULES, TOPICS_IN_RULE, TOPICS_IN_VERSE, QUOTA = 200, 40, 50, 20, 500
TEXT = "𠮷" * 1000


def start_sequence(reserved, spacing):
    positions = [{"length": "long", "reserved_for": topic} for topic in reserved]
    plan = {"positions": positions, "spacing": spacing}
    made = call("POST", "/sequences", {"title": "題" * 200, "plan": plan}, 201)
    return f"/sequences/{made['id']}"


def submit(sequence, topics, status=201, text=TEXT):
    verse = {"text": text, "length": "long", "season": "autumn", "topics": topics}
    return call("POST", f"{sequence}/verses", verse, status).get("id")


def link(sequence, position, topics):
    seen = {"length": "long", "season": "autumn", "topics": topics[::-1]}
    choice = {"position": position, "verse_id": submit(sequence, topics), "tags": seen}
    call("POST", f"{sequence}/links", choice, 201)


def every_rule_covers_every_verse():
    topics = ["𠮷" * 38 + f"{n:02}" for n in range(TOPICS_IN_RULE)]
    tags = topics[-TOPICS_IN_VERSE:]
    sequence = start_sequence([tags[0]] * POSITIONS, [{"topics": topics, "gap": 0}] * RULES)
    for _ in range(QUOTA - POSITIONS):
        submit(sequence, tags)

    page = call("GET", f"{sequence}/candidates")
    assert [len(item["later_positions"]) for item in page["items"]] == [POSITIONS - 1] * 100

    for position in range(1, POSITIONS + 1):
        link(sequence, position, tags)

    submit(sequence, tags, status=409)
    poem = call("GET", sequence)
    assert poem["next_position"] is None
    assert [verse["text"] for verse in poem["verses"]] == [TEXT] * POSITIONS

    first = poem["verses"][0]
    correct(first["id"], "winter", tags[::-1])
    corrected = {**first, "season": "winter", "topics": tags[::-1]}
    assert call("GET", sequence)["verses"] == [corrected] + poem["verses"][1:]

    call("DELETE", f"{sequence}/links/{POSITIONS}", status=204)
    plan = call("GET", f"{sequence}/plan")
    call("PUT", f"{sequence}/plan", plan, 204)
    plan["spacing"].append({"topics": ["one too many"], "gap": 0})
    call("PUT", f"{sequence}/plan", plan, 400)
    assert call("GET", f"{sequence}/candidates?fits_next=false")["items"] == []
    assert len(call("GET", f"{sequence}/candidates?fits_next=true")["items"]) == 100


def every_position_objects_to_every_verse():
    topics = [f"{n:03}" + "月" * 37 for n in range(POSITIONS)]
    spacing = [{"topics": [topic, "花" * 40], "gap": POSITIONS} for topic in topics]
    sequence = start_sequence(topics, spacing)
    for position in range(1, 101):
        link(sequence, position, [topics[position - 1]])

    ids = [submit(sequence, ["花" * 40]) for _ in range(100)]
    page = call("GET", f"{sequence}/candidates")
    assert [len(item["reasons"]) for item in page["items"]] == [POSITIONS] * 100
    assert call("GET", f"/verses/{ids[0]}/fit") == page["items"][0]


def every_topic_has_its_own_rule():
    """The most work for the database's rules, which compare each rule with each position."""
    topics = ["𠮷" * 36 + f"{n:04}" for n in range(RULES * TOPICS_IN_RULE)]
    spacing = [{"topics": [topic], "gap": 1} for topic in topics]
    tags = [topics[-TOPICS_IN_VERSE:], topics[-2 * TOPICS_IN_VERSE : -TOPICS_IN_VERSE]]

    # The verses are linked under a small plan, which is quicker.
    sequence = start_sequence([None] * POSITIONS, spacing[-2 * TOPICS_IN_VERSE :])
    for position in range(1, POSITIONS):
        link(sequence, position, tags[position % 2])

    plan = {**call("GET", f"{sequence}/plan"), "spacing": spacing}
    call("PUT", f"{sequence}/plan", plan, 204)
    link(sequence, POSITIONS, tags[POSITIONS % 2])

    last = call("GET", sequence)["verses"][-1]["id"]
    correct(last, "winter", topics[:TOPICS_IN_VERSE])
    assert correct(last, "winter", tags[(POSITIONS - 1) % 2], 409)["code"] == "ineligible"
    call("DELETE", f"{sequence}/links/{POSITIONS}", status=204)


def every_character_is_kept():
    characters = "".join(chr(code) for code in range(1, 0x110000) if not 0xD800 <= code <= 0xDFFF)
    for start in range(0, len(characters), len(TEXT)):
        if start % (QUOTA * len(TEXT)) == 0:
            sequence = start_sequence([None], [])
        text = characters[start : start + len(TEXT)]
        assert call("GET", f"/verses/{submit(sequence, [], text=text)}")["text"] == text


with server():
    every_rule_covers_every_verse()
    every_position_objects_to_every_verse()
    every_topic_has_its_own_rule()
    every_character_is_kept()
