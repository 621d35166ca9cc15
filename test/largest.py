#!/usr/bin/env python3
"""Runs the largest poem that the limits allow through the built server.

In the main poem, an unrecorded poet taught 500 living pupils. 200 of them have complete recordings,
and no two agree on any of 500 lines.
- `fill_poem` enters it. Every line is a 200-way tie that any of the other 300 could settle.
- `respell_poem` ignores all four habits and groups each line's texts in pairs, which doubles the
  texts to load. `read_poem` and `read_versions` check the answers before and after that.
- `split_poem` takes away the reciters' teachers, so that each heads a chain of their own.

Two more poems are at other limits.
- `check_most_omissions` has 200 complete recordings, and all but one have just the first line.
- `check_longest_chain` has 500 people in one line of descent, and the largest possible request.
"""
from serving import add, call, servers, slowest

PUPILS, RECORDINGS, LINES, LINE_BYTES, PAGE = 500, 200, 500, 1000, 50
HABITS = ["case", "apostrophes", "punctuation", "spaces"]


def add_person(name):
    return add("/people", {"name": name, "status": "living"})


def recorded_lines(reciter):
    # JSON takes six bytes for each \x01, so the first page of lines is the largest possible page.
    letters = "\x01" * PAGE + "A" * (LINES - PAGE)
    return [f" {reciter}:{line}".rjust(LINE_BYTES, letters[line]) for line in range(LINES)]


def fill_poem():
    poet = add("/people", {"name": "Poet", "status": "deceased"})
    poem = "/poems/%d" % add("/poems", {"title": "Roob", "poet_id": poet})
    pupils = [add_person(f"Pupil {number}") for number in range(PUPILS)]
    for pupil in pupils:
        call("PUT", f"{poem}/people/{pupil}/teacher", {"teacher_id": poet}, status=204)
    for pupil in pupils[:RECORDINGS]:
        body = {"reciter_id": pupil, "teacher_id": poet, "lines": recorded_lines(pupil)}
        recording = "/recordings/%d" % add(f"{poem}/recordings", body)
        alignment = {"lines": list(range(1, LINES + 1)), "is_complete": True}
        call("PUT", f"{recording}/alignment", alignment, status=204)
    assert call("GET", recording)["lines"] == body["lines"]

    # One more of anything is refused.
    extra = add_person("One too many")
    call("PUT", f"{poem}/people/{extra}/teacher", {"teacher_id": poet}, status=409)
    call("POST", f"{poem}/recordings", {"reciter_id": extra, "lines": ["kow"]}, status=409)
    call("POST", f"{poem}/recordings", {"reciter_id": extra, "lines": ["kow"] * (LINES + 1)}, status=400)
    call("PUT", f"{recording}/alignment", {"lines": list(range(2, LINES + 2))}, status=409)
    return poem


def read_poem(poem, wordings):
    assert len(call("GET", f"{poem}/people")["people"]) == PUPILS + 1

    page = call("GET", f"{poem}/lines")["items"]
    assert len(page) == PAGE and all(len(line["wordings"]) == wordings for line in page)

    line = call("GET", f"{poem}/lines/{LINES}")
    assert line["fewest_changes"] == RECORDINGS - RECORDINGS // wordings and line["has_more_explanations"]
    assert len(line["people"][0]["line"]["possible_wordings"]) == wordings

    ask = call("GET", f"{poem}/whom-to-ask")["ask"]
    assert len(ask) == PUPILS - RECORDINGS
    assert all(len(candidate["could_settle"]) == LINES for candidate in ask)


def read_versions(poem, wordings):
    people = call("GET", f"{poem}/people")["people"]
    poet, reciters = people[0], [person for person in people if person["recording_ids"]]

    last = reciters[-1]
    assert call("GET", f"{poem}/people/{last['id']}/version")["lines"] == [
        {"line": line, "basis": "recorded", "text": text, "recording_id": last["recording_ids"][0]}
        for line, text in enumerate(recorded_lines(last["id"]), 1)
    ]

    # Every wording ties for the poet, and each is spelled as its earliest recording has it.
    tied = [recorded_lines(person["id"]) for person in reciters[:: RECORDINGS // wordings]]
    assert call("GET", f"{poem}/people/{poet['id']}/version")["lines"] == [
        {"line": line, "basis": "inferred", "possible_texts": list(texts)}
        for line, texts in enumerate(zip(*tied), 1)
    ]


def respell_poem(poem):
    call("PUT", f"{poem}/spelling", {"ignore": HABITS}, status=204)
    people = call("GET", f"{poem}/people")["people"]
    recorded = [recorded_lines(person["id"]) for person in people if person["recording_ids"]]
    for line, texts in enumerate(zip(*recorded), 1):
        body = {"same": [list(texts[at : at + 2]) for at in range(0, RECORDINGS, 2)]}
        call("PUT", f"{poem}/lines/{line}/spellings", body, status=204)
        if line in (1, LINES):
            assert call("GET", f"{poem}/lines/{line}/spellings") == body


def split_poem(poem):
    people = call("GET", f"{poem}/people")["people"]
    poet, reciters = people[0], [person["id"] for person in people if person["recording_ids"]]
    for reciter in reciters[1:]:
        call("DELETE", f"{poem}/people/{reciter}/teacher", status=204)

    # The poet has his one recorded pupil's wording, and every other is in another chain.
    paired = [recorded_lines(reciter) for reciter in reciters[::2]]
    assert call("GET", f"{poem}/people/{poet['id']}/version")["lines"] == [
        {"line": line, "basis": "inferred", "likely_text": texts[0], "other_chain_texts": list(texts[1:])}
        for line, texts in enumerate(zip(*paired), 1)
    ]

    call("DELETE", f"{poem}/people/{reciters[0]}/teacher", status=204)
    missing = call("GET", f"{poem}/whom-to-ask")["missing_teachers"]
    assert len(missing) == RECORDINGS
    assert all(head["lines"] == list(range(1, LINES + 1)) for head in missing)


def check_most_omissions():
    poet = add_person("Poet")
    poem = "/poems/%d" % add("/poems", {"title": "Ari", "poet_id": poet})
    for count in [1] * (RECORDINGS - 1) + [LINES]:
        body = {"reciter_id": add_person("Pupil"), "teacher_id": poet, "lines": ["kow"] * count}
        recording = "/recordings/%d" % add(f"{poem}/recordings", body)
        alignment = {"lines": list(range(1, count + 1)), "is_complete": True}
        call("PUT", f"{recording}/alignment", alignment, status=204)

    lines = call("GET", f"{poem}/people/{poet}/version")["lines"]
    assert [line["likely_text"] for line in lines] == ["kow"] + [None] * (LINES - 1)
    last = call("GET", f"{poem}/lines")["items"][-1]
    assert [len(wording["sources"]) for wording in last["wordings"]] == [RECORDINGS - 1, 1]
    assert call("GET", f"{poem}/whom-to-ask")["ask"] == []


def check_longest_chain():
    poem = "/poems/%d" % add("/poems", {"title": "Geel"})
    chain = [add_person(f"Link {number}") for number in range(PUPILS)]
    for teacher, pupil in zip(chain, chain[1:]):
        call("PUT", f"{poem}/people/{pupil}/teacher", {"teacher_id": teacher}, status=204)
    refusal = call("PUT", f"{poem}/people/{chain[0]}/teacher", {"teacher_id": chain[-1]}, status=409)
    assert "their own teachers" in refusal["error"]

    # JSON takes six bytes for each of these, which makes the largest possible request.
    for reciter, letter in (chain[0], "\x01"), (chain[-1], "\x02"):
        body = {"reciter_id": reciter, "lines": [letter * LINE_BYTES] * LINES}
        recording = "/recordings/%d" % add(f"{poem}/recordings", body)
        assert call("GET", recording)["lines"] == body["lines"]
        call("PUT", f"{recording}/alignment", {"lines": list(range(1, LINES + 1))}, status=204)
    assert len(call("GET", f"{poem}/lines/1")["wordings"][1]["inferred_entries"]) == PUPILS - 1


def main():
    largest = fill_poem()
    read_poem(largest, RECORDINGS)
    read_versions(largest, RECORDINGS)
    respell_poem(largest)
    read_poem(largest, RECORDINGS // 2)
    read_versions(largest, RECORDINGS // 2)
    split_poem(largest)
    check_most_omissions()
    check_longest_chain()


try:
    with servers():
        main()
finally:
    for route, seconds in slowest.items():
        print(f"{seconds:6.2f}s {route}")
