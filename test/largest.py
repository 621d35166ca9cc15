#!/usr/bin/env python3
"""Runs the largest poem that the limits allow through the built server.

An unrecorded poet taught 500 living pupils. 200 of them are recorded, and no two agree on any of
500 lines, so every line is a 200-way tie that any of the other 300 could settle. Then all
four habits are ignored and each line's texts are grouped in pairs, which doubles the texts to load.
Every recording is complete. In a second poem, all but one of them have just the first line.
"""
import json
import os
import re
import secrets
import subprocess
import time
import urllib.error
import urllib.request

PUPILS, RECORDINGS, LINES, LINE_BYTES, PAGE = 500, 200, 500, 1000, 50
HABITS = ["case", "apostrophes", "punctuation", "spaces"]
TOKEN = secrets.token_hex(16)
slowest = {}


def call(method, path, body=None, status=200):
    data = None if body is None else json.dumps(body).encode()
    headers = {"authorization": f"Bearer {TOKEN}", "content-type": "application/json"}
    request = urllib.request.Request(os.environ["URL"] + path, data, headers, method=method)
    started = time.monotonic()
    try:
        reply = urllib.request.urlopen(request, timeout=60)
    except urllib.error.HTTPError as refusal:
        reply = refusal
    text = reply.read()
    route = method + " " + re.sub(r"\d+", ":n", path)
    slowest[route] = max(slowest.get(route, 0), time.monotonic() - started)
    assert reply.status == status, (method, path, reply.status, text[:300])
    return json.loads(text) if text else None


def wait_for_server():
    for _ in range(300):
        try:
            return urllib.request.urlopen(os.environ["URL"] + "/healthz", timeout=5)
        except OSError:
            time.sleep(0.1)
    raise SystemExit("the server didn't start")


def add_person(name):
    return call("POST", "/people", {"name": name, "status": "living"}, 201)["id"]


def version(reciter):
    # JSON takes six bytes for each \x01, so the first page of lines is the largest possible page.
    letters = "\x01" * PAGE + "A" * (LINES - PAGE)
    return [f" {reciter}:{line}".rjust(LINE_BYTES, letters[line]) for line in range(LINES)]


def fill_poem():
    poet = call("POST", "/people", {"name": "Poet", "status": "deceased"}, 201)["id"]
    poem = "/poems/%d" % call("POST", "/poems", {"title": "Roob", "poet_id": poet}, 201)["id"]
    pupils = [add_person(f"Pupil {number}") for number in range(PUPILS)]
    for pupil in pupils:
        call("PUT", f"{poem}/people/{pupil}/teacher", {"teacher_id": poet}, 204)
    for pupil in pupils[:RECORDINGS]:
        body = {"reciter_id": pupil, "teacher_id": poet, "lines": version(pupil)}
        recording = "/recordings/%d" % call("POST", f"{poem}/recordings", body, 201)["id"]
        alignment = {"lines": list(range(1, LINES + 1)), "is_complete": True}
        call("PUT", f"{recording}/alignment", alignment, 204)
    assert call("GET", recording)["lines"] == body["lines"]

    # One more of anything is refused.
    extra = add_person("One too many")
    call("PUT", f"{poem}/people/{extra}/teacher", {"teacher_id": poet}, 409)
    call("POST", f"{poem}/recordings", {"reciter_id": extra, "lines": ["kow"]}, 409)
    call("POST", f"{poem}/recordings", {"reciter_id": extra, "lines": ["kow"] * (LINES + 1)}, 400)
    call("PUT", f"{recording}/alignment", {"lines": list(range(2, LINES + 2))}, 409)
    return poem


def read_poem(poem, wordings):
    assert len(call("GET", f"{poem}/people")["people"]) == PUPILS + 1

    page = call("GET", f"{poem}/lines")["items"]
    assert len(page) == PAGE and all(len(line["wordings"]) == wordings for line in page)

    line = call("GET", f"{poem}/lines/{LINES}")
    assert line["fewest_changes"] == RECORDINGS - RECORDINGS // wordings and line["has_more_explanations"]
    assert len(line["people"][0]["line"]["possible_wordings"]) == wordings

    ask = call("GET", f"{poem}/whom-to-ask")["ask"]
    assert len(ask) == PUPILS - RECORDINGS
    assert all(len(candidate["could_settle"]) == LINES for candidate in ask)


def read_versions(poem, wordings):
    people = call("GET", f"{poem}/people")["people"]
    poet, reciters = people[0], [person for person in people if person["recording_ids"]]

    last = reciters[-1]
    assert call("GET", f"{poem}/people/{last['id']}/version")["lines"] == [
        {"line": line, "basis": "recorded", "text": text, "recording_id": last["recording_ids"][0]}
        for line, text in enumerate(version(last["id"]), 1)
    ]

    # Every wording ties for the poet, and each is spelled as its earliest recording has it.
    tied = [version(person["id"]) for person in reciters[:: RECORDINGS // wordings]]
    assert call("GET", f"{poem}/people/{poet['id']}/version")["lines"] == [
        {"line": line, "basis": "inferred", "possible_texts": list(texts)}
        for line, texts in enumerate(zip(*tied), 1)
    ]


def respell_poem(poem):
    call("PUT", f"{poem}/spelling", {"ignore": HABITS}, 204)
    people = call("GET", f"{poem}/people")["people"]
    versions = [version(person["id"]) for person in people if person["recording_ids"]]
    for line, texts in enumerate(zip(*versions), 1):
        body = {"same": [list(texts[at : at + 2]) for at in range(0, RECORDINGS, 2)]}
        call("PUT", f"{poem}/lines/{line}/spellings", body, 204)
        if line in (1, LINES):
            assert call("GET", f"{poem}/lines/{line}/spellings") == body


def split_poem(poem):
    people = call("GET", f"{poem}/people")["people"]
    poet, reciters = people[0], [person["id"] for person in people if person["recording_ids"]]
    for reciter in reciters[1:]:
        call("DELETE", f"{poem}/people/{reciter}/teacher", status=204)

    # The poet has his one recorded pupil's wording, and every other is in another chain.
    paired = [version(reciter) for reciter in reciters[::2]]
    assert call("GET", f"{poem}/people/{poet['id']}/version")["lines"] == [
        {"line": line, "basis": "inferred", "likely_text": texts[0], "other_chain_texts": list(texts[1:])}
        for line, texts in enumerate(zip(*paired), 1)
    ]

    call("DELETE", f"{poem}/people/{reciters[0]}/teacher", status=204)
    missing = call("GET", f"{poem}/whom-to-ask")["missing_teachers"]
    assert len(missing) == RECORDINGS
    assert all(head["lines"] == list(range(1, LINES + 1)) for head in missing)


def check_most_omissions():
    poet = add_person("Poet")
    poem = "/poems/%d" % call("POST", "/poems", {"title": "Ari", "poet_id": poet}, 201)["id"]
    for count in [1] * (RECORDINGS - 1) + [LINES]:
        body = {"reciter_id": add_person("Pupil"), "teacher_id": poet, "lines": ["kow"] * count}
        recording = "/recordings/%d" % call("POST", f"{poem}/recordings", body, 201)["id"]
        alignment = {"lines": list(range(1, count + 1)), "is_complete": True}
        call("PUT", f"{recording}/alignment", alignment, 204)

    lines = call("GET", f"{poem}/people/{poet}/version")["lines"]
    assert [line["likely_text"] for line in lines] == ["kow"] + [None] * (LINES - 1)
    last = call("GET", f"{poem}/lines")["items"][-1]
    assert [len(wording["sources"]) for wording in last["wordings"]] == [RECORDINGS - 1, 1]
    assert call("GET", f"{poem}/whom-to-ask")["ask"] == []


def check_longest_chain():
    poem = "/poems/%d" % call("POST", "/poems", {"title": "Geel"}, 201)["id"]
    chain = [add_person(f"Link {number}") for number in range(PUPILS)]
    for teacher, pupil in zip(chain, chain[1:]):
        call("PUT", f"{poem}/people/{pupil}/teacher", {"teacher_id": teacher}, 204)
    refusal = call("PUT", f"{poem}/people/{chain[0]}/teacher", {"teacher_id": chain[-1]}, 409)
    assert "their own teachers" in refusal["error"]

    # JSON takes six bytes for each of these, which makes the largest possible request.
    for reciter, letter in (chain[0], "\x01"), (chain[-1], "\x02"):
        body = {"reciter_id": reciter, "lines": [letter * LINE_BYTES] * LINES}
        recording = "/recordings/%d" % call("POST", f"{poem}/recordings", body, 201)["id"]
        assert call("GET", recording)["lines"] == body["lines"]
        call("PUT", f"{recording}/alignment", {"lines": list(range(1, LINES + 1))}, 204)
    assert len(call("GET", f"{poem}/lines/1")["wordings"][1]["inferred_entries"]) == PUPILS - 1


with open("server.log", "w") as log:
    settings = {**os.environ, "ADMIN_TOKEN": TOKEN}
    server = subprocess.Popen([os.environ["PROGRAM"]], env=settings, stderr=log)
try:
    wait_for_server()
    largest = fill_poem()
    read_poem(largest, RECORDINGS)
    read_versions(largest, RECORDINGS)
    respell_poem(largest)
    read_poem(largest, RECORDINGS // 2)
    read_versions(largest, RECORDINGS // 2)
    split_poem(largest)
    check_most_omissions()
    check_longest_chain()
except BaseException:
    print(open("server.log").read()[-2000:])
    raise
finally:
    server.terminate()
    server.wait()
    for route, seconds in slowest.items():
        print(f"{seconds:6.2f}s {route}")
