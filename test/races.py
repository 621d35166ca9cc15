#!/usr/bin/env python3
"""Races the routes that touch the same rows, through two copies of the built server.

Each round starts its requests together, a little out of step, and has an exact outcome.
"""
import random
import time
from concurrent.futures import ThreadPoolExecutor

from serving import ADMIN, PORT, add, call, send, servers

ROUNDS = 200
PORTS = [PORT, PORT + 1]
pool = ThreadPoolExecutor(3)


def race(*requests):
    """Sends the requests at once, to alternate servers, and returns their statuses."""

    def send_one(at):
        time.sleep(random.uniform(0, 0.004))
        return send(*requests[at], port=PORTS[at % 2])[0]

    return list(pool.map(send_one, range(len(requests))))


def teach(poem, teacher, learner, token=ADMIN):
    return "PUT", f"{poem}/people/{learner}/teacher", {"teacher_id": teacher}, token


def link_count(poem):
    people = call("GET", f"{poem}/people")["people"]
    return sum(person["teacher_id"] is not None for person in people)


def close_a_circle(poem, people, contributor):
    statuses = race(*(teach(poem, people[at - 1], people[at]) for at in range(3)))
    assert sorted(statuses) == [204, 204, 409] and link_count(poem) == 2, statuses


def withdraw_while_lining_up(poem, people, contributor):
    body = {"reciter_id": people[0], "lines": ["kow"]}
    recording = "/recordings/%d" % add(f"{poem}/recordings", body, contributor)
    statuses = race(
        ("POST", f"{recording}/withdraw", None, contributor),
        ("PUT", f"{recording}/alignment", {"lines": [1]}),
    )
    assert statuses in ([204, 204], [204, 409]), statuses
    assert call("GET", f"{poem}/lines")["items"] == []


def repeat_a_link_while_it_is_deleted(poem, people, contributor):
    link = teach(poem, people[0], people[1], contributor)
    call(*link, status=204)
    statuses = race(("DELETE", link[1]), link)
    assert statuses in ([204, 204], [204, 403]) and link_count(poem) == 0, statuses


def delete_a_link_while_it_is_confirmed(poem, people, contributor):
    link = teach(poem, people[0], people[1], contributor)
    call(*link, status=204)
    delete = "DELETE", link[1], None, contributor
    statuses = race(teach(poem, people[0], people[1]), delete)
    assert statuses in ([204, 204], [204, 403]), statuses
    call(*delete, status=403)
    assert link_count(poem) == 1


def record_with_two_teachers(poem, people, contributor):
    bodies = [{"reciter_id": people[2], "teacher_id": one, "lines": ["kow"]} for one in people[:2]]
    statuses = race(*(("POST", f"{poem}/recordings", body, contributor) for body in bodies))
    assert sorted(statuses) == [201, 409], statuses
    teacher, reciter = call("GET", f"{poem}/people")["people"]
    assert teacher["id"] == people[statuses.index(201)] and len(reciter["recording_ids"]) == 1


def correct_while_lining_up(_poem, _people, contributor):
    reciter = add("/people", {"name": "Asli"}, contributor)
    poem = "/poems/%d" % add("/poems", {"title": "Roob"}, contributor)
    recording = add(f"{poem}/recordings", {"reciter_id": reciter, "lines": ["kow"]}, contributor)

    def names():
        shown = call("GET", f"{poem}/people")
        return shown["people"][0]["name"], shown["poem"]["title"]

    def line_up():
        time.sleep(random.uniform(0, 0.004))
        call("PUT", f"/recordings/{recording}/alignment", {"lines": [1]}, status=204)
        return names()

    # Whichever names the curator sees once it's lined up are there to stay.
    seen = pool.submit(line_up)
    renamed, retitled = race(
        ("PATCH", f"/people/{reciter}", {"name": "Bile"}, contributor),
        ("PATCH", poem, {"title": "Geel"}, contributor),
    )
    expected = {204: "Bile", 403: "Asli"}[renamed], {204: "Geel", 403: "Roob"}[retitled]
    assert seen.result() == names() == expected, (seen.result(), expected)


def rename_a_teacher_while_a_recording_names_them(poem, people, contributor):
    teacher = add("/people", {"name": "Warsame"}, contributor)
    call(*teach(poem, teacher, people[0], contributor), status=204)
    path = f"/people/{teacher}"

    def record():
        time.sleep(random.uniform(0, 0.004))
        body = {"reciter_id": people[0], "teacher_id": teacher, "lines": ["kow"]}
        call("POST", f"{poem}/recordings", body, port=PORTS[1], status=201)
        return call("GET", path)["name"]

    # Whichever name is seen once the recording is saved is there to stay.
    seen = pool.submit(record)
    [renamed] = race(("PATCH", path, {"name": "Faarax"}, contributor))
    expected = {204: "Faarax", 403: "Warsame"}[renamed]
    assert seen.result() == call("GET", path)["name"] == expected, (seen.result(), expected)


def line_up_three(poem, people):
    recordings = []
    for reciter, text in zip(people, "abc"):
        recording = add(f"{poem}/recordings", {"reciter_id": reciter, "lines": [text]})
        call("PUT", f"/recordings/{recording}/alignment", {"lines": [1]}, status=204)
        recordings.append(f"/recordings/{recording}")
    return recordings


def replace_a_setting_three_ways(poem, people, _contributor):
    line_up_three(poem, people)
    groups = [{"same": [list(texts)]} for texts in ("ab", "cba", "bc")]
    habits = [{"ignore": items} for items in (["case"], ["spaces", "case"], ["apostrophes"])]
    for path, values in (f"{poem}/lines/1/spellings", groups), (f"{poem}/spelling", habits):
        statuses = race(*(("PUT", path, value) for value in values))
        assert statuses == [204] * 3 and call("GET", path) in values, statuses


def regroup_a_withdrawn_text_while_it_is_dropped(poem, people, _contributor):
    recordings = line_up_three(poem, people)
    path = f"{poem}/lines/1/spellings"
    call("PUT", path, {"same": [["a", "b"]]}, status=204)
    call("POST", f"{recordings[1]}/withdraw", status=204)

    # Either the drop comes last, or it leaves nothing that has "b".
    statuses = race(("PUT", path, {"same": []}), ("PUT", path, {"same": [["b", "c"]]}))
    assert statuses in ([204, 204], [204, 409]) and call("GET", path) == {"same": []}, statuses


def main():
    account = add("/accounts", {"name": "Ayaan", "role": "contributor"})
    contributor = call("POST", f"/accounts/{account}/token", status=201)["token"]
    people = [add("/people", {"name": name}) for name in ("Asli", "Bile", "Cali")]
    for scene in (
        close_a_circle,
        withdraw_while_lining_up,
        repeat_a_link_while_it_is_deleted,
        delete_a_link_while_it_is_confirmed,
        record_with_two_teachers,
        correct_while_lining_up,
        rename_a_teacher_while_a_recording_names_them,
        replace_a_setting_three_ways,
        regroup_a_withdrawn_text_while_it_is_dropped,
    ):
        for _ in range(ROUNDS):
            scene("/poems/%d" % add("/poems", {"title": "Roob"}), people, contributor)


with servers(PORTS):
    main()
