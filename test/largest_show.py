#!/usr/bin/env python3
"""Fills shows to their limits on the built server, reshuffles each, and calls and hands over one."""

import http.cookiejar
import json
import os
import re
import subprocess
import tempfile
import time
import urllib.error
import urllib.request

URL = os.environ["URL"]
PASSWORD = "a-long-test-password"
MAX_SEGMENTS, MAX_JOBS = 200, 500
LONGEST_TITLE = "🥞" * 80


class Client:
    def __init__(self):
        cookies = urllib.request.HTTPCookieProcessor(http.cookiejar.CookieJar())
        self.opener = urllib.request.build_opener(cookies, urllib.request.ProxyHandler({}))

    def call(self, export, **arguments):
        body = json.dumps(arguments, ensure_ascii=False).encode()
        headers = {"content-type": "application/json", "origin": URL}
        request = urllib.request.Request(f"{URL}/_calls/{export}", body, headers)
        try:
            return json.load(self.opener.open(request, timeout=30))
        except urllib.error.HTTPError as error:
            raise RuntimeError(f"{export}: {error.code} {error.read().decode()}") from None

    def expect_refusal(self, message, export, **arguments):
        try:
            self.call(export, **arguments)
        except RuntimeError as error:
            assert message in str(error), error
        else:
            raise AssertionError(f"{export} wasn't refused")


def wait_for(find):
    for _ in range(300):
        if found := find():
            return found
        time.sleep(0.1)
    raise TimeoutError


def is_serving():
    try:
        return Client().opener.open(f"{URL}/healthz", timeout=5)
    except OSError:
        return False


def sign_in(role):
    client = Client()
    client.call("account/sign_in", email=f"{role}@example.com", password=PASSWORD)
    return client


def invite(producer, role, log_path):
    def mailed_codes():
        with open(log_path) as log:
            return re.findall(r"/reset#([\w.-]+)", log.read())

    earlier = len(mailed_codes())
    producer.call("people/invite", name=role, email=f"{role}@example.com", role=role)
    code = wait_for(lambda: mailed_codes()[earlier:])[0]
    Client().call("reset/set_password", code=code, password=PASSWORD)
    return sign_in(role)


def fill_show(producer, manager, stagehand_id, area_id, date):
    details = {"title": "Marathon", "date": date, "crew_call": "07:00", "on_air": "07:00"}
    show_id = producer.call("shows/create", details=details)
    segment = {"title": LONGEST_TITLE, "minutes": 240, "area_id": area_id}
    adding = {"show_id": show_id, "details": segment}
    ids = [producer.call("segments/add", **adding) for _ in range(MAX_SEGMENTS)]
    producer.expect_refusal("at most 200 segments", "segments/add", **adding)

    job = {"title": LONGEST_TITLE, "minutes": 1, "stagehand_id": stagehand_id}
    adding = {"show_id": show_id, "details": job}
    for number in range(MAX_JOBS):
        manager.call("jobs/add", segment_id=ids[2 + number % (MAX_SEGMENTS - 2)], **adding)
    manager.expect_refusal("at most 500 jobs", "jobs/add", segment_id=ids[0], **adding)
    return producer.call("shows/board", id=show_id)


def repeat_too_many(producer, manager, board):
    def copying(date, at):
        details = {**board["show"]["details"], "date": date, "crew_call": at, "on_air": at}
        return dict(original_id=board["id"], details=details)

    # The original holds the studio for 199 segments of four hours.
    held = "1 March 2999, 07:00–11:00, ending 33 days later"
    producer.expect_refusal(held, "shows/copy_to", **copying("2999-04-03", "10:59"))
    copy_id = producer.call("shows/copy_to", **copying("2999-04-03", "11:00"))
    empty_id = board["show"]["segments"][0]["id"]
    manager.call("jobs/add", show_id=copy_id, segment_id=empty_id, details=board["jobs"][0]["details"])
    manager.expect_refusal("at most 500 jobs", "jobs/repeat", show_id=copy_id)
    copy = producer.call("shows/board", id=copy_id)["show"]
    producer.call("shows/delete", id=copy_id, seen=dict(show=copy, job_count=1))


def tick_last_setup(stagehand, board):
    *earlier, last = board["show"]["segments"]
    job = next(job for job in board["jobs"] if job["segment_id"] == last["id"])
    ids = [segment["id"] for segment in earlier]

    def ticking(area_id=last["area_id"], earlier_uses=ids):
        placing = dict(area_id=area_id, earlier_uses=earlier_uses)
        seen = dict(details=job["details"], day=board["show"]["details"]["date"], placing=placing)
        return dict(id=job["id"], show_id=board["id"], seen=seen, is_done=True)

    stagehand.call("jobs/set_done", **ticking())
    for padded in [ticking(area_id="x" * 65), ticking(earlier_uses=["x" * 65]), ticking(earlier_uses=ids * 2)]:
        stagehand.expect_refusal(": 400 ", "jobs/set_done", **padded)


def still_short(board, segment):
    jobs = [job for job in board["jobs"] if job["segment_id"] == segment["id"]]
    lost = [{"id": job["id"], "details": job["details"]} for job in jobs]
    figures = {"needs": len(jobs), "had": 0, "has": 0}
    return {"segment": segment, "outcome": "still_short", "squeezed_out": lost, **figures}


def drop_first_segment(producer, board, effects):
    before = board["show"]
    first, *rest = before["segments"]
    after = {**before, "segments": [{**first, "is_standby": True}, *rest]}
    seen = dict(before=before, after=after, effects=effects, new_clashes=[], to_check_again=[])
    ids = [f"{number:064}" for number in range(MAX_SEGMENTS)]
    changes = [{"segment_id": first["id"], "step": "drop", "id": it} for it in ids]
    publishing = dict(show_id=board["id"], changes=changes, minute=0, seen=seen)
    producer.call("segments/publish", **publishing)
    producer.expect_refusal("earlier Publish was saved", "segments/publish", **publishing)
    expected = {**board, "show": after, "published_changes": ids}
    assert producer.call("shows/board", id=board["id"]) == expected


def call_whole_show(producer, manager, show_id):
    def press(turn, next_id):
        seen = dict(turn=turn, day=board["show"]["details"]["date"], next_id=next_id)
        manager.call("presses/press", show_id=show_id, seen=seen, minute=420 + turn)

    board = producer.call("shows/board", id=show_id)
    spare, *aired = board["show"]["segments"]
    for turn, segment in enumerate(aired):
        press(turn, segment["id"])

    # The last segment is on air and far over its length, so the spare goes back after it.
    board = producer.call("shows/board", id=show_id)
    after = {**board["show"], "segments": [*aired, {**spare, "is_standby": False}]}
    effects = [still_short(board, segment) for segment in aired[1:]]
    seen = dict(before=board["show"], after=after, effects=effects, new_clashes=[], to_check_again=[])
    changes = [{"segment_id": spare["id"], "step": "put_back"}]
    producer.call("segments/publish", show_id=show_id, changes=changes, minute=6_000_000_000, seen=seen)

    press(MAX_SEGMENTS - 1, spare["id"])
    press(MAX_SEGMENTS, None)
    manager.call("presses/take_back", show_id=show_id, seen=MAX_SEGMENTS + 1)
    presses = producer.call("shows/board", id=show_id)["show"]["calling"]["presses"]
    assert presses == list(range(420, 420 + MAX_SEGMENTS))


def hand_over_all(manager, show_id, giver_id):
    manager.call("people/invite", name="Cover", email="cover@example.com", role="stagehand")
    taker_id = next(it["id"] for it in manager.call("people/stagehands") if it["id"] != giver_id)
    before = manager.call("shows/board", id=show_id)["jobs"]
    moving = sorted((job for job in before if not job.get("tick")), key=lambda job: job["id"])
    assert len(moving) == MAX_JOBS - 1

    handing = dict(show_id=show_id, giver_id=giver_id, taker_id=taker_id)
    manager.expect_refusal("none was handed over", "jobs/hand_over", seen=moving[1:], **handing)
    manager.call("jobs/hand_over", seen=moving, **handing)
    for job in moving:
        job["details"]["stagehand_id"] = taker_id
    assert manager.call("shows/board", id=show_id)["jobs"] == before


def check(log_path):
    wait_for(is_serving)
    producer = sign_in("producer")
    manager = invite(producer, "floor_manager", log_path)
    stagehand = invite(producer, "stagehand", log_path)
    stagehand_id = stagehand.call("account/me")["id"]

    # Off set, every window overlaps every other, which is the most work to plan.
    drop_first_segment(producer, fill_show(producer, manager, stagehand_id, None, "2999-01-01"), [])

    # In one area nothing fits, which makes the largest preview.
    kitchen_id = producer.call("areas/add", name="Kitchen")
    board = fill_show(producer, manager, stagehand_id, kitchen_id, "2999-03-01")
    effects = [still_short(board, segment) for segment in board["show"]["segments"][2:]]
    drop_first_segment(producer, board, effects)
    repeat_too_many(producer, manager, board)
    tick_last_setup(stagehand, board)
    call_whole_show(producer, manager, board["id"])
    hand_over_all(manager, board["id"], stagehand_id)


with tempfile.TemporaryDirectory() as folder, open(f"{folder}/log", "w") as server_log:
    settings = dict(
        DATA=f"{folder}/data", SMTP="log", ADMIN_EMAIL="producer@example.com", ADMIN_PASSWORD=PASSWORD
    )
    server = subprocess.Popen(
        os.environ["PROGRAM"], env={**os.environ, **settings}, stdout=server_log, stderr=server_log
    )
    try:
        check(server_log.name)
    finally:
        server.terminate()
        server.wait()
