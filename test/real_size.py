#!/usr/bin/env python3
"""Takes the built server through corrections at their largest: the longest reply, many
conversations, one very long conversation and many versions. It also tries the longest searches,
hands all of those conversations over, and ticks off a version's conversations together.

To measure a larger team's history by hand, set USES.
"""
import http.client
import json
import os
import subprocess
import time
import uuid

PORT = int(os.environ["PORT"])
USES = int(os.environ.get("USES", "300"))
ADMIN = {"email": "admin@example.com", "password": uuid.uuid4().hex}
headers = {"content-type": "application/json", "origin": f"http://127.0.0.1:{PORT}"}


def connect():
    for _ in range(300):
        try:
            connection = http.client.HTTPConnection("127.0.0.1", PORT, timeout=60)
            connection.connect()
            return connection
        except ConnectionRefusedError:
            time.sleep(0.1)
    raise SystemExit("the server didn't start")


def call(path, **arguments):
    key = {"idempotency-key": uuid.uuid4().hex}
    connection.request("POST", f"/_calls/{path}", json.dumps(arguments), headers | key)
    reply = connection.getresponse()
    body = reply.read()
    assert reply.status == 200, (path, reply.status, body)
    if cookie := reply.getheader("set-cookie"):
        headers["cookie"] = cookie.split(";")[0]
    return json.loads(body)


def timed(path, **arguments):
    start = time.monotonic()
    result = call(path, **arguments)
    seconds = time.monotonic() - start
    print(f"{path}: {seconds * 1000:.0f} ms")
    assert seconds < 2, f"{path} held up the server for {seconds:.1f} s"
    return result


def correct_a_popular_answer():
    call("account/sign_in", **ADMIN)
    content = {"title": "Slow build", "topics": [], "text": "🔥" * 10_000}
    answer_id = call("writing/add", content=content)
    for number in range(USES):
        reference = f"https://code.example/issues/{number}"
        call("uses/record", answer_id=answer_id, number=1, reference=reference)

    change = {"was": content, "now": content | {"text": "🧯" * 10_000}}
    timed("writing/revise", id=answer_id, change=change, note="", misleading=[1], correction="Don't.")
    assert timed("account/me")["to_correct"] == USES
    assert timed("use_log/entries", answer_id=None, query={})["total"] == USES
    assert timed("answers/one", id=answer_id)["versions"][0]["text"] == content["text"]
    timed("corrections/follow_up", seen=timed("corrections/mine")[0]["due"])
    assert len(timed("progress/overview")["waiting"]) == USES - 1


def correct_a_busy_channel():
    """A chat channel is one conversation, however many people ask there."""
    content = {"title": "Full disk", "topics": [], "text": "💾" * 10_000}
    answer_id = call("writing/add", content=content)
    change = {"was": content, "now": content | {"text": "Tidy up."}}
    call("writing/revise", id=answer_id, change=change, note="", misleading=[1], correction="🧹" * 1_000)
    for number in range(7_000):
        receipt = call("uses/record", answer_id=answer_id, number=1, reference="#help")
        if number < 400:
            call("corrections/follow_up", seen=call("corrections/mine")[-1]["due"])

    assert timed("account/me")["to_correct"] == USES
    assert len(timed("corrections/mine")[-1]["due"]["corrections"][0]["sendings"]) == 6_600
    assert len(timed("progress/overview")["waiting"]) == USES
    assert timed("use_log/entries", answer_id=answer_id, query={})["total"] == 7_000
    history = timed("conversations/history", id=receipt["conversation_id"])
    assert len(history["events"]) == 7_400
    timed("corrections/undo", id=timed("corrections/follow_up", seen=history["to_do"]["due"]))
    timed("uses/strike_out", id=receipt["use_id"])


def hand_everything_over():
    """The admin asks for cover everywhere, and is then the taker too."""
    overview = call("progress/overview")
    taker_id = overview["team"][0]["id"]
    for row in overview["waiting"]:
        call("cover/ask", id=row["conversation_id"], reason="🔒" * 200)
    waiting = timed("progress/overview")["waiting"]
    assert all(row["needs_someone"] for row in waiting)
    timed("handovers/hand_over", chosen=[row["choice"] for row in waiting], taker_id=taker_id)
    assert timed("account/me")["to_correct"] == USES
    assert [item["handed_by"] for item in timed("corrections/mine")] == ["Admin"] * USES
    waiting = timed("progress/overview")["waiting"]
    assert not any(row["needs_someone"] for row in waiting)

    busy_id = next(row["conversation_id"] for row in waiting if row["reference"] == "#help")
    timed("cover/ask", id=busy_id, reason="🔒" * 200)
    timed("cover/withdraw", id=busy_id)
    handover = timed("conversations/history", id=busy_id)["handover"]
    timed("handovers/take_back", id=busy_id, seen_step=handover["step"])


def tick_off_together():
    """Each follow-up keeps the longest correction, and one conversation is the busy channel."""
    content = {"title": "Lost key", "topics": [], "text": "Make another."}
    answer_id = call("writing/add", content=content)
    change = {"was": content, "now": content | {"text": "Look for it."}}
    call("writing/revise", id=answer_id, change=change, note="", misleading=[1], correction="🔑" * 1_000)
    count = max(USES, 1_000)
    for reference in ["#help"] + [f"ticket {number}" for number in range(1, count)]:
        call("uses/record", answer_id=answer_id, number=1, reference=reference)

    batch = timed("batches/for_version", answer_id=answer_id, number=1)
    assert len(batch["tasks"]) == count and len(batch["shown"]["use_steps"]) == count + 6_599
    assert timed("batches/follow_up", shown=batch["shown"]) == {"ticked": count, "changed": 0}
    assert timed("batches/follow_up", shown=batch["shown"]) == {"ticked": 0, "changed": 0}
    assert timed("account/me")["to_correct"] == USES - 1


def mark_a_much_revised_answer():
    """Its versions go back and forth between two of the longest replies."""
    contents = [{"title": "No memory", "topics": [], "text": letter * 10_000} for letter in "🐏🐑"]
    answer_id = call("writing/add", content=contents[0])
    for number in range(1, 400):
        change = {"was": contents[1 - number % 2], "now": contents[number % 2]}
        call("writing/revise", id=answer_id, change=change, note="", misleading=[], correction=None)

    timed("marking/mark", id=answer_id, misleading=[1], correction="🧹" * 1_000)
    change = {"was": "🧹" * 1_000, "now": "🧽" * 1_000}
    timed("marking/reword", id=answer_id, number=1, change=change, marks_again=True)
    versions = timed("answers/one", id=answer_id)["versions"]
    assert [it["number"] for it in versions if "mark" in it] == list(range(1, 400, 2))


def search_a_large_library():
    text = "".join(str(number) for number in range(2_700)) + "z"
    for _ in range(200):
        call("writing/add", content={"title": "Wordy", "topics": [], "text": text})

    # Words that all match are the costliest, whether they differ or not.
    different = " ".join(text[at : at + size] for at in range(len(text)) for size in range(3, 11))
    for search, count in [(different, 200), ("z " * 400_000, 200), ("z" * 800_000, 0)]:
        assert len(timed("library/find", search=search)) == count
    for search, count in [("#help " * 130_000, 7_000), ("é" * 130_000, 0)]:
        assert timed("use_log/entries", answer_id=None, query={"search": search})["total"] == count


settings = {"ADMIN_EMAIL": ADMIN["email"], "ADMIN_PASSWORD": ADMIN["password"]}
server = subprocess.Popen([os.environ["PROGRAM"]], env=os.environ | settings)
try:
    connection = connect()
    correct_a_popular_answer()
    correct_a_busy_channel()
    hand_everything_over()
    search_a_large_library()
    mark_a_much_revised_answer()
    tick_off_together()
finally:
    server.terminate()
    server.wait()
