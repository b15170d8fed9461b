#!/usr/bin/env python3
"""Takes the built server through corrections at their largest: the longest reply, many
conversations, one very long conversation and many versions. It also tries the longest searches,
hands all of those conversations over, and ticks off a version's conversations together.

To measure a larger team's history by hand, set USES.
"""
import os
import time
import uuid

from built_server import call, running, signed_in

USES = int(os.environ.get("USES", "300"))


def timed(path, **arguments):
    start = time.monotonic()
    result = call(admin, path, **arguments)
    seconds = time.monotonic() - start
    print(f"{path}: {seconds * 1000:.0f} ms")
    assert seconds < 2, f"{path} held up the server for {seconds:.1f} s"
    return result


def correct_a_popular_answer():
    content = {"title": "Slow build", "topics": [], "text": "🔥" * 10_000}
    answer_id = call(admin, "writing/add", content=content)
    for number in range(USES):
        reference = f"https://code.example/issues/{number}"
        call(admin, "uses/record", answer_id=answer_id, number=1, reference=reference)

    change = {"was": content, "now": content | {"text": "🧯" * 10_000}}
    timed("writing/revise", id=answer_id, change=change, note="", misleading=[1], correction="Don't.")
    assert timed("account/me")["to_correct"] == USES
    assert timed("use_log/entries", answer_id=None, query={})["total"] == USES
    assert timed("answers/one", id=answer_id)["versions"][0]["text"] == content["text"]
    timed("corrections/follow_up", seen=timed("corrections/mine")[0]["due"])
    assert len(timed("progress/overview")["waiting"]) == USES - 1


def correct_a_busy_channel():
    """A chat channel is one conversation, however many people ask there."""
    content = {"title": "Full disk", "topics": [], "text": "💾" * 10_000}
    answer_id = call(admin, "writing/add", content=content)
    change = {"was": content, "now": content | {"text": "Tidy up."}}
    marking = {"misleading": [1], "correction": "🧹" * 1_000}
    call(admin, "writing/revise", id=answer_id, change=change, note="", **marking)
    for number in range(7_000):
        receipt = call(admin, "uses/record", answer_id=answer_id, number=1, reference="#help")
        if number < 400:
            call(admin, "corrections/follow_up", seen=call(admin, "corrections/mine")[-1]["due"])

    assert timed("account/me")["to_correct"] == USES
    assert len(timed("corrections/mine")[-1]["due"]["corrections"][0]["sendings"]) == 6_600
    assert len(timed("progress/overview")["waiting"]) == USES
    assert timed("use_log/entries", answer_id=answer_id, query={})["total"] == 7_000
    history = timed("conversations/history", id=receipt["conversation_id"])
    assert len(history["events"]) == 7_400
    timed("corrections/undo", id=timed("corrections/follow_up", seen=history["to_do"]["due"]))
    timed("uses/strike_out", id=receipt["use_id"])


def hand_everything_over():
    """The admin asks for cover everywhere, and is then the taker too."""
    overview = call(admin, "progress/overview")
    taker_id = overview["team"][0]["id"]
    for row in overview["waiting"]:
        call(admin, "cover/ask", id=row["conversation_id"], reason="🔒" * 200)
    waiting = timed("progress/overview")["waiting"]
    assert all(row["needs_someone"] for row in waiting)
    timed("handovers/hand_over", chosen=[row["choice"] for row in waiting], taker_id=taker_id)
    assert timed("account/me")["to_correct"] == USES
    assert [item["handed_by"] for item in timed("corrections/mine")] == ["Admin"] * USES
    waiting = timed("progress/overview")["waiting"]
    assert not any(row["needs_someone"] for row in waiting)

    busy_id = next(row["conversation_id"] for row in waiting if row["reference"] == "#help")
    timed("cover/ask", id=busy_id, reason="🔒" * 200)
    timed("cover/withdraw", id=busy_id)
    handover = timed("conversations/history", id=busy_id)["handover"]
    timed("handovers/take_back", id=busy_id, seen_step=handover["step"])


def tick_off_together():
    """Each follow-up keeps the longest correction, and one conversation is the busy channel."""
    content = {"title": "Lost key", "topics": [], "text": "Make another."}
    answer_id = call(admin, "writing/add", content=content)
    change = {"was": content, "now": content | {"text": "Look for it."}}
    marking = {"misleading": [1], "correction": "🔑" * 1_000}
    call(admin, "writing/revise", id=answer_id, change=change, note="", **marking)
    count = max(USES, 1_000)
    for reference in ["#help"] + [f"ticket {number}" for number in range(1, count)]:
        call(admin, "uses/record", answer_id=answer_id, number=1, reference=reference)

    batch = timed("batches/for_version", answer_id=answer_id, number=1)
    assert len(batch["tasks"]) == count and len(batch["shown"]["use_steps"]) == count + 6_599
    assert timed("batches/follow_up", shown=batch["shown"]) == {"ticked": count, "changed": 0}
    assert timed("batches/follow_up", shown=batch["shown"]) == {"ticked": 0, "changed": 0}
    assert timed("account/me")["to_correct"] == USES - 1


def mark_a_much_revised_answer():
    """Its versions go back and forth between two of the longest replies."""
    contents = [{"title": "No memory", "topics": [], "text": letter * 10_000} for letter in "🐏🐑"]
    answer_id = call(admin, "writing/add", content=contents[0])
    for number in range(1, 400):
        change = {"was": contents[1 - number % 2], "now": contents[number % 2]}
        call(admin, "writing/revise", id=answer_id, change=change, note="", misleading=[], correction=None)

    timed("marking/mark", id=answer_id, misleading=[1], correction="🧹" * 1_000)
    change = {"was": "🧹" * 1_000, "now": "🧽" * 1_000}
    timed("marking/reword", id=answer_id, number=1, change=change, marks_again=True)
    versions = timed("answers/one", id=answer_id)["versions"]
    assert [it["number"] for it in versions if "mark" in it] == list(range(1, 400, 2))


def search_a_large_library():
    text = "".join(str(number) for number in range(2_700)) + "z"
    for _ in range(200):
        call(admin, "writing/add", content={"title": "Wordy", "topics": [], "text": text})

    # Words that all match are the costliest, whether they differ or not.
    different = " ".join(text[at : at + size] for at in range(len(text)) for size in range(3, 11))
    for search, count in [(different, 200), ("z " * 400_000, 200), ("z" * 800_000, 0)]:
        assert len(timed("library/find", search=search)) == count
    for search, count in [("#help " * 130_000, 7_000), ("é" * 130_000, 0)]:
        assert timed("use_log/entries", answer_id=None, query={"search": search})["total"] == count


password = uuid.uuid4().hex
with running(ADMIN_EMAIL="admin@example.com", ADMIN_PASSWORD=password):
    admin = signed_in("admin", password)
    correct_a_popular_answer()
    correct_a_busy_channel()
    hand_everything_over()
    search_a_large_library()
    mark_a_much_revised_answer()
    tick_off_together()
