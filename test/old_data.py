#!/usr/bin/env python3
"""Opens data that earlier releases saved.

test/old_data is from before there were handovers. Ann has ticked off #40 and struck out #43. She and
Bo sent bad advice to #41, and Bo to #42.

In test/old_links, they sent it to 13 links that were then all different conversations. Ann has
ticked off the first, and asked for cover with a reason that's only U+200B. Ada has invited Xi, and
no sender was saved.

test/old_mail is test/old_data after the admin took #42 and Ann asked for cover in #41. No mail could
be sent, so one of each kind is waiting for him.
"""
import contextlib
import gzip
import pathlib
import re
import tempfile
import time

from built_server import call, running, signed_in


def list_of(person):
    return [item["reference"] for item in call(person, "corrections/mine")]


def screens(conversation_id):
    lists = [call(person, "corrections/mine") for person in (ann, bo)]
    history = call(ann, "conversations/history", id=conversation_id)
    return lists, history, call(admin, "progress/overview")


def printed_mail(log):
    return sorted(re.findall(r'mail: not sent, to "(.*)": "(.*)"', log.read_text()))


@contextlib.contextmanager
def unpacked(folder):
    with tempfile.TemporaryDirectory() as data:
        for packed in (pathlib.Path(__file__).parent / folder).iterdir():
            pathlib.Path(data, packed.stem).write_bytes(gzip.decompress(packed.read_bytes()))
        yield data


with unpacked("old_data") as data:
    with running(DATA=data):
        admin, ann, bo = signed_in("admin"), signed_in("ann"), signed_in("bo")
        assert (list_of(ann), list_of(bo)) == (["#41"], ["#41", "#42"])
        overview = call(admin, "progress/overview")
        row = next(it for it in overview["waiting"] if it["reference"] == "#42")
        ann_id = next(it["id"] for it in overview["team"] if it["name"] == "ann")
        call(admin, "handovers/hand_over", chosen=[row["choice"]], taker_id=ann_id)
        call(ann, "cover/ask", id=row["conversation_id"], reason="The thread is locked")
        assert (list_of(ann), list_of(bo)) == (["#41", "#42"], ["#41"])
        before = screens(row["conversation_id"])

    with running(DATA=data):
        assert screens(row["conversation_id"]) == before

with unpacked("old_links") as data, running(DATA=data):
    admin, ann, bo = signed_in("admin"), signed_in("ann"), signed_in("bo")
    assert list_of(ann) == [
        "https://forum.example/t/Größe",
        "https://bücher.example/t/7",
        "https://chat.example/#narrow/a",
        "https://forum.example/t/aB",
    ]
    anchors = ["discussion_r123", "pullrequestreview-5", "commitcomment-1", "issue-5"]
    assert list_of(bo) == [f"https://code.example/o/r/pull/7#{anchor}" for anchor in anchors] + [
        "https://forum.example/t/Gr%c3%b6%c3%9fe",
        "http://www.Bücher.example/t/7/",
        "https://chat.example/#narrow/b",
        "https://forum.example/t/Ab",
    ]
    overview = call(admin, "progress/overview")
    assert (overview["corrected"], len(overview["waiting"])) == (1, 12)
    assert [(it["corrected"], it["reached"]) for it in overview["retractions"]] == [(1, 13)]
    assert call(ann, "corrections/mine")[-1]["request"] == "\u200b"

    ada_id = next(it["id"] for it in call(admin, "people/list") if it["name"] == "ada")
    call(admin, "people/set_disabled", id=ada_id, is_disabled=True)
    invited = [it for it in call(admin, "people/list") if it["is_invited"]]
    assert [(it["name"], it.get("invited_by")) for it in invited] == [("xi", None)]

with unpacked("old_mail") as data, tempfile.NamedTemporaryFile() as file:
    log = pathlib.Path(file.name)
    with running(log=file, DATA=data, SMTP="log"):
        deadline = time.monotonic() + 30
        while len(printed_mail(log)) < 2 and time.monotonic() < deadline:
            time.sleep(0.1)

    assert printed_mail(log) == [
        ("admin@example.com", "A helper has asked for cover"),
        ("admin@example.com", "You have corrections to make, including what was handed to you"),
    ], log.read_text()
