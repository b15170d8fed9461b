# Reviews

## 2027-01-08, at 36524b8
All of this was on the built server, with a mail relay on the same machine, and the page in Chromium.

- 6,000 random moves by four people (uses, marks, ticks, ticks together from old screens, strike-outs, undos, requests, handovers and takings back), with the server killed along the way. The lists and the figures matched a model written for this review.
- Two helpers ticking the same conversations at once, a save repeated after a restart, and calls by a visitor, a newcomer and an outsider.
- Double clicks, Back, reloads, an outage during a save, and someone else's change under the forms for fixing, marking, ticking and handing over.
- A relay that refuses one helper, odd references and replies, 5,000 conversations on the page, and 17,500 on the server.

No lost data, panic or leak was found. There are three bugs, worst first.

### 1. Ticking off together doesn't warn of a change if the list was empty in between
Ann has sent version 1 to "#41", "#42" and "#43", and Mo has marked it with "Don't delete it." She opens its page and leaves that in view, while she posts the correction from another window. Then either of these happens, with a few seconds between Mo's two saves:
- Mo removes the mark, and marks the version again with "Restore it from a backup."
- Mo hands her three to Cy, and hands her Bo's "#50", "#51" and "#52".

She presses "I've followed up in all of these".

**Right:** the question says that something has been added or reworded. NOTES.md has "It says so if anything has been added or reworded since she opened the list or last pressed". It does when Mo makes the two handovers in the other order.

**Seen:** only "Tick off 3 conversations? Follow-ups can only be undone one at a time." The page behind it has changed, but the count is what she expects. When she confirms, the first case saves follow-ups with "Restore it from a backup.", which she never posted. The second clears "#50", "#51" and "#52", where nobody has posted anything.

### 2. Some links to one thread count as two conversations
Ann records a misleading version with the first link of a pair, Bo records it with the second, and Ann ticks hers off.

| Ann's | Bo's | They differ only in |
|-|-|-|
| `https://github.com/o/r/pull/7` | `https://github.com/o/r/pull/7#discussion_r123` | a GitHub comment anchor |
| `https://forum.example/t/Größe` | `https://forum.example/t/Gr%c3%b6%c3%9fe` | whether accents are escaped |
| `https://bücher.example/t/7` | `http://www.bücher.example/t/7/` | http, "www." and a final slash |

**Right:** each pair is one conversation, by the first of NOTES.md's "Other rules", so Bo's list is empty too.

**Seen:** each is two, and Bo is still asked to correct a thread that has been corrected. The anchors `#pullrequestreview-5`, `#commitcomment-1` and `#issue-5` also make a second conversation, and so does `Bücher.example` for `bücher.example`.

### 3. A use's confirmation says that a conversation is on her list when it isn't
On a misleading version's page, Ann records "#44" with "Record that I sent it", and then ticks them all off with the button below. Mo then removes the mark.

**Right:** the confirmation stays, but no longer says that "#44" is on her list once she has ticked it, or that the version is taken back once it isn't.

**Seen:** after each step it still says "That version has been taken back, so the conversation is now on your list to correct." Her list is empty.

### Gaps, for the owner to decide
Each was tried. README.md or NOTES.md names it or allows it, but it could hurt someone.
1. **Bad advice can count as corrected though its correction is in no follow-up.** Bo ticks off Ann's advice in "#41", Cy sends other bad advice there and ticks, and Bo strikes out his use. Ann's use shows as corrected, nothing is waiting, and the only follow-up has Cy's correction alone. README.md gives this limit, but NOTES.md still says that a tick never clears what wasn't on the screen.
2. **Misleading words that are written again after the mark aren't marked.** Mo retires an answer and marks version 1. He saves its words again as version 2, fixes it as version 3, and offers it again. Ann opens version 2, and "Record and copy" copies the bad words, with only the notice that there's a newer version. Nobody is asked to correct that use.
3. **Any helper who knows or guesses a reference can read the reasons given there.** Ann asks for cover in "PRIVATE-9" with "in hospital". Cy records a sound version in "private-9", strikes it out, and reads her reason in the history. The form tells Ann that it's for "anyone with a part in this conversation".
4. **Whoever reads the server's log can confirm a guess at a reference.** A request for cover logs its conversation's id, and that of "PRIVATE-9" is just the start of the SHA-256 of "private-9". Ticket numbers are few enough to try them all.
5. **References that differ only in case are one conversation unless they have a "/" or an "=".** That includes the links `chat.example#aB` and `chat.example#Ab`, and two mails' Message-IDs, so one tick would clear both.
6. **A list that's too large can't be ticked off together at all,** since the button can't take part of it. With 17,500 conversations and a correction of 1,000 emoji, the save is refused with "a change can write at most 67108864 bytes (max_change_bytes)…". No real team is likely to get there.
