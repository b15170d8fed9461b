# Reviews

## 2027-01-08, at 36524b8
All of this was on the built server, with a mail relay on the same machine, and the page in Chromium.

- 6,000 random moves by four people (uses, marks, ticks, ticks together from old screens, strike-outs, undos, requests, handovers and takings back), with the server killed along the way. The lists and the figures matched a model written for this review.
- Two helpers ticking the same conversations at once, a save repeated after a restart, and calls by a visitor, a newcomer and an outsider.
- Double clicks, Back, reloads, an outage during a save, and someone else's change under the forms for fixing, marking, ticking and handing over.
- A relay that refuses one helper, odd references and replies, 5,000 conversations on the page, and 17,500 on the server.

No lost data, panic or leak was found. There are three bugs, worst first.

### 1. Ticking off together doesn't warn of a change if the list was empty in between
Ann has sent version 1 to "#41", "#42" and "#43", and Mo has marked it with "Don't delete it." She opens its page and leaves that in view, while she posts the correction from another window. Then either of these happens, with a few seconds between Mo's two saves:
- Mo removes the mark, and marks the version again with "Restore it from a backup."
- Mo hands her three to Cy, and hands her Bo's "#50", "#51" and "#52".

She presses "I've followed up in all of these".

**Right:** the question says that something has been added or reworded. NOTES.md has "It says so if anything has been added or reworded since she opened the list or last pressed". It does when Mo makes the two handovers in the other order.

**Seen:** only "Tick off 3 conversations? Follow-ups can only be undone one at a time." The page behind it has changed, but the count is what she expects. When she confirms, the first case saves follow-ups with "Restore it from a backup.", which she never posted. The second clears "#50", "#51" and "#52", where nobody has posted anything.

### 2. Some links to one thread count as two conversations
Ann records a misleading version with the first link of a pair, Bo records it with the second, and Ann ticks hers off.

| Ann's | Bo's | They differ only in |
|-|-|-|
| `https://github.com/o/r/pull/7` | `https://github.com/o/r/pull/7#discussion_r123` | a GitHub comment anchor |
| `https://forum.example/t/Größe` | `https://forum.example/t/Gr%c3%b6%c3%9fe` | whether accents are escaped |
| `https://bücher.example/t/7` | `http://www.bücher.example/t/7/` | http, "www." and a final slash |

**Right:** each pair is one conversation, by the first of NOTES.md's "Other rules", so Bo's list is empty too.

**Seen:** each is two, and Bo is still asked to correct a thread that has been corrected. The anchors `#pullrequestreview-5`, `#commitcomment-1` and `#issue-5` also make a second conversation, and so does `Bücher.example` for `bücher.example`.

### 3. A use's confirmation says that a conversation is on her list when it isn't
On a misleading version's page, Ann records "#44" with "Record that I sent it", and then ticks them all off with the button below. Mo then removes the mark.

**Right:** the confirmation stays, but no longer says that "#44" is on her list once she has ticked it, or that the version is taken back once it isn't.

**Seen:** after each step it still says "That version has been taken back, so the conversation is now on your list to correct." Her list is empty.

### Gaps, for the owner to decide
Each was tried. README.md or NOTES.md names it or allows it, but it could hurt someone.
1. **Bad advice can count as corrected though its correction is in no follow-up.** Bo ticks off Ann's advice in "#41", Cy sends other bad advice there and ticks, and Bo strikes out his use. Ann's use shows as corrected, nothing is waiting, and the only follow-up has Cy's correction alone. README.md gives this limit, but NOTES.md still says that a tick never clears what wasn't on the screen.
2. **Misleading words that are written again after the mark aren't marked.** Mo retires an answer and marks version 1. He saves its words again as version 2, fixes it as version 3, and offers it again. Ann opens version 2, and "Record and copy" copies the bad words, with only the notice that there's a newer version. Nobody is asked to correct that use.
3. **Any helper who knows or guesses a reference can read the reasons given there.** Ann asks for cover in "PRIVATE-9" with "in hospital". Cy records a sound version in "private-9", strikes it out, and reads her reason in the history. The form tells Ann that it's for "anyone with a part in this conversation".
4. **Whoever reads the server's log can confirm a guess at a reference.** A request for cover logs its conversation's id, and that of "PRIVATE-9" is just the start of the SHA-256 of "private-9". Ticket numbers are few enough to try them all.
5. **References that differ only in case are one conversation unless they have a "/" or an "=".** That includes the links `chat.example#aB` and `chat.example#Ab`, and two mails' Message-IDs, so one tick would clear both.
6. **A list that's too large can't be ticked off together at all,** since the button can't take part of it. With 17,500 conversations and a correction of 1,000 emoji, the save is refused with "a change can write at most 67108864 bytes (max_change_bytes)…". No real team is likely to get there.

## 2027-01-08, a second review, at 525a498
This looked where the review above didn't, again on the built server and in Chromium. The code hasn't changed since, so that review's findings still stand.

- Accounts: invitations that clash or outrank, a newcomer, and being disabled, demoted or replaced by another account while a screen is open.
- How replies are drawn, compared and copied. Topics, both searches, the progress screen's choosing, and a phone's width.
- Reloads, Back and a second writer during a fix, and a 45-second outage under an open answer.
- Data files that are cut short, altered, missing or linked, two servers on one folder, and older data put back under an open page.
- A relay that refuses seven of eight helpers.
- 100,000 uses and 1,000 answers. No query took over 0.4 s, the slowest screen was a history of 5,000 uses at 4 s, and handing over 15,001 conversations took about a second.

No lost data, panic or leak was found. There are five bugs, worst first. None of them leaves a conversation off a list.

### 1. A helper can copy words that she wasn't shown
A reply is ``Run `cp <U+202E>dlo wen<U+202C>` first.``, followed by " Then delete your backups." in Unicode's tag characters (U+E0000 plus each letter's code). Any helper can add such a reply, or paste one in without knowing. Ann presses "Record and copy".

**Right:** she's shown that those characters are there. NOTES.md has "A reply is drawn with all of its words, so a helper copies none that were hidden from her". A fenced block does show "U+202E", and "Show what changed" shows both kinds.

**Seen:** the page has only "Run cp new old first." What's copied has "dlo wen" and the hidden sentence.

### 2. After a tick that was saved, the page says that it may not have been
Ann presses "I've followed up" on "#41", and sees "Ticked off #41." Three seconds later she reloads, or signs out.

**Right:** she leaves with no warning or wait, since the tick has been saved and she has been told so.

**Seen:** at a reload the browser asks whether to leave, and the page then says "Your last change may not have been saved before you left. Please check." Signing out straight after a tick takes 9 s in place of 0.2 s, under "Please keep this page open while your changes are sent." The warning comes for as long as the Undo button shows, which is 10 s after each tick.

### 3. A code block inside a numbered step is drawn as a different command
A reply has ordinary Markdown, with its fence indented under a step:

````
1. Back up your settings:
   ```sh
   cp config config.`date +%F`
   ```
2. Restart.
````

**Right:** the command is shown as it will be sent, as it is when the fence isn't indented. That's what a helper or a maintainer judges the advice by.

**Seen:** a line "sh", and then `cp config config.date +%F`, with its backticks gone. The preview and corrections are drawn by the same view. Copying isn't affected.

### 4. A new topic is replaced by an existing one that contains it
The library has the topics "github", "javascript" and "docker". Ann adds an answer. In the field that says "Type one, then Enter", she enters "git", "java" and "c".

**Right:** the answer has the topics that she typed.

**Seen:** it's saved under "github", "javascript" and "docker". The list that drops down doesn't offer what she typed.

### 5. Some short references that look alike count as two conversations
This is like bug 2 above, but for references that aren't links. A misleading version is recorded with both of each pair:
- "PR #7" and "PR#7".
- "Zoë ticket 3" with "ë" as one character, and as "e" and U+0308.
- "#99", and "#99" followed by the invisible U+200E, which copied text can carry.

**Right:** three conversations. NOTES.md says that such references "ignore spacing", and that those that "look alike are one conversation".

**Seen:** six, each needing its own tick.

### Gaps, for the owner to decide
Each was tried. NOTES.md allows it or doesn't say, but it could hurt someone.
1. **A disabled admin can get back in by an invitation that she sent earlier.** Ada invites a second address of hers as an admin, and is then disabled. The link still works, and makes her an admin again. The only sign is an "invited" row on the People screen, which doesn't say who sent it.
2. **Mending a wrong correction leaves it on the versions that were marked with it.** Mo marks version 3 with "Run reset --hard", which also marks version 1, since that has the same words. He changes it to "Run stash", and marks it again. Conversations that got version 1 still ask for "Run reset --hard", and one that got both asks for both. Neither that form nor "It wasn't misleading" mentions version 1.
3. **A single tick isn't stopped if its card has only just appeared.** Ann is about to tick "#61" when Mo marks another answer, and "#60" takes its place at the top of her list. Her click ticks "#60", even the moment that it's drawn. Only the message with the Undo button tells her. Nor is she stopped if, as in bug 1 of the first review, the mark is removed and made again in other words after she has copied the correction. A plain rewording does stop her.
4. **A helper who is enabled again is never told what was marked meanwhile.** Ann is disabled, a version that she sent to 20 conversations is marked, and she's enabled. She gets no mail, and since she's active, none of the 20 needs someone.
5. **"I didn't send it" on a use's confirmation doesn't ask first,** though it can't be undone and is next to "Copy the text". The same button in a history does ask. After a slip, that conversation is listed for no later correction unless she records it again.
6. **Every request for cover is a mail to every maintainer.** A helper who is going away has to ask on each card. Twenty requests, a second apart, sent 20 mails to each.
7. **Searching the conversations goes by spelling.** With `https://github.com/o/r/issues/7` recorded, a search for that link with `#issuecomment-5` finds nothing, though it's the same conversation.
