# Answers We Must Take Back

A library of stock replies for an open source project's helpers, which remembers where each version was used.

A helper finds an answer, notes the conversation, and gets the text to paste. When a maintainer fixes an answer, they can mark earlier versions as misleading and write a correction, which also reaches that answer's other versions with the same words. Each helper who sent one is emailed, gets a list of conversations to go back to, and ticks them off, one at a time or all together from the misleading version's page. A helper who can't go back to one asks for cover. Maintainers see how far each correction has got and which conversations need someone, and can hand those to another helper or follow up themselves.

Short references that look alike count as one conversation, since nothing can tell them apart. So one tick clears "#41" in two trackers, or the tickets "aB7" and "Ab7". A link is safer than a number.

Links to one thread count as one conversation, by the rule in NOTES.md. But a saved use stays in its conversation, and an earlier release told more links apart: some comment anchors, such as `#discussion_r123`, escaped accents, and the spellings of a host with accents. A thread that was recorded by such a link may be listed twice, and then needs a tick for each.

A follow-up covers all the bad advice that was sent and marked before it, as [SPEC.md](SPEC.md) says, and that has a limit. Say Bo ticks off Ann's advice, and Cy then sends other bad advice there and ticks, seeing only her own correction. If Bo's tick is now undone because he strikes out his use, Cy's covers Ann's use, though Cy never saw its correction.

Wherever a reply or a correction is drawn, each invisible character is shown as a sign such as `<U+202E>`, and doesn't reorder the text. That means the control characters, the line and paragraph separators, and those that Unicode says to draw as nothing, which include direction marks and tag characters. The exceptions are tabs, line breaks, and what emoji and joined writing need: a single joiner (U+200C or U+200D) or emoji selector (U+FE0E or U+FE0F) after a character outside ASCII, or the selector in a keycap such as 1️⃣. So the flags of England, Scotland and Wales, which are spelled in tag characters, get signs. What's copied has the characters themselves, and so does the field that a text is typed in.

Disabling or demoting someone withdraws the invitations that she sent and nobody has accepted. Invitations that were saved with no sender, by an earlier release, stay. Withdraw those on the People screen, or send them again to give them one.

[NOTES.md](NOTES.md) has the rules, and who may do what.

## Starting it
It's written in Stet. Its tests and `stet run --watch` need Node 22.15 or later, and some tests need Chromium or Python 3.

    ADMIN_EMAIL=you@example.com ADMIN_PASSWORD=choose-a-password stet run --watch

Open http://127.0.0.1:8081 and sign in as that admin. On the People screen, invite the team, or let in those who have made their own accounts. `stet run` prints any mail instead of sending it. The server also starts with no settings, but then there's nobody to let anyone in.

    stet prove --thorough            # proves the claims
    stet test --thorough --scripts   # runs the tests, and tries the built server
    stet accept                      # records the saved types, after they change
    stet release                     # writes the server, with the page in it, to out/

src/ is the server and site/ is the page. Start reading at src/records.stet for what's saved, src/owed.stet for which conversations need correcting and whose lists they're on, src/state.stet for the rules on every change, and src/access.stet for who may do what.

## What's proved
The proofs are about the server, and calls that don't panic. They trust Stet's store and its sign-in. These limits apply to all of them:
- **The page is only tested.** That includes drawing all that it's sent, and sending back just what it showed.
- **"Always" and "accepted" mean that the app's own rules don't refuse.** The server can still refuse a call if it's busy or can't save, or if the call is too large (see "Size and speed" below).
- **Which references are the same conversation is only tested.** So are the order of every list, the figures, and the names, titles and times that are shown.
- **The roles' ranks, and who counts as active, are taken as given,** from src/roles.stet and `is_active` in src/access.stet. An admin counts as a maintainer here.

These words have exact meanings:
- A use *needs correcting* if it isn't struck out, its version is marked, and its conversation has had no follow-up since it was both marked and sent.
- A handover *lasts* if it hasn't been replaced or taken back, and its conversation has no later follow-up.
- A use is *the taker's to correct* if it was sent before a handover that lasts, and otherwise its sender's.

**The lists**
- A helper always gets her list, and it has exactly the conversations with a use that needs correcting and is hers to correct, each once. Each has every correction that it needs, as now worded, and no other. A conversation's history has the same corrections.
- Every conversation that needs correcting is on someone's list, though she may not be active.
- Only a maintainer gets the progress screen's reply. It lists exactly the conversations that needed correcting when it read the data, each once. That a maintainer always gets it is proved of working it out, and only tested of the whole call.
- Each conversation there names exactly the people whose lists it's on, and says which of them are asking for cover. It needs someone just when one of them is asking, or none is shown as active. That the right people are shown as active is only tested.
- A conversation isn't named by a struck-out reference if the viewer may read one that stands. The exception is someone who has been handed it and has no standing use there. That each screen shows the reference that was chosen is only tested.

**Uses**
- A helper's use of any version is accepted, however old, marked or retired, if its reference is valid. It's saved as hers, against the version that the page names, in the conversation that her reference leads to. That the reference is kept as she typed it is only tested.
- When an answer is opened, the page is sent every version, each with its own number, text and correction, and which one is current. That every helper can open it is only tested.
- A new use of a marked version needs correcting, whatever was followed up before, and is its sender's to correct, whatever was handed over before. The reply says whether the version is marked, and whether the answer is retired.
- Recording a use changes no other use, or whether it needs correcting.
- A helper can strike out her own uses and nobody else's, and they then need no correction, whatever is marked later. That never clears another use's correction.
- Striking out her last standing use in a conversation undoes all of her follow-ups there, unless she's a maintainer. No other follow-up is touched, and nothing is reopened elsewhere. The reply says whether any was undone.

**Marks**
- Marking a version, by itself, with a fix, or again while rewording its correction, makes every use of it that isn't struck out need correcting. Removing a mark means that none does. Marking again, or removing a mark, makes no difference to which uses of other versions need correcting.
- A new mark also goes on that answer's unmarked versions that have the same words, with the same effect, and reaches no other version. That they all get the correction that was typed, and that no other mark's words change, is proved of the step that saves the marks, and only tested of the whole call.
- Rewording without marking again, fixing without marking, and adding, retiring or restoring an answer make no difference to what needs correcting.
- A fix never retires an answer, or brings one back.
- A maintainer whose screen is up to date can always reword or remove a mark. They can't remove one whose words are no longer those that they saw, or that has been made again since. That a valid new answer, fix, mark or retirement is accepted, and that a new text is saved as typed, is only tested.

**All ticks**
- When a tick is saved, it clears only uses that the page sent back with it, each with its correction as that then stood. It can come to cover others later, if a strike-out undoes an earlier tick, as in the example of Bo and Cy above.
- That a follow-up keeps the words of its corrections is only tested.

**Single ticks**
- A tick is accepted exactly when the conversation needs correcting, what the page sends back with it is up to date, and it's from a maintainer, a helper who sent something there, or a taker whose handover lasts.
- It's saved, leaves nothing to correct in that conversation, and makes no difference to what any other needs. It ends any handover or request there, unless it's undone.
- A follow-up can be undone by itself exactly when it's the conversation's latest, by the helper who made it or a maintainer. That clears nothing, and reopens nothing elsewhere. Straight after the tick, it brings back just what was cleared.

**Ticking off together**
- A helper always gets a version's list, and it has exactly the conversations where that version needs correcting and is hers to correct, each once. Each has every correction that it needs, and no other. If nothing changes meanwhile, sending that list back ticks exactly those conversations.
- The save is accepted from any helper. It never ticks a conversation that isn't on her own list, even if she's a maintainer.
- It ticks exactly those that she sent back which are still on her list, and which need no use or correction that she didn't send back. Each gets one follow-up, which leaves nothing to correct there and ends any handover or request.
- It changes no use, mark, handover, request or earlier follow-up.
- The number ticked in its reply is the number of follow-ups that were saved, and if that's 0 the record is as it was. The count of those that were skipped, and that nobody is emailed, are only tested.

**Cover and handovers**
- A helper's request with a valid reason is accepted exactly when the conversation is on her list, and is then her open request there. She can withdraw it exactly while it hasn't ended. Neither changes what needs correcting, anyone's list, or another request. That each screen shows the reason that she gave is only tested.
- A handover is accepted exactly when it's from a maintainer, the taker is active, and he has chosen at least one conversation. Each has to be named by one of its own uses, still need correcting, and not have been handed over or taken back since he chose it.
- All that has been sent to those conversations is then the taker's to correct, and every request there has ended. No other conversation changes hands.
- A maintainer can take back exactly a handover that lasts. Each use there is then its sender's to correct, and no other conversation changes hands.
- Neither handing over nor taking back changes a use, or what needs correcting.

**Every change, including any that's added later**
- No change can delete an answer, alter or delete a version, or alter or delete a use, except that its helper can strike it out.
- Nobody can save a version, a use, a new mark, a follow-up or an invitation's sender in someone else's name. Only a maintainer can change the marks, or undo another's follow-up.
- Only a maintainer can hand over or take back. No handover, taking back, request or withdrawal can be saved in someone else's name, altered or deleted.
- A helper who strikes out her last use in a conversation leaves no follow-up of hers there, unless she's a maintainer.
- Only a maintainer can retire or restore an answer. Anyone else can only change its title, topics or current version if she wrote its current version.
- A correction's new words are saved under the name of whoever changed them, and words that aren't changed keep their credit.
- When a version is newly marked, no version of that answer with the same words is left unmarked. That doesn't cover one that's written later, while the answer is retired.
- An answer's current version is never marked as misleading, unless the answer is retired.
- Uses, marks, follow-ups, handovers and requests are put in order by a counter, and not by the clock. The counter never goes back, and none of them is ahead of it.

**Access**
- A helper who isn't a maintainer gets a conversation's history exactly when she has recorded a use there or been handed it. But she can record a use anywhere. So if she knows or guesses a reference, she can read that history, with its reasons, and tick the conversation off.
- The server only reads a saved reference for the helper who typed it, or for a maintainer. A handover saves a copy for the taker, on the same terms. That it's the one that the maintainer saw is only tested.
- For anyone but a maintainer, a conversation is named by a reference that she typed, if there is one, and otherwise by one that she was handed.
- The server only reads a reason for someone who may see its conversation.
- The reply to recording a use is the same whatever other uses are saved, apart from the new use's id and how long it takes. That no other reply passes a reference or a reason to the wrong person is only tested.

## What's checked as it runs
- Only a maintainer can set someone else's name. That's checked on every change.
- Rows that another release saved aren't covered by the proofs. The server won't start if one is ahead of the counter, or if a misleading version is on offer.

## What's only tested
Everything else, including the whole page. In particular:
- The emails: who gets one, that it outlasts an outage, that it's skipped if her list has emptied or no request counts by then, and that no reference or reason is in a mail or the log.
- That an invitation stops working once its sender is disabled or demoted. The prover can't see into Stet's accounts, so src/people.tests generates histories of invitations and tries every link.
- That hidden characters get their signs. src/answers.tests generates texts, and reads them back from each screen.
- That an answer on offer doesn't have the text of one of its misleading versions.
- That ticking off together warns her of anything new. src/batches.tests generates what others do while she has the page open.
- That a maintainer is told which other versions keep a correction, and that a phone shows all that a tick would clear.
- That a use's confirmation is about the version that was recorded. src/uses.tests draws what a helper does while her saves are slow.
- Size and speed. test/real_size.py times the built server with 7,000 uses in one conversation, with 400 versions of one answer, with the longest searches, with a request and a handover in every conversation, and with 1,000 ticked off together. One handover has to fit in a request of 2 MB, which is about 19,000 conversations. Ticking off together has to fit that too, which is about 45,000, and a save of 64 MiB, which is about 15,000 if the correction is 1,000 emoji. A larger one is refused whole. Nothing limits how much one helper may save, and an answer's versions and a conversation's history each come in one reply.
- People acting at once, lost replies, crashes and restarts. test/old_data.py opens data that was saved before there were handovers, and data with older links, reasons and invitations.
- Whole histories. src/owed.tests generates them, with two answers, fixes, words that come back, retirements, requests, single ticks, ticks together and handovers from old screens, takings back, late undos and a clock that's set back. After each action it compares the lists, the figures and any refusal with a plain model.
- That references and reasons stay secret. src/access.tests plays a scene with two different ones, and compares all that an outsider is sent, including the replies to their own uses. It leaves out what a helper sees once she has recorded a use with the very reference, since she may then read that conversation's history.

## Parts of the page
It uses Stet's look, data tables, diff and code views, dialogs, menus, toasts, MultiSelect, avatars, relative times and icons, and the viewers' names for invisible characters. These were left:
- code_view's framed `Code`, whose Copy button would hand out text without recording a use. Its bare `Lines` are used.
- Tabs, for choosing a version. That list is also the answer's history, with a note and a count in each row.
- combobox's SearchableSelect, for choosing a taker or whose list to show. It's for more options than can be scrolled through, and a plain select holds a team.
- A data table, for a misleading version's conversations. Its pages, search and scrolling leave rows undrawn, and whoever ticks them all has to be shown them all.
- `dialog.confirm`, for ticking those off. It withdraws its question if the list empties meanwhile, so an `AlertDialog` asks instead.
- Shortcuts and tooltips. The search has the focus on the first screen, and the main buttons all have words.

## Putting it online
Stet's pages are experimental, and `stet doc KNOWN.pages` lists their known bugs.

For a hosting service, run `stet release --verify --target x86_64-linux-gnu` and then `stet deploy docker`, which adds a Dockerfile and out/backup. Ship everything in out/, and give it these settings. `stet doc DEPLOY BACKUPS` has the rest.
- HOST=0.0.0.0 serves other machines, and PORT is 8080 by default. HOSTS lists the names that people call it by, separated by commas, such as notes.example.com or a router's nas.lan or nas.fritz.box. The server refuses any other, apart from an address or a local name such as localhost.
- STET_BEHIND_PROXY=https says that a proxy in front of it handles TLS. With no proxy, as on a local network, set it to `none`. Passwords and cookies then travel unencrypted.
- DATA is the folder that it saves in, which has to be on a disk that lasts. After the first start, set DATA_THERE=1, so that it won't start empty if that disk is missing. Back it up with `out/backup --from FOLDER --to NEW_FOLDER`, and never with cp.
- ADMIN_EMAIL and ADMIN_PASSWORD add an admin. Use an address that's yours, since its mail can reset the password. If no admin can sign in, a new address adds another.
- SMTP is the mail relay's HOST:PORT, and SMTP_LOGIN is user:password@HOST if it needs a login. MAIL_FROM is the sender's address, and SITE_URL is where a mail's links lead. Without these, nobody can join or be invited, and nobody is emailed about corrections or cover.
