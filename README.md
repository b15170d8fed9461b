# Answers We Must Take Back

This is a web app for the volunteers who answer an open source project's questions. It keeps their stock replies, and remembers which version of each was sent to which conversation.

When a reply turns out to be wrong, a maintainer fixes it, marks the old version as misleading and writes a correction. Each helper who sent that version is emailed, and gets a list of conversations to go back to and tick off. If she can't go back to one, she asks for cover, and a maintainer hands it to someone else.

## Try it
You need Stet, and Node 22.15 or later. Start the app from this folder:

    ADMIN_EMAIL=you@example.com ADMIN_PASSWORD=choose-a-password stet run --watch

Once it prints "Open http://127.0.0.1:8081", open that address and sign in with that email and password. An admin can play both the helper and the maintainer.

1. **Add an answer.** The library is empty, so press "Add an answer". Enter `Slow build` as the question and `Delete the cache.` as the reply, and press "Add to the library". You'll see the answer's page, at version 1.
2. **Record a use.** Enter `#41` under "Where are you sending it?", and press "Record and copy". The page says "Version 1 was recorded for #41. It's copied and ready to paste."
3. **Fix it and mark it.** Press "Fix this answer", and change the reply to `Prune the cache.` Tick "Version 1, sent to 1 conversation", enter `Don't delete it.` as the correction, and press "Save". Version 2 is now "Current", version 1 is "Misleading", and "To correct" has a 1 beside it. Your terminal shows the email that a helper would get.
4. **Tick the conversation off.** Open "To correct", where #41 has a card with the correction. A helper would press "Copy the correction" and post it there. Press "I've followed up". The page says "Nobody is waiting for a correction from you.", and #41 moves to "Recently followed up".

What you entered is saved in the folder data/. To bring in a team, invite them on the People screen, or let in those who have made their own accounts. [NOTES.md](NOTES.md) has the rules, and says who may do what.

## What's proved and what's only tested
The proofs cover the server, for calls that don't panic. They trust Stet's store and its sign-in, and take the roles' ranks as given. These things are proved:
- A helper's list has exactly the conversations that are hers to correct, each with every correction that it needs. Every conversation that needs correcting is on someone's list, and the progress screen is sent exactly those.
- A use is saved against the version that the page names, and isn't refused because that version is old, marked or retired.
- Marking a version makes every use of it need correcting, unless that use was struck out. A new mark also reaches the answer's unmarked versions that have the same words.
- When a tick is saved, it leaves nothing to correct in its conversation, and clears only the uses and corrections that the page sent back with it. Ticking off together never ticks a conversation that isn't on the helper's own list.
- Striking out a use never clears another use's correction, and undoing a tick clears none. Fixing an answer without marking it, asking for cover, handing over and taking back never change what needs correcting.
- No change deletes an answer, or alters or deletes a version or a use, except that a helper can strike out her own use. Nobody saves a version, use, mark, follow-up, request or handover in someone else's name.
- Only a maintainer marks, retires or hands over. An answer's current version is never marked unless the answer is retired.
- A helper who isn't a maintainer can open a conversation's history only if she has recorded a use there or been handed it. The server reads a saved reference only for the helper who typed it or was handed it, or for a maintainer.

Two things are checked as the server runs. Only a maintainer can set someone else's name, and the server won't start on another release's data if that offers a misleading version, or has a row ahead of the counter that orders events.

Everything else is only tested. That includes the whole page, the emails, invitations, which references count as one conversation, the order of each list, the figures, and that no reference or reason reaches the wrong person by some other route. The tests also compare generated histories with a plain model, have people act at once, crash the server, open earlier releases' data, and time the built server with thousands of uses.

## Known limits
- Short references that differ only in case are one conversation unless they have a "/" or an "=", so one tick clears both "aB7" and "Ab7", or "#41" in two trackers. A full link is safer.
- "PR #7" and "PR#7" are two conversations, and so are references that differ only by an invisible character or in how an accent is encoded.
- One thread is listed twice if its links differ by a host's "xn--" spelling or by an anchor that NOTES.md doesn't list, or if an earlier release told them apart.
- Searching the conversations goes by spelling, so another link to the same thread may find nothing.
- If a strike-out undoes a tick, a later tick there covers the older advice too, though whoever made it never saw that correction.
- A single tick isn't stopped if its card has only just appeared, even if that's because its mark was removed and made again in other words.
- Misleading words that are saved again while their answer is retired aren't marked, so a helper can copy them once it's offered again.
- Mending a correction leaves the old words on the other versions that have it, though the form names them.
- A use's confirmation goes on saying that the conversation is on her list after she has ticked it off, or the mark has been removed.
- "I didn't send it" on that confirmation doesn't ask first, and can't be undone.
- For ten seconds after a tick, reloading or signing out warns that it may not have been saved, though it was.
- A code block that's indented, as under a numbered step, is drawn as prose and loses its backticks. What's copied is right.
- Typing a new topic and pressing Enter chooses an existing one that contains it, so "git" becomes "github".
- The flags of England, Scotland and Wales are drawn with signs, since they're spelled in hidden characters.
- A helper who knows or guesses a reference can record a use there, and then read its history and reasons, and tick it off.
- Whoever reads the server's log can confirm a guess at a reference, since a conversation's id is a hash of it.
- A helper who is enabled again isn't emailed about what was marked meanwhile, and those conversations aren't shown as needing someone.
- Cover is asked for one conversation at a time, and each request can send every maintainer an email.
- An invitation from an earlier release may have no sender, and then outlasts whoever sent it. Withdraw it, or send it again.
- A rewording from an earlier release may be credited to whoever marked the version.
- A save that's too large is refused whole. That's a handover of about 19,000 conversations, or ticking off about 45,000 together, or 15,000 if the correction is 1,000 emoji.
- Nothing limits how much one helper may save, and an answer's versions and a conversation's history each come in one reply.
- Stet's pages are experimental, and `stet doc KNOWN.pages` lists their known bugs.

## Putting it online
For a hosting service, run `stet release --verify --target x86_64-linux-gnu` and then `stet deploy docker`, which adds a Dockerfile and out/backup. Ship everything in out/, and give it these settings. `stet doc DEPLOY BACKUPS` has the rest.
- HOST=0.0.0.0 serves other machines, and PORT is 8080 by default. HOSTS lists the names that people call it by, separated by commas, such as notes.example.com or a router's nas.lan or nas.fritz.box. The server refuses any other, apart from an address or a local name such as localhost.
- STET_BEHIND_PROXY=https says that a proxy in front of it handles TLS. With no proxy, as on a local network, set it to `none`. Passwords and cookies then travel unencrypted.
- DATA is the folder that it saves in, which has to be on a disk that lasts. After the first start, set DATA_THERE=1, so that it won't start empty if that disk is missing. Back it up with `out/backup --from FOLDER --to NEW_FOLDER`, and never with cp.
- ADMIN_EMAIL and ADMIN_PASSWORD add an admin, without whom nobody can be let in. Use an address that's yours, since its mail can reset the password. Any admin can demote or disable another, and if none can sign in, a new address adds one.
- SMTP is the mail relay's HOST:PORT, and SMTP_LOGIN is user:password@HOST if it needs a login. MAIL_FROM is the sender's address, and SITE_URL is where a mail's links lead. Without these, nobody can join or be invited, and nobody is emailed about corrections or cover.

## Changing it
The server is in src/ and the page is in site/. Start with src/records.stet for what's saved, src/owed.stet for what needs correcting, src/state/ for each table's rules, and src/access.stet for who may do what. The tests share the helpers in src/helpers.tests, and some need Chromium or Python 3.

    stet prove --thorough            # proves the claims
    stet test --thorough --scripts   # runs the tests, and tries the built server
    stet accept                      # records the saved types, after they change

The page is built from Stet's own parts, but three of those would break a rule:
- code_view's framed `Code` has a Copy button, which would hand out a reply without recording a use.
- A data table leaves rows undrawn, and whoever ticks off a version's whole list has to be shown it all.
- `dialog.confirm` would withdraw its question if that list emptied, and not say that none is left.
