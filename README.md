# Answers We Must Take Back

A library of stock replies for an open source project's helpers, which remembers where each version was used.

A helper finds an answer, notes the conversation, and gets the text to paste. When a maintainer fixes an answer, they can mark earlier versions as misleading and write a correction. Each helper who sent one is emailed, gets a list of conversations to go back to, and ticks them off. Maintainers see how far each correction has got, and can follow up for someone who has left.

[NOTES.md](NOTES.md) has the rules, who may do what, and two open questions about [SPEC.md](SPEC.md).

## Starting it
It's written in Stet. Its tests and `stet run --watch` need Node 22.15 or later, and some tests need Chromium or Python 3.

    ADMIN_EMAIL=you@example.com ADMIN_PASSWORD=choose-a-password stet run --watch

Open http://127.0.0.1:8081 and sign in as that admin. On the People screen, invite the team, or let in those who have made their own accounts. `stet run` prints any mail instead of sending it. The server also starts with no settings, but then there's nobody to let anyone in.

    stet prove --thorough            # proves the claims
    stet test --thorough --scripts   # runs the tests, and tries the built server
    stet accept                      # records the saved types, after they change
    stet release                     # writes the server, with the page in it, to out/

src/ is the server and site/ is the page. Start reading at src/records.stet for what's saved, src/owed.stet for which conversations need correcting, src/state.stet for the rules on every change, and src/access.stet for who may do what.

## What's proved
These trust Stet's store and its sign-in.
- The server finds exactly the uses that need correcting, for a given helper or conversation: those of a misleading version, with no follow-up since it was marked and sent. Making the lists and figures from those is only tested.
- Marking a version makes every use of it that isn't struck out need correcting, and a new use of a marked version needs it too, whatever was followed up before. Marking one again, while editing its correction, is only tested.
- A use is saved against the version that the page names. That the page names the one on its screen, and that an old one isn't refused, is only tested.
- A tick makes no difference to whether any other conversation needs correcting.
- No change can delete an answer, alter or delete a version, or alter or delete a use, except that its helper can strike it out.
- Nobody can save a version, a use, a new mark or a follow-up in someone else's name. Only a maintainer or an admin can change the marks, or undo another's follow-up.
- An answer's current version is never marked as misleading, unless the answer is retired.
- A saved reference can only be opened for the helper who typed it, a maintainer or an admin. That no reply gives one away by other means is only tested.

## What's only tested
Everything else, including the whole page. In particular:
- A tick is refused if the conversation's corrections have changed since they were shown. That's checked on every call.
- Which references count as the same conversation, who may tick one off or revise an answer, and the emails.
- Old screens, people acting at once, lost replies, crashes and restarts. Generated histories are compared with a plain model, in src/owed.tests.

## Parts of the page
It uses Stet's look, data tables, diff and code views, dialogs, menus, toasts, MultiSelect, avatars, relative times and icons. These were left:
- code_view's framed `Code`, whose Copy button would hand out text without recording a use. Its bare `Lines` are used.
- Tabs, for choosing a version. That list is also the answer's history, with a note and a count in each row.
- Shortcuts and tooltips. The search has the focus on the first screen, and the main buttons all have words.

## Putting it online
Stet's pages are experimental, and `stet doc KNOWN.pages` lists their known bugs.

For a hosting service, run `stet release --verify --target x86_64-linux-gnu` and then `stet deploy docker`, which adds a Dockerfile and out/backup. Ship everything in out/, and give it these settings. `stet doc DEPLOY BACKUPS` has the rest.
- HOST=0.0.0.0 serves other machines, and PORT is 8080 by default. HOSTS lists the names that people call it by, separated by commas, such as notes.example.com or a router's nas.lan or nas.fritz.box. The server refuses any other, apart from an address or a local name such as localhost.
- STET_BEHIND_PROXY=https says that a proxy in front of it handles TLS. With no proxy, as on a local network, set it to `none`. Passwords and cookies then travel unencrypted.
- DATA is the folder that it saves in, which has to be on a disk that lasts. After the first start, set DATA_THERE=1, so that it won't start empty if that disk is missing. Back it up with `out/backup --from FOLDER --to NEW_FOLDER`, and never with cp.
- ADMIN_EMAIL and ADMIN_PASSWORD add an admin. Use an address that's yours, since its mail can reset the password. If no admin can sign in, a new address adds another.
- SMTP is the mail relay's HOST:PORT, and SMTP_LOGIN is user:password@HOST if it needs a login. MAIL_FROM is the sender's address, and SITE_URL is where a mail's links lead. Without these, nobody can join or be invited, and helpers aren't emailed.
