# Notes

## Rules that always hold
### Who may do what
| Person | May |
|-|-|
| A visitor | Sign in, or create an account. |
| A newcomer | Manage their own account, and wait for a maintainer to let them in. |
| A helper | Read the library, add an answer, and revise one whose current version she wrote, including its title and topics. Record her uses. Follow up the conversations that she sent something to, or whose handover to her still lasts. Ask for cover on those in her list. |
| A maintainer | All of that. Also fix or retire any answer, mark versions as misleading, see and follow up every conversation, hand conversations over and take them back, and let in, invite or disable helpers. |
| An admin | All of that. Also give out roles, and demote or disable any other admin. |

Someone is *active* if they're a helper or above, and neither disabled nor merely invited.

- A helper can read a conversation's history, reference and reasons exactly when she has recorded a
  use there or been handed it, even if that was struck out or has ended. But she can record a use
  wherever she knows or guesses the reference. No email has a reference or a reason.
- Disabling someone, or lowering her role at all, withdraws for good each invitation of hers that
  hasn't been accepted. An invitation is from whoever last invited that address, and the People
  screen names her until it's accepted. One that an earlier release saved with no sender stays.

### Corrections
- A conversation needs correcting exactly when it received a misleading version, and hasn't been
  followed up since that version was both marked and sent there. Only a tick is a follow-up, and
  sending the fixed answer isn't.
- A helper's list has exactly the conversations that need correcting for a use that's hers to
  correct. That's the taker's while a handover covers it, and otherwise its sender's. So each is on
  someone's list, though she may not be active.
- Asking for cover, withdrawing, handing over and taking back never change what needs correcting.
- One tick clears a conversation for everyone. So when it's saved, it clears no use or correction
  that wasn't on the screen of whoever ticked. It can come to cover more, if a strike-out undoes an
  earlier tick.
- Ticking off together never ticks a conversation that isn't on her own list, even for a maintainer.
  The number that she's told is the number of follow-ups that were saved.
- Before she ticks off together, she's warned if anything that it would clear has been added or
  reworded since she opened that version or last pressed. That holds even if her list was empty or
  the mark was gone in between, and what left her list and came back counts as added.
- A helper can strike out her own use, for good. It stays in the history and needs no correction,
  and that never clears anyone else's. If it was her last standing use there, all of her follow-ups
  there are undone for good, and the page tells her. They stay if she's then a maintainer or an
  admin, but not for being a taker. Striking out a use twice does nothing more.
- A version is never marked without a correction, which is credited to whoever last changed its
  words. The answer's page shows that person and whoever last marked it, each with the time.
- A new mark also goes on that answer's unmarked versions that have the same words, with the same
  correction, and both forms say which those are. Words are the same if they differ only in the
  space at their ends. It doesn't reach a version that's already marked, one that's written later,
  or another answer.
- An answer that's on offer never has a misleading version, or the same words as one, as its current
  text. A save that would leave it so is refused whole. So to mark the current version, fix it in
  the same save, or retire the answer first.

### The record
- A use is recorded against the version that the helper saw, however old her screen is. Its
  confirmation names that version, and has its warnings and buttons, whichever she's now reading.
- A reply or a correction is drawn with all of its words, and with a sign such as `<U+202E>` for
  each hidden character, which then can't reorder it. Those are the control characters, the line
  and paragraph separators, and whatever Unicode says to draw as nothing. Tabs and line breaks get
  no sign, and nor does a single joiner or emoji selector after a character outside ASCII, or a
  keycap's selector. What's copied is what was saved, and the fields for typing have no signs.
- A version's text never changes, and no answer or version is ever deleted.
- A use is never deleted, or moved to another version, conversation or helper.
- A request for cover, a withdrawal, a handover or a taking back is never changed or deleted. The
  history shows each, with who, when, and any reason or taker.
- Nobody records anything in someone else's name, or out of order.

## Other rules
### The library
- The library lists the most used answers first. A search goes by its first 50 words.
- Topics are kept in lower case, and a blank one is dropped.
- Only a change to the reply makes a new version, and who changed a title or topics isn't saved. A
  fix doesn't bring back a retired answer.
- An open answer keeps showing the version that it opened with, and announces a newer one.

### Uses and references
- Two links are the same conversation if they differ only in http or https, the host's case, "www.",
  a final slash, whether or how accents after the host are escaped, or a GitHub or GitLab comment
  anchor. That's a number after "#issue-", "#issuecomment-", "#pullrequestreview-", "#discussion_r",
  "#discussioncomment-", "#commitcomment-", "#gistcomment-" or "#note_". A host may have accents.
- Other references ignore the space at their ends, and take any run of spaces for one, so "PR  #7"
  is "PR #7" but "PR#7" isn't. They ignore case too, unless they have a "/" or an "=". "#41" and a
  link to issue 41 are different conversations. The field says that a link is safer.
- A conversation is shown by its first reference that wasn't struck out. A helper only sees her own.
  Whoever has been handed it, even a maintainer, sees her own if she has typed one, struck out or
  not. Otherwise she sees the one that the maintainer saw when he last chose it for her.
- What's typed as the reference stays when the helper moves to another version. Recording it empties
  the field, unless she has typed something else meanwhile. The confirmation stays until she records
  again or leaves the answer.
- A use of a misleading version or a retired answer can still be recorded, since it may already have
  been sent. Its text isn't copied.

### Marks and ticks
- Each mark is reworded, made again or removed by itself. The forms for that name the answer's other
  versions whose correction has the same words, and say that they keep it.
- Editing a correction reopens nothing, unless the maintainer asks for that, which marks the version
  again. Removing a mark takes its correction off every list.
- A conversation's latest follow-up can be undone, by whoever made it or by a maintainer.
- "Recently followed up" has her last eight follow-ups, less any that she can no longer see.

### Ticking off together
- A misleading version's page lists the conversations where that version needs correcting and is the
  reader's to correct, each once, in the order of her list.
- Each has its reference, a link to its history, every sending of that version there that needs
  correcting, whoever made it, and any other correction that it needs.
- One button ticks them all off in one save, once she has confirmed. The question gives their count,
  and how many need another correction too. Only those that were listed when she pressed are ticked.
  Each gets a follow-up in her name, which is undone singly.
- One that has left her "To correct" list before the save is skipped, and isn't counted. If none is
  left, the page says so.
- One that has gained a use or a correction since she pressed, or whose correction has been reworded
  or marked again, is skipped too, and the page says how many. One that only needs less is ticked.

### Asking for cover
- A request needs a reason of up to 200 characters that isn't blank, and zero-width spaces count as
  blank. The conversation stays on her list, showing her request. Asking again replaces that, and
  she can withdraw it until it has ended.
- A handover or a follow-up there ends a request, and a taking back doesn't. One that hasn't ended
  counts whenever the conversation is on her list, so it can stop counting and count again.
- A waiting conversation *needs someone* if a request counts, or if none of the people whose lists
  it's on is active. The progress screen shows those people and requests, counts those
  conversations, and can be narrowed to them or to one person's list.

### Handing over
- A maintainer hands waiting conversations to one active taker, whose cards say who handed them
  over. The save is refused whole if she isn't active, or if any of them no longer needs correcting,
  or has been handed over or taken back since he chose it. After a refusal for a conversation, he
  chooses afresh.
- A handover covers everything sent there before it, even what's marked later. Anything sent
  afterwards is its own sender's.
- It lasts until the next follow-up there, even if she's disabled or nothing needs correcting. A
  follow-up that's undone, in any way, has ended no handover or request.
- A new handover replaces it for good. While it lasts, a maintainer can take it back for good, from
  the conversation's screen.
- Names needn't be unique. On the progress screen, in choosing a taker, and as an invitation's
  sender, a name is followed by its email address if another account has it too, or if it has an "@"
  and so could pass for that.

### Email
- A helper is emailed when a version is marked, or marked again, if a use of it is hers to correct.
  A taker gets one email for a handover, and taking it back emails the senders of whatever it
  covered that needs correcting. Each is skipped if her list is empty by then, or she isn't active.
- A request emails the active maintainers and admins, including one who asked, unless no request
  counts by then. The mail counts the conversations where one does.
- A mail that can't be sent, or that the relay refuses, is tried again until it would be skipped.
- Ticking off, undoing and striking out email nobody.
