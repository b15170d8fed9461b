# Notes

## Open questions
None.

## Rules that always hold
### Who may do what
| Person | May |
|-|-|
| A visitor | Sign in, or create an account. |
| A newcomer | Manage their own account, and wait for a maintainer to let them in. |
| A helper | Read the library, add an answer, and revise one whose current version she wrote. Record her uses. See the conversations that she has recorded a use in or been handed. Follow up those that she sent something to, or whose handover to her still lasts. Ask for cover on those in her list. |
| A maintainer | All of that. Also fix or retire any answer, mark versions as misleading, see and follow up every conversation, hand conversations over and take them back, and let in, invite or disable helpers. |
| An admin | All of that. Also give out roles, and demote or disable any other admin. |

Someone is *active* if they're a helper or above, and neither disabled nor merely invited.

Nobody gets in by an invitation whose sender has since been disabled or demoted.

### Corrections
- A conversation needs correcting exactly when it received a misleading version, and hasn't been
  followed up since that version was marked and sent there. So a follow-up covers only what was sent
  before it. It covers all of that, even if an earlier tick is then undone by a strike-out.
- One tick clears a conversation for everyone, so whoever ticks is shown every correction it needs.
- A helper's list has exactly the conversations that need correcting for a use that's hers to
  correct. That's the taker's while a handover covers it, and otherwise its sender's.
- Every conversation that needs correcting is on someone's list.
- Asking for cover, withdrawing, handing over and taking back never change what needs correcting.
- Only a maintainer or an admin hands over or takes back.
- A tick never clears a correction, or a use, that wasn't on the screen of whoever ticked.
- Ticking off a version's conversations together never ticks one that isn't on her own list, even
  for a maintainer. The number that she's told is the number of follow-ups that were saved.
- Ticking off together never clears anything that's new to her without warning her first.
- A helper who strikes out her last use in a conversation leaves no tick of hers there. Striking out
  never clears anyone else's correction.
- Only a maintainer marks a version as misleading, and never without a correction.
- When a version is newly marked, no version of that answer with the same words is left unmarked.
  Words are the same if they differ only in the space at their ends.
- The library never offers a misleading version as an answer's current text.

### The record
- A use is recorded against the version that the helper saw, however old her screen is.
- The confirmation that a helper sees is about the text that was recorded for her.
- A reply or a correction is drawn with all of its words, and with a sign for each hidden character,
  so a helper copies no words that were hidden from her. What she copies is what was saved.
- A version's text never changes, and no answer or version is ever deleted.
- A use is never deleted, or moved to another version, conversation or helper.
- Nobody records anything in someone else's name, or out of order.
- A correction is credited to whoever last changed its words.
- A request for cover, a withdrawal, a handover or a taking back is never changed or deleted.
- Whoever has recorded a use in a conversation may read its history, even if she struck that out.
  So may whoever has been handed it, even once that has ended.
- A helper learns a conversation's reference, or a reason given there, only if she has recorded a
  use there or been handed it. No email has either.

## Other rules
- An invitation's sender is whoever last invited that address. Disabling her, or lowering her role
  at all, withdraws every one of hers that hasn't been accepted. Enabling her brings none back.
  The People screen names the sender until it's accepted.
- Two links are the same conversation if they differ only in http or https, the host's case, "www.",
  a final slash, whether or how accents after the host are escaped, or a GitHub or GitLab comment
  anchor. That's a number after "#issue-", "#issuecomment-", "#pullrequestreview-", "#discussion_r",
  "#discussioncomment-", "#commitcomment-", "#gistcomment-" or "#note_". A host may have accents,
  but its "xn--" spelling counts as another host.
  Other references ignore spacing, and case too unless they have a "/" or an "=", and so may hold a
  link. "#41" and a link to issue 41 are different conversations. Short references that look alike
  are one conversation, even if they're from two trackers, and the field says that a link is safer.
- An open answer keeps showing the version that it opened with, and announces a newer one. What's
  typed as the reference stays when the helper moves to another version.
- A use's confirmation names the version that was recorded, and its warnings and buttons are for that
  version, whichever she's reading. It stays until she records again or leaves the answer. The field
  empties, unless she has typed something else meanwhile.
- A use of a misleading version or a retired answer can still be recorded, since it may already have
  been sent. Its text isn't copied.
- A helper can strike out her own use, if she didn't send it or mistyped the reference. It stays in
  the history, needs no correction, and can't be restored.
- If that was her last standing use there, all of her follow-ups there are undone, even those that
  aren't the latest, and the page tells her. Whatever no remaining follow-up covers needs correcting
  again. Recording there again doesn't bring them back. They stay if she's a maintainer or an admin
  when she strikes out, but not for being a taker. Striking out the same use twice does nothing more.
- A conversation is shown by its first reference that wasn't struck out. A helper only sees her own.
  Whoever has been handed it, even a maintainer, sees her own if she has typed one, struck out or
  not. Otherwise she sees the one that the maintainer saw when he last chose it for her.
- Sending the fixed answer isn't a follow-up. Only a tick is.
- A conversation's latest follow-up can be undone, by whoever made it or by a maintainer. No undo
  sends an email.
- Marking a version, by itself or with a fix, also marks that answer's unmarked versions that have
  the same words, with the same correction. Both forms say which go together. One that's already
  marked keeps its mark, and reopens nothing. A mark never reaches another answer, whatever its
  words. Afterwards each mark is reworded, made again or removed by itself.
- The forms for rewording a correction and removing a mark name the answer's other versions whose
  correction has the same words, and say that they keep it.
- Editing a correction reopens nothing, unless the maintainer asks for that, which marks the version
  again. Removing a mark takes its correction off every list.
- An answer's page shows who last marked a version, and who last changed its correction's words,
  each with the time. Marking again in the same words leaves them under their writer's name. A
  rewording that was saved before this was kept is still under the name of whoever marked it.
- To mark an answer's current version, fix it in the same save, or retire the answer first. An
  answer that's on offer can't have the same words as one of its misleading versions, and a save
  that would leave it so is refused whole.
- Only a change to the reply makes a new version. A fix doesn't bring back a retired answer.
- Whoever may revise an answer may change its title and topics, even after a maintainer has. Who did
  so isn't saved.
- Names needn't be unique. On the progress screen, in choosing a taker, and as an invitation's
  sender, a name is followed by its email address if another account has it too, or if it has an "@"
  and so could pass for that.
- The library lists the most used answers first. Topics are kept in lower case, and a blank one is
  dropped.
- A search goes by its first 50 words.
- A helper is emailed when a version is marked, or marked again, if a use of it is hers to correct,
  unless her list is empty by then or she isn't active. A disabled helper's conversations still need
  correcting. A mail that can't be sent, or that the relay refuses, is tried again until then.

### Ticking off together
- A misleading version's page lists the conversations where that version needs correcting and is the
  reader's to correct, each once, in the order of her list. With none, nothing is added to the page.
- Each has its reference, a link to its history, and every sending of that version there that needs
  correcting, whoever made it. It also shows any other correction that it needs, since a tick clears
  that too.
- One button ticks them all off in one save, once she has confirmed. The question gives their count,
  and how many need another correction too. Only those that were listed when she pressed are ticked.
- The question warns if anything that it would clear has been added or reworded since she opened
  that version or last pressed, even if her list was empty or the mark was gone in between. What
  left her list and came back counts as added.
- Each gets an ordinary follow-up in her name, which is undone singly. Nobody is emailed.
- One that has left her "To correct" list before the save is skipped, and isn't counted. If none is
  left, the page says so.
- One that has gained a use or a correction since she pressed, or whose correction has been reworded
  or marked again, is skipped too, and the page says how many. One that only needs less is ticked.

### Asking for cover
- A helper can ask for cover on a conversation in her list, with a reason of up to 200 characters
  that isn't blank. Zero-width spaces count as blank. It stays on her list, showing her request.
  Asking again replaces that, and she can withdraw it until it has ended.
- A handover or a follow-up there ends a request, and a taking back doesn't. One that hasn't ended
  counts whenever the conversation is on her list, so it can stop counting and count again.
- A request emails the active maintainers and admins, including one who asked, unless no request
  counts by then. The mail counts the conversations where one does.
- A waiting conversation *needs someone* if a request counts, or if none of the people whose lists
  it's on is active. The progress screen shows those people and requests, counts those
  conversations, and can be narrowed to them or to one person's list.

### Handing over
- A maintainer hands waiting conversations to one active taker, who gets one email. The save is
  refused whole if she isn't active, or if any of them no longer needs correcting, or has been
  handed over or taken back since he chose it. After a refusal for a conversation, he chooses afresh.
- A handover covers everything sent there before it, even what's marked later. Anything sent
  afterwards is its own sender's. Uses keep their senders, and no figure changes.
- The taker's card says who handed it over. Senders can still tick from the conversation's screen.
- It lasts until the next follow-up there, even if she's disabled or nothing needs correcting. A
  follow-up that's undone, in any way, has ended no handover or request.
- A new handover replaces it for good. While it lasts, a maintainer can take it back for good, from
  the conversation's screen. That emails the senders of whatever it covered that needs correcting.
- The history shows each request, withdrawal, handover and taking back, with who, when, and any
  reason or taker.
