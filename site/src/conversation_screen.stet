// Everything that one conversation has been sent, and what it still needs.
import calls
import locale
import widgets/dialog
import widgets/toasts
import ../../src/conversations { Event, SentText, ShownHandover, VersionText }
import ../../src/corrections
import ../../src/handovers
import ./reference { OutsideLink, short_name }
import ./reply_text { ReplyText }
import ./shell { Shell }
import ./status_badge { StatusBadge }
import ./striking_out { strike_out }
import ./task_card { TaskCard }

view ConversationScreen(id: Text) at "/conversations/{id}" in Shell {
  live history = await Server.conversations.history(id)

  <title>{short_name(@history.reference)}</title>
  <header>
    <h1>{short_name(@history.reference)}</h1>
    if @history.to_do is none { <OutsideLink reference={@history.reference}/> }
  </header>
  <div class="stack reading" tabindex="-1">
    if @history.to_do is some(item) {
      <TaskCard item={item}>"This conversation needs correcting"</TaskCard>
    } else {
      <p class="alert success">"Nothing here needs correcting."</p>
    }
    if @history.handover is some(handover) { <HandoverNotice id={id} handover={handover}/> }
  </div>
  <h2>"What happened"</h2>
  <ol class="timeline reading" tabindex="-1">
    for entry in @history.events {
      match entry.what {
        :sent(sent) => <UseEntry entry={entry} sent={sent} texts={@history.texts}/>
        :followed_up(texts) => <FollowUpEntry entry={entry} texts={texts}/>
        :asked_for_cover(reason) => <CoverEntry
          entry={entry}
          deed="asked for cover"
          reason={reason}
        />
        :withdrew => <CoverEntry entry={entry} deed="withdrew the request for cover"/>
        :handed_over(taker) => <CoverEntry entry={entry} deed="handed it over to {taker}"/>
        :taken_back => <CoverEntry entry={entry} deed="took the handover back"/>
      }
    }
  </ol>
}

view HandoverNotice(id: Text, handover: ShownHandover) {
  live decision = calls.deciding_on(handover.step)

  fn take_back() {
    await Server.handovers.take_back(id, @decision.seen)
    toasts.show("It's back with its senders.", kind: :success)
  }

  <div class="alert notice handover">
    <p>"This has been handed to {handover.taker}, until the next follow-up."</p>
    if handover.may_take_back {
      <button class="small" on.click={await take_back()}>"Take it back"</button>
    }
  </div>
}

view UseEntry(entry: Event, sent: SentText, texts: [VersionText]) {
  var was_opened = false  // A long conversation's texts are too many to draw unasked.

  fn ask_to_strike_out() {
    is_sure = await dialog.confirm(
      "Strike out this use?",
      detail: "Do this only if the text never reached this conversation. It won't be listed for any correction, and you can't undo that.",
      accept: "Strike it out",
      is_destructive: true,
    )
    if is_sure { await strike_out(entry.id) }
  }

  <li tabindex="-1">
    <div class="row">
      <p class="summary" class.struck={sent.status is :struck_out}>
        "{entry.person} sent version {sent.number} of "
        <a href="/answers/{sent.answer_id}?version={sent.number}">{sent.title}</a>
      </p>
      <StatusBadge status={sent.status}/>
    </div>
    <div class="row">
      <small class="muted">{locale.date_time(entry.at)}</small>
      if entry.may_undo {
        <button class="link small" on.click={await ask_to_strike_out()}>"I didn't send it"</button>
      }
    </div>
    <details on.toggle={@was_opened = true}>
      <summary>"The text as it was then"</summary>
      if @was_opened {
        version = texts.first_where(
          it => it.answer_id == sent.answer_id and it.number == sent.number
        ) else panic("a history has the text of each of its uses")
        <ReplyText text={version.text}/>
      }
    </details>
  </li>
}

view FollowUpEntry(entry: Event, texts: [Text]) {
  <li class="follow-up">
    <p class="summary">"{entry.person} followed up"</p>
    <div class="row">
      <small class="muted">{locale.date_time(entry.at)}</small>
      if entry.may_undo {
        <button class="link small" on.click={await Server.corrections.undo(entry.id)}>
          "Undo this follow-up"
        </button>
      }
    </div>
    for i, text in texts key i {
      <div class="correction settled"><ReplyText text={text}/></div>
    }
  </li>
}

view CoverEntry(entry: Event, deed: Str, reason: Str? = none) {
  <li class="cover">
    <p class="summary">"{entry.person} {deed}"</p>
    <small class="muted">{locale.date_time(entry.at)}</small>
    if reason is some(words) { <p class="correction settled reason">{words}</p> }
  </li>
}
