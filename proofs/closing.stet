// The lemmas for the laws about closing.

part of proved

// The end still expects the agreement's data. It may be calling, or may have proposed a session to
// the ticket that the other end was giving out while it was open.
spec fn awaits_goodbye(end: Station, agreement: Agreement) -> Bool {
  (it, link) = (end.negotiator, agreement.session)
  link.has_two_ends()
    and it.phase is :open(_) | :calling(_) | :overdue | :offering(_) | :failed(:no_answer)
    and (if it.users_call is some(ticket) { ticket <= link.mine })
    and it.policy.permits(agreement.settings)
    and if it.session == link {
      it.phase is not :offering(_)
        and end.expected.latest?.agreement == agreement
        and end.expected.earlier is none
    } else {
      it.is_unanswered
        and it.session.mine > link.mine
        and it.session.theirs == link.theirs + 1
        and end.expected.latest is some(latest)
        and latest.agreement.session == it.session
        and it.policy.permits(latest.agreement.settings)
        and end.expected.earlier?.agreement == agreement
    }
}

fn act_before_goodbye(edit end: Station, agreement: Agreement, input: Input) -> Reaction {
  proved require awaits_goodbye(end, agreement)
    and stays_clear_of(agreement.session, end.negotiator, 0)
  proved require input is :tick(_) | :step_down | :frame(_, _)
  proved require if input.message() is some(heard) {
    is_answer_from(agreement.session.theirs + 1, heard)
  }

  claim awaits_goodbye(end, agreement)
  claim 0 <= Int(end.negotiator.next_ticket) - old end.negotiator.next_ticket <= 1
  claim if input is :frame(header, payload) and agreement.admits(header, payload.size) {
    result.delivers
  }

  claim if result.reply is some(sent) { sent.to <= agreement.session.theirs + 1 }

  if input.message() is some(heard) {
    // Working on a bare Negotiator first keeps each search well inside its limit.
    var bare = copy end.negotiator
    bare_reply = hear_welcome(edit bare, heard)
    reaction = act(edit end, input)
    prove follows_negotiator(old end, end, reaction.reply, bare, bare_reply)
    return reaction
  }

  act(edit end, input)
}

// The other end's welcome either changes nothing, or leads to a proposal.
fn hear_welcome(edit end: Negotiator, welcome: Message) -> Message? {
  proved require welcome.kind == :welcome and not end.has_ticket(welcome.from)
  claim if result is some(sent) {
    sent.to == welcome.from
      and end.phase is :offering(_)
      and end.is_unanswered
      and end.session == Session { mine: old end.next_ticket, theirs: welcome.from }
      and end.users_call == old end.users_call
  } else {
    identical(end, old end)
  }

  end.receive(welcome)
}

fn hear_while_closed(edit end: Station, message: Message) {
  proved require end.status() == :closed(:this_end) and message.to < end.negotiator.next_ticket
  claim end.status() == :closed(:this_end)
  claim end.negotiator.next_ticket == old end.negotiator.next_ticket

  _ = hear(edit end, message)
}

fn hear_goodbye(edit end: Station, agreement: Agreement, goodbye: Message) -> Message? {
  proved require awaits_goodbye(end, agreement)
    and stays_clear_of(agreement.session, end.negotiator, 0)
  proved require goodbye.kind == :goodbye
    and Session { mine: goodbye.to, theirs: goodbye.from } == agreement.session
  claim result is none and end.status() == :closed(:other_end)

  hear(edit end, goodbye)
}

fn act_and_note_goodbye(edit end: Station, edit has_said_it: Bool, input: Input) -> Message? {
  proved require has_said_it == end.negotiator.has_said_goodbye()
  claim has_said_it == end.negotiator.has_said_goodbye()
  claim (result?.kind == :goodbye) == is_goodbye_due(old end, old has_said_it, input)

  reply = act(edit end, input).reply
  has_said_it = end.status() == :closed(:this_end) and (has_said_it or reply?.kind == :goodbye)
  reply
}
