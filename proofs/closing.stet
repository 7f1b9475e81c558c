// The steps for the laws about closing.

part of proved

// The end is still in the agreement's session and expects its data, though it may be calling.
spec fn awaits_goodbye(end: Station, agreement: Agreement) -> Bool {
  end.negotiator.session == agreement.session
    and agreement.session.has_two_ends()
    and end.negotiator.phase is :open(_) | :calling(_) | :overdue
    and (if end.negotiator.users_call is some(ticket) { ticket <= agreement.session.mine })
    and end.negotiator.policy.permits(agreement.settings)
    and end.expected.latest?.agreement == agreement
    and end.expected.earlier is none
}

fn act_before_goodbye(edit end: Station, agreement: Agreement, input: Input) -> Bool {
  proved require awaits_goodbye(end, agreement) and is_unprompted(input)
  claim awaits_goodbye(end, agreement)
  claim 0 <= Int(end.negotiator.next_ticket) - old end.negotiator.next_ticket <= 1
  claim if input is :frame(header, payload) and agreement.admits(header, payload.size) { result }

  act(edit end, input).delivers
}

fn hear_goodbye(edit end: Station, agreement: Agreement, goodbye: Message) -> Message? {
  proved require awaits_goodbye(end, agreement) and goodbye.from != end.negotiator.next_ticket
  proved require goodbye.kind == :goodbye
    and Session { mine: goodbye.to, theirs: goodbye.from } == agreement.session
  claim result is none and end.status() == :closed(:other_end)

  hear(edit end, goodbye)
}

fn act_and_note_goodbye(edit end: Station, edit has_said_it: Bool, input: Input) -> Message? {
  proved require has_said_it == end.negotiator.has_said_goodbye()
  claim has_said_it == end.negotiator.has_said_goodbye()
  claim (result?.kind == :goodbye) == is_goodbye_due(old end, old has_said_it, input)

  reply = act(edit end, input).reply
  has_said_it = end.status() is :closed(_) and (has_said_it or reply?.kind == :goodbye)
  reply
}
