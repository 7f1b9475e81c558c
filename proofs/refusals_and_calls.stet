// The lemmas for the laws about refusals and answers. Each keeps the law's own record, and shows
// that the end's state agrees with it.

part of proved

spec fn remembers(end: Negotiator, refused: Options) -> Bool {
  if end.phase is :offering(_) { refused == end.bargain.refused }
}

fn act_and_note_refusals(edit end: Station, edit refused: Options, input: Input) -> Message? {
  proved require remembers(end.negotiator, refused)
  claim remembers(end.negotiator, refused) and not breaks_a_refusal(result, refused)

  (session, turn) = (end.negotiator.session, end.negotiator.turn)
  reply = act(edit end, input).reply
  is_new = end.negotiator.session != session

  // A step that insists on its check keeps to the refusals of the session before.
  if is_new and input.message()?.to != session.mine { refused = Options {} }
  if input.message() is some(heard) and heard.kind == :offer {
    is_in_turn = Session { mine: heard.to, theirs: heard.from } == session
      and (heard.turn == Int(turn) + 1 or (heard.turn == 1 and turn == 1))
    if is_new or is_in_turn { refused = refused.union(heard.refused) }
  }

  reply
}

spec fn remembers_call(end: Negotiator, call: Ticket?) -> Bool {
  if end.phase is :calling(_) | :overdue { call == end.next_ticket } else { call is none }
}

// A call is over when the end joins a negotiation, finds a loop or is closed, and not when its
// tries run out.
fn act_and_note_calls(edit end: Station, edit call: Ticket?, input: Input) -> Message? {
  proved require remembers_call(end.negotiator, call)
  claim remembers_call(end.negotiator, call)
  claim treats_answer_rightly(old end, old call, input, end, result)

  session = end.negotiator.session
  reply = act(edit end, input).reply
  if end.negotiator.session != session
      or end.negotiator.phase is :failed(:looped_back) | :closed(_) {
    call = none
  }

  // An open end's hello is only a poll, or a test for a loop.
  if reply is some(sent) and sent.kind == :hello and end.status() is not :open(_) {
    call = sent.from
  }

  reply
}
