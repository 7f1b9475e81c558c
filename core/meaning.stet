// What a message amounts to, given the state of the end that receives it. Nothing here changes that
// state: `Negotiator.receive` acts on the answer.

part of negotiator

type Meaning =
  | echo
  | call
  | poll
  | welcome
  | proposal
  | crossed_proposal    // It crossed this end's proposal, which gives way.
  | overruled_proposal  // It crossed this end's proposal, which stands.
  | counteroffer
  | ending(Phase)
  | goodbye
  | goodbye_ahead_of_users_call
  | answer_after_goodbye
  | repeated_offer
  | stale

fn Negotiator.meaning_of(self, message: Message) -> Meaning {
  if message.from == 0 { return :stale }
  if @is_echo(message) { return :echo }
  if message.is_poll() { return :poll }
  if message.kind == :hello { return :call }

  is_proposal = message.kind == :offer and message.turn == 1
  if message.to == @next_ticket {
    if is_proposal { return :proposal }
    is_answer = message.kind == :welcome and @phase is :calling(_) | :overdue
    return if is_answer { :welcome } else { :stale }
  }

  if message.kind == :goodbye { return @meaning_of_goodbye(message) }
  if message.to != @session.mine or message.from != @session.theirs { return :stale }

  // Earlier versions keep their ticket when they close, so they take up the proposal that this end
  // gave up for their goodbye. They'd be left open by themselves.
  if @phase == :closed(:other_end) and @is_unanswered and message.kind is :offer | :accept {
    return :answer_after_goodbye
  }

  :offering(offered) = @phase else {
    is_repeat = message.kind == :offer and @has_last_word() and Int(message.turn) + 1 == @turn
    return if is_repeat { :repeated_offer } else { :stale }
  }

  if is_proposal and @turn == 1 {
    return if @would_give_way() { :crossed_proposal } else { :overruled_proposal }
  }

  if message.turn != Int(@turn) + 1 { return :stale }

  match message.kind {
    :offer => :counteroffer
    :accept => if message.options == offered.options() { :ending(:open(offered)) } else { :stale }
    :refuse => :ending(disagreement(@policy, @bargain.refused.union(message.refused)))
    :circling => :ending(:failed(:circling))
    :hello | :welcome | :goodbye => :stale
  }
}

// Whether a message is one that this end may have just sent, which shows that the cable is looped.
fn Negotiator.is_echo(self, message: Message) -> Bool {
  // A poll has its number in place of a ticket, so it's known by where it's addressed.
  is_from_session = if message.is_poll() {
    message.to == @session.theirs
  } else {
    message.from == @session.mine
  }

  // Once this end is calling, those are old. The loop may be gone, so they mustn't stop the call.
  if is_from_session { return @phase is not :calling(_) }
  if message.is_poll() { return false }

  // A call or a welcome has the next ticket. Closing uses that up, so one that was sent just before
  // the close has the ticket before.
  message.from == @next_ticket
    or (@phase is :closed(_) and ticket_after(message.from) == @next_ticket)
}

fn Negotiator.meaning_of_goodbye(self, goodbye: Message) -> Meaning {
  if @phase is :closed(_) { return :stale }

  // An open end's welcome has the ticket after its link's, so this end had called that very link.
  is_ahead_of_proposal = @is_unanswered and ticket_after(goodbye.from) == @session.theirs
  is_for_session = goodbye.to == @session.mine and goodbye.from == @session.theirs
  if not (is_for_session or is_ahead_of_proposal) { return :stale }

  // The user's call stands, unless the link that has been closed came of that call or a later one.
  // One that this end made by itself gives way.
  if @users_call is some(ticket) and not (ticket <= goodbye.to <= @session.mine) {
    return if is_ahead_of_proposal { :goodbye_ahead_of_users_call } else { :stale }
  }

  :goodbye
}

// If both ends propose at once, the one with the lower ticket gives way. A proposal that insists on
// a check never does, since it's in the middle of a bargain.
pub fn Negotiator.would_give_way(self) -> Bool {
  @session.mine < @session.theirs and @bargain.offered.size() == 1
}
