// The steps for the laws about how long an end can negotiate. All times are in microseconds.

part of proved

// How long the end will go on with the message that it's waiting to have answered.
spec fn time_left_on_message(end: Negotiator) -> Int {
  if end.phase == :overdue { return 0 }
  end.retries_left * end.patience.retry_after.micros() + end.time_to_retry.micros()
}

// How many more messages it may wait on after that. A start has a hello and up to 64 offers.
spec fn messages_left(end: Negotiator) -> Int {
  in_this_start = if end.phase is :offering(_) { (127 - Int(end.turn)) / 2 } else { 64 }
  (end.patience.max_tries - end.false_starts) * 65 + in_this_start
}

spec fn time_left(end: Negotiator) -> Int {
  messages_left(end) * time_per_message(end.patience) + time_left_on_message(end)
}

// If no message arrives, there's only the hello that follows an unanswered offer.
spec fn time_left_in_silence(end: Negotiator) -> Int {
  match end.phase {
    :idle | :open(_) => time_per_message(end.patience)
    :calling(none) => time_left_on_message(end)
    :offering(_) => time_left_on_message(end) + time_per_message(end.patience)
    :calling(some(_)) | :overdue | :closed(_) | :failed(_) => 0
  }
}

proof fn times_are_bounded(end: Negotiator) {
  claim 0 <= time_left_on_message(end) <= time_per_message(end.patience)
  claim 0 <= time_left_in_silence(end) <= 2 * time_per_message(end.patience)
  claim if end.is_waiting() or end.phase == :overdue {
    0 <= time_left(end) <= longest_negotiation(end.patience)
  }
}

fn act_in_silence(edit end: Station, input: Input) {
  proved require not input.is_users_call() and input.message() is none
  claim end.negotiator.patience == old end.negotiator.patience
  claim time_left_in_silence(end.negotiator) + time_spent(old end, input)
    <= time_left_in_silence(old end.negotiator)

  _ = act(edit end, input)
}

fn act_against_the_clock(edit end: Station, input: Input) {
  claim end.negotiator.patience == old end.negotiator.patience
  claim if is_on_the_clock(end) and not starts_the_clock(old end, input) {
    time_left(end.negotiator) + time_spent(old end, input) <= time_left(old end.negotiator)
  }

  proof times_are_bounded(end.negotiator)
  _ = act(edit end, input)
}

// It makes one for the call that's unanswered, and one each time that it starts over.
spec fn proposals_left(end: Negotiator) -> Int {
  Int(end.phase is :calling(_) | :overdue) + end.patience.max_tries - end.false_starts
}

fn act_while_unsettled(edit end: Station, input: Input) -> Message? {
  proved require leaves_it_unsettled(input)
  claim proposals_left(end.negotiator) + Int(is_new_proposal(result, old end.negotiator.session))
    <= proposals_left(old end.negotiator) + Int(is_call_by_watch(old end, end))

  reply = act(edit end, input).reply

  // Taking the parts one at a time keeps each search well inside its limit.
  spec before = old end.negotiator
  prove if is_new_proposal(reply, before.session) {
    before.phase is :calling(_) | :overdue and end.negotiator.phase is :offering(_)
  }

  prove if end.negotiator.phase is :calling(_) | :overdue
      and before.phase is not :calling(_) | :overdue {
    end.negotiator.false_starts > before.false_starts or is_call_by_watch(old end, end)
  }

  reply
}
