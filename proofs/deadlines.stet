// The lemmas for the laws about how long an end can negotiate. All times are in microseconds.

part of proved

// How long the end will go on with the message that it's waiting to have answered.
spec fn time_left_on_message(end: Negotiator) -> Int {
  if end.phase == :overdue { return 0 }
  end.timer.retries_left * end.patience().retry_after.micros() + end.timer.time_to_retry.micros()
}

// How many more messages it may wait on after that.
spec fn messages_left(end: Negotiator) -> Int {
  offers_left =
    settings_count - end.bargain.offered.size() + Int(end.turn == 1 and end.would_give_way())
  in_this_start = if end.phase is :offering(_) { offers_left } else { messages_per_start - 1 }
  (end.patience().max_tries - end.false_starts) * messages_per_start + in_this_start
}

spec fn time_left(end: Negotiator) -> Int {
  messages_left(end) * time_per_message(end.patience()) + time_left_on_message(end)
}

// If no message arrives, there's only the hello that follows an unanswered offer.
spec fn time_left_in_silence(end: Negotiator) -> Int {
  match end.phase {
    :idle | :open(_) => time_per_message(end.patience())
    :calling(none) => time_left_on_message(end)
    :offering(_) => time_left_on_message(end) + time_per_message(end.patience())
    :calling(some(_)) | :overdue | :closed(_) | :failed(_) => 0
  }
}

// An end that calls while it reports a failure is off the clock, but its time counts down too.
spec fn awaits_an_answer(end: Negotiator) -> Bool {
  is_on_the_clock(end) or end.phase is :calling(some(_))
}

proof fn times_are_bounded(end: Negotiator) {
  claim 0 <= time_left_on_message(end) <= time_per_message(end.patience())
  claim 0 <= time_left_in_silence(end) <= 2 * time_per_message(end.patience())
  claim if awaits_an_answer(end) { 0 <= time_left(end) <= longest_negotiation(end.patience()) }
}

fn act_in_silence(edit end: Station, input: Input) {
  proved require not input.is_users_call() and input.message() is none
  claim end.negotiator.patience() == (old end.negotiator).patience()
  claim time_left_in_silence(end.negotiator) + time_spent(old end, input)
    <= time_left_in_silence(old end.negotiator)

  _ = act(edit end, input)
}

fn act_against_the_clock(edit end: Station, input: Input) {
  claim end.negotiator.patience() == (old end.negotiator).patience()
  claim if is_on_the_clock(end.negotiator) and not starts_the_clock(old end, input) {
    time_left(end.negotiator) + time_spent(old end, input) <= time_left(old end.negotiator)
  }

  // The time that counts down is never below zero, or above the longest negotiation.
  proof times_are_bounded(end.negotiator)
  act_and_count_down(edit end, input)
}

fn act_and_count_down(edit end: Station, input: Input) {
  claim end.negotiator.patience() == (old end.negotiator).patience()
  claim if is_on_the_clock(end.negotiator) and not starts_the_clock(old end, input) {
    counts_down(old end.negotiator, end.negotiator, time_spent(old end, input))
  }

  if input.message() is some(heard) {
    // Working on a bare Negotiator first keeps each search well inside its limit.
    var bare = copy end.negotiator
    bare_reply = hear_and_count_down(edit bare, heard)
    reply = act(edit end, input).reply
    prove follows_negotiator(old end, end, reply, bare, bare_reply)
  } else {
    _ = act(edit end, input)
  }
}

fn hear_and_count_down(edit end: Negotiator, heard: Message) -> Message? {
  spec is_proposal = heard.kind == :offer and heard.turn == 1 and heard.to == old end.next_ticket
  claim end.patience() == (old end).patience()
  claim if awaits_an_answer(old end) and awaits_an_answer(end) and not is_proposal {
    counts_down(old end, end, 0)
  }

  end.receive(heard)
}

// The end has used up some of the time for its message, or else has gone on to another.
spec fn counts_down(before: Negotiator, after: Negotiator, spent: Int) -> Bool {
  spent <= time_left_on_message(before)
    and (messages_left(after) < messages_left(before)
      or (messages_left(after) == messages_left(before)
        and time_left_on_message(after) + spent <= time_left_on_message(before)))
}

// A Station does with a message what its Negotiator would, unless it's the answer to a poll.
spec fn follows_negotiator(
  before: Station,
  after: Station,
  reply: Message?,
  bare: Negotiator,
  bare_reply: Message?,
) -> Bool {
  (identical(after.negotiator, bare) and reply == bare_reply)
    or (is_watching_an_open_link(before)
      and (identical(after.negotiator, before.negotiator) and reply is none
        or (after.negotiator.phase is :calling(_)
          and after.negotiator.false_starts == before.negotiator.false_starts
          and after.negotiator.patience() == before.negotiator.patience()
          and reply?.kind == :hello)))
}

// It makes one for the call that's unanswered, and one each time that it starts over.
spec fn proposals_left(end: Negotiator) -> Int {
  Int(end.phase is :calling(_) | :overdue) + end.patience().max_tries - end.false_starts
}

fn act_while_unsettled(edit end: Station, input: Input) -> Message? {
  proved require leaves_it_unsettled(input)
  claim proposals_left(end.negotiator) + Int(is_new_proposal(result, old end.negotiator.session))
    <= proposals_left(old end.negotiator) + Int(earns_another_proposal(old end, end))

  if input.message() is some(heard) {
    // Working on a bare Negotiator first keeps each search well inside its limit.
    var bare = copy end.negotiator
    bare_reply = hear_while_unsettled(edit bare, heard)
    reply = act(edit end, input).reply
    prove follows_negotiator(old end, end, reply, bare, bare_reply)
    return reply
  }

  act(edit end, input).reply
}

fn hear_while_unsettled(edit end: Negotiator, heard: Message) -> Message? {
  proved require heard.kind is :hello | :welcome | :offer
  claim proposals_left(end) + Int(is_new_proposal(result, old end.session))
    <= proposals_left(old end) + Int(insists(old end, end))

  end.receive(heard)
}
