// Why two ends agree whenever they can, if no message is lost.
//
// Whatever an end has offered and had declined is something that the other doesn't permit, and
// whatever it holds back has an option that the other doesn't support. So when it has nothing left
// to offer, no settings suit both. Likewise, when a step has no offer left that keeps its check, no
// such settings suit both. A step that turns down what it permits goes on in a new session, where
// the other end's offers begin again.

part of proved

// Goes from the call to the end.
fn follow_call(edit caller: Station, edit other: Station, hello: Message) {
  proved require has_called(caller.negotiator, other.negotiator, hello)
  claim terminates
  claim have_right_outcome(caller, other)
  claim keeps_policy(caller, old caller) and keeps_policy(other, old other)
  claim keeps_step(caller, old caller) and ends_safely(caller.negotiator, other.negotiator)

  var offer = greet(edit caller, edit other, hello) else return
  loop {
    // These are defined below, and each turn preserves them.
    invariant is_due(caller.negotiator, other.negotiator, offer) and keeps_step(caller, old caller)
    invariant offer.turn == 1 or other.negotiator.steps.current is none
    decreases settings_count - caller.negotiator.bargain.offered.size()

    offer = take_turn(edit caller, edit other, offer) else return
    offer = take_turn(edit other, edit caller, offer) else return
  }
}

// Goes from an offer to the next, or else to the end.
fn take_turn(edit sender: Station, edit receiver: Station, offer: Message) -> Message? {
  proved require is_due(sender.negotiator, receiver.negotiator, offer)
  claim keeps_policy(sender, old sender) and keeps_policy(receiver, old receiver)
  claim keeps_step(sender, old sender)
  claim if offer.turn == 1 {
    receiver.negotiator.steps.current is none
  } else {
    keeps_step(receiver, old receiver)
  }

  claim if result is some(next) {
    is_due(receiver.negotiator, sender.negotiator, next)
      and identical(sender, old sender)
      and (next.turn != 1 or receiver.negotiator.steps.current is not none)
      and (offer.turn == 1 or has_made_an_offer(receiver.negotiator, old receiver.negotiator))
  } else {
    have_right_outcome(sender, receiver)
      and ends_safely(sender.negotiator, receiver.negotiator)
      and ends_safely(receiver.negotiator, sender.negotiator)
  }

  reply = if offer.turn == 1 {
    answer_proposal(sender.negotiator, edit receiver, offer)
  } else {
    answer_counteroffer(sender.negotiator, edit receiver, offer)
  }

  answer = try reply
  if answer.kind == :offer { return answer }
  hear_last_word(edit sender, receiver, answer)
  none
}

fn greet(edit caller: Station, edit other: Station, hello: Message) -> Message? {
  proved require has_called(caller.negotiator, other.negotiator, hello)
  claim keeps_policy(caller, old caller) and keeps_policy(other, old other)
  claim keeps_step(caller, old caller)
  claim result is some(proposal) and has_proposed(caller.negotiator, other.negotiator, proposal)

  welcome = try answer_call(caller.negotiator, edit other, hello)
  propose(edit caller, other.negotiator, hello, welcome)
}

fn propose(edit caller: Station, other: Negotiator, hello: Message, welcome: Message) -> Message? {
  proved require has_called(caller.negotiator, other, hello)
  proved require welcome == Message { kind: :welcome, from: other.next_ticket, to: hello.from }
  claim keeps_policy(caller, old caller) and keeps_step(caller, old caller)
  claim result is some(proposal) and has_proposed(caller.negotiator, other, proposal)

  // This is `hear`, written out, since the search runs past its limit otherwise.
  bytes = welcome.encode()
  caller.receive(message_header, bytes).reply
}

fn answer_call(caller: Negotiator, edit other: Station, hello: Message) -> Message? {
  proved require has_called(caller, other.negotiator, hello)
  claim identical(other, old other)
  claim result == Message { kind: :welcome, from: other.negotiator.next_ticket, to: hello.from }

  hear(edit other, hello)
}

fn answer_proposal(sender: Negotiator, edit receiver: Station, offer: Message) -> Message? {
  proved require has_proposed(sender, receiver.negotiator, offer)
  claim keeps_policy(receiver, old receiver) and receiver.negotiator.steps.current is none
  claim result is some(answer) and is_right_answer(receiver.negotiator, sender, answer)

  // Working on a bare Negotiator first keeps each search well inside its limit.
  var bare = copy receiver.negotiator
  bare_reply = answer_proposal_alone(sender, edit bare, offer)
  reply = hear(edit receiver, offer)
  prove identical(receiver.negotiator, bare) and reply == bare_reply
  reply
}

fn answer_proposal_alone(
  sender: Negotiator,
  edit receiver: Negotiator,
  offer: Message,
) -> Message? {
  proved require has_proposed(sender, receiver, offer)
  claim result is some(answer) and is_right_answer(receiver, sender, answer)
  claim receiver.steps.current is none

  receiver.receive(offer)
}

fn answer_counteroffer(sender: Negotiator, edit receiver: Station, offer: Message) -> Message? {
  proved require has_countered(sender, receiver.negotiator, offer)
  claim keeps_policy(receiver, old receiver) and keeps_step(receiver, old receiver)
  claim result is some(answer) and is_right_answer(receiver.negotiator, sender, answer)
  claim if result?.kind == :offer {
    has_made_an_offer(receiver.negotiator, old receiver.negotiator)
  }

  var bare = copy receiver.negotiator
  bare_reply = answer_counteroffer_alone(sender, edit bare, offer)
  reply = hear(edit receiver, offer)
  prove identical(receiver.negotiator, bare) and reply == bare_reply
  reply
}

fn answer_counteroffer_alone(
  sender: Negotiator,
  edit receiver: Negotiator,
  offer: Message,
) -> Message? {
  proved require has_countered(sender, receiver, offer)
  claim receiver.policy == old receiver.policy
    and receiver.steps.current == old receiver.steps.current
  claim result is some(answer) and is_right_answer(receiver, sender, answer)
  claim if result?.kind == :offer { has_made_an_offer(receiver, old receiver) }

  reply = receiver.receive(offer)
  spec has_insisted = receiver.session != old receiver.session
  prove knows_refusals(receiver, sender)
  prove reply is some(answer)
    and (has_insisted or follows(answer, receiver, sender))
    and answer.kind != :circling
  prove if receiver.status() is not :open(_) and not has_insisted {
    every settings: Settings {
      if sender.bargain.offered.has(settings) { not receiver.policy.permits(settings) }
    }
  }

  prove if receiver.status() is :failed(_) {
    have_nothing_in_common(receiver.policy, sender.policy)
  }

  prove has_only_declined_offers(receiver, sender)
  prove has_only_declined_offers(sender, receiver)
  prove if receiver.phase is :offering(settings) | :open(settings) {
    is_safe_for(receiver, sender, settings)
  }

  prove if has_insisted {
    reply is some(answer) and has_proposed(receiver, sender, answer)
  }

  prove if not has_insisted and reply is some(answer) and answer.kind == :offer {
    has_countered(receiver, sender, answer)
  }

  reply
}

fn hear_last_word(edit end: Station, other: Station, answer: Message) {
  proved require is_right_answer(other.negotiator, end.negotiator, answer) and answer.kind != :offer
  claim keeps_policy(end, old end)
    and have_right_outcome(end, other)
    and have_right_outcome(other, end)
  claim keeps_step(end, old end)
    and ends_safely(end.negotiator, other.negotiator)
    and ends_safely(other.negotiator, end.negotiator)

  _ = hear(edit end, answer)
}

spec fn keeps_policy(now: Station, before: Station) -> Bool {
  now.negotiator.policy == before.negotiator.policy
}

spec fn keeps_step(now: Station, before: Station) -> Bool {
  now.negotiator.steps.current == before.negotiator.steps.current
}

spec fn has_made_an_offer(now: Negotiator, before: Negotiator) -> Bool {
  now.bargain.offered.size() == before.bargain.offered.size() + 1
}

// If x is stepping down, these settings don't weaken its check without need.
spec fn is_safe_for(x: Negotiator, y: Negotiator, settings: Settings) -> Bool {
  if x.steps.current is some(step) { keeps_check(step.check, settings, x.policy, y.policy) }
}

spec fn ends_safely(x: Negotiator, y: Negotiator) -> Bool {
  if x.phase is :open(settings) { is_safe_for(x, y, settings) }
}

// In these, x has just sent the message, and y hasn't heard it yet.

spec fn has_called(x: Negotiator, y: Negotiator, hello: Message) -> Bool {
  x.phase is :calling(_)
    and hello == Message { kind: :hello, from: x.next_ticket }
    and (x.next_ticket + 1 < y.next_ticket or y.next_ticket + 3 < x.next_ticket)
    and y.session.mine != x.next_ticket
}

spec fn is_due(x: Negotiator, y: Negotiator, offer: Message) -> Bool {
  if offer.turn == 1 { has_proposed(x, y, offer) } else { has_countered(x, y, offer) }
}

spec fn has_proposed(x: Negotiator, y: Negotiator, offer: Message) -> Bool {
  :offering(standing) = x.phase else return false
  is_standing_offer(x, offer)
    and x.turn == 1
    and x.session.theirs == y.next_ticket
    and x.session.mine != y.session.mine
    and (x.next_ticket < y.next_ticket or y.next_ticket + 2 < x.next_ticket)
    and (x.bargain.refused == Options {} or knows_refusals(x, y))
    and is_safe_for(x, y, standing)
    and x.bargain.offered.has(standing)
    and (every settings: Settings {
      not x.bargain.declined.has(settings)
        and (if x.bargain.offered.has(settings) and settings != standing {
          not y.policy.permits(settings)
        })
    })
}

spec fn has_countered(x: Negotiator, y: Negotiator, offer: Message) -> Bool {
  :offering(standing) = x.phase else return false
  is_standing_offer(x, offer)
    and follows(offer, x, y)
    and x.session.mine + 1 == x.next_ticket
    and (x.next_ticket + 1 < y.next_ticket or y.next_ticket + 1 < x.next_ticket)
    and is_safe_for(x, y, standing)
    and knows_refusals(x, y)
    and x.bargain.offered.has(standing)
    and not y.bargain.declined.has(standing)
    and (every settings: Settings {
      if x.bargain.offered.has(settings) and settings != standing { not y.policy.permits(settings) }
    })
    and (every settings: Settings {
      if y.bargain.offered.has(settings) { not x.policy.permits(settings) }
    })
    and has_only_declined_offers(x, y)
    and has_only_declined_offers(y, x)
}

spec fn is_right_answer(x: Negotiator, y: Negotiator, answer: Message) -> Bool {
  if answer.kind == :offer {
    return is_due(x, y, answer) and (answer.turn != 1 or x.steps.current is not none)
  }

  follows(answer, x, y) and match (answer.kind, x.phase) {
    (:accept, :open(settings)) => y.phase == :offering(settings)
      and answer.options == settings.options()
      and is_safe_for(x, y, settings)
      and is_safe_for(y, x, settings)
    (:refuse, :failed(:disagreement(why))) => why.ours == x.policy.supported
      and why.theirs == y.policy.supported
      and have_nothing_in_common(x.policy, y.policy)
    else => false
  }
}

spec fn is_standing_offer(x: Negotiator, offer: Message) -> Bool {
  :offering(standing) = x.phase else return false
  offer == Message {
    kind: :offer,
    from: x.session.mine,
    to: x.session.theirs,
    turn: x.turn,
    options: standing.options(),
    refused: x.policy.supported.complement(),
  }
}

// It's the answer that y is waiting for.
spec fn follows(message: Message, x: Negotiator, y: Negotiator) -> Bool {
  y.phase is :offering(_)
    and Session { mine: message.to, theirs: message.from } == y.session
    and message.from != y.next_ticket
    and message.turn == y.turn + 1
    and message.refused == x.policy.supported.complement()
    and (y.bargain.refused == Options {} or knows_refusals(y, x))
}

spec fn knows_refusals(x: Negotiator, y: Negotiator) -> Bool {
  x.bargain.refused == y.policy.supported.complement()
}

spec fn has_only_declined_offers(x: Negotiator, y: Negotiator) -> Bool {
  every settings: Settings {
    if x.bargain.declined.has(settings) { y.bargain.offered.has(settings) }
  }
}
