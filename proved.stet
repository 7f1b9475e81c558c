// This file is only here for its proofs, which are about many calls in a row. It has no "pub
// module" line, so the package's users can't import it. The laws are here, and the lemmas that lead
// to them are in proofs/. The laws of a single call are claims on that call, chiefly in
// parley.stet, core/station.stet and core/step_down.stet.
//
// One end calls, and the other answers. The caller's first offer is its proposal. The ends trade
// offers until one of them accepts or gives up, which is the last word. A step is a step down. If
// it's countered with a weaker check it may insist, by making a new proposal with no call. These
// are all messages, as are polls and goodbyes. Data carries a channel, which ties it to its
// negotiation.
//
// The laws are about a Station, which is given whole frames. So they assume that a damaged message
// fails its CRC-32. The times in these comments are for the default Patience.

part proofs/clean_wire
part proofs/closing
part proofs/deadlines
part proofs/delivery
part proofs/refusals_and_calls
part proofs/two_ends
part proofs/watching

import ./core/agreement { Agreement, Expectation, is_data }
import ./core/frame { Header }
import ./core/message { Message }
import ./core/negotiator { Negotiator }
import ./core/policy { Policy }
import ./core/retry_timer { Patience }
import ./core/settings { Check, Options, Settings, settings_count }
import ./core/station { Reaction, Station, fits, is_permitted, message_header }
import ./core/step_down { StepsDown, height }
import ./core/ticket { Session, Ticket, first_poll_number }
import ./core/watch { Interval }
import ./parley { Link }

// ---- An end, and what can happen to it ----

pub type Elapsed = Duration where it >= 0s

pub data Start {
  policy: Policy,
  seed: u32,
  patience: Patience = Patience {},
  watch_interval: Interval? = none,
}

fn Start.end(self) -> Station { Station(@policy, @seed, @patience, @watch_interval) }

// Everything that a Link does to its Station. A frame may be any at all that has passed its check.
// That covers one that's too long for the buffer, by `treats_a_long_frame_as_any_other`.
pub type Input = call | change(Policy) | close | tick(Elapsed) | step_down | frame(Header, List<u8>)

fn act(edit end: Station, input: Input) -> Reaction {
  match input {
    :call => Reaction { reply: end.call() }
    :change(policy) => Reaction { reply: end.change(policy) }
    :close => Reaction { reply: end.close() }
    :tick(elapsed) => Reaction { reply: end.tick(elapsed) }
    :step_down => Reaction { reply: end.step_down() }
    :frame(header, payload) => end.receive(header, payload)
  }
}

fn Input.message(self) -> Message? {
  :frame(header, payload) = self else return none
  if header == message_header { Message.decode(payload) } else { none }
}

fn Input.is_users_call(self) -> Bool { self is :call | :change(_) }

fn hear(edit end: Station, message: Message) -> Message? {
  end.receive(message_header, message.encode()).reply
}

// ---- Two ends agree ----

// What can happen to one of two ends. A message is picked by its place among all that were ever
// sent, so it may come late, out of order, many times or never. An input can be any frame
// that isn't a message, so data may be old, damaged or made up.
pub type Event = input(Input) | restart(Start) | hear_other(Size) | hear_self(Size)

// An event, and which end it happens to.
pub type Move = at_a(Event) | at_b(Event)

// When both ends are open, they hold the same settings, and both permit them. So that no ticket is
// used twice, a restart only counts if its seed is higher than before, A's tickets stay below B's,
// and B's stay below the numbers of polls. Even the highest seed allows two billion negotiations.
pub fn run_two_ends(a_start: Start, b_start: Start, moves: [Move]) -> (Station, Station) {
  require a_start.seed < b_start.seed

  claim if result.0.status() is :open(at_a) and result.1.status() is :open(at_b) {
    at_a == at_b
      and result.0.negotiator.policy.permits(at_a)
      and result.1.negotiator.policy.permits(at_a)
  }

  // So each delivers whatever the other sends, by the first claim of Station.receive.
  claim if Agreement.held_by(result.0.negotiator) is some(at_a)
      and Agreement.held_by(result.1.negotiator) is some(at_b) {
    admits_all_from(at_a, at_b) and admits_all_from(at_b, at_a)
  }

  // An end only reports a loop if it has heard a message of its own.
  claim if reports_a_loop(result.0) { moves.any(move => move is :at_a(:hear_self(_))) }
  claim if reports_a_loop(result.1) { moves.any(move => move is :at_b(:hear_self(_))) }

  a_end = a_start.end()
  b_end = b_start.end()
  (a_first, b_first) = (a_end.negotiator.next_ticket, b_end.negotiator.next_ticket)
  var a = Side { station: a_end, first_ticket: a_first, last_ticket: b_first - 1 }
  var b = Side { station: b_end, first_ticket: b_first, last_ticket: first_poll_number - 1 }
  for at, move in moves {
    // proofs/two_ends.stet defines this, and shows that each event preserves it.
    invariant are_consistent(a, b)

    // A report of a loop goes back to a move in which that end heard itself.
    invariant if reports_a_loop(a.station) { moves[..at].any(it => it is :at_a(:hear_self(_))) }

    // The same goes for B.
    invariant if reports_a_loop(b.station) { moves[..at].any(it => it is :at_b(:hear_self(_))) }

    match move {
      :at_a(event) => happen(edit a, b, event)
      :at_b(event) => happen(edit b, a, event)
    }
  }

  (a.station, b.station)
}

spec fn admits_all_from(receiver: Agreement, sender: Agreement) -> Bool {
  sender.outgoing_header() == receiver.incoming_header()
    and (every size: Size {
      receiver.admits(sender.outgoing_header(), size) == (size <= sender.settings.frame_size.bytes)
    })
}

spec fn reports_a_loop(end: Station) -> Bool { end.status() == :failed(:looped_back) }

// Whatever state two ends are in, if one calls and their messages get through, the link opens if
// any settings suit both, and otherwise each explains the disagreement. Each message arrives before
// it's due to be repeated, and nothing else happens meanwhile.
pub fn negotiate_on_a_clean_wire(edit caller: Station, edit other: Station) {
  proved require have_distinct_tickets(caller.negotiator, other.negotiator)
  claim terminates
  claim have_right_outcome(caller, other)
  claim keeps_policy(caller, old caller) and keeps_policy(other, old other)

  hello = caller.call()
  follow_call(edit caller, edit other, hello)
}

spec fn have_right_outcome(x: Station, y: Station) -> Bool {
  (x_policy, y_policy) = (x.negotiator.policy, y.negotiator.policy)
  match (x.status(), y.status()) {
    (:open(at_x), :open(at_y)) => at_x == at_y
    (:failed(:disagreement(at_x)), :failed(:disagreement(at_y))) => {
      have_nothing_in_common(x_policy, y_policy)
        and at_x.ours == x_policy.supported
        and at_x.theirs == y_policy.supported
        and at_y.ours == y_policy.supported
        and at_y.theirs == x_policy.supported
    }
    else => false
  }
}

spec fn have_nothing_in_common(x: Policy, y: Policy) -> Bool {
  every settings: Settings { not (x.permits(settings) and y.permits(settings)) }
}

// The tickets that this negotiation uses aren't also the other end's. Different seeds see to that,
// for about a billion negotiations.
spec fn have_distinct_tickets(x: Negotiator, y: Negotiator) -> Bool {
  (x.next_ticket + 2 < y.next_ticket or y.next_ticket + 2 < x.next_ticket)
    and y.session.mine != x.next_ticket + 1
}

// ---- Refusals stand, and stale answers change nothing ----

// Whatever the other end sends, this end never offers an option that either of them has refused in
// the session. This keeps its own record of the refusals in every offer that comes in its turn,
// whether or not the end answers it. The other offers are stale, and mustn't change anything.
pub fn keeps_to_refusals(start: Start, inputs: [Input]) -> Bool {
  claim result

  var end = start.end(), refused = Options {}
  for input in inputs {
    reply = act_and_note_refusals(edit end, edit refused, input)
    if breaks_a_refusal(reply, refused) { return false }
  }

  true
}

fn breaks_a_refusal(reply: Message?, refused: Options) -> Bool {
  reply is some(sent) and sent.kind == :offer and sent.options.overlaps(refused.union(sent.refused))
}

// However much time passes, an end takes up the first answer to its latest call, and any other
// answer changes nothing. This keeps its own record of the call that's still unanswered, which
// lasts until the end joins a negotiation, finds a loop or is closed.
pub fn takes_up_only_first_answers(start: Start, inputs: [Input]) -> ProofOnly<Bool> {
  claim result

  var end = start.end(), call: Ticket? = none
  spec var is_kept = true
  for input in inputs {
    spec (before, unanswered) = (end, call)
    reply = act_and_note_calls(edit end, edit call, input)
    spec is_kept = is_kept and treats_answer_rightly(before, unanswered, input, end, reply)
  }

  proof_only(is_kept)
}

spec fn treats_answer_rightly(
  before: Station,
  call: Ticket?,
  input: Input,
  after: Station,
  reply: Message?,
) -> Bool {
  heard = input.message() else return true
  is_own =
    heard.from == before.negotiator.next_ticket or heard.from == before.negotiator.session.mine
  if heard.kind != :welcome or heard.from == 0 or is_own { return true }
  if is_watching_an_open_link(before) and heard.to >= first_poll_number { return true }
  if heard.to != call { return reply is none and identical(after, before) }

  after.status() == :negotiating
    and reply is some(sent)
    and (sent.kind == :offer and sent.turn == 1 and sent.from == heard.to and sent.to == heard.from)
    and sent.options
      == (before.negotiator.steps.current else before.negotiator.policy.permitted[0]).options()
}

spec fn is_watching_an_open_link(end: Station) -> Bool {
  end.watch is not none and end.status() is :open(_)
}

// ---- Bargaining ends ----

// If no message gets through, an end spends at most twice the time that it gives one message on
// negotiating, however much data arrives. That's 60 s.
pub fn gives_up_on_silence(take end: Station, inputs: [Input]) -> ProofOnly<Bool> {
  proved require every input in inputs { not input.is_users_call() and input.message() is none }
  claim result

  spec limit = 2 * time_per_message(end.negotiator.patience())
  spec var spent = 0
  for input in inputs {
    invariant spent + time_left_in_silence(end.negotiator) <= limit

    spec spent += time_spent(end, input)
    act_in_silence(edit end, input)
  }

  proof_only(spent <= limit)
}

// Whatever arrives, an end only stays "negotiating" for a limited time after the clock starts.
// That's under 6 hours, which allows for the longest bargain, with every try and 11 starts.
pub fn bargaining_ends(take end: Station, inputs: [Input]) -> ProofOnly<Bool> {
  claim result

  spec patience = end.negotiator.patience()
  spec var spent = 0
  for input in inputs {
    invariant if is_on_the_clock(end.negotiator) {
      spent + time_left(end.negotiator) <= longest_negotiation(patience)
    }

    spec spent = if starts_the_clock(end, input) { 0 } else { spent + time_spent(end, input) }
    act_against_the_clock(edit end, input)
  }

  proof_only(not is_on_the_clock(end.negotiator) or spent <= longest_negotiation(patience))
}

// The clock only pauses while a call is overdue, so late answers can't buy more time.
spec fn is_on_the_clock(end: Negotiator) -> Bool {
  end.status() == :negotiating or end.phase == :overdue
}

// It starts when the end begins negotiating, and again if its user or the other end begins anew.
spec fn starts_the_clock(end: Station, input: Input) -> Bool {
  not is_on_the_clock(end.negotiator) or input.is_users_call() or is_proposal_to(end, input)
}

spec fn is_proposal_to(end: Station, input: Input) -> Bool {
  input.message() is some(heard)
    and heard.kind == :offer
    and heard.turn == 1
    and heard.to == end.negotiator.next_ticket
}

// The microseconds of negotiating that an input takes. Sleeping past `time_to_retry` isn't counted.
spec fn time_spent(end: Station, input: Input) -> Int {
  :tick(elapsed) = input else return 0
  if end.status() == :negotiating {
    min(elapsed, end.negotiator.timer.time_to_retry).micros()
  } else {
    0
  }
}

spec fn time_per_message(patience: Patience) -> Int {
  patience.max_tries * patience.retry_after.micros()
}

// A start has a hello and up to 64 offers. That's one for each of the 63 settings, and a proposal
// that's withdrawn, since no settings are offered twice otherwise.
const messages_per_start = 65

spec fn longest_negotiation(patience: Patience) -> Int {
  (patience.max_tries + 1) * messages_per_start * time_per_message(patience)
}

// Each proposal starts the other end's clock again, so those have to run out too. Until its user
// calls, or the other end shows that it has finished a negotiation, an end only makes 11, and
// one more for each call that it makes because it's watching, or each time that a step insists.
pub fn proposals_run_out(take end: Station, inputs: [Input]) -> ProofOnly<Bool> {
  proved require every input in inputs { leaves_it_unsettled(input) }
  claim result

  spec var limit = end.negotiator.patience().max_tries + 1
  spec var proposals = 0
  for input in inputs {
    invariant proposals + proposals_left(end.negotiator) <= limit

    spec before = end
    reply = act_while_unsettled(edit end, input)
    spec proposals += Int(is_new_proposal(reply, before.negotiator.session))
    spec limit += Int(earns_another_proposal(before, end))
  }

  proof_only(proposals <= limit)
}

spec fn earns_another_proposal(before: Station, after: Station) -> Bool {
  is_call_by_watch(before, after) or insists(before.negotiator, after.negotiator)
}

// A step goes on to a new session with no call, and offers settings that it hasn't since the call.
spec fn insists(was: Negotiator, now: Negotiator) -> Bool {
  was.phase is :offering(_)
    and now.steps.current is not none
    and now.session != was.session
    and now.bargain.offered.size() == was.bargain.offered.size() + 1
}

spec fn is_call_by_watch(before: Station, after: Station) -> Bool {
  before.watch is not none
    and not before.negotiator.is_waiting()
    and after.negotiator.phase is :calling(_)
}

// That leaves out the user's calls and closes, steps down, and the other end's data, its goodbye
// and its last word in a negotiation.
spec fn leaves_it_unsettled(input: Input) -> Bool {
  if input.message() is some(heard) { return heard.kind is :hello | :welcome | :offer }
  if input is :frame(header, _) { not is_data(header) } else { input is :tick(_) }
}

spec fn is_new_proposal(reply: Message?, before: Session) -> Bool {
  reply is some(sent) and sent.kind == :offer and sent.turn == 1 and sent.from != before.mine
}

// ---- Watching and stepping down ----

// A watching end is never open for as long as one interval and its tries since it opened or its
// latest poll was answered, however it's ticked. This keeps its own record of that poll and time.
pub fn is_only_open_while_answered(start: Start, inputs: [Input]) -> ProofOnly<Bool> {
  claim result

  interval = start.watch_interval else return proof_only(true)
  var end = start.end()
  spec var vigil = Vigil {}
  for input in inputs {
    invariant is_kept_by(vigil, end, interval, start.patience)

    spec before = end
    reply = act_while_watching(edit end, input)
    spec vigil = vigil.after(before, input, end, reply)
  }

  spec limit = interval.micros() + time_per_message(start.patience)
  proof_only(end.status() is not :open(_) or vigil.quiet < limit)
}

// On a clean wire, a step down never causes a disagreement, since both ends permit the settings in
// use. It only weakens the check if both permit nothing else. The other end may be in any state, as
// after a restart.
pub fn step_down_on_a_clean_wire(edit stepper: Station, edit other: Station) {
  proved require have_distinct_tickets(stepper.negotiator, other.negotiator)
  claim terminates
  claim if (old stepper).status() is :open(_) and (old other).status() == (old stepper).status() {
    stepper.status() is :open(_) and other.status() == stepper.status()
  }

  claim have_right_outcome(stepper, other)
    or (identical(stepper, old stepper) and identical(other, old other))

  claim if (old stepper).status() is :open(before) and stepper.status() is :open(after) {
    keeps_check(before.check, after, stepper.negotiator.policy, other.negotiator.policy)
  }

  claim keeps_policy(stepper, old stepper) and keeps_policy(other, old other)

  hello = stepper.step_down() else return
  follow_call(edit stepper, edit other, hello)
}

spec fn keeps_check(before: Check, after: Settings, x: Policy, y: Policy) -> Bool {
  if strength(after.check) < strength(before) {
    every settings: Settings {
      if x.permits(settings) and y.permits(settings) { strength(settings.check) < strength(before) }
    }
  }
}

spec fn strength(check: Check) -> Int {
  match check {
    :sum8 => 1
    :crc16 => 2
    :crc32 => 3
  }
}

// However often its line is found bad, and whatever the other end answers, an end only takes so
// many steps down before it calls for another reason, or the other end proposes a negotiation.
pub fn steps_run_out(start: Start, inputs: [Input]) -> ProofOnly<Bool> {
  claim result

  var end = start.end()
  spec var steps = 0
  for input in inputs {
    invariant steps + steps_left(end.negotiator) <= most_steps

    spec before = end
    reply = act_and_count_steps_down(edit end, input)
    spec steps += Int(input is :step_down and reply is not none)
    spec steps = if begins_afresh(before, input, end) { 0 } else { steps }
  }

  proof_only(steps <= most_steps)
}

// That's 575: 8 steps from top to bottom, and 9 more for each of the settings that may be declined.
const most_steps = 8 + 9 * settings_count

spec fn begins_afresh(before: Station, input: Input, after: Station) -> Bool {
  if input.message() is some(heard) and heard.kind == :offer and heard.turn == 1 {
    return after.negotiator.session != before.negotiator.session
      or after.negotiator.turn != before.negotiator.turn
  }

  has_called = not before.negotiator.is_waiting() and after.negotiator.phase is :calling(_)
  input.is_users_call() or (has_called and input is not :step_down)
}

// A call for any other reason forgets the steps down, and so begins from the policy's first choice.
pub fn other_calls_forget_the_steps(edit end: Station, input: Input) {
  claim if input is not :step_down {
    end.negotiator.steps.current is none
      or end.negotiator.steps.current == old end.negotiator.steps.current
  }

  claim if begins_afresh(old end, input, end) and end.negotiator.phase is :calling(_) {
    end.negotiator.steps.current is none and end.negotiator.steps.declined.size() == 0
  }

  act_and_follow_the_step(edit end, input)
}

// ---- Closing ----

// If one of two open ends closes, the other delivers all the data that comes ahead of the goodbye,
// and is then closed too, and doesn't answer. That's so however long the goodbye takes, whatever
// that end has begun by itself meanwhile, and whichever of its polls and calls were answered before
// the close. Any proposal that it has made is stale by the time that it arrives.
pub fn close_on_a_clean_wire(
  edit closer: Station,
  edit other: Station,
  meanwhile: [Input],
) -> Bool {
  proved require are_open_together(closer.negotiator, other.negotiator)
  proved require stays_clear_of(other.negotiator.session, other.negotiator, meanwhile.size)
  proved require every input in meanwhile { can_precede_goodbye(input, closer.negotiator) }
  claim result
  claim closer.status() == :closed(:this_end) and other.status() == :closed(:other_end)

  agreement = Agreement.held_by(other.negotiator) else return false
  goodbye = closer.close() else return false
  for input in meanwhile {
    // proofs/closing.stet defines this, and shows that each input preserves it.
    invariant awaits_goodbye(other, agreement)
    invariant closer.negotiator.next_ticket == agreement.session.theirs + 2

    reaction = act_before_goodbye(edit other, agreement, input)
    if input is :frame(header, payload)
        and agreement.admits(header, payload.size)
        and not reaction.delivers {
      return false
    }

    if reaction.reply is some(message) { hear_while_closed(edit closer, message) }
  }

  hear_goodbye(edit other, agreement, goodbye) is none
}

spec fn are_open_together(x: Negotiator, y: Negotiator) -> Bool {
  x.phase is :open(_)
    and y.phase == x.phase
    and y.session == Session { mine: x.session.theirs, theirs: x.session.mine }
}

// The end can make this many calls without coming to the other end's ticket for this link, or the
// one after. Different seeds see to that.
spec fn stays_clear_of(link: Session, end: Negotiator, calls: Int) -> Bool {
  link.theirs + 1 < link.mine or end.next_ticket + calls < link.theirs
}

// Time, damage, data and the open end's answers to polls and calls, but not the user's calls and
// closes.
spec fn can_precede_goodbye(input: Input, closer: Negotiator) -> Bool {
  if input.message() is some(heard) { return is_answer_from(closer.next_ticket, heard) }
  input is :tick(_) | :step_down | :frame(_, _)
}

spec fn is_answer_from(ticket: Int, message: Message) -> Bool {
  message.kind == :welcome and message.from == ticket
}

// Once an end has closed, no message to a ticket that it had by then opens it again. Those are all
// that can be on their way if the other end has closed too.
pub fn stays_closed(edit end: Station, messages: [Message]) {
  proved require every message in messages { message.to <= end.negotiator.next_ticket }
  claim end.status() == :closed(:this_end) and end.time_to_retry() is none

  _ = end.close()
  for message in messages {
    invariant end.status() == :closed(:this_end)

    hear_while_closed(edit end, message)
  }
}

// A closed end delivers nothing. Until its user calls or the other end proposes a negotiation, it
// stays closed, has no time to wake at, and only speaks to answer a call, a poll or a late answer.
pub fn rests_while_closed(edit end: Station, input: Input) -> Reaction {
  proved require end.status() is :closed(_)
  claim not result.delivers
  claim if not input.is_users_call() and not is_proposal_to(old end, input) {
    end.status() == (if input is :close { :closed(:this_end) } else { (old end).status() })
      and end.time_to_retry() is none
      and (if result.reply is some(sent) {
        (input.message()?.kind == :hello and sent.kind is :welcome | :goodbye)
          or (answers_abandoned_proposal(old end, input) and sent.kind == :goodbye)
      })
  }

  act(edit end, input)
}

// An earlier version has taken up the proposal that this end gave up when it heard a goodbye.
spec fn answers_abandoned_proposal(end: Station, input: Input) -> Bool {
  end.status() == :closed(:other_end)
    and end.negotiator.is_unanswered
    and input.message() is some(heard)
    and heard.kind is :offer | :accept
    and Session { mine: heard.to, theirs: heard.from } == end.negotiator.session
    and heard.from != end.negotiator.next_ticket
    and heard.from != end.negotiator.next_ticket - 1
}

// An end says goodbye when it's closed while open, then to each poll while it stays closed, and to
// that late answer, and at no other time. This keeps its own record of whether it has said it.
pub fn says_goodbye_only_when_due(start: Start, inputs: [Input]) -> ProofOnly<Bool> {
  claim result

  var end = start.end(), has_said_it = false
  spec var is_kept = true
  for input in inputs {
    spec is_due = is_goodbye_due(end, has_said_it, input)
    reply = act_and_note_goodbye(edit end, edit has_said_it, input)
    spec is_kept = is_kept and (reply?.kind == :goodbye) == is_due
  }

  proof_only(is_kept)
}

spec fn is_goodbye_due(end: Station, has_said_it: Bool, input: Input) -> Bool {
  if input is :close { return end.status() is :open(_) }
  if answers_abandoned_proposal(end, input) { return true }
  heard = input.message() else return false
  is_own = heard.to == end.negotiator.session.theirs
  has_said_it and heard.kind == :hello and heard.to != 0 and heard.from != 0 and not is_own
}

// Nothing closes an end but its user, or a goodbye for its latest negotiation or for the link that
// its unanswered proposal would have replaced.
pub fn is_only_closed_by_a_user(edit end: Station, input: Input) {
  spec session = old end.negotiator.session
  claim if end.status() is :closed(closer) and end.status() != (old end).status() {
    match closer {
      :this_end => input is :close
      :other_end => input.message() is some(heard)
        and heard.kind == :goodbye
        and (Session { mine: heard.to, theirs: heard.from } == session
          or (old end.negotiator.is_unanswered and heard.from + 1 == session.theirs))
    }
  }

  _ = act(edit end, input)
}

// ---- Data ----

// An end only delivers a frame that keeps to an offer or an acceptance that it has sent. This keeps
// its own record of those.
pub fn delivers_only_what_it_agreed_to(start: Start, inputs: [Input]) -> ProofOnly<Bool> {
  claim result

  var end = start.end(), sent = List<Message>()
  spec var is_kept = true
  for input in inputs {
    delivers = act_and_record(edit end, edit sent, input).delivers
    spec is_kept = is_kept
      and (if delivers {
        input is :frame(header, payload) and was_agreed(header, payload.size, sent)
      })
  }

  proof_only(is_kept)
}

spec fn was_agreed(header: Header, payload_size: Size, sent: [Message]) -> Bool {
  any message in sent {
    agreement_in(message) is some(agreement)
      and fits(agreement.settings, header, payload_size)
      and header.channel == agreement.incoming_header().channel
  }
}

spec fn agreement_in(message: Message) -> Agreement? {
  if message.kind is not :offer | :accept { return none }
  settings = message.options.settings() else return none
  Agreement { session: Session { mine: message.from, theirs: message.to }, settings }
}

// Once an end's policies have ruled out a frame for twice the time that it gives one message, that
// frame isn't delivered, whatever has arrived and however often the end has been told to call.
pub fn delivers_forbidden_data(
  take end: Station,
  inputs: [Input],
  header: Header,
  payload: [u8],
) -> Bool {
  proved require not is_permitted(end.negotiator.policy, header, payload.size)
  proved require every input in inputs {
    if input is :change(policy) { not is_permitted(policy, header, payload.size) }
  }

  claim not result

  patience = end.negotiator.patience()
  var time_left = patience.retry_after * patience.max_tries * 2
  for input in inputs {
    act_while_forbidden(edit end, edit time_left, input, header, payload.size)
  }

  time_left <= 0s and end.receive(header, payload).delivers
}

// An end that isn't open acts on a frame that's too long for its buffer as it would on one that
// fits, unless that would be a message, which is dropped. So the other laws cover long frames too.
pub fn treats_a_long_frame_as_any_other(
  take end: Station,
  header: Header,
  payload: [u8],
) -> ProofOnly<Bool> {
  proved require end.status() is not :open(_)
  claim result

  var roomy = copy end
  reply = if header == message_header { none } else { roomy.receive(header, payload).reply }
  reply_if_long = end.notice_long_frame(header)
  proof_only(reply_if_long == reply and identical(end, roomy))
}

// ---- Looped cables ----

// Whatever message an end has just sent, it reports a loop if that's the next thing that it hears.
// But a closed end stays as it is.
pub fn finds_a_loop_by_a_message(take end: Station, input: Input) -> Bool {
  claim result

  sent = act(edit end, input).reply else return true
  prove end.negotiator.has_signed(sent)
  before = end.status()
  hear(edit end, sent) is none
    and end.status() == if before is :closed(_) { before } else { :failed(:looped_back) }
}

// An open end doesn't deliver its own data. It sends a message, and so finds the loop.
pub fn finds_a_loop_by_data(take end: Station, payload: [u8]) -> Bool {
  claim result

  agreement = Agreement.held_by(end.negotiator) else return true
  reaction = end.receive(agreement.outgoing_header(), payload)
  _ = hear(edit end, reaction.reply else return false)
  not reaction.delivers and end.status() == :failed(:looped_back)
}

// ---- Memory ----

// Once a Link has been made, these calls need no more memory, whatever arrives.
pub fn runs_in_its_buffer(edit link: Link, bytes: [u8], elapsed: Elapsed) {
  claim never allocates
  claim terminates

  link.connect(_ => {})
  link.receive(bytes, _ => {}, _ => {})
  link.tick(elapsed, _ => {})
  link.send(bytes, _ => {}) catch _ {}
  link.close(_ => {})
}

// Nor do they if `write` or `deliver` fails. Link's own claims are only proved for the functions
// that this package passes it, so these calls also have those proved for ones that fail anywhere.
pub fn runs_out_of_room(edit link: Link, bytes: [u8], elapsed: Elapsed, edit room: Size) {
  claim never allocates
  claim terminates

  var unread = room
  link.send(bytes, piece => use_up(edit room, piece)) catch _ {}
  link.tick(elapsed, piece => use_up(edit room, piece)) catch _ {}
  link.receive(bytes, piece => use_up(edit room, piece), it => use_up(edit unread, it)) catch _ {}
  link.close(piece => use_up(edit room, piece)) catch _ {}
  link.connect(piece => use_up(edit room, piece)) catch _ {}
}

// This does the same for the claims of `change`, which may grow the buffer.
pub fn changes_out_of_room(edit link: Link, take policy: Policy, edit room: Size) {
  link.change(policy, piece => use_up(edit room, piece)) catch _ {}
}

data NoRoom {}

fn use_up(edit room: Size, bytes: [u8]) { room = Size.of(room - bytes.size) else fail NoRoom {} }
