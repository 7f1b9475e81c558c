// One end of the protocol, in terms of whole messages.
//
//     caller                      other end
//     hello     ---------------->
//               <---------------- welcome    (this changes nothing at that end)
//     offer 1   ---------------->            (this starts a session there)
//               <---------------- offer 2    (as many turns as it takes)
//     accept 3  ---------------->
//
// A session only starts on a message that is addressed to an end's next ticket, and that uses the
// ticket up. This is what keeps old messages harmless, however late they come.
//
// So an end that restarts in the middle of a session ignores the rest of it. The other end can't
// tell that from a dead wire, so when an offer goes unanswered, it starts over with a hello.
//
// An end that's stepping down may turn down a counteroffer that it permits, to keep its check. The
// other end could then run out of offers, and report a disagreement that isn't true. So the next
// offer is made as a new proposal, to the ticket that the other end will use next.
//
// A goodbye names the session that it closes, so an old one is harmless too. Closing also uses up
// the next ticket, so that a welcome from before the close can't lead to a new session. An end that
// has already proposed one to that ticket gives it up when it hears the goodbye.

must only panic explicitly

part meaning

import ./bargain { Bargain }
import ./message { Kind, Message, not_open_turn }
import ./policy { Policy }
import ./retry_timer { Patience, RetryTimer }
import ./settings { Check, Options, Settings, settings_count }
import ./status { Closer, Disagreement, Failure, Status }
import ./step_down { StepsDown }
import ./ticket { Session, Ticket, first_ticket, ticket_after }

// An end that has failed, and then calls by itself, goes on reporting the failure while it calls.
// Otherwise a steady stream of data would hide the explanation for good.
//
// A call that has run out of tries is overdue. That's reported as a failure, but the answer still
// counts, since it may only be held up behind a long queue of data.
pub type Phase =
  | idle
  | calling(Failure?)
  | overdue
  | offering(Settings)
  | open(Settings)
  | closed(Closer)
  | failed(Failure)

// A message that isn't answered, so its sender repeats it whenever the other end shows that it was
// lost. A last word accepts an offer or gives up the bargain, and is repeated if that offer is. A
// goodbye is repeated in answer to polls, for as long as the end is closed.
pub type FinalMessage = last_word | goodbye

pub type Negotiator {
  pub readonly policy: Policy,
  pub readonly timer: RetryTimer,
  pub readonly next_ticket: Ticket,
  pub readonly session: Session = Session {},
  pub readonly phase: Phase = :idle,
  pub readonly bargain: Bargain,
  pub readonly turn: u8 = 0,  // The last turn that this end took in the session.

  // What this end finished the session with, if it may have to repeat that.
  pub readonly final_message: FinalMessage? = none,

  // How many times this end has started over since `call`, or since the other end showed that it
  // had finished a session. This end's own last word shows nothing, since it may be lost.
  pub readonly false_starts: Size = 0,

  // Whether this end proposed the session on being welcomed, and the other end hasn't taken a turn
  // in it.
  pub readonly is_unanswered: Bool = false,

  // The ticket of the user's latest call, unless that was given up. It lasts through the calls that
  // this end then makes by itself.
  pub readonly users_call: Ticket? = none,

  pub readonly steps: StepsDown,
}
  claim @session.mine < @next_ticket
  claim if @users_call is some(ticket) { ticket <= @next_ticket }
  claim if @phase is :offering(_) | :open(_) { @has_not_called_since() }
  claim if @phase is :offering(_) | :open(_) or @final_message is not none {
    @session.has_two_ends()
  }
  claim if @phase is :open(settings) { @policy.permits(settings) }
  claim if @phase is :offering(settings) { @policy.permits(settings) }
  claim if @steps.current is some(settings) { @policy.permits(settings) }
  claim if @phase is :closed(_) { not @has_last_word() }
  claim if @has_said_goodbye() { @phase == :closed(:this_end) }
  claim if @is_unanswered { @phase is not :open(_) and @session.has_two_ends() }

  // Only a proposal can be refused while it stands, and only at the end that doesn't give way.
  claim if @phase is :offering(settings) and @turn > 1 {
    not settings.options().overlaps(@bargain.refused)
  }

  claim if @phase is :offering(_) and @turn == 1 and @would_give_way() {
    @bargain.refused.bits == 0
  }

  // No settings are offered twice, so the turns run out.
  claim if @phase is :offering(_) { 1 <= @turn <= 2 * @bargain.offered.size() }
  claim if @phase is :offering(_) { @turn <= 2 * settings_count }
  claim @false_starts <= @patience().max_tries

// Whether this end has made no call since its session began.
pub spec fn Negotiator.has_not_called_since(self) -> Bool {
  @next_ticket == @session.mine + 1 and (if @users_call is some(ticket) { ticket <= @session.mine })
}

pub fn Negotiator.new(
  take policy: Policy,
  seed: u32,
  patience: Patience = Patience {},
) -> Negotiator {
  Negotiator {
    policy,
    timer: RetryTimer(patience),
    next_ticket: first_ticket(seed),
    bargain: Bargain.new(),
    steps: StepsDown(),
  }
}

pub fn Negotiator.patience(self) -> Patience { @timer.patience }

pub fn Negotiator.status(self) -> Status {
  match @phase {
    :idle => :idle
    :calling(none) | :offering(_) => :negotiating
    :open(settings) => :open(settings)
    :closed(closer) => :closed(closer)
    :overdue => :failed(:no_answer)
    :failed(failure) | :calling(some(failure)) => :failed(failure)
  }
}

// Whether this end has sent a message, and is waiting for the answer.
pub fn Negotiator.is_waiting(self) -> Bool { @phase is :calling(_) | :offering(_) }

pub fn Negotiator.has_last_word(self) -> Bool { @final_message == :last_word }

pub fn Negotiator.has_said_goodbye(self) -> Bool { @final_message == :goodbye }

pub spec fn Negotiator.without_false_starts(self) -> Negotiator {
  Negotiator { ..self, false_starts: 0 }
}

// Starts a negotiation, giving up any that's under way, and returns the message to send.
pub fn Negotiator.call(edit self) -> Message {
  @false_starts = 0
  hello = @greet(none)
  @users_call = hello.from
  hello
}

// Calls though the user hasn't asked, and reports any failure that it's given until it's answered.
pub fn Negotiator.call_again(edit self, failure: Failure?) -> Message { @greet(failure) }

// Asks for settings that may suit a bad line better, if the link is open and any are left.
pub fn Negotiator.step_down(edit self) -> Message? {
  :open(in_use) = @phase else return none
  step = try @steps.next(in_use, @policy, @bargain.refused)
  @false_starts = 0
  @greet(none, step)
}

fn Negotiator.greet(edit self, failure: Failure?, step: Settings? = none) -> Message {
  proved require if step is some(settings) { @policy.permits(settings) }

  @steps.note_call(step)

  // A new ticket makes the answers to earlier calls stale.
  @next_ticket += 1
  @phase = :calling(failure)
  @final_message = none
  @timer.start(@is_trying_again())
  @hello()
}

// Calls the other end under a new policy.
pub fn Negotiator.change(edit self, take policy: Policy) -> Message {
  // The call comes first, since it gives up any settings that the new policy may not permit.
  hello = @call()
  @policy = policy
  hello
}

// Gives up whatever this end was doing, and returns a goodbye if the link was open.
pub fn Negotiator.close(edit self) -> Message? {
  was_open = @phase is :open(_)
  has_said_goodbye = was_open or @has_said_goodbye()
  @close_for(:this_end)
  if has_said_goodbye { @final_message = :goodbye }
  @next_ticket += 1
  if was_open { @goodbye() } else { none }
}

fn Negotiator.close_for(edit self, closer: Closer) {
  @phase = :closed(closer)
  @users_call = none
  @final_message = none
  @false_starts = 0
}

// Data has come, so the other end believes that the link is open. If this end lost track of it, by
// a restart or a fault in the cable, it calls again.
pub fn Negotiator.notice_data(edit self) -> Message? {
  if @phase is :calling(_) { @timer.note_hold_up() }  // The answer may be behind more data.
  match @phase {
    :idle => @greet(none)
    :overdue => @greet(:no_answer)
    :failed(failure) if failure is :no_answer | :looped_back => @greet(failure)
    :open(_) => {
      @false_starts = 0
      none
    }
    :calling(_) | :offering(_) | :closed(_) | :failed(_) => none
  }
}

// Data has come that looks like this end's own. Its check may be too weak to close the link on, so
// this sends a hello, which shows the loop if it comes back, and is harmless if it doesn't.
pub fn Negotiator.test_for_loop(self) -> Message? {
  if @phase is :open(_) { @hello() } else { none }
}

pub fn Negotiator.poll(self, number: u64) -> Message {
  Message { kind: :hello, from: number, to: @session.theirs }
}

pub fn Negotiator.has_ticket(self, ticket: Ticket) -> Bool {
  ticket == @next_ticket or ticket == @session.mine
}

// Lets time pass, and returns a message if one is due to be sent again.
pub fn Negotiator.tick(edit self, elapsed: Duration) -> Message? {
  require elapsed >= 0s

  // Every wait runs out, and then uses up a retry, starts over or gives up.
  spec timer = old @timer
  claim if not (old self).is_waiting() {
    identical(self, old self) and result is none
  } else if elapsed < timer.time_to_retry {
    identical(self, Negotiator { ..old self, timer: @timer })
      and @timer.has_only_run_down(timer, elapsed)
      and result is none
  } else if timer.retries_left > 0 {
    @timer.retries_left < timer.retries_left
      and @phase == old @phase
      and @turn == old @turn
      and result is not none
  } else if old @phase is :offering(_) and old @false_starts < @patience().max_tries {
    @false_starts == old @false_starts + 1 and @phase == :calling(none) and result?.kind == :hello
  } else {
    @status() == :failed(:no_answer)
      and (@phase == :overdue) == (old @phase is :calling(_))
      and result is none
  }

  if not @is_waiting() { return none }
  match @timer.tick(elapsed, @is_trying_again()) {
    :keep_waiting => none
    :send_again => @standing_message()
    :out_of_tries if @can_start_over() => @start_over()
    :out_of_tries => {
      if @phase is :calling(_) { @phase = :overdue } else { @give_up(:no_answer) }
      none
    }
  }
}

fn Negotiator.is_trying_again(self) -> Bool { @false_starts > 0 or @phase is :calling(some(_)) }

fn Negotiator.can_start_over(self) -> Bool {
  @phase is :offering(_) and @false_starts < @patience().max_tries
}

fn Negotiator.start_over(edit self) -> Message {
  proved require @can_start_over()

  @false_starts += 1
  @greet(none, @steps.current)
}

// Acts on a message from the wire, and returns the reply, if there is one.
pub fn Negotiator.receive(edit self, message: Message) -> Message? {
  claim if (old self).is_stale(message) { identical(self, old self) }
  claim if result is some(reply) { @has_signed(reply) }

  // Within a negotiation, no message can put off the end unless it uses up a turn or a start.
  claim if @session == old @session and @is_waiting() {
    identical(self, Negotiator { ..old self, bargain: @bargain })
      or (old @phase is :offering(_) and (@turn > old @turn or @false_starts > old @false_starts))
  }

  claim if @session != old @session { @session.mine == old @next_ticket }

  // Only a step begins a session unasked, and each time it uses up one of the 63 settings.
  claim if @session != old @session and message.to != @session.mine {
    @steps.current is not none and @bargain.offered.size() == (old @bargain).offered.size() + 1
  }

  match @meaning_of(message) {
    :echo => {
      // A closed end stays closed, since one that had failed might call by itself.
      if @phase is not :closed(_) { @give_up(:looped_back) }
      none
    }
    :call => Message { kind: :welcome, from: @next_ticket, to: message.from }
    :poll if @has_said_goodbye() => @goodbye()
    :poll => {
      turn = if @phase is :open(_) { 0 } else { not_open_turn }
      Message { kind: :welcome, from: @next_ticket, to: message.from, turn }
    }
    :welcome => {
      if @phase == :overdue { @timer.note_hold_up() } else { @timer.note_answer() }
      @propose_to(message.from)
    }
    :proposal => {
      @start_session(message.from)
      @join(message)
    }
    :crossed_proposal => @join(message)
    :overruled_proposal => {
      @bargain.note_refusals(message.refused)
      none
    }
    :counteroffer => {
      @timer.note_answer()
      if @phase is :offering(offered) { @steps.note_declined(offered) }
      @answer(message)
    }
    :ending(phase) => {
      @timer.note_answer()
      @bargain.note_refusals(message.refused)
      @is_unanswered = false
      @phase = phase
      @false_starts = 0
      none
    }
    :goodbye => {
      @close_for(:other_end)
      none
    }
    :goodbye_ahead_of_users_call => if @can_start_over() { @start_over() } else { none }
    :answer_after_goodbye => @goodbye()
    :repeated_offer => @standing_message()
    :stale => none
  }
}

// Whether a message has one of this end's tickets, or else is its poll of the open link.
pub spec fn Negotiator.has_signed(self, sent: Message) -> Bool {
  if sent.from == 0 { return false }
  if sent.is_poll() { return sent.to == @session.theirs and @phase is :open(_) }
  sent.from == @next_ticket or (sent.from == @session.mine and @phase is not :calling(_))
}

// Whether a message from the other end is a reply that no longer counts, or else a proposal for a
// negotiation that has moved on.
pub spec fn Negotiator.is_stale(self, message: Message) -> Bool {
  if message.is_poll() { return message.to != @session.theirs }
  if message.from == @next_ticket or message.from == @session.mine { return false }

  is_in_session =
    @phase is :offering(_) and message.to == @session.mine and message.from == @session.theirs
  match message.kind {
    :hello => true  // Any hello may be old, so none is allowed to change anything.
    :welcome => @phase is not :calling(_) | :overdue or message.to != @next_ticket
    :offer if message.turn == 1 => message.to != @next_ticket and not (is_in_session and @turn == 1)
    :offer | :accept | :refuse | :circling => not (is_in_session and message.turn == @turn + 1)
    :goodbye => {
      is_for_session = Session { mine: message.to, theirs: message.from } == @session
      is_for_link_before = @is_unanswered and message.from + 1 == @session.theirs
      has_user_called_since = @users_call is some(ticket) and ticket > @session.mine
      @phase is :closed(_)
        or not (is_for_link_before or is_for_session and not has_user_called_since)
    }
  }
}

// Uses up the next ticket. The bargain is left as it is, since a step that insists carries it on.
fn Negotiator.start_session(edit self, theirs: Ticket) {
  @withdraw()
  @session = Session { mine: @next_ticket, theirs }
  @next_ticket += 1
}

// Drops whatever this end last offered or agreed to, ahead of its next turn.
fn Negotiator.withdraw(edit self) {
  @phase = :idle
  @is_unanswered = false
  @final_message = none
}

fn Negotiator.propose_to(edit self, theirs: Ticket) -> Message? {
  proved require theirs != 0 and theirs != @next_ticket

  @start_session(theirs)
  favorite = @steps.current else @policy.permitted[0]
  @bargain = Bargain.opening_with(favorite)
  @turn = 1
  @is_unanswered = true
  @phase = :offering(favorite)
  @timer.start(@is_trying_again())
  @standing_message()
}

// Takes up the other end's proposal, in place of any bargain or step of this end's.
fn Negotiator.join(edit self, proposal: Message) -> Message? {
  proved require @session.has_two_ends() and @has_not_called_since() and proposal.turn == 1

  @withdraw()
  @steps.drop_current()
  @bargain = Bargain.new()
  @answer(proposal)
}

fn Negotiator.answer(edit self, offer: Message) -> Message? {
  proved require @session.has_two_ends() and @has_not_called_since()
  proved require 1 <= offer.turn <= 2 * @bargain.offered.size() + 1
  proved require if @steps.current is not none { @bargain.offered.size() > 0 }

  @withdraw()

  // To insist on a check is to propose to the other end's next ticket, which every real end has.
  their_next = ticket_after(@session.theirs)
  check_to_keep: Check? = if their_next is none { none } else { @steps.check_to_keep() }
  answer = @bargain.answer(@policy, offer.options, offer.refused, check_to_keep)
  if answer is :insist(_) and their_next is some(theirs) { @start_session(theirs) }

  @turn = if answer is :insist(_) { 1 } else { offer.turn + 1 }
  if answer is not :counter(_) | :insist(_) { @final_message = :last_word }
  @phase = match answer {
    :counter(settings) | :insist(settings) => :offering(settings)
    :accept(settings) => :open(settings)
    :nothing_left => disagreement(@policy, @bargain.refused)
    :circling => :failed(:circling)
  }

  @timer.start(@is_trying_again())
  @standing_message()
}

fn Negotiator.give_up(edit self, failure: Failure) {
  @phase = :failed(failure)
  @users_call = none
  @final_message = none
}

fn disagreement(policy: Policy, refused: Options) -> Phase {
  :failed(:disagreement(Disagreement { ours: policy.supported, theirs: refused.complement() }))
}

// The message that this end sent last, if the other end may still need it.
fn Negotiator.standing_message(self) -> Message? {
  match @phase {
    :calling(_) => @hello()
    // If a crossed proposal has refused part of this one, that part is left out. The other end
    // declines either version, with the same answer, so it doesn't matter which of them it hears.
    :offering(settings) => @turn_message(:offer, settings.options().without(@bargain.refused))
    :open(settings) if @has_last_word() => @turn_message(:accept, settings.options())
    :failed(:disagreement(_)) if @has_last_word() => @turn_message(:refuse, Options {})
    :failed(:circling) if @has_last_word() => @turn_message(:circling, Options {})
    :idle | :overdue | :open(_) | :closed(_) | :failed(_) => none
  }
}

fn Negotiator.hello(self) -> Message { Message { kind: :hello, from: @next_ticket } }

fn Negotiator.goodbye(self) -> Message {
  Message { kind: :goodbye, from: @session.mine, to: @session.theirs }
}

// Every turn lists all that this end refuses, so that no round is spent on finding that out.
fn Negotiator.turn_message(self, kind: Kind, options: Options) -> Message {
  refused = @policy.supported.complement()
  Message { kind, from: @session.mine, to: @session.theirs, turn: @turn, options, refused }
}
