// Polls the other end while the link is open, and calls again once it has been lost.
//
// A poll is a hello, since every version answers that with a welcome, and changes nothing. It has a
// number where a call has its ticket, and the welcome brings that back. Using up a ticket for it
// would make a proposal that's on its way stale, and so hold up the other end's change.

must only panic explicitly

import ./message { Message, not_open_turn }
import ./negotiator { Negotiator }
import ./ticket { Ticket, first_poll_number, is_later_ticket, start_of_poll_numbers, ticket_after }

pub type Interval = Duration where it > 0s

pub type Watch {
  pub readonly interval: Interval,
  pub readonly poll_number: u64,          // The latest poll's.
  pub readonly is_polling: Bool = false,  // Whether that poll is still unanswered.
  pub readonly quiet_for: Duration = 0s,  // The time since the end opened, failed or was answered.
  pub readonly due_at: Duration,          // What that time will be when there's something to send.
  pub readonly doubt: Ticket? = none,     // Who gave the last answer, if they weren't open.
}
  claim @poll_number >= first_poll_number

pub fn Watch.new(interval: Interval, seed: u32) -> Watch {
  Watch { interval, poll_number: start_of_poll_numbers(seed), due_at: interval }
}

// Begins a new interval. Call this whenever the end's session or phase has changed.
pub fn Watch.restart(edit self) {
  @is_polling = false
  @quiet_for = 0s
  @due_at = @interval
  @doubt = none
}

// Whether the watch has work ahead of it, as opposed to the Negotiator or nobody.
pub fn is_on_duty(end: Negotiator) -> Bool {
  end.phase is :open(_) | :overdue | :failed(:no_answer) | :failed(:looped_back)
}

// How long it is until `tick` has something to do.
pub fn Watch.time_to_act(self, end: Negotiator) -> Duration {
  min(@due_at, @longest_quiet(end)) - @quiet_for
}

// The tries are measured by the clock and not counted, so that late ticks can't stretch them.
fn Watch.longest_quiet(self, end: Negotiator) -> Duration {
  @interval + end.patience().time_for_all_tries()
}

// Lets time pass while the watch is on duty, and returns a poll or a call if one is due.
pub fn Watch.tick(edit self, edit end: Negotiator, elapsed: Duration) -> Message? {
  require elapsed >= 0s

  is_due = elapsed >= @time_to_act(end)
  @quiet_for += elapsed
  if not is_due { return none }
  if end.status() is :failed(failure) { return end.call_again(failure) }
  if @quiet_for >= @longest_quiet(end) { return end.call_again(:no_answer) }

  if not @is_polling {
    @poll_number = if @poll_number < u64.max_value() { @poll_number + 1 } else { first_poll_number }
    @is_polling = true
  }

  @due_at = @quiet_for + end.patience().retry_after
  end.poll(@poll_number)
}

// Whether this is the first answer to the latest poll.
pub fn Watch.is_answered_by(self, end: Negotiator, message: Message) -> Bool {
  end.phase is :open(_)
    and @is_polling
    and message.kind == :welcome
    and message.to == @poll_number
    and message.from != 0
    and not end.has_ticket(message.from)
}

// Acts on that answer, and returns a call if it's the second to show that the other end isn't open.
//
// The first may only mean that the other end is making a change, which a call could overrule. Its
// hello came ahead of that answer, so its proposal will come ahead of the next. If it has called
// afresh in between, the same goes for the second answer.
pub fn Watch.take_answer(edit self, edit end: Negotiator, answer: Message) -> Message? {
  doubt = @doubt
  @restart()
  if shows_open(answer, end.session.theirs) { return none }
  if doubt is some(earlier) and not is_later_ticket(answer.from, earlier) {
    return end.call_again(none)
  }

  @doubt = answer.from
  none
}

// An open end's next ticket is the one after its session's. So the ticket shows a restart or a
// call, even from a version that doesn't say when it isn't open.
fn shows_open(answer: Message, theirs: Ticket) -> Bool {
  answer.turn != not_open_turn and answer.from == ticket_after(theirs)
}
