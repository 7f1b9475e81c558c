// This file is only here for its proofs, which are about many calls in a row. It has no "pub
// module" line, so the package's users can't import it.

part proofs/two_ends

import ./core/message { Message, Ticket }
import ./core/negotiator { Negotiator, Patience, Session }
import ./core/policy { Policy }
import ./core/settings { Options }
import ./parley { Link }

pub type Elapsed = Duration where it >= 0s

// Everything that a Link can do to its Negotiator, apart from giving it a message.
pub type Action = call | change(Policy) | tick(Elapsed) | notice_data | test_for_loop

fn act(edit end: Negotiator, action: Action) -> Message? {
  match action {
    :call => end.call()
    :change(policy) => end.change(policy)
    :tick(elapsed) => end.tick(elapsed)
    :notice_data => end.notice_data()
    :test_for_loop => end.test_for_loop()
  }
}

pub type Input = action(Action) | message(Message)

// Whatever the other end sends, this end never offers an option that either of them has refused in
// the session. This keeps its own record of the refusals in every offer that comes in its turn,
// whether or not the end answers it. The other offers are stale, and mustn't change anything.
pub fn keeps_to_refusals(policy: Policy, seed: u32, inputs: [Input]) -> Bool {
  claim result

  var end = Negotiator(policy, seed), refused = Options {}
  for input in inputs {
    invariant remembers(end, refused)

    output = match input {
      :action(action) => act(edit end, action)
      :message(message) => hear_refusals(edit end, edit refused, message)
    }

    if breaks_a_refusal(output, refused) { return false }
  }

  true
}

fn breaks_a_refusal(output: Message?, refused: Options) -> Bool {
  output is some(sent)
    and sent.kind == :offer
    and sent.options.overlaps(refused.union(sent.refused))
}

spec fn remembers(end: Negotiator, refused: Options) -> Bool {
  if end.phase is :offering(_) { refused == end.bargain.refused and end.session.theirs != 0 }
}

fn hear_refusals(edit end: Negotiator, edit refused: Options, heard: Message) -> Message? {
  proved require remembers(end, refused)
  claim remembers(end, refused) and not breaks_a_refusal(result, refused)

  before = end.session
  is_in_turn = Session { mine: heard.to, theirs: heard.from } == before
    and (heard.turn == Int(end.turn) + 1 or (heard.turn == 1 and end.turn == 1))

  reply = end.receive(heard)
  if end.session != before { refused = Options {} }
  if heard.kind == :offer and (is_in_turn or end.session != before) {
    refused = refused.union(heard.refused)
  }

  reply
}

// Once a Link has been made, these calls need no more memory, whatever arrives.
pub fn runs_in_its_buffer(edit link: Link, bytes: [u8], elapsed: Elapsed) {
  claim never allocates
  claim terminates

  link.connect(_ => {})
  link.receive(bytes, _ => {}, _ => {})
  link.tick(elapsed, _ => {})
  link.send(bytes, _ => {})
}

pub data Start { policy: Policy, seed: u32, patience: Patience = Patience {} }

fn Start.end(self) -> Negotiator { Negotiator(@policy, @seed, @patience) }

// What can happen to one of two ends. A message is picked by its place among all that were ever
// sent, so it may come late, out of order, many times or never.
pub type Event = action(Action) | restart(Start) | hear_other(Size) | hear_self(Size)

pub type Step = at_a(Event) | at_b(Event)

// When both ends are open, they hold the same settings, and both permit them. So that no ticket is
// used twice, a restart only counts if its seed is higher than before, and A's tickets stay below
// B's.
pub fn run_two_ends(a_start: Start, b_start: Start, steps: [Step]) -> (Negotiator, Negotiator) {
  require a_start.seed < b_start.seed

  claim if result.0.status() is :open(at_a) and result.1.status() is :open(at_b) {
    at_a == at_b and result.0.policy.permits(at_a) and result.1.policy.permits(at_a)
  }

  a_end = a_start.end()
  b_end = b_start.end()
  var a = Side { first_ticket: a_end.next_ticket, last_ticket: b_end.next_ticket - 1, end: a_end }
  var b = Side { first_ticket: b_end.next_ticket, last_ticket: u64.max_value(), end: b_end }
  for step in steps {
    // proofs/two_ends.stet defines this, and shows that each event preserves it.
    invariant are_consistent(a, b)

    match step {
      :at_a(event) => happen(edit a, b, event)
      :at_b(event) => happen(edit b, a, event)
    }
  }

  (a.end, b.end)
}
