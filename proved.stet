// This file is only here for its proofs, which are about many calls in a row. It has no "pub
// module" line, so the package's users can't import it.

import ./core/message { Message }
import ./core/negotiator { Negotiator }
import ./core/policy { Policy }
import ./core/settings { Options }
import ./parley { Link }

pub type Elapsed = Duration where it >= 0s

// Everything that a Link can do to its Negotiator, apart from giving it a message.
pub type Action = call | change(Policy) | tick(Elapsed) | notice_data | test_for_loop

fn act(edit end: Negotiator, action: Action) -> Message? {
  match action {
    :call => end.call()
    :change(policy) => end.change(policy)
    :tick(elapsed) => end.tick(elapsed)
    :notice_data => end.notice_data()
    :test_for_loop => end.test_for_loop()
  }
}

pub type Input = action(Action) | message(Message)

// Whatever the other end sends, this end never offers an option that either of them has refused in
// the session. This keeps its own record of the refusals in the offers that the end answers.
pub fn keeps_to_refusals(policy: Policy, seed: u32, inputs: [Input]) -> Bool {
  claim result

  var end = Negotiator(policy, seed), refused = Options {}
  for input in inputs {
    invariant if end.phase is :offering(_) { refused == end.bargain.refused }

    before = end.session
    output = match input {
      :action(action) => act(edit end, action)
      :message(message) => end.receive(message)
    }

    if end.session != before { refused = Options {} }
    if output is some(sent) and sent.kind == :offer {
      if input is :message(heard) and heard.kind == :offer {
        refused = refused.union(heard.refused)
      }

      if sent.options.overlaps(refused) or sent.options.overlaps(sent.refused) { return false }
    }
  }

  true
}

// Once a Link has been made, these calls need no more memory, whatever arrives.
pub fn runs_in_its_buffer(edit link: Link, bytes: [u8], elapsed: Elapsed) {
  claim never allocates
  claim terminates

  link.connect(_ => {})
  link.receive(bytes, _ => {}, _ => {})
  link.tick(elapsed, _ => {})
  link.send(bytes, _ => {})
}
