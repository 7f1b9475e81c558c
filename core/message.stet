// The messages that the two ends bargain with.

must only panic explicitly

import ./settings { Options }

// A number that names one end in one negotiation. An end never uses a ticket twice, so a message
// that outlives its negotiation can't be taken for part of another. No end has ticket 0.
pub type Ticket = u64

pub table Kind | code: u8 {
  hello        | 0x41  // Asks the other end for a ticket.
  welcome      | 0x42  // Answers a hello.
  offer        | 0x43  // A proposal on turn 1, and a counteroffer after that.
  accept       | 0x44  // Takes the last offer.
  refuse       | 0x45  // Declines the last offer, with nothing left to offer in its place.
  circling     | 0x46  // Stops, because the last offer had been declined already.
}

pub data Message {
  kind: Kind,
  from: Ticket,
  to: Ticket = 0,
  turn: u8 = 0,                   // The ends take turns, and the first offer is turn 1.
  options: Options = Options {},  // What is offered or accepted.
  refused: Options = Options {},  // What the sender doesn't support.
}
