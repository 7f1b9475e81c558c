// The messages that the two ends bargain with.

must only panic explicitly

import ./settings { Options }
import ./ticket { Ticket }

pub table Kind | code: u8 {
  hello        | 0x41  // Asks the other end for a ticket, or polls it.
  welcome      | 0x42  // Answers a hello.
  offer        | 0x43  // A proposal on turn 1, and a counteroffer after that.
  accept       | 0x44  // Takes the last offer.
  refuse       | 0x45  // Declines the last offer, with nothing left to offer in its place.
  circling     | 0x46  // Stops, because the last offer had been declined already.
  goodbye      | 0x47  // Closes an open link. It isn't answered.
}

pub data Message {
  kind: Kind,
  from: Ticket,
  to: Ticket = 0,
  turn: u8 = 0,                   // The ends take turns, and the first offer is turn 1.
  options: Options = Options {},  // What is offered or accepted.
  refused: Options = Options {},  // What the sender doesn't support.
}

// A call is addressed to nobody. A poll is addressed to the other end's ticket for the open link.
pub fn Message.is_poll(self) -> Bool { @kind == :hello and @to != 0 }

// The `turn` in an answer to a poll, if its sender isn't open. Older versions always leave it at 0.
pub const not_open_turn: u8 = 1

const message_size = 26

pub fn Message.encode(self) -> [u8; message_size] {
  claim Message.decode(result) == self

  var bytes = [u8(0); message_size]
  bytes[0] = @kind.code
  bytes.store_be64(1, @from)
  bytes.store_be64(9, @to)
  bytes[17] = @turn
  bytes.store_be32(18, @options.bits)
  bytes.store_be32(22, @refused.bits)
  bytes
}

// A newer device may send more bytes, which are ignored, or other kinds, for which this is none.
// The smallest buffer only has room for 6 more.
pub fn Message.decode(bytes: [u8]) -> Message? {
  if bytes.size < message_size { return none }
  Message {
    kind: try Kind.all.first_where(kind => kind.code == bytes[0]),
    from: bytes.load_be64(1),
    to: bytes.load_be64(9),
    turn: bytes[17],
    options: Options { bits: bytes.load_be32(18) },
    refused: Options { bits: bytes.load_be32(22) },
  }
}
