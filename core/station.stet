// One end of a link, in terms of whole frames. A Link only adds the framing to this.

must only panic explicitly

import ./agreement { Expected, is_data }
import ./frame { Header, Style }
import ./message { Message }
import ./negotiator { Negotiator, Patience }
import ./policy { Policy }
import ./status { Status }

// Messages always have the strongest check and the most escaping, whatever has been agreed for
// data. So the ends can still bargain when the agreed settings turn out not to suit the line.
pub const message_header = Header {
  style: Style { check: :crc32, escaping: :controls },
  channel: 0x4c4e,
}

pub type Station { pub readonly negotiator: Negotiator, pub readonly expected: Expected }

// What an end does about a frame that has arrived.
pub data Reaction { reply: Message? = none, delivers: Bool = false }

pub fn Station.new(take policy: Policy, seed: u32, patience: Patience = Patience {}) -> Station {
  Station { negotiator: Negotiator(policy, seed, patience), expected: Expected() }
}

pub fn Station.status(self) -> Status { @negotiator.status() }

pub fn Station.call(edit self) -> Message { @negotiator.call() }

pub fn Station.change(edit self, take policy: Policy) -> Message { @negotiator.change(policy) }

pub fn Station.tick(edit self, elapsed: Duration) -> Message? {
  require elapsed >= 0s

  retry = @negotiator.tick(elapsed)
  @expected.expire(@negotiator, elapsed)
  retry
}

// Acts on a frame that has passed its check.
pub fn Station.receive(edit self, header: Header, payload: [u8]) -> Reaction {
  if header == message_header {
    reply = @negotiator.receive(Message.decode(payload) else return Reaction {})
    @expected.follow(@negotiator)
    @expected.expire(@negotiator, 0s)
    return Reaction { reply }
  }

  if @expected.is_echo(header) { return Reaction { reply: @negotiator.test_for_loop() } }
  if not is_data(header) { return Reaction {} }

  reply = @negotiator.notice_data()
  Reaction {
    reply,
    delivers: @negotiator.phase is not :failed(_) and @expected.admits(header, payload.size),
  }
}
