// One end of a wire that keeps whole frames in order.

import ../core/frame { Header }
import ../core/message { Message }
import ../core/station { Reaction, Station, message_header }

pub type Frame = message(Message) | data(Header)

// An end, and the frames that are on their way to it.
pub data Side { station: Station, inbox: Deque<Frame> = Deque() }

pub fn Side.post(edit self, sent: Message?) {
  if sent is some(message) { @inbox.push_back(:message(message)) }
}

// Acts on a frame, and posts any reply to the other side.
pub fn Side.hear(edit self, frame: Frame, edit other: Side) -> Reaction {
  reaction = match frame {
    :message(message) => @station.receive(message_header, message.encode())
    :data(header) => @station.receive(header, "data")
  }

  other.post(reaction.reply)
  reaction
}

pub fn Side.hear_next(edit self, edit other: Side) {
  if @inbox.pop_front() is some(frame) { _ = @hear(frame, edit other) }
}
