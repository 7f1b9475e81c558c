// The rules of NOTES.md, tried on a wire that keeps frames in order, and may lose any of them.

import random { Rng }
import ../core/agreement { Agreement }
import ../core/frame { Header }
import ../core/message { Message }
import ../core/negotiator { Patience }
import ../core/station { Station, message_header }
import ../parley { Check, Policy }

type Frame = message(Message) | data(Header)

// An end, and the frames that are on their way to it.
type Side { station: Station, inbox: Deque<Frame> = Deque() }

fn Side.post(edit self, sent: Message?) {
  if sent is some(message) { @inbox.push_back(:message(message)) }
}

// It always permits crc32, and the other checks come and go.
fn policy_with_crc32(edit rng: Rng) -> Policy {
  var checks = Check.all.filter(check => check == :crc32 or rng.chance(0.5))
  rng.shuffle(edit checks)
  Policy([:bytes_64], checks, [:minimal])
}

fn act_at_random(edit side: Side, edit other: Side, loss: F64, edit rng: Rng) {
  match rng.below(20) {
    0 => other.post(side.station.change(policy_with_crc32(edit rng)))
    1 => other.post(side.station.tick(3s))
    2..=4 => if Agreement.held_by(side.station.negotiator) is some(agreement) {
      other.inbox.push_back(:data(agreement.outgoing_header()))
    }
    else => match side.inbox.pop_front() else return {
      :message(message) => if not rng.chance(loss) {
        other.post(side.station.receive(message_header, message.encode()).reply)
      }
      :data(header) => {
        reaction = side.station.receive(header, "data")
        other.post(reaction.reply)
        if header.style.check == :crc32 { expect reaction.delivers }
      }
    }
  }
}

test "data that arrives is delivered if it was never forbidden, whichever messages are lost" (
  seed: u32,
) {
  var rng = random.new(seed)
  patience = Patience { max_tries: rng.between(1, 3) }
  var a = Side { station: Station(policy_with_crc32(edit rng), 1, patience) }
  var b = Side { station: Station(policy_with_crc32(edit rng), 2, patience) }
  loss = rng.float() / 2.0
  for _ in 0..2000 {
    act_at_random(edit a, edit b, loss, edit rng)
    act_at_random(edit b, edit a, loss, edit rng)
  }
}
