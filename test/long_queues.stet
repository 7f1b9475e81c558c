// Checks that the cable's real time grows in step with its data, whatever the line is like.

import parley { Link, Policy }
import ../cable { Cable, Line }

const limit = 2s

// Queues 8 MB at one end, and returns how long that takes to settle.
fn time_to_settle(line: Line, is_from_a: Bool) -> Duration {
  policy = Policy([:bytes_1024], [:crc32], [:minimal])
  var cable = Cable(Link(policy, 1), Link(policy, 2))
  cable.a.connect()
  cable.settle()
  cable.line = line
  start = Clock.monotonic()
  edit sender = if is_from_a { cable.a } else { cable.b }
  for _ in 0..8000 { sender.send("x".repeat(1000)) }
  cable.settle()
  Clock.monotonic() - start
}

fn main() -> u8 {
  for name, line in Map.of_pairs([
    ("clean", Line {}),
    ("fast", Line { baud: 115_200 }),
    ("noisy", Line { byte_loss: 0.001, byte_damage: 0.001 }),
    ("unplugged", Line { plug: :unplugged }),
  ]) {
    for is_from_a in [true, false] {
      time = time_to_settle(line, is_from_a)
      Console.print("{name}: {time}")
      if time > limit { return 1 }
    }
  }

  0
}
