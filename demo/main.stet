// A new controller meets some older devices over a simulated cable.

import parley { Combination, Link, Policy, Settings }
import ../cable { Cable, Line }

// It won't trust a large frame to a one-byte sum.
fn controller() -> Policy {
  Policy(
    frame_sizes: [:bytes_1024, :bytes_256, :bytes_64],
    checks: [:crc32, :crc16, :sum8],
    escapings: [:minimal, :xon_xoff],
    forbidden: [Combination { check: :sum8, min_frame_size: :bytes_256 }],
  )
}

fn meet(title: Str, device: Policy, line: Line = Line {}) -> Cable {
  Console.print(title)
  var cable = Cable(Link(controller(), seed: 1), Link(device, seed: 2), line)
  cable.a.connect()
  report(edit cable)
  cable
}

fn report(edit cable: Cable) {
  start = cable.elapsed
  cable.settle()
  Console.print("  after {cable.elapsed - start}")
  Console.print("  controller: {cable.a.link.status()}")
  Console.print("  device:     {cable.b.link.status()}")
}

fn send_binary(edit cable: Cable) {
  cable.a.send([0x10, 0x11, 0x12, 0x13])
  cable.settle()
  Console.print(
    "  binary data {if cable.b.received.pop() is none { "is lost" } else { "arrives" }}"
  )
}

fn main() {
  meter = Policy([:bytes_256, :bytes_64], [:sum8], [:xon_xoff])
  _ = meet("An old meter, on a noisy line", meter, Line { byte_damage: 0.01 })

  logger = Policy([:bytes_256], [:crc16], [:minimal, :xon_xoff])
  var cable = meet("\nA logger, behind a modem that swallows XON and XOFF", logger, Line {
    swallows_xon_xoff: true,
  })

  send_binary(edit cable)

  Console.print("\nThe logger asks for more escaping")
  wanted = Settings { frame_size: :bytes_256, check: :crc16, escaping: :xon_xoff }
  cable.b.change(logger.preferring(wanted))
  report(edit cable)
  send_binary(edit cable)

  _ = meet("\nA sensor with tiny frames", Policy([:bytes_32], [:sum8], [:xon_xoff]))
  _ = meet("\nA printer that only has what's forbidden", Policy([:bytes_256], [:sum8], [:xon_xoff]))
  _ = meet("\nA loopback plug", meter, Line { plug: :looped_back })
}
