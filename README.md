# parley
Lets the two ends of a serial link bargain over frame size, checks and escaping, and change those settings later without losing each other. Each end says what it supports, prefers and forbids. The link then opens, or each end can say why it didn't: the ends disagree, the bargaining went in circles, the cable is looped back, or nobody answers.

Add it with `stet add DIR me/parley`. This program runs two ends over the simulated cable that comes with it:

```stet
import me/parley { Combination, Link, Policy, Settings }
import me/parley/cable { Cable, Line }

fn main() {
  // Each list has the most preferred option first.
  controller = Policy(
    frame_sizes: [:bytes_1024, :bytes_256, :bytes_64],
    checks: [:crc32, :crc16, :sum8],
    escapings: [:minimal, :xon_xoff],
    forbidden: [Combination { check: :sum8, min_frame_size: :bytes_256 }],
  )

  meter = Policy([:bytes_256, :bytes_64], [:sum8, :crc16], [:xon_xoff])
  var cable = Cable(Link(controller, seed: 1), Link(meter, seed: 2), Line { byte_loss: 0.005 })
  cable.a.connect()
  cable.settle()
  Console.print("{cable.a.link.status()}")  // open with 256-byte frames, crc16, xon_xoff escaping

  wanted = Settings { frame_size: :bytes_64, check: :sum8, escaping: :xon_xoff }
  cable.b.change(meter.preferring(wanted))
  cable.settle()
  Console.print("{cable.a.link.status()}")  // open with 64-byte frames, sum8, xon_xoff escaping
}
```

demo/main.stet has more scenes, and bench/main.stet times the package. Build either with `stet build FILE -o NAME`.

## Driving a Link yourself
A Link does no input or output, and reads no clock. A call that may send takes a `write` function, which gets each frame in several small pieces, so have it add them to your port's queue.

| Call | What it does |
|-|-|
| `Link(policy, seed)` | Makes an idle end, which answers if it's called. A third argument, `Patience`, changes the default of 10 tries, 3 s apart. |
| `connect(write)` | Starts a negotiation, from any state. |
| `change(policy, write)` | Negotiates again under a new policy. |
| `receive(bytes, write, deliver)` | Takes bytes from the wire, and passes each frame of data to `deliver`. |
| `tick(elapsed, write)` | Lets time pass. `time_to_retry()` says how long you may sleep. On waking, call it before `receive`. |
| `send(payload, write)` | Sends one frame of data. It fails if the link isn't open, or the payload is too large. |
| `status()` | Returns `:idle`, `:negotiating`, `:open(settings)` or `:failed(why)`, which print as words. |

**An end's seed must differ from the other end's, and from its own before each restart.** That's how it tells old messages and its own echo from the other end's. On a real device, use a random number.

| Setting | Options |
|-|-|
| Frame size | 32, 64, 128, 256, 512, 1024 or 2048 bytes of data |
| Check | `sum8`, `crc16` or `crc32`. `sum8` misses about one in 256 badly damaged frames. |
| Escaping | `minimal`, `xon_xoff`, or `controls` for all 32 control characters |

An end has one buffer, 7 bytes larger than the largest frame that it permits. Data that the wire loses isn't sent again. On random data it sends and receives 250 MB/s or more, and about 65 MB/s if every byte needs escaping.

core/negotiator.stet describes the protocol, and core/frame.stet and core/message.stet have its bytes.

## What's proved
The first four are proved of the part that deals in whole messages. Getting those to and from the wire is only tested.
- **When both ends are open, they hold the same settings, and both permit them,** however messages are lost, repeated, delayed, reordered or looped back, and through changes of policy and restarts. The proof assumes that a damaged message fails its CRC-32, that each restart has a higher seed, and that all of one end's seeds are below the other's. Random seeds are only tested.
- **An end never offers an option that it has refused, or that was refused in an offer that it answered** in that negotiation, whatever the other end sends.
- **Bargaining ends.** No offer is made after turn 126, and no message can prolong a negotiation without using up a turn. Each wait runs out, and then uses up one of a message's tries or ends the negotiation.
- **A reply that an end isn't waiting for changes nothing,** and nor does an old proposal or any greeting from the other end.
- `connect`, `receive`, `tick` and `send` return, and allocate nothing, if the functions that you pass do the same. No bytes from the wire can put an index out of range.

These are only tested:
- The link opens whenever some settings suit both ends, and otherwise both explain the disagreement.
- Circles and looped cables are reported.
- A `Combination` forbids the settings that it describes, and preferences are followed.
- On a clean wire, no data is lost while settings change. After a fault or a restart, the ends find each other again.
- Frames are written and read as a slow, plain version does it, damaged ones included.

A negative `elapsed`, a `Patience` with no time or no tries, and overflow of the 64-bit count of negotiations are checked at run time, and panic.
