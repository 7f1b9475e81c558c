# parley
Devices of different ages have to agree on how to talk before they can exchange data. This package lets the two ends of a serial link bargain over frame size, checks and escaping, and change those settings later without losing each other. Each end says what it supports, prefers and forbids. The link then opens, or each end can say why it didn't: the ends disagree, the bargaining went in circles, the cable is looped back, or nobody answers. An end can also watch its link, to notice when the other has gone, and to step down to safer settings on a bad line. Either end can close the link, and say goodbye.

Add it with `stet add DIR me/parley`. This program runs two ends over the simulated cable that comes with it:

```stet
import me/parley { Combination, Link, Policy, Settings }
import me/parley/cable { Cable, Line }

fn main() {
  // Each list has the most preferred option first.
  controller = Policy(
    frame_sizes: [:bytes_1024, :bytes_256, :bytes_64],
    checks: [:crc32, :crc16, :sum8],
    escapings: [:minimal, :xon_xoff],
    forbidden: [Combination { check: :sum8, min_frame_size: :bytes_256 }],
  )

  meter = Policy([:bytes_256, :bytes_64], [:sum8, :crc16], [:xon_xoff])
  var cable = Cable(Link(controller, seed: 1), Link(meter, seed: 2), Line { byte_loss: 0.005 })
  cable.a.connect()
  cable.settle()
  Console.print("{cable.a.link.status()}")  // open with 256-byte frames, crc16, xon_xoff escaping

  wanted = Settings { frame_size: :bytes_64, check: :sum8, escaping: :xon_xoff }
  cable.b.change(meter.preferring(wanted))
  cable.settle()
  Console.print("{cable.a.link.status()}")  // open with 64-byte frames, sum8, xon_xoff escaping
}
```

A `Line` runs at 9600 baud unless you set its `baud`, and it can have these faults:

| Field | Fault |
|-|-|
| `byte_loss` | Each byte is lost by this chance. |
| `byte_damage` | Each byte has one bit flipped by this chance. |
| `swallows_xon_xoff` | XON and XOFF never arrive, as behind a modem with software flow control. |
| `plug` | The cable is `:unplugged`, or `:looped_back` so that each end hears only itself. |

demo/main.stet has more scenes, and bench/main.stet times the package. Build either with `stet build FILE -o NAME`.

## Driving a Link yourself
A Link does no input or output, and reads no clock. On a real port, you give it the bytes that arrive and the time that passes. It hands what it has to send to your `write` function, and the other end's data to your `deliver` function. In this program, two lists stand for the ports' queues:

```stet
import me/parley { Link, Policy }

// Call this whenever bytes arrive, or `link.time_to_retry()` has passed.
fn serve(edit link: Link, elapsed: Duration, arrived: [u8], edit queue: List<u8>) {
  link.tick(elapsed, write: bytes => queue.extend(bytes))
  link.receive(
    arrived,
    write: bytes => queue.extend(bytes),
    deliver: payload => Console.print("received {payload.utf8_lossy()}"),
  )
}

fn main() {
  policy = Policy([:bytes_256], [:crc16], [:minimal])
  var a = Link(policy, seed: 1), b = Link(policy, seed: 2)  // Use random seeds on real devices.
  var from_a = List<u8>(), from_b = List<u8>()
  a.connect(bytes => from_a.extend(bytes))
  while a.status() == :negotiating {
    serve(edit b, 10ms, replace(edit from_a, []), edit from_b)
    serve(edit a, 10ms, replace(edit from_b, []), edit from_a)
  }

  a.send("21.5 C", bytes => from_a.extend(bytes))
  serve(edit b, 10ms, from_a, edit from_b)  // received 21.5 C
}
```

`write` gets each frame in several small pieces, so have it add them to your port's queue. If it fails, so does the call, and the other end drops that frame. `receive` still acts on all of its bytes and delivers their data, and then fails with the first error from `write`. But if `deliver` fails, it stops at once with that error, and the rest of its bytes are lost.

| Call | What it does |
|-|-|
| `Link(policy, seed)` | Makes an idle end, which answers if it's called. A third argument, `Patience`, changes the default of 10 tries, 3 s apart. With `watch_interval: 10s`, it watches the link. |
| `connect(write)` | Starts a negotiation, from any state. |
| `change(policy, write)` | Negotiates again under a new policy. |
| `close(write)` | Closes this end, from any state, and says goodbye if the link was open. It's closed even if `write` fails. |
| `receive(bytes, write, deliver)` | Takes bytes from the wire, and passes each frame of data to `deliver`. |
| `tick(elapsed, write)` | Lets time pass. `time_to_retry()` says how long you may sleep, allowing for polls. On waking, call it before `receive`. |
| `send(payload, write)` | Sends one frame of data. It fails if the link isn't open, or the payload is too large. |
| `status()` | Returns `:idle`, `:negotiating`, `:open(settings)`, `:closed(:this_end)`, `:closed(:other_end)` or `:failed(why)`, which print as words. An end that has failed may call again by itself, or get a late answer, so keep calling `tick` and `receive`. |
| `policy()` | Returns its policy. To ask for other settings with no risk of a disagreement, pass `policy().preferring(settings)` to `change`. |
| `is_watching()` | Says whether it was given a `watch_interval`. |
| `buffer_size()` | Returns the size of its one buffer, which is 7 bytes more than the largest frame that it has ever permitted. |
| `counts()` | Returns how many frames of data it has `sent` and `delivered`, and how many frames came `damaged`, since it was made. A frame that its sender abandoned isn't damaged. |

**An end's seed must differ from the other end's, and from its own before each restart.** That's how it tells old messages and its own echo from the other end's. On a real device, use a random number.

**Its `Patience` has to suit the line.** A message of about 60 bytes has to go out within `retry_after`, and the tries have to leave time to spare for it and its answer. The default suits 200 baud or more. If either end watches, two messages have to go out within `retry_after`, and six within the tries, so the default takes 400 baud. Below that, polls and calls can fill the line for good. An end whose answers are slow only makes every third try when it starts over or calls again, so that the queues can drain. Earlier versions don't, and may need a faster line.

**On a slow line, set `Patience` above your longest queue,** so that `retry_after` times `max_tries` is more than the time that the queue takes to empty. That's 30 s by default. A change that waits longer reports that the other end doesn't answer, and then carries on when the answer comes. But an end that keeps refilling its queue beyond the other's `Patience` can hold a change up for as long as it does so. And if the change forbids the settings in use, data that arrives under them after that report is lost.

**A long queue can hide a restart.** While a sender that doesn't watch keeps its queue longer than `Patience` allows, an end that has restarted isn't found. All of that data is lost, though `send` succeeds.

| Setting | Options |
|-|-|
| Frame size | 32, 64, 128, 256, 512, 1024 or 2048 bytes of data |
| Check | `sum8`, `crc16` or `crc32`. `sum8` misses about one in 256 badly damaged frames. It never notices bytes that are swapped, or a lost zero byte that wasn't escaped, so leave it out on a line that loses bytes. |
| Escaping | `minimal`, `xon_xoff`, or `controls` for all 32 control characters |

Data that the wire loses isn't sent again. On random data an end sends and receives 250 MB/s or more, and about 65 MB/s if every byte needs escaping.

## Watching a link
An end that doesn't watch sends nothing by itself while it's open, so it says "open" however long the cable is out. `Link(policy, seed, watch_interval: 10s)` makes one that does watch. The other end needn't.

**It polls** one interval after it opens, and one interval after each answer, and repeats a poll as its `Patience` says. You can go on sending meanwhile. If the tries run out, it reports that the other end doesn't answer, and calls. If two answers show that the other end isn't open, as after a restart, it calls too. After a failed call, or finding the cable looped back, it calls again one interval later, for as long as it takes. It doesn't call again after a disagreement or circling.

**Polls wait in the queues like anything else,** so set `Patience` above both ends' queues together, and don't sleep past `time_to_retry()`, since that uses up the tries. Otherwise a good link may close and open again. No data is lost, but `send` fails meanwhile, and the call begins from this end's first choice, which can undo the other end's change.

**It steps down** as soon as 5 of the last 20 frames that it has received since it opened are damaged. Keeping the same check, it asks for the first of these:
1. If the escaping is `minimal`, the same frame size with `xon_xoff`, and then with `controls`.
2. Each smaller frame size, largest first, with the same escaping.
3. If the escaping is `xon_xoff`, the same frame size with `controls`.

It skips settings that it doesn't permit, that the other end doesn't support, or that the other end declined in an earlier step. If none is left, it stays as it is. The other end may counter a step, as it may any change, but the step only ends in a weaker check if both ends permit nothing else. So it may end in the settings that were already in use. An end never steps back up by itself, but its policy is unchanged, so a call for any other reason begins from its first choice, and forgets what was declined. That includes the call after an unanswered poll.

- **An end only judges what it receives.** If the line is only bad one way, the end that receives that way has to watch.
- **Only a step keeps the check.** If the line is dead for all of a message's tries, either end may call afresh, and that may choose any check that both permit. So may a step by an earlier version. To rule a check out, leave it out of the policy.
- **Frames may shrink under a sender,** even one that doesn't watch. Take the size from `status()` before each `send`, or be ready for it to fail with `too_large`.
- **The other end may run the version from before watching.** It answers polls and follows steps, and its restarts and calls are noticed. But it doesn't say whether it's open, so two things can't be noticed: that it has closed on finding a loop, and that it never opened because this end's acceptance kept being lost. The watching end then says "open" until the other calls, which it does when it hears data.

Until it's closed, a watching end always has more to do, so `Cable.settle` doesn't wait for its polls, or for the calls that it makes after a failure. Use `step` to let that time pass.

## Closing a link
After `close`, an end says "closed by this end", and gives up whatever it was doing. If it was open, it writes one goodbye, behind any data that it has sent, so let your port's queue empty before you switch off. The other end then says "closed by the other end", and doesn't answer. If both close at once, each goes on saying "closed by this end", whatever was under way. Neither is a failure.

A closed end sends and delivers no data, so any that was on its way to the end that closed is lost. It has no time to wake at, and never polls, steps down or calls by itself. It keeps its policy, its counts and its interval. Either user can open the link again with `connect` or `change`, which begins from that end's first choice. A closed end answers calls as an idle one does.

- **A goodbye may be lost.** The end that wrote it only writes it again in answer to each poll, so keep calling `receive` for as long as you're switched on. An end that misses it and doesn't watch goes on saying "open". One that watches, and misses it for every try of a poll, reports that the other end doesn't answer, and calls.
- **Versions from before closing ignore a goodbye.** They go on saying "open". If one watches, its polls seem to go unanswered, so it calls, and that opens the link again.
- **An end that wasn't open says no goodbye,** even in the middle of a change. If the other end is watching or negotiating, it may call, and that opens the link again too.
- **A user's call stands if it crosses a goodbye,** so the link opens again. A call that an end made by itself is given up, whether or not it has been answered. The version that first had closing only gives up one that hasn't, and otherwise opens the link again 30 s later.
- **A closed end doesn't report a looped cable** until you call.

core/negotiator.stet and core/watch.stet describe the protocol, and core/frame.stet and core/message.stet have its bytes.

## What's proved
The proofs assume that a damaged bargaining message fails its CRC-32, that the ends' seeds differ, and that no seed is used for a billion negotiations. Times are for the default `Patience`. proved.stet has the laws in full, each with its finer conditions.

- **Open ends agree.** When both say "open", they hold the same settings, both permit them, and each delivers the other's frames. That holds however messages are lost, repeated, delayed or reordered, and through changes, closes and restarts. The proof needs each restart to have a higher seed, and one end's seeds to stay below the other's. Random seeds are only tested.
- **The link opens if it can.** If one end calls, each message arrives promptly and nothing else happens meanwhile, both open whenever some settings suit both. Otherwise both report a disagreement, with what each supports.
- **A refused option isn't offered again** in that negotiation.
- **A stale reply changes nothing.** The first answer to a call that still stands is taken up, however late it comes.
- **Bargaining ends.** An end stops saying "negotiating" within 60 s if it hears nothing but data, and within 6 hours whatever it hears, so long as you call `tick` on time. The limits begin again when either end calls afresh.
- **A looped cable is found.** An end that isn't closed reports a loop if what it has just said while bargaining or polling comes back. An open end doesn't deliver its own data, and checks for a loop if that comes back.
- **An end only delivers data under settings that it offered or accepted.** If a change forbids those, it stops within 60 s.
- **A watching end notices silence.** It stops saying "open" within one interval plus 30 s of opening, or of the last poll that was answered. An end that doesn't watch never polls or steps down.
- **Stepping down follows the order above, and comes to an end,** until either end calls afresh. If its messages arrive promptly and nothing else happens meanwhile, a step leaves both ends open, and only weakens the check if both permit nothing else.
- **Closing reaches both ends.** If one of two open ends closes, the other delivers the data that comes ahead of the goodbye, and is then closed too. That assumes that its user doesn't call or close meanwhile, and that only data and answers to its own polls and calls come first. A closed end delivers nothing, and stays closed until one of the ends calls.
- **You can sleep until `time_to_retry()`.** `tick` sends something or gives up exactly then.
- **`send` writes a frame exactly when the link is open and the payload fits,** unless `write` fails.
- **One buffer is enough.** No bytes from the wire can put an index out of range. `connect`, `close`, `receive`, `tick` and `send` return, and allocate nothing, if the functions that you pass do the same.

## What's only tested
- The proofs of the protocol begin from whole frames. Turning bytes into frames and back, the exact bytes on the wire, and the few lines of Link that pass frames on are only tested.
- The link opens when messages are lost, when both ends call at once, and behind long queues on the slowest lines given above. Two ends that are left alone stop bargaining.
- The ends meet again after faults, restarts and closes, and a lost goodbye gets through after a poll.
- On a clean wire, watching loses no data, and nor does a change, within the limit above on one that forbids the settings in use.
- Data from an earlier negotiation is kept out. About one negotiation in 16,000 can't be told from the present one.
- A `write` that fails only loses its own frame, and the other end doesn't deliver it.
- Polls come at the times given above. An end finds that 5 of 20 frames are damaged, and remembers which steps were refused or declined. Two ends that step down at once don't disagree.
- Preferences are followed, a `Combination` forbids what it describes, circling is reported, explanations have the right words, and delivered and damaged frames are counted.
- Settling the cable always ends, and takes under 2 s of real time for a queue of 8 MB.

A negative `elapsed`, a `Patience` with no time or no tries, a `watch_interval` that isn't above zero, and overflow of the 64-bit count of negotiations are checked at run time, and panic.
