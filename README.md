# parley
Lets the two ends of a serial link bargain over frame size, checks and escaping, and change those settings later without losing each other. Each end says what it supports, prefers and forbids. The link then opens, or each end can say why it didn't: the ends disagree, the bargaining went in circles, the cable is looped back, or nobody answers. An end can also watch its link, to notice when the other has gone, and to step down to safer settings on a bad line. Either end can close the link, and say goodbye.

Add it with `stet add DIR me/parley`. This program runs two ends over the simulated cable that comes with it:

```stet
import me/parley { Combination, Link, Policy, Settings }
import me/parley/cable { Cable, Line }

fn main() {
  // Each list has the most preferred option first.
  controller = Policy(
    frame_sizes: [:bytes_1024, :bytes_256, :bytes_64],
    checks: [:crc32, :crc16, :sum8],
    escapings: [:minimal, :xon_xoff],
    forbidden: [Combination { check: :sum8, min_frame_size: :bytes_256 }],
  )

  meter = Policy([:bytes_256, :bytes_64], [:sum8, :crc16], [:xon_xoff])
  var cable = Cable(Link(controller, seed: 1), Link(meter, seed: 2), Line { byte_loss: 0.005 })
  cable.a.connect()
  cable.settle()
  Console.print("{cable.a.link.status()}")  // open with 256-byte frames, crc16, xon_xoff escaping

  wanted = Settings { frame_size: :bytes_64, check: :sum8, escaping: :xon_xoff }
  cable.b.change(meter.preferring(wanted))
  cable.settle()
  Console.print("{cable.a.link.status()}")  // open with 64-byte frames, sum8, xon_xoff escaping
}
```

demo/main.stet has more scenes, and bench/main.stet times the package. Build either with `stet build FILE -o NAME`.

## Driving a Link yourself
A Link does no input or output, and reads no clock. A call that may send takes a `write` function, which gets each frame in several small pieces, so have it add them to your port's queue. If `write` fails, so does the call, and the other end drops that frame. `receive` still acts on all of its bytes and delivers their data, and then fails with the first error from `write`. But if `deliver` fails, it stops at once with that error, and the rest of its bytes are lost.

| Call | What it does |
|-|-|
| `Link(policy, seed)` | Makes an idle end, which answers if it's called. A third argument, `Patience`, changes the default of 10 tries, 3 s apart. With `watch_interval: 10s`, it watches the link. |
| `connect(write)` | Starts a negotiation, from any state. |
| `change(policy, write)` | Negotiates again under a new policy. |
| `close(write)` | Closes this end, from any state, and says goodbye if the link was open. It's closed even if `write` fails. |
| `receive(bytes, write, deliver)` | Takes bytes from the wire, and passes each frame of data to `deliver`. |
| `tick(elapsed, write)` | Lets time pass. `time_to_retry()` says how long you may sleep, allowing for polls. On waking, call it before `receive`. |
| `send(payload, write)` | Sends one frame of data. It fails if the link isn't open, or the payload is too large. |
| `status()` | Returns `:idle`, `:negotiating`, `:open(settings)`, `:closed(:this_end)`, `:closed(:other_end)` or `:failed(why)`, which print as words. An end that has failed may call again by itself, or get a late answer, so keep calling `tick` and `receive`. |
| `counts()` | Returns how many frames of data it has `sent` and `delivered`, and how many frames came `damaged`, since it was made. A frame that its sender abandoned isn't damaged. |

**An end's seed must differ from the other end's, and from its own before each restart.** That's how it tells old messages and its own echo from the other end's. On a real device, use a random number.

**Its `Patience` has to suit the line.** A message of about 60 bytes has to go out within `retry_after`, and the tries have to leave time to spare for it and its answer. The default suits 200 baud or more. If either end watches, two messages have to go out within `retry_after`, and six within the tries, so the default takes 400 baud. Below that, polls and calls can fill the line for good. An end whose answers are slow only makes every third try when it starts over or calls again, so that the queues can drain. Earlier versions don't, and may need a faster line.

**On a slow line, set `Patience` above your longest queue,** so that `retry_after` times `max_tries` is more than the time that the queue takes to empty. That's 30 s by default. A change that waits longer reports that the other end doesn't answer, and then carries on when the answer comes. But an end that keeps refilling its queue beyond the other's `Patience` can hold a change up for as long as it does so. And if the change forbids the settings in use, data that arrives under them after that report is lost.

| Setting | Options |
|-|-|
| Frame size | 32, 64, 128, 256, 512, 1024 or 2048 bytes of data |
| Check | `sum8`, `crc16` or `crc32`. `sum8` misses about one in 256 badly damaged frames. It never notices bytes that are swapped, or a lost zero byte that wasn't escaped. |
| Escaping | `minimal`, `xon_xoff`, or `controls` for all 32 control characters |

An end has one buffer, 7 bytes larger than the largest frame that it permits. Data that the wire loses isn't sent again. On random data it sends and receives 250 MB/s or more, and about 65 MB/s if every byte needs escaping.

## Watching a link
An end that doesn't watch sends nothing by itself while it's open, so it says "open" however long the cable is out. `Link(policy, seed, watch_interval: 10s)` makes one that does watch. The other end needn't.

**It polls** one interval after it opens, and one interval after each answer, and repeats a poll as its `Patience` says. You can go on sending meanwhile. If the tries run out, it reports that the other end doesn't answer, and calls. If two answers show that the other end isn't open, as after a restart, it calls too. After a failed call, or finding the cable looped back, it calls again one interval later, for as long as it takes. It doesn't call again after a disagreement or circling.

**Polls wait in the queues like anything else,** so set `Patience` above both ends' queues together, and don't sleep past `time_to_retry()`, since that uses up the tries. Otherwise a good link may close and open again. No data is lost, but `send` fails meanwhile, and the call begins from this end's first choice, which can undo the other end's change.

**It steps down** as soon as 5 of the last 20 frames that it has received since it opened are damaged. Keeping the same check, it asks for the first of these:
1. If the escaping is `minimal`, the same frame size with `xon_xoff`, and then with `controls`.
2. Each smaller frame size, largest first, with the same escaping.
3. If the escaping is `xon_xoff`, the same frame size with `controls`.

It skips settings that it doesn't permit, that the other end doesn't support, or that the other end declined in an earlier step. If none is left, it stays as it is. The other end may counter a step, as it may any change, but the step only ends in a weaker check if both ends permit nothing else. So it may end in the settings that were already in use. An end never steps back up by itself, but its policy is unchanged, so a call for any other reason begins from its first choice, and forgets what was declined. That includes the call after an unanswered poll.

- **An end only judges what it receives.** If the line is only bad one way, the end that receives that way has to watch.
- **Only a step keeps the check.** If the line is dead for all of a message's tries, either end may call afresh, and that may choose any check that both permit. So may a step by an earlier version. To rule a check out, leave it out of the policy.
- **Frames may shrink under a sender,** even one that doesn't watch. Take the size from `status()` before each `send`, or be ready for it to fail with `too_large`.
- **The other end may run the version from before watching.** It answers polls and follows steps, and its restarts and calls are noticed. But it doesn't say whether it's open, so two things can't be noticed: that it has closed on finding a loop, and that it never opened because this end's acceptance kept being lost. The watching end then says "open" until the other calls, which it does when it hears data.

Until it's closed, a watching end always has more to do, so `Cable.settle` doesn't wait for its polls, or for the calls that it makes after a failure. Use `step` to let that time pass.

## Closing a link
After `close`, an end says "closed by this end", and gives up whatever it was doing. If it was open, it writes one goodbye, behind any data that it has sent, so let your port's queue empty before you switch off. The other end then says "closed by the other end", and doesn't answer. If both close at once, each goes on saying "closed by this end", whatever was under way. Neither is a failure.

A closed end sends and delivers no data, so any that was on its way to the end that closed is lost. It has no time to wake at, and never polls, steps down or calls by itself. It keeps its policy, its counts and its interval. Either user can open the link again with `connect` or `change`, which begins from that end's first choice. A closed end answers calls as an idle one does.

- **A goodbye may be lost.** The end that wrote it only writes it again in answer to each poll, so keep calling `receive` for as long as you're switched on. An end that misses it and doesn't watch goes on saying "open". One that watches, and misses it for every try of a poll, reports that the other end doesn't answer, and calls.
- **Versions from before closing ignore a goodbye.** They go on saying "open". If one watches, its polls seem to go unanswered, so it calls, and that opens the link again.
- **An end that wasn't open says no goodbye,** even in the middle of a change. If the other end is watching or negotiating, it may call, and that opens the link again too.
- **A user's call stands if it crosses a goodbye,** so the link opens again. A call that an end made by itself is given up, whether or not it has been answered. The version that first had closing only gives up one that hasn't, and otherwise opens the link again 30 s later.
- **A closed end doesn't report a looped cable** until you call.

core/negotiator.stet and core/watch.stet describe the protocol, and core/frame.stet and core/message.stet have its bytes.

## What's proved
The rules of two ends and of one end are proved of an end that's given whole frames (core/station.stet). Turning bytes into frames and back, and the few lines of Link that pass them on, are only tested. The laws are in proved.stet. Times are for the default `Patience`.

A negotiation goes like this. One end *calls*, and the other answers. The caller then makes the first offer, which is its *proposal*. The ends trade offers until one of them accepts or gives up, which is the *last word*. A step that's countered with a weaker check may *insist*, by making a new proposal with no call. These are all *messages*, as are polls and goodbyes. Data carries a *channel*, a number that ties it to its negotiation.

Of two ends:
- **When both are open, they hold the same settings, both permit them, and each delivers the frames that the other sends.** That holds however messages are lost, repeated, delayed, reordered or looped back, whatever data arrives, and through changes of policy, closes and restarts. The proof assumes that a damaged message fails its CRC-32, that each restart has a higher seed, that all of one end's seeds are below the other's, and that the highest seed isn't used for two billion negotiations.
- **An end only reports a looped cable if it has heard a message of its own,** on the same assumptions.
- **If one end calls, the link opens whenever some settings suit both.** Otherwise both report a disagreement, with what each supports. That holds from any state, if their seeds differ, each message arrives before it's due to be repeated, and nothing else happens meanwhile. Seeds keep two ends apart for about a billion negotiations.
- **A step down leaves both ends open and agreed,** on those same conditions. **It only weakens the check if both ends permit nothing else,** even if the other end has restarted as another device. The frame size and escaping needn't be safer, since the other end may counter with any that both permit.
- **If both ends are open and one closes, both are closed once the goodbye arrives,** however long that takes. The other end delivers all the data that comes ahead of it, and doesn't answer. That holds though it has polled, stepped down or called by itself meanwhile, and had answers from before the close. It's only proved if it hears no other message ahead of the goodbye, its user doesn't call or close, and their seeds differ.

Of one end, whatever the other sends:
- **It never offers an option that it has refused, or that has been refused in that negotiation.** That counts the refusals in every offer that isn't stale, including a proposal that crossed its own.
- **It takes up the first answer to its latest call, however late that comes,** by going back to "negotiating" and proposing its first choice, or its step if it's stepping down, unless it has since been closed, found a loop or joined the other end's negotiation. Any other answer to a call changes nothing.
- **It doesn't stay "negotiating".** If no message arrives, it spends at most 60 s that way, however much data arrives. Whatever arrives, it stops within 6 hours, which allows for the longest bargain, with every try and 11 starts. A late answer doesn't add to that time. Both limits begin again if you call `connect` or `change`, or the other end proposes a new negotiation. The 6 hours also begin again when it calls because it's watching or has heard data. Neither counts time that you sleep past `time_to_retry()`.
- **It doesn't keep proposing new negotiations.** It makes at most 11 proposals until you call `connect`, `change` or `close`, or it hears data, a goodbye or the other end's last word in a negotiation. A watching end may make one more for each call that it makes by itself, and a step down begins the count again. A step also makes one each time that it insists, which is always on settings that it hasn't offered since its latest call.
- **It goes on reporting a failure** until you call `connect`, `change` or `close`, or the other end answers its latest call, makes one or says goodbye.
- **A reply to an offer that it isn't waiting on changes nothing,** and nor does any call or poll from the other end, or a proposal or a goodbye for a negotiation that this end has left behind. The exception is a goodbye for the link that its unanswered proposal would replace. And until this end calls, closes or joins another negotiation, it takes up a new proposal however late that comes, even if its sender has given up on it.
- **It only delivers frames that match an offer or an acceptance that it sent,** in size, check, escaping and channel. While it's open, it delivers exactly those that match its agreement.
- **It only delivers what its policy forbids while it's "negotiating",** and for at most 60 s after the change that forbade it, however often you call again.
- **It reports a looped cable** if a message that it has just sent comes back, unless it's closed. If it's open and its own data comes back, it doesn't deliver that, and sends such a message.
- **If it watches, it's never open for as long as one interval plus 30 s** after it opened, or after the first answer to its latest poll. That counts all the time that you pass to `tick`. If it doesn't watch, time alone never makes an open end send or close, and it never steps down.
- **`tick` sends something or gives up exactly when `time_to_retry()` says.** A watching end always has such a time, unless it's idle or closed, or has found a disagreement or circling.
- **A step is the first in the order above** that its policy permits, and that isn't among the refusals and declined steps that it has noted. Noting those, and finding that 5 of 20 frames are damaged, are only tested. A call for any other reason forgets the steps.
- **It takes at most 575 steps down,** until it calls for another reason or takes up a proposal from the other end. That allows for all 63 settings being declined.
- **It's only closed by `close`, or by a goodbye** for its latest negotiation, or for the link that its unanswered proposal would replace.
- **While it's closed, it delivers nothing, has no time to wake at, and only speaks to answer.** It stays closed until you call `connect` or `change`, or a proposal arrives. After `close`, a proposal that was already on its way doesn't count.
- **It says goodbye if you close it while it's open,** and then in answer to each poll while it stays closed. The only other time is when a goodbye has closed it, and its proposal is answered after all, as an earlier version may do.

Of a Link:
- `send` writes a frame whenever the link is open and the payload fits, and only then, unless `write` fails. It gives the frame the agreed check, escaping and channel. It counts the frame as sent exactly when it returns.
- `close` leaves it "closed by this end" whether or not `write` fails, and keeps its policy, counts and interval. It begins one frame if the link was open, and otherwise none.
- If `send` cuts a frame short, the Link remembers that, and no call forgets it unless it abandons the frame on the wire. That this comes before the next frame, and makes the other end drop the broken one, is only tested.
- Its buffer has room for any frame that its policy permits. `connect`, `close`, `receive`, `tick` and `send` return, and allocate nothing, if the functions that you pass do the same. No bytes from the wire can put an index out of range.

These are only tested:
- The exact bytes of each message and each style of data frame, which tests/wire_bytes.tests pins. Frames are written and read as a slow, plain version does it, damaged ones included.
- Open ends agree when their seeds are random. Between two of these ends, no offer goes against a refusal that was heard in a stale message either.
- The link opens when messages are lost, and when both ends call at once.
- Two ends that are left alone stop bargaining, whichever messages are lost.
- If the end that was called restarts with the same policy, on a clean wire, the ends find each other by themselves. That takes 30 s if they were bargaining, and if the other end is open, it waits until that sends data or polls. A caller that restarts should call again, since a call with no proposal after it leaves the other end idle. After a fault, they meet again once one of them calls or hears the other's data, even data that's too long for its buffer.
- On a clean wire, one change to settings that both ends permit leaves both open with them, however much either had queued, if no more data is sent.
- On the slowest clean line that their `Patience` suits, ends that can agree open after a change at either end or both, however much was queued.
- Whether a frame makes an end call doesn't depend on the size of its buffer.
- On a clean wire, no data is lost while settings change. NOTES.md has the limit on that for a change that forbids the settings in use. If messages are lost, data that arrives under settings that were never forbidden is still delivered.
- A `write` that fails during `receive` only loses that reply, and makes no difference to what the call delivers.
- Data is delivered if its `send` returned, and not if `write` failed partway through it, whichever call writes next.
- Data from an earlier negotiation is kept out by its channel. That has 14 bits for the negotiation, so about one in 16,000 has the same one.
- Polls, and the calls of a watching end, come at the times given above, and an answer to an earlier poll isn't taken for one to the latest. After faults and restarts, the ends meet again without being told to.
- On a clean wire, watching loses no data. If `Patience` outlasts both queues, it never closes the link, changes its settings or defeats a change.
- Stepping down ends without a disagreement when both ends do it at once.
- If an open end closes on a clean wire, both end up closed and silent, whatever the other had begun by itself. If both close at once, both stay closed, whatever was under way. A goodbye that's lost or cut short gets through after a poll.
- A user's call that crosses a goodbye opens the link. After any closes and faults, one more call does too.
- Two ends that are never closed, and have one try for each message, write the same bytes and report the same as the version from before closing did on six recorded runs. Six runs with more tries pin today's times.
- The counts of delivered and damaged frames. Damaged ones are counted as a slow, plain version counts them.
- Settling the cable ends, whatever is watched and however bad the line, and takes under 2 s of real time for a queue of 8 MB.
- Bargaining that goes in circles is reported, and an explanation has the right words.
- A `Combination` forbids the settings that it describes, and preferences are followed.

A negative `elapsed`, a `Patience` with no time or no tries, a `watch_interval` that isn't above zero, and overflow of the 64-bit count of negotiations are checked at run time, and panic.
