# Notes
## Open questions
- The spec doesn't say what an "option" is. Here it's one value of one setting, such as `crc32` or 256-byte frames, so refusing `crc32` leaves the other checks on the table.
- The spec doesn't say where a "negotiation" ends. Here each call begins a new one, even when an end starts over by itself, since the other end may have restarted with other options. So a new call may propose what an earlier one had refused.
- The spec names no standard. The framing resembles PPP's, but the bargaining is this package's own, and it can't talk to a PPP peer.
- The spec doesn't say whose preferences win. Here the end that asks gets its first choice if the other end permits it.
- The spec doesn't say what to do with data under settings that a change has just forbidden. An end can't tell old data from new, so delivering all of it (rule 6) could mean ignoring its policy for good. Here it's delivered for a limited time (rule 8). That loses data on a clean wire only if the change itself is held up for that long, as behind a full queue: at 9600 baud, of 20 frames of 2048 bytes that the other end has queued, 14 are delivered. The alternative is to deliver them until the other end has heard of the change, however long that takes.
- Should an answer count if it comes after its end has given up? Here it's stale (rule 4). So a change that waits behind 30 s of queued data leaves this end at "doesn't answer" and the other open, on a clean wire, until this end calls or hears data. The alternative is to let a late answer to the latest call resume it.
- Should a peer that keeps proposing new negotiations count as circling? Here each one is taken up, since it can't be told from a user who keeps calling, so such a peer can keep an end "negotiating" for ever. This package never does that by itself. The alternative is a limit on unfinished negotiations, which could turn away a real call.
- Should `receive` carry on when `write` fails? Here it fails at once and drops the rest of its bytes, so a full outgoing queue can lose incoming data during a change. The alternative is to finish the bytes, and fail afterward.
- Is `sum8` meant to be a plain sum? Here it is, so on a line that loses bytes it passes any frame that has lost only an unescaped zero. A stronger sum would change the bytes on the wire. Until then, such a line needs a policy without `sum8`.
- Can every device pick a new seed at each restart? Rule 1 depends on it: an end that reuses its seed can be opened by an old proposal, with settings that the other end has left. A device with no randomness or storage can't tell that proposal from a new one, so it would have to rely on the wire never repeating or reordering a message.

## Rules that must always hold
1. When both ends say that the link is open, they hold the same settings, and each of them permits those settings.
2. Once an option has been refused, it's never proposed again in that negotiation.
3. Bargaining ends, within a bounded number of rounds, in an open link or an explanation.
4. A stale reply changes nothing.
5. If there are settings that both ends permit, and their messages get through, the link opens.
6. Changing settings doesn't lose the other end: it can always be called again, and on a clean wire no data is lost.
7. Nothing that arrives on the wire can crash an end, or make it use more than its one buffer.
8. An end only delivers data under settings that it offered or accepted. If a change forbids those, it stops when its status is no longer "negotiating", or after twice the time that it gives one message (60 s by default), whichever is first.

## Other rules
- When an end can't have all of its first choices, it gives way on escaping first, then the check, then frame size.
- An end accepts any offer that it permits. Its counteroffer keeps as much of the declined offer as it can, and its preferences break ties.
- Every offer also refuses all the options that its sender doesn't support, including any that only newer devices know.
- Bargaining is circling if the other end repeats an offer that was declined, or offers an option that it has been refused. Two ends that both use this package never do either.
- If both ends propose at once, the proposal from the end with the higher seed stands. If it has to be sent again, it leaves out what the other proposal refused.
- Bargaining always uses CRC-32 and escapes every control character, whatever has been agreed for data.
- From the start of a change until the link opens again, `send` fails, but the other end's data is still delivered, within rule 8. If the old settings are still permitted, that goes on even after the change has failed for want of an answer.
- A change to a policy that the other end can't meet closes the link at both ends. It doesn't fall back on settings that the new policy forbids.
- An offer that's never answered may have gone to an end that restarted. So when its tries run out (30 s by default), the sender starts a new negotiation. It gives up if its call isn't answered either, or once it has started over `max_tries` times in a row. That count is cleared by `connect` or `change`, by the other end's acceptance or refusal, or by its data on an open link. An end's own acceptance or refusal doesn't clear it, since that may be lost.
- An end that's idle, or that failed for want of an answer or by a looped cable, calls again by itself when it hears the other end's data. One that failed goes on reporting a failure until the other end answers.
- An open link sends nothing by itself, so it doesn't notice an unplugged cable, and only notices a loop, or that the other end has restarted, once it sends data.
- A newer device may add up to 6 bytes to a message, which are ignored. A longer one doesn't fit the smallest buffer, and an end that has no room for it drops it.
- If `write` fails partway through a frame, the next frame is preceded by one escape byte, which makes the other end drop the broken one.
- The buffer grows when a change permits larger frames, and never shrinks.
