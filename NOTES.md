# Notes
## Open questions
None.

## Rules that must always hold
1. When both ends say that the link is open, they hold the same settings, and each of them permits those settings. This depends on a fresh seed at each restart, which is the caller's duty.
2. Once an option has been refused, it's never proposed again in that negotiation.
3. Bargaining ends, within a bounded number of rounds, in an open link or an explanation, unless an end is closed first.
4. A stale reply changes nothing. The first answer to an end's latest call isn't stale, however late it comes. These are stale: an answer to an earlier call, a second answer to the same call, an answer to an offer that was given up, an answer to a call that failed for another reason, such as a looped cable, an answer to a call that was given up by closing, a proposal that follows an answer which this end gave before it was closed, and any answer to a poll but the first to the latest one. So is a goodbye, once the end that hears it has taken up a new proposal, or has had an answer to one of its own.
5. If there are settings that both ends permit, and their messages get through, the link opens, unless an end is closed after the call. On a clean line that README.md says the patience suits, that holds after a change or a call however much was queued, if neither end sends more.
6. Changing settings doesn't lose the other end: it can always be called again, and on a clean wire no data is lost. Rule 8 outranks this, so a change that forbids the settings in use can lose data that's queued for longer than rule 8 allows.
7. Nothing that arrives on the wire can crash an end, or make it use more than its one buffer.
8. An end only delivers data under settings that it offered or accepted. If a change forbids those, it stops when its status is no longer "negotiating", or after twice the time that it gives one message (60 s by default), whichever is first.
9. Whether `write` fails during a call of `receive` makes no difference to what that call delivers.
10. On a clean wire, where `write` succeeds and `Patience` suits the line's speed, one change to settings that both ends permit leaves both open with them, however much either end had queued, if no more data is sent and neither end is closed after the change begins. If the other end watches, and the queues outlast its patience, they may open with other settings that both permit.
11. A watching end never reports an open link for longer than one interval plus its tries (30 s by default) after it opened or was last answered.
12. On a clean wire, watching never loses data. If patience outlasts both ends' queues together, it also never closes the link, changes its settings or defeats a change.
13. Stepping down comes to an end, however bad the line, and never causes a disagreement. It may begin again after a call for another reason. A step never weakens the check, if any settings that both ends permit avoid that. From weakest, the order is sum8, crc16, crc32.
14. If one end closes an open link on a clean wire, and neither user calls, both end up closed and then write nothing more, whatever the other end had begun by itself. All the data that the closing end had sent is delivered first. If both users close at the same moment, both stay closed, whatever was under way.
15. Earlier versions work at the other end.

## Other rules
### Bargaining
- An option is one value of one setting, so refusing `crc32` leaves the other checks on the table. Every offer refuses all the options that its sender doesn't support, including any that only newer devices know. Each call, and each start over, is a new negotiation, which may propose what an earlier one had refused.
- The end that asks gets its first choice if the other end permits it. Otherwise it gives way on escaping first, then the check, then frame size. An end accepts any offer that it permits, except in its own step down. A counteroffer keeps as much of the declined offer as it can, and preferences break ties.
- If both ends propose at once, the proposal from the end with the higher seed stands. If it has to be sent again, it leaves out what the other proposal refused.
- Bargaining is circling if the other end repeats an offer that was declined, or offers an option that it has been refused. Two ends that both use this package never do either. A peer that keeps beginning new negotiations isn't circling, and each one is taken up.
- From the start of a change until the link opens again, `send` fails, but the other end's data is still delivered, within rule 8. If the old settings are still permitted, that goes on even after the change has failed for want of an answer. A change that the other end can't meet leaves both in a disagreement, and doesn't fall back on the old settings.

### Repeats and calls
- When an offer's tries run out, its sender starts over with a new call. It gives up if that isn't answered either, or once it has started over `max_tries` times in a row. That count is cleared by `connect`, `change`, `close` or a step down, by the other end's acceptance, refusal or goodbye, or by its data on an open link, but not by this end's own acceptance or refusal.
- An end is held up if its last answer took `retry_after` or longer, or it has since heard data while calling. If it then starts over, or calls while it reports a failure, it tries at 0, 9, 18 and 27 s by default, and gives up at the usual time. A line that loses messages can look the same, and so gets fewer tries too.
- An end that's idle, or that failed for want of an answer or by a looped cable, calls when it hears the other end's data, even a frame that's too long for its buffer, if that passes its check. So an open end that doesn't watch only finds a restart, or a loop, once it sends data. An end that has failed and calls by itself goes on reporting the failure until it's answered.
- A late answer carries on as if it had come in time, except that it doesn't bring back data that rule 8 has stopped. It doesn't count if the end has joined the other's negotiation since it called.

### Watching
- Data is no answer to a poll, but it's still delivered after the poll's tries have run out. Rule 11 counts time that the user sleeps past `time_to_retry()`.
- If the other end's user has changed again between two answers that show it isn't open, the second counts as a first one, since a call could defeat the change.
- The 20 frames by which a line is judged include messages. A step that starts over, or whose answer comes late, still asks for the same settings. If it's countered with a weaker check, it proposes the closest settings that keep the check, until all of those have been refused or declined. It's dropped if the end joins the other's negotiation. Once its call has failed, a call that's prompted by data or by the interval is for another reason.

### Closing
- A goodbye also closes an end that has missed the acceptance, or has failed since the link opened. It's ignored by an end that has restarted, until a call of its own has been answered. It doesn't close one whose user has called since that link was proposed, unless the call has found a loop or run out of starts. If that call had been answered, it starts over as soon as it hears the goodbye.
- An end repeats its goodbye to each poll for as long as it stays closed, even if it's closed again. Any other closed end answers a poll as an idle one does. If an earlier version takes up a proposal that was given up for its goodbye, its acceptance or counteroffer gets a goodbye too, so that it isn't left open by itself.
- Once an end is closed, it delivers no more of that link's data, even when it's calling again.

### Frames
- The framing resembles PPP's, but there's no need to talk to a PPP peer. Bargaining, polls and goodbyes always use CRC-32 and escape every control character, whatever has been agreed for data.
- A frame is damaged if it's malformed, too long for the buffer or has a bad check. Any other is good, even if it's stale or isn't delivered. XON, XOFF and other control characters between frames are ignored.
- A frame only counts as delivered if `deliver` returns. If it fails, the frame that's cut in two by dropping the rest of the bytes isn't damaged.
- A newer device may add up to 6 bytes to a message, which are ignored. A longer one doesn't fit the smallest buffer, and an end that has no room for it drops it.
- If `write` fails partway through a frame, the next frame is preceded by one escape byte, which makes the other end drop the broken one.
