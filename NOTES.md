# Notes
## Open questions
None.

## Rules that must always hold
1. When both ends say that the link is open, they hold the same settings, and each of them permits those settings. This depends on a fresh seed at each restart, which is the caller's duty.
2. Once an option has been refused, it's never proposed again in that negotiation.
3. Bargaining ends, within a bounded number of rounds, in an open link or an explanation, unless an end is closed first.
4. A stale reply changes nothing. The first answer to an end's latest call isn't stale, however late it comes. These are stale: an answer to an earlier call, a second answer to the same call, an answer to an offer that was given up, an answer to a call that failed for another reason, such as a looped cable, an answer to a call that was given up by closing, a proposal that follows an answer which this end gave before it was closed, and any answer to a poll but the first to the latest one. So is a goodbye, once the end that hears it has taken up a new proposal, or has had an answer to one of its own.
5. If there are settings that both ends permit, and their messages get through, the link opens, unless an end is closed after the call.
6. Changing settings doesn't lose the other end: it can always be called again, and on a clean wire no data is lost. Rule 8 outranks this, so a change that forbids the settings in use can lose data that's queued for longer than rule 8 allows.
7. Nothing that arrives on the wire can crash an end, or make it use more than its one buffer.
8. An end only delivers data under settings that it offered or accepted. If a change forbids those, it stops when its status is no longer "negotiating", or after twice the time that it gives one message (60 s by default), whichever is first.
9. Whether `write` fails during a call of `receive` makes no difference to what that call delivers.
10. On a clean wire, where `write` succeeds and `Patience` suits the line's speed, one change to settings that both ends permit leaves both open with them, however much either end had queued, if no more data is sent and neither end is closed after the change begins. If the other end watches, and the queues outlast its patience, they may open with other settings that both permit.
11. A watching end never reports an open link for longer than one interval plus its tries (30 s by default) after it opened or was last answered.
12. On a clean wire, watching never loses data. If patience outlasts both ends' queues together, it also never closes the link, changes its settings or defeats a change.
13. Stepping down comes to an end, however bad the line, and never causes a disagreement. It may begin again after a call for another reason.
14. If one end closes an open link on a clean wire, and neither user calls, both end up closed and then write nothing more, whatever the other end had begun by itself. All the data that the closing end had sent is delivered first. If both users close at the same moment, both stay closed, whatever was under way.
15. A step down never weakens the check, if any settings that both ends permit avoid that. From weakest, the order is sum8, crc16, crc32.
16. On a clean line that README.md says the patience suits, ends that can agree open after a change or a call, however much was queued, if neither closes or sends more.
17. Earlier versions work at the other end. Two ends that are never closed write the same bytes as those did, except to call on data that's too long, to keep the check in a step, and to space out their tries when they're held up.

## Other rules
The owner has decided these:
- An option is one value of one setting, such as `crc32` or 256-byte frames, so refusing `crc32` leaves the other checks on the table.
- The end that asks gets its first choice if the other end permits it.
- The framing resembles PPP's, but there's no need to talk to a PPP peer.
- Each call, and each start over, is a new negotiation, so it may propose what an earlier one had refused.
- A peer that keeps beginning new negotiations isn't circling. Each one is taken up, for as long as it goes on.
- `sum8` is a plain sum, so a line that loses bytes needs a policy without it.
- While it's open, a watching end polls one interval after it opened, and one interval after each answer. It repeats a poll as its patience says. Data is no answer. Polls are protected as bargaining is, don't interrupt sending, and are answered by the version from before watching.
- If a poll's tries run out, the end reports that the other doesn't answer, calls at once, and still delivers the other's data. If the other end answers but isn't open, it calls on the second such answer.
- A watching end that has failed for want of an answer, or by a looped cable, calls again one interval after each failed call or finding of the loop, and reports a failure until it's answered. It doesn't call again after a disagreement or circling.
- Every end counts the frames of data that it has sent and delivered, and the frames that arrive malformed, too long for its buffer or with a bad check. A frame that its sender abandoned isn't damaged, and nor are XON and XOFF between frames.
- An open, watching end steps down as soon as 5 of the last 20 good or damaged frames since it opened are damaged. Keeping the check, it asks for the first of: xon_xoff and then controls, if the escaping is minimal; each smaller frame size, largest first; and controls, if the escaping is xon_xoff.
- A step skips settings that this end doesn't permit, that have an option which the other doesn't support, or that the other has declined in a step since this end last called for another reason. If none is left, the link stays as it is. A step doesn't alter the policy, so any other call begins from the first choice.
- A step may end in the settings that were already in use, to keep its check. A user's call or change may choose any check that both ends permit.
- If the queues outlast a watching end's patience, it gives up and calls from its own first choice, even if that overrules the other end's change.
- If the other end's user has changed again between two answers that show it isn't open, the second counts as a first one, since a call could defeat the change.
- A line that's bad enough to lose every try of a poll undoes the steps down. The call that follows begins from the first choice, and the end steps down all over again.
- The user may close an end in any state. It says "closed by this end" at once, even if writing fails, and gives up whatever it was doing. It writes one goodbye if it was open, protected as bargaining is, and otherwise nothing.
- An end that hears a goodbye says "closed by the other end", and doesn't answer. If both close at once, each says "closed by this end". Neither report is a failure.
- A call that an end made by itself gives way to a goodbye, whether or not it has been answered. A user's call or change that crosses a goodbye stands, unless that user has closed too.
- A closed end doesn't report a looped cable. It finds the loop when its user calls.
- An end that wrote a goodbye writes it again in answer to each poll, and at no other time.
- A closed end sends and delivers no data, has no time to wake at, and doesn't poll, step down or call by itself, even when it hears data. It keeps its policy, its counts and its interval.
- Either user may open a closed link by calling or by a change, which begins from the caller's first choice. A closed end answers calls as an idle one does.

The rest are this package's own choices:
- When an end can't have all of its first choices, it gives way on escaping first, then the check, then frame size.
- An end accepts any offer that it permits, unless that would weaken the check in its own step down. It then proposes the closest settings that keep the check, and only takes a weaker one once the other end has refused or declined all of those. Its counteroffer keeps as much of the declined offer as it can, and its preferences break ties.
- Every offer also refuses all the options that its sender doesn't support, including any that only newer devices know.
- Bargaining is circling if the other end repeats an offer that was declined, or offers an option that it has been refused. Two ends that both use this package never do either.
- If both ends propose at once, the proposal from the end with the higher seed stands. If it has to be sent again, it leaves out what the other proposal refused.
- Bargaining always uses CRC-32 and escapes every control character, whatever has been agreed for data.
- From the start of a change until the link opens again, `send` fails, but the other end's data is still delivered, within rule 8. If the old settings are still permitted, that goes on even after the change has failed for want of an answer.
- A change to a policy that the other end can't meet closes the link at both ends. It doesn't fall back on settings that the new policy forbids.
- An offer that's never answered may have gone to an end that restarted. So when its tries run out (30 s by default), the sender starts a new negotiation. It gives up if its call isn't answered either, or once it has started over `max_tries` times in a row. That count is cleared by `connect`, `change`, `close` or a step down, by the other end's acceptance, refusal or goodbye, or by its data on an open link. An end's own acceptance or refusal doesn't clear it, since that may be lost.
- An end is held up if its last answer took `retry_after` or longer, or it has since heard data while calling. If it then starts over, or calls while it reports a failure, it only makes every third try (at 0, 9, 18 and 27 s by default), and gives up at the same time as ever. A line that loses messages can look the same, and so gets fewer tries too.
- An end that's idle, or that failed for want of an answer or by a looped cable, calls again by itself when it hears the other end's data. A frame that's too long for its buffer does too, if it passes its check, though it counts as damaged. One that failed goes on reporting a failure until the other end answers. That call is then its latest, so answers to the one before are stale.
- A late answer carries on as if it had come in time, except that it doesn't bring back data that rule 8 has stopped. It doesn't count if the end has been closed, or has joined the other's negotiation, since it called.
- An open end that doesn't watch sends nothing by itself, so it doesn't notice an unplugged cable, and only notices a loop, or that the other end has restarted, once it sends data.
- Rule 11 counts time that the user sleeps past `time_to_retry()`. A late poll gets fewer tries, and an end that sleeps through all of them reports that the other doesn't answer, and calls.
- A step that starts over, or whose answer comes late, still asks for the same settings. Once its call has failed, a call that's prompted by data or by the interval is for another reason. A step is dropped if the end joins the other's negotiation.
- A goodbye also closes an end that has missed the acceptance, or has failed since the link opened. It's ignored by an end that has restarted, until a call of its own has been answered. It doesn't close one whose user has called since that link was proposed, unless the call has found a loop or run out of starts.
- If a user's call was answered just before the other end closed, it starts over as soon as it hears the goodbye. If there's none, it starts over when its proposal's tries run out.
- An earlier version may still take up a proposal that was given up for its goodbye. Its acceptance or counteroffer is answered with a goodbye, so that it isn't left open by itself.
- An end repeats its goodbye for as long as it stays closed, even if it's closed again. Any other closed end answers a poll as an idle one does.
- Once an end is closed, it delivers no more of that link's data, even when it's calling again.
- `Cable.settle` waits for a watching end while it's negotiating, but for no more than 100 negotiations, since a line that's too slow can cause them without end.
- A frame only counts as delivered if `deliver` returns. If it fails, the frame that's cut in two by dropping the rest of the bytes isn't damaged.
- Other control characters between frames are ignored, as XON and XOFF are. A frame that passes its check is good, even if it's stale or isn't delivered.
- A newer device may add up to 6 bytes to a message, which are ignored. A longer one doesn't fit the smallest buffer, and an end that has no room for it drops it.
- If `write` fails partway through a frame, the next frame is preceded by one escape byte, which makes the other end drop the broken one.
- The buffer grows when a change permits larger frames, and never shrinks.
