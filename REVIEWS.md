# Reviews
Bugs 1 to 6 below have been mended, and so has the step down that ended in a weaker check. For bug 7, README.md now asks for 400 baud if either end watches. The owner has decided that the other gaps stay as limits.

## 2027-01-07, of 962d6de
Four bugs were seen. Unless it says otherwise, each input starts as TICKET.md's cases do: both ends list 1024, 256 and 64 bytes, crc32, and minimal and xon_xoff, on a clean 9600-baud `Cable`, with the default patience. A has seed 1 and watches every 10 s, and B has seed 2 and doesn't. A has called, and times are from when it opened.

### Bugs, worst first
**1. An end that restarts with smaller frames is never found again, and all data is lost.**
- Input: neither end watches. B restarts as `Link(Policy([:bytes_64], [:crc32], [:minimal]), 3)`. A then sends 1000 letters every 10 s for an hour. It's the same if B was made with that policy, changed to the larger one, and restarts as it was made.
- Right answer: B calls when the first frame comes, and both open with 64-byte frames. NOTES.md says that an idle end "calls again by itself when it hears the other end's data", and that an open end notices a restart "once it sends data". README.md says that the ends "find each other by themselves".
- What it did: after the hour, A says "open with 1024-byte frames" and counts 360 sent, with no error. B is idle, and counts 0 delivered and 360 damaged. Frames of 65 letters do the same. With 64 letters, the link opens again after the first.

**2. A link that's closed on a clean wire opens again, though neither user calls.**
- Input: at 0 s B sends 50 frames of 1000 letters. At 45 s, while it says "open", B closes.
- Right answer: A delivers all 50, and then both are closed and silent. That's rule 14 of NOTES.md, which has no exception for queues, and Must hold 1 of the ticket as NOTES.md reads it. It's what happens if B closes at 30 s, or sends 100 frames and closes at 60 s.
- What it did: A, which has reported no answer since 40 s, never says "closed". B says "closed by this end" until 53.3 s, and is then open. Both are open by 53.7 s, and still are an hour later. 39 frames and a close at 40.2 s do the same.
- README.md's "unless it has already been answered" hints at this, but B's user can't know of that answer, and A hadn't heard it when B closed. On a bad line, it takes no queue: a close during A's step down opened the link again too.

**3. If both users close during a change, the link opens again.**
- Input: at 5 s B calls `change` with the policy that it has. At 5.15 s both users close. Any time from 5.14 s to 5.19 s does it.
- Right answer: each goes on saying "closed by this end". The ticket says so of ends that close at once, that closing gives up whatever an end was doing, and that it's a user's call or change that opens the link again. Nobody called after the closes.
- What it did: at 5.2 s A says "open". At 25.5 s it calls by itself, and by 25.8 s both are open. If A doesn't watch, it goes on saying "open" to a closed B. If the change was A's, B is the one that's left open.

**4. A long queue takes the simulated cable minutes.**
- Input: neither end watches, and both list only 1024 bytes, crc32 and minimal. A sends 8000 frames of 1000 letters, as for a firmware image, and then `cable.settle()` runs.
- Right answer: about 0.08 s, which is what the same frames take with a `settle()` after each.
- What it did: it took 160 s, and delivered them all. 1000 frames took 1.4 s, 2000 took 6.4 s, and 4000 took 37 s. At 115,200 baud, 8000 took 14 s.

### For the owner to decide
README.md or NOTES.md names each of these. Each was tried, and could hurt a user.
- **A step down can end in a weaker check.** Both list 256 bytes, minimal and xon_xoff. A lists crc32 and sum8. B lists sum8 and crc32, and forbids crc32 with xon_xoff. They open with crc32. With `byte_damage: 0.002`, A steps down, and accepts B's counteroffer of sum8. Of 2000 frames of 250 letters, A then delivered 3 with wrong contents. Should a step refuse a weaker check?
- **A close in the middle of a change says no goodbye.** If B changes and closes at once, an A that doesn't watch still says "open" an hour later, and its sends succeed and are lost.
- **A user's call that failed long ago makes an end ignore a goodbye.** A doesn't watch, and calls while the cable is out. An hour after it's plugged in again, B closes. A goes on saying that the other end doesn't answer, and the link doesn't open either.
- **An end that has restarted ignores a goodbye.** If A restarts, and B then sends a frame and closes, both are open 0.3 s later.
- **An earlier version that watches undoes a close.** Against db1ca6d, a close at 5 s was undone at 40 s.
- **A failing `deliver` can lose a goodbye.** If three frames and the goodbye come in one `receive`, and `deliver` fails on the first, an A that doesn't watch goes on saying "open".
- **A change that forbids the settings in use loses a long queue.** B had 100 frames of 1000 letters queued when A changed to 64-byte frames only. A delivered 28, and no count shows the other 72 at A.
- **Two watching ends can fill a slow line for good.** At 200 baud they were open for 117 s of an hour. At 300 baud they stayed open.

### Tried, with nothing found
- 20,000 random runs on a clean wire, in which both ends send bursts, call and change, with unequal patience, with and without watching, and with payloads full of flags and escapes. No data was lost, reordered or counted as damaged, and both ends always ended up open with the same settings.
- 2000 random pairs of devices at README.md's lowest speeds, 200 and 400 baud. All opened.
- The lowest and highest seeds, and the smallest and largest patience, interval and `elapsed`. Nothing panicked.

## 2027-01-07, a second review, of 30cc21a
Three more bugs were seen, all on slow lines that README.md says the default patience suits. The code is the same as above, and those four bugs weren't tried again.

Each input has README.md's example on a clean `Cable`: A is the controller, with seed 1, and B is the meter, with seed 2. They have the default patience, and neither watches, unless it says so. A has called, and both are open with 256-byte frames, crc16 and xon_xoff.

### Bugs, worst first
**5. One change behind a short queue takes a working link down, and it stays down.**
- Input: 200 baud. B sends two frames of 250 letters, which is 26 s of queue and so within its patience. It then calls `change` with the policy that it has, and `cable.settle()` runs.
- Right answer: both open again. That's rule 10 of NOTES.md ("however much either end had queued") and rule 5, and README.md says that the default patience "suits 200 baud or more". With one frame, they do open.
- What it did: they bargained for 1076 s. Then each said "failed: the other end doesn't answer", with no time to wake at, though no byte was lost. It takes another call by a user to open the link. 4 or 20 frames do the same, and so does 1200 baud with `retry_after: 500ms`.

**6. If both users call at once behind a short queue, the link doesn't open.**
- Input: 300 baud. A sends three frames of 250 letters, which is 26 s of queue. Both call `connect`, and `cable.settle()` runs.
- Right answer: both open, by rule 5. `Link.connect` says that it "can be called in any state, and by both ends at once". With no queue, that takes 23 s.
- What it did: after 685 s, each said "failed: the other end doesn't answer". At 200 or 220 baud, one frame queued at B is enough. With random devices, seeds and queues, 137 of 479 such runs failed at 200 baud, and 4 of 479 at 300. It's rare with more margin, but did happen once with `retry_after` at twice a message's time, two tries and a long queue.

**7. If one end watches, a change with no data queued can take the link down for two hours.**
- Input: 200 baud, and A watches every 2 s. 3 s after both are open, B calls `change` with the policy that it has. At 10 s it's the same.
- Right answer: both open again within a minute or so, as they do if A watches every 10 s. That's rule 10. README.md only asks for 400 baud "if both ends watch", and sets no least interval.
- What it did: both said that the other end doesn't answer, and they weren't both open again for 6877 s. With TICKET.md's devices and 10 s interval, at the same speed, the link was down for over an hour if A had five frames of 1000 letters queued when B changed.

### For the owner to decide
README.md or NOTES.md names each of these. Each was tried, with TICKET.md's devices unless it says otherwise, and could hurt a user.
- **An end that restarts is never found while the sender's queue stays long.** At 1200 baud, A doesn't watch, and keeps a port buffer of 8 KB full of 1000-letter frames. An hour after B restarted with the same policy, B had delivered none, while A said "open" and every send succeeded. With 4 KB they met again. README.md says that such a queue can hold up a change, but not that it can lose all the data.
- **With a short interval, one lost message undoes a change.** A watches every 1 s. B changes to prefer 64-byte frames, and A's acceptance is lost. A takes B's next two answers to mean that it isn't open, and calls, so both end up with 1024-byte frames and no error. With an interval of 2 s, the change stands. A cable that's out for a minute undoes it too, at 10 s.
- **sum8 delivers wrong data far more often than one time in 256, if the data is mostly zeros.** With 64-byte frames, minimal escaping and `byte_loss: 0.002`, 239 of 2000 such frames were delivered with wrong contents, and only 25 were counted as damaged.
- **A watching end doesn't find a device that has been mended.** After a disagreement, B restarted with a policy that suits A, and waited to be called. Both watch, and an hour later A still reported the old disagreement.
- **Two ends with the same seed open, and only go wrong later.** With seed 7 at both, and neither watching, A's close made B report a looped cable. So the mistake may not show in a user's first test.
- **On a line that's too slow for two watching ends, each `settle` takes longer than the last.** With README.md's devices at 110 baud, the sixth in a row took 111 s of real time. Mending bug 4 may cure that.

### Tried, with nothing found
All of this went through a separate program that added the package with `stet add`. README.md's example prints what it says, and the demo and the benchmark run.
- 400,000 random runs with changes, bursts of data, latency, noise, lost frames, a wire that's dead one way and failed writes, some also with loops, restarts and closes. The driver slept until `time_to_retry()`. Open ends never differed, no circling was reported, two ends that could agree never both ended in a disagreement, and nothing panicked. Once the wire was clean, no watching end was left failed or open by itself, apart from a disagreement and a patience too tight for the line.
- Rule 15: 20,000 of those runs, without closes, wrote the same bytes at the same times as db1ca6d.
- Calls, changes, queues and outages with two watching ends, at 400, 600, 1200 and 9600 baud, about 3400 runs of each. All ended up open, with no data lost.
- Every payload size from 0 to 2048, under each check and escaping, read in pieces. The checks of 45 frames match an independent program's. Every single flipped bit in those frames was caught by crc16 and crc32.
