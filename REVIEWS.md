# Reviews
## 2027-01-07, of 962d6de
Four bugs were seen. Unless it says otherwise, each input starts as TICKET.md's cases do: both ends list 1024, 256 and 64 bytes, crc32, and minimal and xon_xoff, on a clean 9600-baud `Cable`, with the default patience. A has seed 1 and watches every 10 s, and B has seed 2 and doesn't. A has called, and times are from when it opened.

### Bugs, worst first
**1. An end that restarts with smaller frames is never found again, and all data is lost.**
- Input: neither end watches. B restarts as `Link(Policy([:bytes_64], [:crc32], [:minimal]), 3)`. A then sends 1000 letters every 10 s for an hour. It's the same if B was made with that policy, changed to the larger one, and restarts as it was made.
- Right answer: B calls when the first frame comes, and both open with 64-byte frames. NOTES.md says that an idle end "calls again by itself when it hears the other end's data", and that an open end notices a restart "once it sends data". README.md says that the ends "find each other by themselves".
- What it did: after the hour, A says "open with 1024-byte frames" and counts 360 sent, with no error. B is idle, and counts 0 delivered and 360 damaged. Frames of 65 letters do the same. With 64 letters, the link opens again after the first.

**2. A link that's closed on a clean wire opens again, though neither user calls.**
- Input: at 0 s B sends 50 frames of 1000 letters. At 45 s, while it says "open", B closes.
- Right answer: A delivers all 50, and then both are closed and silent. That's rule 14 of NOTES.md, which has no exception for queues, and Must hold 1 of the ticket as NOTES.md reads it. It's what happens if B closes at 30 s, or sends 100 frames and closes at 60 s.
- What it did: A, which has reported no answer since 40 s, never says "closed". B says "closed by this end" until 53.3 s, and is then open. Both are open by 53.7 s, and still are an hour later. 39 frames and a close at 40.2 s do the same.
- README.md's "unless it has already been answered" hints at this, but B's user can't know of that answer, and A hadn't heard it when B closed. On a bad line, it takes no queue: a close during A's step down opened the link again too.

**3. If both users close during a change, the link opens again.**
- Input: at 5 s B calls `change` with the policy that it has. At 5.15 s both users close. Any time from 5.14 s to 5.19 s does it.
- Right answer: each goes on saying "closed by this end". The ticket says so of ends that close at once, that closing gives up whatever an end was doing, and that it's a user's call or change that opens the link again. Nobody called after the closes.
- What it did: at 5.2 s A says "open". At 25.5 s it calls by itself, and by 25.8 s both are open. If A doesn't watch, it goes on saying "open" to a closed B. If the change was A's, B is the one that's left open.

**4. A long queue takes the simulated cable minutes.**
- Input: neither end watches, and both list only 1024 bytes, crc32 and minimal. A sends 8000 frames of 1000 letters, as for a firmware image, and then `cable.settle()` runs.
- Right answer: about 0.08 s, which is what the same frames take with a `settle()` after each.
- What it did: it took 160 s, and delivered them all. 1000 frames took 1.4 s, 2000 took 6.4 s, and 4000 took 37 s. At 115,200 baud, 8000 took 14 s.

### For the owner to decide
README.md or NOTES.md names each of these. Each was tried, and could hurt a user.
- **A step down can end in a weaker check.** Both list 256 bytes, minimal and xon_xoff. A lists crc32 and sum8. B lists sum8 and crc32, and forbids crc32 with xon_xoff. They open with crc32. With `byte_damage: 0.002`, A steps down, and accepts B's counteroffer of sum8. Of 2000 frames of 250 letters, A then delivered 3 with wrong contents. Should a step refuse a weaker check?
- **A close in the middle of a change says no goodbye.** If B changes and closes at once, an A that doesn't watch still says "open" an hour later, and its sends succeed and are lost.
- **A user's call that failed long ago makes an end ignore a goodbye.** A doesn't watch, and calls while the cable is out. An hour after it's plugged in again, B closes. A goes on saying that the other end doesn't answer, and the link doesn't open either.
- **An end that has restarted ignores a goodbye.** If A restarts, and B then sends a frame and closes, both are open 0.3 s later.
- **An earlier version that watches undoes a close.** Against db1ca6d, a close at 5 s was undone at 40 s.
- **A failing `deliver` can lose a goodbye.** If three frames and the goodbye come in one `receive`, and `deliver` fails on the first, an A that doesn't watch goes on saying "open".
- **A change that forbids the settings in use loses a long queue.** B had 100 frames of 1000 letters queued when A changed to 64-byte frames only. A delivered 28, and no count shows the other 72 at A.
- **Two watching ends can fill a slow line for good.** At 200 baud they were open for 117 s of an hour. At 300 baud they stayed open.

### Tried, with nothing found
- 20,000 random runs on a clean wire, in which both ends send bursts, call and change, with unequal patience, with and without watching, and with payloads full of flags and escapes. No data was lost, reordered or counted as damaged, and both ends always ended up open with the same settings.
- 2000 random pairs of devices at README.md's lowest speeds, 200 and 400 baud. All opened.
- The lowest and highest seeds, and the smallest and largest patience, interval and `elapsed`. Nothing panicked.
