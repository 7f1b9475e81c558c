# Notes
## Open questions
- The spec doesn't say what an "option" is. Here it's one value of one setting, such as `crc32` or 256-byte frames, so refusing `crc32` leaves the other checks on the table.
- The spec names no standard. The framing resembles PPP's, but the bargaining is this package's own, and it can't talk to a PPP peer.
- The spec doesn't say whose preferences win. Here the end that asks gets its first choice if the other end permits it.

## Rules that must always hold
1. When both ends say that the link is open, they hold the same settings, and each of them permits those settings.
2. Once an option has been refused, it's never proposed again in that negotiation.
3. Bargaining ends, within a bounded number of rounds, in an open link or an explanation.
4. A stale reply changes nothing.
5. If there are settings that both ends permit, and their messages get through, the link opens.
6. Changing settings doesn't lose the other end: it can always be called again, and on a clean wire no data is lost.
7. Nothing that arrives on the wire can crash an end, or make it use more than its one buffer.
