// Recorded runs of two ends that are never closed, which pin what they write and report, and when.
//
// The digests of the runs with one try for each message were recorded against the version from
// before closing. Those with more tries are this version's own, since it spaces out the repeats of
// an end that's held up, and earlier versions didn't.

import crc
import random { Rng }
import ../cable { Cable, End, Line, Plug, queued_at }
import ../parley { Interval, Link, Patience }
import ./devices { random_device }

fn random_link(most_tries: Int, edit rng: Rng) -> Link {
  patience = Patience { retry_after: 50ms, max_tries: rng.between(1, most_tries) }
  interval: Interval? = [none, 30ms, 200ms][rng.below(3)]
  Link(random_device(edit rng).policy, u32(rng.below(1 << 32)), patience, interval)
}

fn act_at_random(edit end: End, most_tries: Int, edit rng: Rng) {
  match rng.below(500) {
    0 => end.link = random_link(most_tries, edit rng)
    1 => end.change(random_device(edit rng).policy)
    2 | 3 => end.connect()
    4..=200 => if end.link.status() is :open(_) { end.send(rng.bytes(32)) }
    else => {}
  }
}

fn note(edit digest: u32, end: End) {
  digest = crc.crc32(digest, queued_at(end))
  digest = crc.crc32(digest, "{end.link.status()} {end.link.counts()}")
  if end.link.time_to_retry() is some(time) { digest = crc.crc32(digest, "{time.micros()}") }
}

// A digest of all that both ends write and report in a minute of calls, restarts and faults. The
// line is so fast that each queue is noted just once.
fn digest_of_run(seed: Int, byte_damage: F64, most_tries: Int) -> u32 {
  var rng = random.new(seed), digest: u32 = 0
  a = random_link(most_tries, edit rng)
  var cable =
    Cable(a, random_link(most_tries, edit rng), Line { baud: 1_000_000, byte_damage }, seed)
  for _ in 0..6000 {
    act_at_random(edit cable.a, most_tries, edit rng)
    act_at_random(edit cable.b, most_tries, edit rng)
    if rng.chance(0.01) {
      cable.line.plug = [Plug.unplugged, :looped_back][rng.below(2)]
    }

    if rng.chance(0.04) { cable.line.plug = :connected }
    note(edit digest, cable.a)
    note(edit digest, cable.b)
    cable.step()
  }

  digest
}

test digest_of_run {
  1, 0.0, 1   => 0x9286_5ee7
  2, 0.0, 1   => 0xd77d_7e81
  3, 0.001, 1 => 0xb680_9725
  4, 0.001, 1 => 0x6117_207e
  5, 0.01, 1  => 0xd60c_8a04
  6, 0.01, 1  => 0xef40_63ff
  1, 0.0, 4   => 0xcb77_bd5b
  2, 0.0, 4   => 0x6726_6654
  3, 0.001, 4 => 0x64fa_5ab5
  4, 0.001, 4 => 0x90f6_d7f7
  5, 0.01, 4  => 0x238f_9f43
  6, 0.01, 4  => 0x7f2f_07c6
}
