// Two ends that are never closed behave as they did before there was closing. The digests were
// recorded by running this file against that version.

import crc
import random { Rng }
import ../cable { Cable, End, Line, Plug, queued_at }
import ../parley { Interval, Link, Patience }
import ./devices { random_device }

fn random_link(edit rng: Rng) -> Link {
  patience = Patience { retry_after: 50ms, max_tries: rng.between(1, 4) }
  interval: Interval? = [none, 30ms, 200ms][rng.below(3)]
  Link(random_device(edit rng).policy, u32(rng.below(1 << 32)), patience, interval)
}

fn act_at_random(edit end: End, edit rng: Rng) {
  match rng.below(500) {
    0 => end.link = random_link(edit rng)
    1 => end.change(random_device(edit rng).policy)
    2 | 3 => end.connect()
    4..=200 => if end.link.status() is :open(_) { end.send(rng.bytes(32)) }
    else => {}
  }
}

fn note(edit digest: u32, end: End) {
  digest = crc.crc32(digest, queued_at(end))
  digest = crc.crc32(digest, "{end.link.status()} {end.link.counts()}")
  if end.link.time_to_retry() is some(time) { digest = crc.crc32(digest, "{time.micros()}") }
}

// A digest of all that both ends write and report in a minute of calls, restarts and faults. The
// line is so fast that each queue is noted just once.
fn digest_of_run(seed: Int, byte_damage: F64) -> u32 {
  var rng = random.new(seed), digest: u32 = 0
  a = random_link(edit rng)
  var cable = Cable(a, random_link(edit rng), Line { baud: 1_000_000, byte_damage }, seed)
  for _ in 0..6000 {
    act_at_random(edit cable.a, edit rng)
    act_at_random(edit cable.b, edit rng)
    if rng.chance(0.01) {
      cable.line.plug = [Plug.unplugged, :looped_back][rng.below(2)]
    }

    if rng.chance(0.04) { cable.line.plug = :connected }
    note(edit digest, cable.a)
    note(edit digest, cable.b)
    cable.step()
  }

  digest
}

test digest_of_run {
  1, 0.0   => 0x22f5_1c52
  2, 0.0   => 0x6726_6654
  3, 0.001 => 0x1b90_f23f
  4, 0.001 => 0x3f55_06fa
  5, 0.01  => 0x6bce_0387
  6, 0.01  => 0x497e_7a5e
}
