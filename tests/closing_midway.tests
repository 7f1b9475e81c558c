// Closes at any moment of a negotiation, on a clean wire that keeps frames in order, and may hold
// them up for any time.

import random { Rng }
import ../core/retry_timer { Patience }
import ../core/station { Station }
import ../parley { Interval }
import ./devices { Device, compatible_devices }
import ./sides { Side }

// Anything that an end does without its user. `delay` is the chance that time passes instead.
fn act_alone(edit side: Side, edit other: Side, delay: F64, edit rng: Rng) {
  if rng.chance(delay) {
    other.post(side.station.tick(3s))
  } else if rng.chance(0.1) {
    other.post(side.station.step_down())
  } else {
    side.hear_next(edit other)
  }
}

type Pair { a: Side, b: Side, delay: F64 }

fn random_side(device: Device, edit rng: Rng) -> Side {
  interval: Interval? = [none, 1s, 10s][rng.below(3)]
  patience = Patience { max_tries: rng.between(2, 4) }
  Side { station: Station(device.policy, u32(rng.below(1 << 32)), patience, interval) }
}

fn open_pair(edit rng: Rng) -> Pair {
  (first, second) = compatible_devices(edit rng)
  (a, b) = (random_side(first, edit rng), random_side(second, edit rng))
  var pair = Pair { a, b, delay: rng.float() / 3.0 }
  pair.b.post(pair.a.station.call())
  pair.drain()
  pair
}

fn Pair.step(edit self, edit rng: Rng) {
  if rng.chance(0.5) {
    act_alone(edit @a, edit @b, @delay, edit rng)
  } else {
    act_alone(edit @b, edit @a, @delay, edit rng)
  }
}

fn Pair.drain(edit self) {
  while not (@a.inbox.is_empty() and @b.inbox.is_empty()) {
    @a.hear_next(edit @b)
    @b.hear_next(edit @a)
  }
}

fn Pair.is_silent(self) -> Bool {
  @a.station.time_to_retry() is none and @b.station.time_to_retry() is none
}

test "if an open end closes, both end up closed, whatever the other had begun by itself" (
  seed: u32,
) {
  var rng = random.new(seed), pair = open_pair(edit rng)
  for _ in 0..200 {
    pair.step(edit rng)
    if pair.b.station.status() is not :open(_) { continue }

    var closed = copy pair
    closed.a.post(closed.b.station.close())
    for _ in 0..rng.below(50) {
      closed.step(edit rng)
      expect closed.b.station.status() == :closed(:this_end)
    }

    closed.drain()
    expect closed.a.station.status() == :closed(:other_end) and closed.is_silent()
    expect closed.b.station.status() == :closed(:this_end)
  }
}

test "if both close at once, both stay closed, whatever was under way" (seed: u32) {
  var rng = random.new(seed), pair = open_pair(edit rng)
  for _ in 0..200 {
    if rng.chance(0.03) { pair.b.post(pair.a.station.call()) }
    if rng.chance(0.03) { pair.a.post(pair.b.station.call()) }
    if rng.chance(0.02) { pair.a.post(pair.b.station.close()) }
    pair.step(edit rng)

    var closed = copy pair
    closed.b.post(closed.a.station.close())
    closed.a.post(closed.b.station.close())
    closed.drain()
    expect closed.a.station.status() == :closed(:this_end) and closed.is_silent()
    expect closed.b.station.status() == :closed(:this_end)
  }
}

// No time passes after the close, so the link opens without waiting for any message to time out.
test "a user's call stands, if the other end closes before it has joined" (seed: u32) {
  var rng = random.new(seed), pair = open_pair(edit rng)
  pair.b.post(pair.a.station.call())
  link = pair.b.station.negotiator.session
  while pair.b.station.status() is :open(_) and pair.b.station.negotiator.session == link {
    var closed = copy pair
    closed.a.post(closed.b.station.close())
    closed.drain()
    expect closed.a.station.status() is :open(_)
    expect closed.b.station.status() == closed.a.station.status()
    if rng.chance(0.5) { pair.a.hear_next(edit pair.b) } else { pair.b.hear_next(edit pair.a) }
  }
}
