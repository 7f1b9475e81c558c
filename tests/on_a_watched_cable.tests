// The rules of NOTES.md, tried on whole links with random devices, of which one or both watch.

import random { Rng }
import ../cable { Cable, End, Line, Plug, queued_at }
import ../parley { Interval, Link, Patience, Policy, Settings }
import ./cables { is_open, run_for, spoil }
import ./devices { Device, compatible_devices, random_device }

const fast = Line { baud: 115_200 }

fn random_interval(edit rng: Rng) -> Interval {
  if rng.chance(0.3) { 1us } else { 1ms * rng.between(1, 300) }
}

// A watches, and B may. Either may have the higher seed.
fn open_cable(a: Device, b: Device, patience: Patience, line: Line, edit rng: Rng) -> Cable {
  b_interval: Interval? = if rng.chance(0.5) { random_interval(edit rng) } else { none }
  a_link = Link(a.policy, u32(rng.below(1 << 32)), patience, random_interval(edit rng))
  b_link = Link(b.policy, u32(rng.below(1 << 32)), patience, b_interval)
  var cable = Cable(a_link, b_link, line, rng.below(1 << 32))
  if rng.chance(0.5) { cable.a.connect() } else { cable.b.connect() }
  cable.settle()
  expect is_open(cable)
  cable
}

fn any_of(device: Device, edit rng: Rng) -> Settings {
  device.permitted[rng.below(device.permitted.size)]
}

// Now and then sends a burst of data, which fills its queue to at most about this many bytes.
fn maybe_fill(edit end: End, limit: Int, edit sent: List<List<u8>>, edit rng: Rng) {
  :open(settings) = end.link.status() else return
  if not rng.chance(0.05) { return }

  size = rng.below(limit)
  while queued_at(end).size < size {
    payload = rng.bytes(min(settings.frame_size.bytes, 200))
    end.send(payload)
    sent.push(payload)
  }
}

// Each queue takes at most about 0.4 s, and the tries take 1 s.
test "with enough patience, watching never closes a clean link, or defeats a change" (seed: u32) {
  var rng = random.new(seed), from_a = List<List<u8>>(), from_b = List<List<u8>>()
  device = random_device(edit rng)
  var cable = open_cable(device, device, Patience { retry_after: 100ms }, fast, edit rng)
  var wanted = device.policy.permitted[0], is_changing = false
  a_changes = rng.chance(0.3)
  for step in 0..600 {
    maybe_fill(edit cable.a, 4000, edit from_a, edit rng)
    maybe_fill(edit cable.b, 4000, edit from_b, edit rng)

    // A change is often overtaken by another.
    if step < 300 and rng.chance(if is_changing { 0.04 } else { 0.01 }) {
      (wanted, is_changing) = (any_of(device, edit rng), true)
      edit end = if a_changes { cable.a } else { cable.b }
      end.change(device.policy.preferring(wanted))
    }

    cable.step()
    expect cable.a.link.status() is not :failed(_) and cable.b.link.status() is not :failed(_)
    is_as_wanted = is_open(cable) and cable.a.link.status() == :open(wanted)
    if is_as_wanted { is_changing = false }
    expect is_as_wanted or is_changing
  }

  cable.settle()
  expect is_open(cable) and cable.a.link.status() == :open(wanted)
  expect cable.b.received == from_a and cable.a.received == from_b
}

// Each queue takes up to 0.7 s, and the tries take 0.15 s at most.
test "with too little patience, watching loses no data, and the link opens again" (seed: u32) {
  var rng = random.new(seed), from_a = List<List<u8>>(), from_b = List<List<u8>>()
  (a, b) = compatible_devices(edit rng)
  patience = Patience { retry_after: 50ms, max_tries: rng.between(1, 3) }
  var cable = open_cable(a, b, patience, fast, edit rng)
  for _ in 0..400 {
    maybe_fill(edit cable.a, 8000, edit from_a, edit rng)
    maybe_fill(edit cable.b, 8000, edit from_b, edit rng)
    if rng.chance(0.005) { cable.b.change(b.policy.preferring(any_of(b, edit rng))) }
    cable.step()
  }

  run_for(edit cable, 5s)
  expect is_open(cable) and cable.b.received == from_a and cable.a.received == from_b
}

test "a watching end's own change goes through, however much either had queued" (seed: u32) {
  var rng = random.new(seed), sent = List<List<u8>>()
  device = random_device(edit rng)
  patience = Patience { retry_after: 50ms, max_tries: rng.between(1, 3) }
  a = Link(device.policy, u32(rng.below(1 << 32)), patience, random_interval(edit rng))
  var cable = Cable(a, Link(device.policy, u32(rng.below(1 << 32)), patience), fast)
  cable.b.connect()
  cable.settle()
  for _ in 0..20 {
    maybe_fill(edit cable.a, 12_000, edit sent, edit rng)
    maybe_fill(edit cable.b, 12_000, edit sent, edit rng)
  }

  wanted = any_of(device, edit rng)
  cable.a.change(device.policy.preferring(wanted))
  run_for(edit cable, 5s)
  expect is_open(cable) and cable.a.link.status() == :open(wanted)
}

test "after any faults and restarts, the ends meet again without being told to" (seed: u32) {
  var rng = random.new(seed)
  (a, b) = compatible_devices(edit rng)
  patience = Patience { retry_after: 50ms, max_tries: rng.between(1, 4) }
  var cable = open_cable(a, b, patience, fast, edit rng)
  cable.line.byte_damage = rng.float() / 100.0
  for _ in 0..300 {
    if rng.chance(0.01) {
      cable.b.link = Link(b.policy, u32(rng.below(1 << 32)), patience)
    }

    if rng.chance(0.01) { cable.b.connect() }
    if rng.chance(0.05) and cable.b.link.status() is :open(_) { cable.b.send("data") }
    if rng.chance(0.03) { cable.line.plug = Plug.all[rng.below(3)] }
    cable.step()
    if cable.a.link.status() is :open(_) and cable.b.link.status() is :open(_) {
      expect is_open(cable)
    }
  }

  cable.line = fast
  run_for(edit cable, 4s)
  expect is_open(cable)
}

fn steps_down_if_spoiled(edit end: End) -> Bool {
  was_open = end.link.status() is :open(_)
  spoil(edit end)
  was_open and end.link.status() is not :open(_)
}

// Each message arrives whole within a step of this line, so the junk only comes between them.
const very_fast = Line { baud: 1_000_000 }

test "stepping down ends without a disagreement, though both ends do it at once" (seed: u32) {
  var rng = random.new(seed)
  (a, b) = compatible_devices(edit rng)
  var cable = open_cable(a, b, Patience {}, very_fast, edit rng), steps = 0, calm_steps = 0
  while calm_steps < 50 {
    if rng.chance(0.5) and steps_down_if_spoiled(edit cable.a) { steps += 1 }
    if rng.chance(0.5) and steps_down_if_spoiled(edit cable.b) { steps += 1 }
    calm_steps = if is_open(cable) { calm_steps + 1 } else { 0 }
    cable.step()
    expect cable.a.link.status() is not :failed(_) and cable.b.link.status() is not :failed(_)
    expect steps < 300
  }

  expect not steps_down_if_spoiled(edit cable.a) and not steps_down_if_spoiled(edit cable.b)
}

// B may restart before a step, as any device that can agree with A.
test "a step only weakens the check if both ends permit nothing else" (seed: u32) {
  var rng = random.new(seed)
  var (a, b) = compatible_devices(edit rng)
  a_link = Link(a.policy, u32(rng.below(1 << 32)), watch_interval: 1h)
  var cable = Cable(a_link, Link(b.policy, u32(rng.below(1 << 32))), very_fast)
  for _ in 0..20 {
    if rng.chance(0.3) or not is_open(cable) { cable.a.connect() }
    cable.settle()
    :open(before) = cable.a.link.status() else panic("the link isn't open")
    if not steps_down_if_spoiled(edit cable.a) { continue }

    if rng.chance(0.3) {
      b = a.random_partner(edit rng)
      cable.b.link = Link(b.policy, u32(rng.below(1 << 32)))
    }

    while not is_open(cable) {
      cable.step()
      expect cable.a.link.status() is not :failed(_) and cable.b.link.status() is not :failed(_)
    }

    as_strong = a.permitted.filter(it => b.permitted.has(it) and it.check.size >= before.check.size)
    expect cable.a.link.status() is :open(after) and (as_strong.is_empty() or as_strong.has(after))
  }
}

test "on a line that spoils most large frames, an end steps down to ones that get through" (
  seed: u32,
) {
  var rng = random.new(seed)
  policy = Policy([:bytes_1024, :bytes_256, :bytes_64], [:crc32], [:minimal, :xon_xoff])
  line = Line { ..fast, byte_damage: 0.002 }
  var cable = Cable(Link(policy, 1, watch_interval: 10s), Link(policy, 2), line, seed)
  cable.a.connect()
  cable.settle()
  for _ in 0..200 {
    :open(settings) = cable.b.link.status() else panic("the link isn't open")
    cable.b.send(rng.bytes(settings.frame_size.bytes))
    cable.settle()
  }

  // Without watching, about 25 would.
  expect is_open(cable) and cable.a.received.size > 120
}

// The queues often outlast the tries, so the end that's left may be calling when the goodbye comes.
test "a close on a clean wire delivers its data, and leaves both closed and silent" (seed: u32) {
  var rng = random.new(seed), from_a = List<List<u8>>(), from_b = List<List<u8>>()
  (a, b) = compatible_devices(edit rng)
  patience = Patience { retry_after: 50ms, max_tries: rng.between(1, 10) }
  var cable = open_cable(a, b, patience, fast, edit rng)
  loop {
    maybe_fill(edit cable.a, 8000, edit from_a, edit rng)
    maybe_fill(edit cable.b, 8000, edit from_b, edit rng)
    if is_open(cable) and rng.chance(0.05) { break }
    cable.step()
  }

  if rng.chance(0.5) {
    swap(edit cable.a, edit cable.b)
    swap(edit from_a, edit from_b)
  }

  cable.a.close()
  delivered_by_a = cable.a.received.size
  for _ in 0..300 {
    maybe_fill(edit cable.b, 8000, edit from_b, edit rng)
    cable.step()
    expect cable.a.link.status() == :closed(:this_end)
    if cable.b.link.status() is :closed(_) { expect cable.b.received.size == from_a.size }
  }

  expect cable.b.received == from_a and cable.a.received.size == delivered_by_a
  for _ in 0..200 {
    expect cable.b.link.status() == :closed(:other_end)
    expect queued_at(cable.a).is_empty() and queued_at(cable.b).is_empty()
    cable.step()
  }
}

fn maybe_use(edit end: End, edit rng: Rng) {
  if rng.chance(0.02) { end.close() }
  if rng.chance(0.03) { end.connect() }
  if rng.chance(0.05) and end.link.status() is :open(_) { end.send("data") }
}

test "after any closes, calls and faults, one more call opens the link" (seed: u32) {
  var rng = random.new(seed)
  (a, b) = compatible_devices(edit rng)
  patience = Patience { retry_after: 50ms, max_tries: rng.between(1, 4) }
  var cable = open_cable(a, b, patience, fast, edit rng)
  cable.line.byte_damage = rng.float() / 100.0
  for _ in 0..300 {
    maybe_use(edit cable.a, edit rng)
    maybe_use(edit cable.b, edit rng)
    if rng.chance(0.03) { cable.line.plug = Plug.all[rng.below(3)] }
    cable.step()
    if cable.a.link.status() is :open(_) and cable.b.link.status() is :open(_) {
      expect is_open(cable)
    }
  }

  cable.line = fast
  if rng.chance(0.5) { cable.a.connect() } else { cable.b.connect() }
  run_for(edit cable, 4s)
  expect is_open(cable)
}
