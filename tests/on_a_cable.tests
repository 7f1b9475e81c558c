// The rules of NOTES.md, tried on whole links with random devices.

import random { Rng }
import ../cable { Cable, End, Line, Plug }
import ../parley { Link, Patience, Policy, Settings }
import ./devices { Device, compatible_devices, random_device }

const fast = Line { baud: 115_200 }
const patience = Patience { retry_after: 50ms, max_tries: 10 }

fn cable_between(a: Device, b: Device, line: Line, edit rng: Rng) -> Cable {
  Cable(new_link(a, edit rng), new_link(b, edit rng), line, rng.below(1 << 32))
}

fn new_link(device: Device, edit rng: Rng) -> Link {
  Link(device.policy, u32(rng.below(1 << 32)), patience)
}

fn is_safe(cable: Cable, a: Device, b: Device) -> Bool {
  :open(at_a) = cable.a.link.status() else return true
  :open(at_b) = cable.b.link.status() else return true
  at_a == at_b and a.permitted.has(at_a) and b.permitted.has(at_b)
}

// The link is open if it can be. Otherwise both ends say so, and know what the other supports.
fn has_right_outcome(cable: Cable, a: Device, b: Device) -> Bool {
  match (cable.a.link.status(), cable.b.link.status()) {
    (:open(_), :open(_)) => is_safe(cable, a, b)
    (:failed(:disagreement(at_a)), :failed(:disagreement(at_b))) => {
      not a.can_agree_with(b)
        and at_a.theirs == b.policy.supported
        and at_b.theirs == a.policy.supported
    }
    else => false
  }
}

test "two devices agree whenever they can, whichever of them calls, or if both do" (seed: u32) {
  var rng = random.new(seed)
  a = random_device(edit rng)
  b = random_device(edit rng)
  var cable = cable_between(a, b, fast, edit rng)
  cable.a.connect()
  for _ in 0..rng.below(4) { cable.step() }
  if rng.chance(0.5) { cable.b.connect() }
  cable.settle()
  expect has_right_outcome(cable, a, b)
}

test "two devices agree whenever they can, though a third of the messages are spoiled" (seed: u32) {
  var rng = random.new(seed)
  a = random_device(edit rng)
  b = random_device(edit rng)
  stubborn = Patience { ..patience, max_tries: 100 }
  line = Line { ..fast, byte_loss: 0.004, byte_damage: 0.004, swallows_xon_xoff: true }
  var cable = Cable(Link(a.policy, 1, stubborn), Link(b.policy, 2, stubborn), line, seed)
  cable.a.connect()
  if rng.chance(0.5) { cable.b.connect() }
  cable.settle()
  expect has_right_outcome(cable, a, b)
}

fn disturb(edit end: End, edit device: Device, edit rng: Rng) {
  match rng.below(60) {
    0 => end.connect()
    1 => {
      device = random_device(edit rng)
      end.change(device.policy)
    }
    2 => end.link = new_link(device, edit rng)
    3..=9 => if end.link.status() is :open(_) { end.send(rng.bytes(32)) }
    else => {}
  }
}

test "through changes, restarts and faults, open ends agree, and can always meet again" (
  seed: u32,
) {
  var rng = random.new(seed)
  var a = random_device(edit rng), b = random_device(edit rng)
  var cable = cable_between(a, b, Line { ..fast, byte_damage: 0.002 }, edit rng)
  for _ in 0..300 {
    disturb(edit cable.a, edit a, edit rng)
    disturb(edit cable.b, edit b, edit rng)
    if rng.chance(0.03) {
      cable.line.plug = if rng.chance(0.5) { :connected } else { Plug.all[rng.below(3)] }
    }

    cable.step()
    expect is_safe(cable, a, b)
  }

  cable.line = fast
  cable.settle()
  cable.b.connect()
  cable.settle()
  expect has_right_outcome(cable, a, b)
}

// Nobody calls `connect` after the restarts. An open end is silent until it's given data.
test "on a clean wire the ends meet by themselves, whenever the called end restarts" (seed: u32) {
  var rng = random.new(seed)
  (a, b) = compatible_devices(edit rng)
  var cable = cable_between(a, b, fast, edit rng)
  cable.a.connect()
  if rng.chance(0.5) { cable.b.connect() }
  for _ in 0..rng.between(1, 3) {
    for _ in 0..rng.below(if rng.chance(0.7) { 6 } else { 60 }) { cable.step() }
    cable.b.link = new_link(b, edit rng)
  }

  cable.settle()
  if cable.a.link.status() is :open(_) { cable.a.send("still there?") }
  cable.settle()
  expect has_right_outcome(cable, a, b)
}

fn maybe_send(edit end: End, edit sent: List<List<u8>>, edit rng: Rng) {
  if rng.chance(0.3) and end.link.status() is :open(settings) {
    payload = rng.bytes(min(settings.frame_size.bytes, 100))
    end.send(payload)
    sent.push(payload)
  }
}

// Now and then asks for other settings, and otherwise sends as large a frame as it may.
fn keep_busy(edit end: End, device: Device, edit sent: List<List<u8>>, edit rng: Rng) {
  if rng.chance(0.05) {
    end.change(device.policy.preferring(device.permitted[rng.below(device.permitted.size)]))
  } else {
    maybe_send(edit end, edit sent, edit rng)
  }
}

test "on a clean wire no data is lost, though both ends keep changing the settings" (seed: u32) {
  var rng = random.new(seed), from_a = List<List<u8>>(), from_b = List<List<u8>>()
  (a, b) = compatible_devices(edit rng)
  var cable = cable_between(a, b, fast, edit rng)
  cable.a.connect()
  for _ in 0..200 {
    keep_busy(edit cable.a, a, edit from_a, edit rng)
    keep_busy(edit cable.b, b, edit from_b, edit rng)
    cable.step()
  }

  cable.settle()
  expect has_right_outcome(cable, a, b)
  expect cable.b.received == from_a and cable.a.received == from_b
}

// A new policy is likely to forbid the settings in use, but always permits `in_common`.
fn keep_switching(edit end: End, in_common: Settings, edit sent: List<List<u8>>, edit rng: Rng) {
  if rng.chance(0.05) {
    end.change(random_device_with(in_common, edit rng).policy)
  } else {
    maybe_send(edit end, edit sent, edit rng)
  }
}

fn random_device_with(wanted: Settings, edit rng: Rng) -> Device {
  loop {
    device = random_device(edit rng)
    if device.permitted.has(wanted) { return device }
  }
}

test "on a clean wire no data is lost, though both ends' changes forbid the settings in use" (
  seed: u32,
  in_common: Settings,
) {
  var rng = random.new(seed), from_a = List<List<u8>>(), from_b = List<List<u8>>()
  device = random_device_with(in_common, edit rng)
  var cable = cable_between(device, device, fast, edit rng)
  cable.a.connect()
  for _ in 0..200 {
    keep_switching(edit cable.a, in_common, edit from_a, edit rng)
    keep_switching(edit cable.b, in_common, edit from_b, edit rng)
    cable.step()
  }

  cable.settle()
  expect cable.a.link.status() is :open(_) and cable.b.link.status() == cable.a.link.status()
  expect cable.b.received == from_a and cable.a.received == from_b
}

// Queues nothing, or up to 8 KB of the largest frames that the link carries.
fn fill_queue(edit end: End, edit rng: Rng) -> List<List<u8>> {
  :open(settings) = end.link.status() else panic("the link isn't open")
  size = settings.frame_size.bytes
  frames = List.filled_by(if rng.chance(0.25) { 0 } else { rng.below(8192 / size + 1) }, _ => {
    rng.bytes(size)
  })

  for frame in frames { end.send(frame) }
  frames
}

// The longest message takes 68 ms on this line, and a full queue takes 8 s or more.
const slow = Line { baud: 9600 }

// A message goes out within `retry_after`, and the tries leave time for it and its answer.
fn patience_for_slow(edit rng: Rng) -> Patience {
  max_tries = rng.between(1, 10)
  Patience { retry_after: 10ms * rng.between(if max_tries == 1 { 16 } else { 8 }, 20), max_tries }
}

test "one change leaves both ends open with its settings, however much either had queued" (
  seed: u32,
) {
  var rng = random.new(seed)
  device = random_device(edit rng)
  a = Link(device.policy, u32(rng.below(1 << 32)), patience_for_slow(edit rng))
  b = Link(device.policy, u32(rng.below(1 << 32)), patience_for_slow(edit rng))
  var cable = Cable(a, b, slow)
  cable.b.connect()
  cable.settle()

  (from_a, from_b) = (fill_queue(edit cable.a, edit rng), fill_queue(edit cable.b, edit rng))
  wanted = device.permitted[rng.below(device.permitted.size)]
  forbids_the_rest = rng.chance(0.5)
  cable.a.change(
    if forbids_the_rest {
      Policy([wanted.frame_size], [wanted.check], [wanted.escaping])
    } else {
      device.policy.preferring(wanted)
    }
  )

  cable.settle()
  expect cable.a.link.status() == :open(wanted) and cable.b.link.status() == :open(wanted)
  expect cable.b.received == from_a

  // Rule 8 may cut off the end of what B had queued.
  expect cable.a.received == if forbids_the_rest { from_b[..cable.a.received.size] } else { from_b }
}
