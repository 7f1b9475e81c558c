// Clean lines that are only just fast enough for the ends' patience.

import random { Rng }
import ../cable { Cable, End, Line }
import ../parley { Combination, Interval, Link, Patience, Policy, Settings }
import ./cables { is_open, run_for }
import ./devices { compatible_devices }
import ./scenes { Scene }

// The two devices of README.md's example.
fn controller_and_meter(baud: u32) -> Scene {
  controller = Policy(
    frame_sizes: [:bytes_1024, :bytes_256, :bytes_64],
    checks: [:crc32, :crc16, :sum8],
    escapings: [:minimal, :xon_xoff],
    forbidden: [Combination { check: :sum8, min_frame_size: :bytes_256 }],
  )

  meter = Policy([:bytes_256, :bytes_64], [:sum8, :crc16], [:xon_xoff])
  var scene = Scene.between(Link(controller, 1), Link(meter, 2), Line { baud })
  while not scene.is_open_with(in_common) { scene.step() }
  if each(false, true) { scene.cable.settle() }
  scene
}

const in_common = Settings { frame_size: :bytes_256, check: :crc16, escaping: :xon_xoff }

test "a change behind a queue opens the link at 200 baud" {
  var scene = controller_and_meter(200)
  (count, time) = each((2, 5m), (20, 10m))
  for _ in 0..count { scene.cable.b.send("x".repeat(250)) }
  scene.cable.b.change(scene.cable.b.link.policy())
  run_for(edit scene.cable, time)
  expect scene.cable.a.received.size == count and scene.is_open_with(in_common)
}

test "two calls at once behind a queue open the link at 200 or 300 baud" {
  var scene = controller_and_meter(each(200, 300))
  for _ in 0..3 { scene.cable.a.send("x".repeat(250)) }
  scene.cable.a.connect()
  scene.cable.b.connect()
  scene.cable.settle()
  expect scene.cable.b.received.size == 3
  expect scene.cable.a.link.status() is :open(it) and scene.is_open_with(it)
}

// Ten times the speed with a tenth of the patience is the same race, in a tenth of the steps.
const retry_after = 300ms
const slowest_baud: u32 = 2000

// Queues nothing, or enough to outlast the default patience up to 15 times over.
fn fill_queue(edit end: End, edit rng: Rng) -> Int {
  count = rng.below([1, 30, 240][rng.below(3)])
  for _ in 0..count { end.send("x".repeat(32)) }
  count
}

fn random_interval(edit rng: Rng) -> Interval { [1us, 10ms, 200ms, 1s][rng.below(4)] }

type Watchers = neither | one | both

test "on the slowest line that suits them, ends open after any calls, however much was queued" (
  seed: u32,
  watchers: Watchers,
) {
  var rng = random.new(seed)
  (a, b) = compatible_devices(edit rng)
  patience = Patience {
    retry_after,
    max_tries: if rng.chance(0.7) { 10 } else { rng.between(3, 9) },
  }

  a_interval: Interval? = if watchers != :neither { random_interval(edit rng) } else { none }
  b_interval: Interval? = if watchers == :both { random_interval(edit rng) } else { none }

  // Small seeds make for the longest messages, since their zeros are escaped.
  (a_seed, b_seed) = (u32(rng.below(2) * 2), if rng.chance(0.5) { 1 } else { seed | 1 })
  var cable = Cable(
    Link(a.policy, a_seed, patience, a_interval),
    Link(b.policy, b_seed, patience, b_interval),
    Line { baud: if watchers == :neither { slowest_baud } else { slowest_baud * 2 } },
  )

  cable.a.connect()
  cable.run_until_open()
  (from_a, from_b) = (fill_queue(edit cable.a, edit rng), fill_queue(edit cable.b, edit rng))
  for _ in 0..rng.between(1, 2) {
    edit end = if rng.chance(0.5) { cable.a } else { cable.b }
    end.change(end.link.policy())
    run_for(edit cable, 10ms * rng.below(100))
  }

  cable.run_until_open()
  cable.settle()
  expect is_open(cable) and cable.b.received.size == from_a and cable.a.received.size == from_b
}

fn Cable.run_until_open(edit self) {
  deadline = @elapsed + 5m
  while not is_open(self) {
    expect @elapsed < deadline
    @step()
  }
}
