// Clean lines that are only just fast enough for the ends' patience.

import ../cable { Cable, Line }
import ../parley { Combination, Link, Policy, Settings }
import ./scenes { Scene }

// The two devices of README.md's example.
fn controller_and_meter(baud: u32) -> Scene {
  controller = Policy(
    frame_sizes: [:bytes_1024, :bytes_256, :bytes_64],
    checks: [:crc32, :crc16, :sum8],
    escapings: [:minimal, :xon_xoff],
    forbidden: [Combination { check: :sum8, min_frame_size: :bytes_256 }],
  )

  meter = Policy([:bytes_256, :bytes_64], [:sum8, :crc16], [:xon_xoff])
  var scene = Scene.between(Link(controller, 1), Link(meter, 2), Line { baud })
  while not scene.is_open_with(in_common) { scene.step() }
  if each(false, true) { scene.cable.settle() }
  scene
}

const in_common = Settings { frame_size: :bytes_256, check: :crc16, escaping: :xon_xoff }

fn Cable.run_for(edit self, time: Duration) {
  for _ in 0..time / 10ms { @step() }
}

test "a change behind a queue opens the link at 200 baud" {
  var scene = controller_and_meter(200)
  (count, time) = each((2, 5m), (20, 10m))
  for _ in 0..count { scene.cable.b.send("x".repeat(250)) }
  scene.cable.b.change(scene.cable.b.link.policy())
  scene.cable.run_for(time)
  expect scene.cable.a.received.size == count and scene.is_open_with(in_common)
}

test "so do two calls at once" {
  var scene = controller_and_meter(each(200, 300))
  for _ in 0..3 { scene.cable.a.send("x".repeat(250)) }
  scene.cable.a.connect()
  scene.cable.b.connect()
  scene.cable.settle()
  expect scene.cable.b.received.size == 3
  expect scene.cable.a.link.status() is :open(it) and scene.is_open_with(it)
}
