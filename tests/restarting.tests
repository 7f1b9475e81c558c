// An end that has lost track of the link, and hears data that's too long for its buffer.

import ../cable { queued_at }
import ../parley { Counts, Link, Policy }
import ./scenes { Scene, crc32_with }

fn small_device() -> Policy { Policy([:bytes_64], [:crc32], [:minimal]) }

test "an end that restarts with smaller frames is found by the first frame that's sent" {
  var scene = Scene(watch_interval: none)
  scene.cable.b.link = Link(small_device(), 3)
  scene.cable.a.send("x".repeat(each(1000, 65)))
  scene.run_until(2s)
  expect scene.is_open_with(crc32_with(:bytes_64, :minimal))
  expect scene.cable.b.link.counts() == Counts { damaged: 1 }
  expect scene.cable.b.link.buffer_size() == 71
}

test "it writes nothing if its user has closed it" {
  var scene = Scene(watch_interval: none)
  scene.cable.b.link = Link(small_device(), 3)
  scene.cable.b.close()
  expect queued_at(scene.cable.b).is_empty()
  scene.cable.a.send("x".repeat(each(1000, 65)))
  scene.run_until(1m)
  expect scene.b_wrote_at.is_empty() and scene.cable.b.link.status() == :closed(:this_end)
}
