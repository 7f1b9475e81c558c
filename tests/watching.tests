// A watching end on a cable.

import ../parley { Counts, Link, Policy }
import ./scenes { Scene, crc32_with, device, first_choice }

test "a quiet link stays open for an hour, with a poll every interval" {
  var scene = Scene()
  while scene.time() < 1h {
    scene.step()
    expect scene.is_open_with(first_choice)
  }

  expect 350 <= scene.a_wrote_at.size <= 360 and scene.a_wrote_at[0] == 10s
  expect scene.b_wrote_at.size == scene.a_wrote_at.size
  for at, answered in scene.b_wrote_at { expect 0s < answered - scene.a_wrote_at[at] < 100ms }
  expect scene.cable.a.link.counts() == Counts {} and scene.cable.b.link.counts() == Counts {}
}

test "an unplugged end repeats its poll, and then says that there's no answer and calls" {
  var scene = Scene()
  scene.run_until(5s)
  scene.cable.line.plug = :unplugged
  scene.run_until(39990ms)
  expect scene.cable.a.link.status() == :open(first_choice)
  scene.run_until(41s)
  expect scene.cable.a.link.status() == :failed(:no_answer)
  expect scene.a_wrote_at == List.filled_by(11, n => 10s + 3s * n)

  scene.cable.line.plug = :connected
  scene.run_until(44s)
  expect scene.is_open_with(first_choice)
}

test "an unplugged end goes on calling, and opens the link when it's plugged in again" {
  var scene = Scene()
  scene.run_until(5s)
  scene.cable.line.plug = :unplugged
  scene.run_until(41s)
  while scene.time() < 600s {
    scene.step()
    expect scene.cable.a.link.status() == :failed(:no_answer)
  }

  // The first call fails at 70 s.
  expect scene.a_wrote_at[19..21] == [67s, 80s]
  scene.cable.line.plug = :connected
  scene.run_until(615s)
  expect scene.is_open_with(first_choice)
}

test "a poll that comes back shows the loop, and the link opens once that's gone" {
  var scene = Scene()
  scene.run_until(5s)
  scene.cable.line.plug = :looped_back
  scene.run_until(11s)
  while scene.time() < 60s {
    expect scene.cable.a.link.status() == :failed(:looped_back)
    scene.step()
  }

  expect scene.a_wrote_at.size == 5
  scene.cable.line.plug = :connected
  scene.run_until(75s)
  expect scene.is_open_with(first_choice)
}

test "an end that restarts is called again" {
  var scene = Scene()
  scene.run_until(5s)
  scene.cable.b.link = Link(device(), 3)
  scene.run_until(25s)
  expect scene.is_open_with(first_choice)
}

test "a change that crosses a poll goes through, and a disagreement is left alone" {
  var scene = Scene()
  scene.run_until(10020ms)
  expect scene.a_wrote_at == [10s] and scene.b_wrote_at.is_empty()
  wanted = crc32_with(:bytes_256, :minimal)
  scene.cable.b.change(device().preferring(wanted))
  scene.run_until(12s)
  while scene.time() < 100s {
    expect scene.is_open_with(wanted)
    scene.step()
  }

  scene.cable.b.change(
    Policy([:bytes_1024, :bytes_256, :bytes_64], [:crc16], [:minimal, :xon_xoff])
  )
  scene.run_until(101s)
  scene.a_wrote_at.clear()
  scene.run_until(101s + 1h)
  expect scene.a_wrote_at.is_empty()
  for status in [scene.cable.a.link.status(), scene.cable.b.link.status()] {
    expect status is :failed(:disagreement(why)) and why.obstacle() == :check
  }
}

test "an end that doesn't watch never polls" {
  var scene = Scene(watch_interval: none)
  scene.cable.line.plug = :unplugged
  scene.run_until(10m)
  expect scene.is_open_with(first_choice) and scene.a_wrote_at.is_empty()
  expect scene.cable.a.link.time_to_retry() is none
}

test "a watching end follows a change to smaller frames, and neither buffer shrinks" {
  var scene = Scene()
  scene.run_until(1s)
  scene.cable.b.change(Policy([:bytes_64], [:crc32], [:minimal]))
  scene.run_until(2s)
  expect scene.is_open_with(crc32_with(:bytes_64, :minimal))
  expect scene.cable.a.link.buffer_size() == 1031 and scene.cable.b.link.buffer_size() == 1031
}
