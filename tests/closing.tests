// Closing a link on a cable.

import ../cable { End, give, queued_at }
import ../parley { Counts, Link, Policy, SendError }
import ./cables { spoil }
import ./full_port { PortFull, write_up_to }
import ./scenes { Scene, crc32_with, device, first_choice }

fn letters() -> Text { "x".repeat(1000) }

// Runs for this long, in which neither end may write, or has anything left to go out.
fn Scene.expect_silence_for(edit self, time: Duration) {
  until = @time() + time
  while @time() < until {
    expect queued_at(@cable.a).is_empty() and queued_at(@cable.b).is_empty()
    @step()
  }
}

// Whether B's user has closed the link, and both ends know it.
fn Scene.is_closed_by_b(self) -> Bool {
  @cable.a.link.status() == :closed(:other_end) and @cable.b.link.status() == :closed(:this_end)
}

fn Scene.is_closed_by_both(self) -> Bool {
  @cable.a.link.status() == :closed(:this_end) and @cable.b.link.status() == :closed(:this_end)
}

test "an end says goodbye, and then both are closed and silent" {
  var scene = Scene()
  scene.run_until(5s)
  scene.cable.b.close()
  expect scene.cable.b.link.status() == :closed(:this_end)
  scene.run_until(6s)
  expect scene.is_closed_by_b()
  expect scene.cable.a.send("data") fails SendError.not_open
  expect scene.cable.b.send("data") fails SendError.not_open
  scene.expect_silence_for(1h)
  for link in [scene.cable.a.link, scene.cable.b.link] {
    expect link.time_to_retry() is none and link.counts() == Counts {}
  }

  scene.cable.b.close()
  scene.expect_silence_for(1s)
  expect scene.is_closed_by_b() and scene.a_wrote_at.is_empty()
}

test "the data that was sent before the goodbye is delivered first" {
  var scene = Scene()
  scene.run_until(5s)
  for _ in 0..3 { scene.cable.b.send(letters()) }
  scene.cable.b.close()
  scene.run_until(9s)
  expect scene.is_closed_by_b()
  expect scene.cable.a.received == List.filled(3, copy letters().bytes)
  expect scene.cable.a.link.counts() == Counts { delivered: 3 }
  expect scene.cable.b.link.counts() == Counts { sent: 3 }
}

test "data that crosses the goodbye isn't delivered or answered" {
  var scene = Scene()
  scene.run_until(5s)
  scene.cable.a.send(letters())
  scene.cable.b.close()
  expect queued_at(scene.cable.b).count(byte => byte == '~') == 2
  scene.run_until(100s)
  expect scene.is_closed_by_b() and scene.cable.b.received.is_empty()
  expect scene.b_wrote_at.is_empty()
}

test "a goodbye that's lost is written again in answer to a poll" {
  var scene = Scene()
  scene.run_until(4s)
  scene.cable.line.plug = :unplugged
  scene.run_until(5s)
  scene.cable.b.close()
  scene.run_until(6s)
  scene.cable.line.plug = :connected
  scene.run_until(9s)
  expect scene.cable.a.link.status() == :open(first_choice)
  scene.run_until(11s)
  expect scene.is_closed_by_b() and scene.a_wrote_at == [10s]
  scene.expect_silence_for(1h)
}

test "an end that misses a goodbye and doesn't watch goes on saying that it's open" {
  var scene = Scene(watch_interval: none)
  scene.cable.b.link.close(_ => {})
  scene.cable.a.send("data")
  scene.run_until(10m)
  expect scene.cable.a.link.status() == :open(first_choice) and scene.b_wrote_at.is_empty()
}

test "an end is closed though its goodbye is cut short, and the next one gets through" {
  var scene = Scene(), port = List<u8>(), spare = copy scene.cable.b
  spare.close()
  room = each(0..queued_at(spare).size)
  scene.run_until(5s)
  expect scene.cable.b.link.close(bytes => {
    for byte in bytes { write_up_to(room, edit port, [byte]) }
  }) fails PortFull {}

  give(edit scene.cable.a, port)
  expect scene.cable.b.link.status() == :closed(:this_end)
  scene.run_until(11s)
  expect scene.is_closed_by_b() and scene.cable.a.link.counts() == Counts {}
}

test "if both close at once, each says that it did, and so does one that closes afterward" {
  var scene = Scene()
  scene.run_until(5s)
  scene.cable.b.close()
  is_at_once = each(true, false)
  if not is_at_once { scene.run_until(6s) }
  scene.cable.a.close()
  expect queued_at(scene.cable.a).is_empty() != is_at_once
  scene.run_until(100s)
  expect scene.cable.a.link.status() == :closed(:this_end)
  expect scene.cable.b.link.status() == :closed(:this_end)
  expect scene.a_wrote_at.is_empty() and scene.b_wrote_at.is_empty()
}

test "either user can open the link again, from the first choice" {
  var scene = Scene()
  scene.run_until(1s)
  spoil(edit scene.cable.a)
  scene.run_until(5s)
  expect scene.is_open_with(crc32_with(:bytes_1024, :xon_xoff))
  scene.cable.a.close()
  scene.run_until(6s)
  expect scene.cable.b.link.status() == :closed(:other_end)

  scene.run_until(60s)
  edit caller = if each(false, true) { scene.cable.a } else { scene.cable.b }
  if each(false, true) { caller.change(device()) } else { caller.connect() }
  while scene.cable.a.link.status() is not :open(_) and scene.time() < 61s { scene.step() }
  opened_at = scene.time()
  scene.run_until(61s)
  expect scene.is_open_with(first_choice)

  scene.a_wrote_at.clear()
  scene.run_until(75s)
  expect scene.a_wrote_at == [opened_at + 10s]
  expect scene.cable.a.link.counts() == Counts { damaged: 5 }
}

test "an end that has failed stops calling when it's closed" {
  var scene = Scene()
  scene.run_until(5s)
  scene.cable.line.plug = :unplugged
  scene.run_until(100s)
  expect scene.cable.a.link.status() == :failed(:no_answer)
  scene.cable.a.close()
  expect scene.cable.a.link.status() == :closed(:this_end)
  scene.expect_silence_for(1h)
  expect scene.cable.a.link.status() == :closed(:this_end)
}

test "a closed end sends and delivers no data, and neither data nor damage makes it call" {
  var scene = Scene()
  scene.cable.a.connect()
  scene.cable.a.close()
  expect scene.cable.a.send("data") fails SendError.not_open
  scene.cable.b.send("data")
  scene.run_until(1s)
  spoil(edit scene.cable.a)
  scene.expect_silence_for(1m)
  expect scene.cable.a.link.status() == :closed(:this_end)
  expect scene.cable.a.link.time_to_retry() is none
  expect scene.cable.a.link.counts() == Counts { damaged: 5 }
}

test "a change that crosses the goodbye opens the link again, however long the queue is" {
  var scene = Scene(watch_interval: each(none, 10s))
  for _ in 0..each(0, 100) { scene.cable.b.send(letters()) }
  scene.cable.b.close()
  wanted = crc32_with(:bytes_64, :minimal)
  scene.cable.a.change(device().preferring(wanted))
  scene.run_until(120s)
  expect scene.is_open_with(wanted)
}

test "a step down that crosses the goodbye doesn't open the link again" {
  var scene = Scene()
  scene.run_until(5s)
  scene.cable.b.close()
  spoil(edit scene.cable.a)
  expect scene.cable.a.link.status() == :negotiating
  scene.run_until(6s)
  scene.expect_silence_for(1m)
  expect scene.is_closed_by_b()
}

test "an end whose polls have waited too long behind the data doesn't undo a close by its calls" {
  var scene = Scene()
  for _ in 0..100 { scene.cable.b.send(letters()) }
  scene.cable.b.close()
  scene.run_until(100s)
  expect scene.cable.a.link.status() == :failed(:no_answer)
  scene.run_until(120s)
  scene.expect_silence_for(1m)
  expect scene.is_closed_by_b() and scene.cable.a.received.size == 100
}

// A's polls wait behind B's data, so it calls at 40 s. B answers that, and then closes.
fn scene_with_a_long_queue() -> Scene {
  var scene = Scene()
  for _ in 0..50 { scene.cable.b.send(letters()) }
  scene
}

fn Scene.close_b_for_good(edit self, at: Duration, until: Duration) {
  @run_until(at)
  expect @cable.b.link.status() is :open(_)
  @cable.b.close()
  while @time() < until {
    @step()
    expect @cable.b.link.status() == :closed(:this_end)
  }

  expect @is_closed_by_b()
  @run_until(60s)
  @expect_silence_for(1h)
  expect @is_closed_by_b()
}

test "a watching end's call doesn't open the link again, though it was answered before the close" {
  var scene = scene_with_a_long_queue()
  scene.close_b_for_good(at: 45s, until: 55s)
  expect scene.cable.a.received.size == 50
}

test "a step down doesn't open the link again, though it was answered before the close" {
  var scene = Scene()
  scene.run_until(1s)
  spoil(edit scene.cable.a)
  scene.close_b_for_good(at: 1120ms, until: 55s)
}

test "a user's call that was answered before the close opens the link again" {
  var scene = scene_with_a_long_queue()
  scene.run_until(44s)
  scene.cable.a.connect()
  scene.run_until(45s)
  scene.cable.b.close()
  scene.run_until(100s)
  expect scene.is_open_with(first_choice) and scene.cable.a.received.size == 50
}

test "if both close during a change, both stay closed" {
  var scene = Scene(watch_interval: each(10s, none))
  scene.run_until(5s)
  if each(true, false) { scene.cable.b.change(device()) } else { scene.cable.a.change(device()) }
  scene.run_until(5150ms)
  scene.cable.a.close()
  scene.cable.b.close()
  while scene.time() < 6s {
    scene.step()
    expect scene.is_closed_by_both()
  }

  scene.expect_silence_for(1h)
  expect scene.is_closed_by_both()
}

test "a close during a change says no goodbye, so a watching end opens the link again" {
  var scene = Scene()
  scene.run_until(5s)
  scene.cable.b.change(device())
  hello = copy queued_at(scene.cable.b)
  scene.cable.b.close()
  expect queued_at(scene.cable.b) == hello
  scene.run_until(19s)
  expect scene.cable.a.link.status() == :open(first_choice)
  expect scene.cable.b.link.status() == :closed(:this_end)
  scene.run_until(21s)
  expect scene.is_open_with(first_choice)
}
