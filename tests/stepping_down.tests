// A watching end on a bad line.

import ../cable { Line, give, queued_at }
import ../parley { Check, Combination, Counts, Link, Policy, SendError, Settings }
import ./cables { spoil }
import ./devices { only }
import ./full_port { PortFull, write_up_to }
import ./scenes { Scene, crc32_with, device, first_choice }

test "an end asks for more escaping on a line that swallows XON, but only if it watches" {
  watches = each(true, false)
  var scene = Scene(Line { swallows_xon_xoff: true }, if watches { 10s } else { none })
  for n in 0..20 {
    is_mended = watches and n >= 5
    expect scene.is_open_with(crc32_with(:bytes_1024, if is_mended { :xon_xoff } else { :minimal }))
    scene.cable.b.send(concat(["x".repeat(1023), [0x11]]))
    scene.run_until(2s * (n + 1))
  }

  expect scene.cable.b.link.counts() == Counts { sent: 20 }
  if watches {
    expect scene.cable.a.link.counts() == Counts { damaged: 5, delivered: 15 }
  } else {
    expect scene.cable.a.link.counts() == Counts { damaged: 20 } and scene.a_wrote_at.is_empty()
  }
}

fn Scene.frame_from_b(edit self) -> List<u8> {
  var wire = List<u8>()
  @cable.b.link.send("some data", bytes => wire.extend(bytes))
  wire
}

fn Scene.give_good(edit self, count: Size) {
  for _ in 0..count {
    frame = @frame_from_b()
    give(edit @cable.a, frame)
  }
}

fn Scene.give_damaged(edit self, count: Size) {
  frame = @frame_from_b().replace("some", "same")
  for _ in 0..count { give(edit @cable.a, frame) }
}

fn Scene.a_is_undisturbed(self, settings: Settings = first_choice) -> Bool {
  @is_open_with(settings) and queued_at(@cable.a).is_empty()
}

test "an end steps down as soon as 5 of the last 20 frames are damaged" {
  var scene = Scene()
  (good, steps_down) = each((16, false), (15, true), (0, true))
  scene.give_damaged(4)
  scene.give_good(good)
  expect scene.a_is_undisturbed()
  scene.give_damaged(1)
  expect scene.cable.a.link.counts() == Counts { damaged: 5, delivered: good }
  expect scene.a_is_undisturbed() != steps_down
  scene.cable.settle()
  expect scene.is_open_with(crc32_with(:bytes_1024, if steps_down { :xon_xoff } else { :minimal }))
}

test "messages count among the 20 frames by which a line is judged" {
  var scene = Scene()
  (polls, steps_down) = each((16, false), (15, true))
  scene.give_damaged(4)
  scene.run_until(10130ms * polls + 5s)
  expect scene.b_wrote_at.size == polls
  scene.give_damaged(1)
  expect scene.a_is_undisturbed() != steps_down
}

test "frames from before the link last opened don't count toward a step down" {
  var scene = Scene()
  scene.give_damaged(4)
  if each(false, true) { scene.cable.b.connect() } else { scene.cable.a.connect() }
  while scene.cable.b.link.status() is not :open(_) { scene.step() }
  if scene.cable.a.link.status() == :negotiating { scene.give_damaged(5) }
  scene.cable.settle()
  scene.give_damaged(4)
  expect scene.a_is_undisturbed()
}

test "frames that were abandoned don't count toward a step down" {
  var scene = Scene(), wire = List<u8>()
  for _ in 0..5 {
    limit = wire.size + 10
    expect scene.cable.b.link.send("some data", bytes => {
      write_up_to(limit, edit wire, bytes)
    }) fails PortFull {}
  }

  give(edit scene.cable.a, wire)
  scene.give_good(1)
  expect scene.cable.a.link.counts() == Counts { delivered: 1 } and scene.a_is_undisturbed()
  expect scene.cable.b.link.counts() == Counts { sent: 1 }
}

// Gives A 5 damaged frames each time that the link opens, and returns the frame size each time.
fn Scene.step_all_the_way_down(edit self) -> List<Int> {
  var sizes = List<Int>()
  loop {
    @give_damaged(5)
    if queued_at(@cable.a).is_empty() { return sizes }
    @cable.settle()
    :open(settings) = @cable.a.link.status() else panic("the link isn't open")
    expect @is_open_with(crc32_with(settings.frame_size, :xon_xoff))
    sizes.push(settings.frame_size.bytes)
  }
}

test "an end steps down until no step is left, and only goes back up when its user calls" {
  var scene = Scene()
  expect scene.step_all_the_way_down() == [1024, 256, 64]
  expect scene.a_is_undisturbed(crc32_with(:bytes_64, :xon_xoff))
  expect scene.cable.a.link.policy().permitted == device().permitted

  scene.run_until(10m)
  expect scene.is_open_with(crc32_with(:bytes_64, :xon_xoff))
  scene.cable.a.connect()
  scene.cable.settle()
  expect scene.is_open_with(first_choice)
}

test "a step that the other end counters isn't asked for again" {
  var scene = Scene(b: Link(device([only(crc32_with(:bytes_256, :xon_xoff))]), 2))
  expect scene.step_all_the_way_down() == [1024, 1024, 64]
}

test "a step whose call can't be written fails the call at its end, and is tried again" {
  var scene = Scene()
  scene.give_damaged(4)
  good = scene.frame_from_b()
  var delivered = 0
  expect scene.cable.a.link.receive(
    good.replace("some", "same") + good,
    _ => { fail PortFull {} },
    _ => { delivered += 1 },
  ) fails PortFull {}

  scene.cable.settle()
  expect delivered == 1 and scene.is_open_with(crc32_with(:bytes_1024, :xon_xoff))
}

fn policy_with(checks: [Check], forbidden: [Combination] = []) -> Policy {
  Policy([:bytes_256], checks, [:minimal, :xon_xoff], forbidden)
}

fn minimal_with(check: Check) -> Settings {
  Settings { frame_size: :bytes_256, check, escaping: :minimal }
}

// B answers A's only step, to xon_xoff, by offering sum8.
fn scene_with_a_liking_for_sum8() -> Scene {
  a = Link(policy_with([:crc32, :sum8]), 1, watch_interval: 10s)
  b = Link(policy_with([:sum8, :crc32], [Combination { check: :crc32, escaping: :xon_xoff }]), 2)
  scene = Scene.between(a, b)
  expect scene.is_open_with(minimal_with(:crc32))
  scene
}

fn Scene.spoil_at(edit self, time: Duration) {
  @run_until(time)
  spoil(edit @cable.a)
}

test "a step keeps the settings in use sooner than weaken the check, but a user may weaken it" {
  var scene = scene_with_a_liking_for_sum8()
  scene.spoil_at(1s)
  scene.run_until(3s)
  expect scene.is_open_with(minimal_with(:crc32))

  scene.spoil_at(4s)
  expect scene.a_is_undisturbed(minimal_with(:crc32))
  scene.run_until(5s)
  scene.cable.b.change(scene.cable.b.link.policy())
  scene.run_until(6s)
  expect scene.is_open_with(minimal_with(:sum8))
}

test "a step takes a weaker check if the other end has restarted with no other" {
  var scene = scene_with_a_liking_for_sum8()
  only_sum8 = each(
    policy_with([:sum8]),
    policy_with([:sum8, :crc32], [Combination { check: :crc32 }, only(minimal_with(:sum8))]),
  )

  scene.cable.b.link = Link(only_sum8, 3)
  scene.spoil_at(1s)
  while scene.time() < 3s {
    scene.step()
    expect scene.cable.b.link.status() is not :failed(_)
  }

  expect scene.cable.a.link.status() is :open(it) and it.check == :sum8 and scene.is_open_with(it)
}

test "a step takes a stronger check if the other end counters with one" {
  forbidden = [Combination { check: :crc16, escaping: :xon_xoff }]
  a = Link(policy_with([:crc16, :crc32]), 1, watch_interval: 10s)
  var scene = Scene.between(a, Link(policy_with([:crc32, :crc16], forbidden), 2))
  expect scene.is_open_with(minimal_with(:crc16))
  scene.spoil_at(1s)
  scene.run_until(2s)
  expect scene.is_open_with(crc32_with(:bytes_256, :xon_xoff))
}

test "another link's data counts toward a step down if it's too long for the buffer" {
  var elsewhere = Scene(b: Link(device(), 3)), long_frame = List<u8>()
  elsewhere.cable.b.link.send("x".repeat(1000), bytes => long_frame.extend(bytes))
  policy = Policy([:bytes_256, :bytes_64], [:crc32], [:minimal, :xon_xoff])
  var scene = Scene.between(Link(policy, 1, watch_interval: 10s), Link(policy, 2))
  scene.run_until(1s)
  for _ in 0..4 { give(edit scene.cable.a, long_frame) }
  expect scene.a_is_undisturbed(crc32_with(:bytes_256, :minimal))

  give(edit scene.cable.a, long_frame)
  expect scene.cable.a.link.status() == :negotiating
  scene.run_until(2s)
  expect scene.is_open_with(crc32_with(:bytes_256, :xon_xoff))
  expect scene.cable.a.link.counts() == Counts { damaged: 5 }
  expect scene.cable.a.link.buffer_size() == 263
}

test "frames shrink under a sender that doesn't watch" {
  var scene = Scene()
  scene.spoil_at(1s)
  scene.spoil_at(2s)
  scene.run_until(3s)
  expect scene.is_open_with(crc32_with(:bytes_256, :xon_xoff))
  expect scene.cable.b.send("x".repeat(257)) fails SendError.too_large(:bytes_256)
  expect "{SendError.too_large(:bytes_256)}" == "the link's frames carry at most 256 bytes"
  expect queued_at(scene.cable.b).is_empty()

  scene.cable.b.send("x".repeat(256))
  scene.run_until(4s)
  expect scene.cable.b.link.counts() == Counts { sent: 1 }
  expect scene.cable.a.link.counts() == Counts { delivered: 1, damaged: 10 }
}

test "the call that follows an unanswered poll undoes a step down" {
  var scene = Scene()
  stepped_down = crc32_with(:bytes_1024, :xon_xoff)
  scene.spoil_at(1s)
  scene.run_until(5s)
  expect scene.is_open_with(stepped_down)
  scene.cable.line.plug = :unplugged
  scene.run_until(45s)
  expect scene.cable.a.link.status() == :failed(:no_answer)
  expect scene.cable.b.link.status() == :open(stepped_down)

  scene.cable.line.plug = :connected
  scene.run_until(50s)
  expect scene.is_open_with(first_choice)
}
