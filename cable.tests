import ./parley { Settings }

fn device() -> Policy { Policy([:bytes_256], [:crc16], [:minimal, :xon_xoff]) }

fn cable_with(line: Line, seed: Int = 0) -> Cable {
  var cable = Cable(Link(device(), 1), Link(device(), 2), line, seed)
  cable.a.connect()
  cable.settle()
  cable
}

test "bytes take as long as the baud rate says" {
  var cable = cable_with(Line { baud: 2400 })
  start = cable.elapsed
  cable.a.send("x".repeat(233))  // With its framing, that's 240 bytes.
  cable.settle()
  expect cable.b.received.size == 1 and cable.elapsed - start == 1s
}

test "an unplugged cable gets no answer, and a looped one is recognized" {
  expect cable_with(Line { plug: :unplugged }).a.link.status() == :failed(:no_answer)
  expect cable_with(Line { plug: :looped_back }).a.link.status() == :failed(:looped_back)
}

test "a noisy line loses some frames, and the same ones for the same seed" {
  line = each(Line { byte_loss: 0.002 }, Line { byte_damage: 0.002 })
  var first = cable_with(line, 7), second = cable_with(line, 7)
  for n in 0..100 {
    first.a.send("{n}".repeat(50))
    second.a.send("{n}".repeat(50))
  }

  first.settle()
  second.settle()
  expect 50 < first.b.received.size < 100 and first.b.received == second.b.received
}

test "settings that don't suit the line can be changed over that line" {
  var cable = cable_with(Line { swallows_xon_xoff: true })
  cable.a.send([0x11, 0x13])
  cable.settle()
  expect cable.b.received.is_empty()

  cable.a.change(device()
    .preferring(Settings { frame_size: :bytes_256, check: :crc16, escaping: :xon_xoff }))
  cable.settle()
  cable.a.send([0x11, 0x13])
  cable.settle()
  expect cable.b.received == [[0x11, 0x13]]
}

test "settling waits for an end that has failed and is calling again" {
  var cable = cable_with(Line {})
  cable.line.plug = :unplugged
  cable.a.connect()
  cable.settle()

  // A hears data, but its first call is lost.
  cable.line.plug = :connected
  cable.b.send("data")
  while cable.a.received.is_empty() { cable.step() }
  cable.a.unsent.clear()
  cable.settle()
  expect cable.a.link.status() is :open(_) and cable.b.link.status() is :open(_)
}
