import crc
import ./parley { Escaping, Interval, Patience, Settings }

fn device() -> Policy { Policy([:bytes_256], [:crc16], [:minimal, :xon_xoff]) }

fn cable_with(line: Line, seed: Int = 0) -> Cable {
  var cable = Cable(Link(device(), 1), Link(device(), 2), line, seed)
  cable.a.connect()
  cable.settle()
  cable
}

test "bytes take as long as the baud rate says" {
  var cable = cable_with(Line { baud: 2400 })
  start = cable.elapsed
  cable.a.send("x".repeat(233))  // With its framing, that's 240 bytes.
  cable.settle()
  expect cable.b.received.size == 1 and cable.elapsed - start == 1s
}

test "an unplugged cable gets no answer, and a looped one is recognized" {
  expect cable_with(Line { plug: :unplugged }).a.link.status() == :failed(:no_answer)
  expect cable_with(Line { plug: :looped_back }).a.link.status() == :failed(:looped_back)
}

test "a noisy line loses some frames, and the same ones for the same seed" {
  line = each(Line { byte_loss: 0.002 }, Line { byte_damage: 0.002 })
  var first = cable_with(line, 7), second = cable_with(line, 7)
  for n in 0..100 {
    first.a.send("{n}".repeat(50))
    second.a.send("{n}".repeat(50))
  }

  first.settle()
  second.settle()
  expect 50 < first.b.received.size < 100 and first.b.received == second.b.received
}

test "settings that don't suit the line can be changed over that line" {
  var cable = cable_with(Line { swallows_xon_xoff: true })
  cable.a.send([0x11, 0x13])
  cable.settle()
  expect cable.b.received.is_empty()

  cable.a.change(device()
    .preferring(Settings { frame_size: :bytes_256, check: :crc16, escaping: :xon_xoff }))
  cable.settle()
  cable.a.send([0x11, 0x13])
  cable.settle()
  expect cable.b.received == [[0x11, 0x13]]
}

test "settling waits for an end that has failed and is calling again" {
  var cable = cable_with(Line {})
  cable.line.plug = :unplugged
  cable.a.connect()
  cable.settle()

  // A hears data, but its first call is lost.
  cable.line.plug = :connected
  cable.b.send("data")
  while cable.a.received.is_empty() { cable.step() }
  cable.a.unsent = Queue {}
  cable.settle()
  expect cable.a.link.status() is :open(_) and cable.b.link.status() is :open(_)
}

// It asks first for what the other end will decline, so that both ends have to wait for answers.
fn impatient_link(first: Escaping, seed: u32, edit rng: random.Rng) -> Link {
  policy = Policy([:bytes_256], [:crc16], [first, :controls])
  patience = Patience { retry_after: 10ms * rng.between(5, 30), max_tries: rng.between(1, 4) }
  interval: Interval? = [none, 1us, 30ms, 1s][rng.below(4)]
  Link(policy, seed, patience, interval)
}

fn settle_a_random_cable(seed: u32) {
  var rng = random.new(seed)
  a = impatient_link(:minimal, 1, edit rng)
  var cable = Cable(a, impatient_link(:xon_xoff, 2, edit rng), Line { baud: 115_200 }, seed)
  cable.a.connect()
  cable.settle()

  cable.line = Line {
    baud: u32([2400, 4800, 9600, 115_200][rng.below(4)]),
    byte_damage: if rng.chance(0.3) { 0.01 } else { 0.0 },
    plug: if rng.chance(0.6) { :connected } else { Plug.all[rng.below(3)] },
  }

  for _ in 0..rng.below(200) { cable.step() }
  if rng.chance(0.3) { cable.b.connect() }
  cable.settle()
}

test "settling ends whatever is watched, even if the line is faulty or too slow" (seed: u32) {
  settle_a_random_cable(seed)
}

test "settling ends though a watching end floods the line, so that its answers come ever later" {
  settle_a_random_cable(1737353763)
}

fn watchers(interval: Interval, line: Line) -> Cable {
  Cable(Link(device(), 1, Patience {}, interval), Link(device(), 2, Patience {}, interval), line)
}

test "settling waits for the calls and the data of ends that never stop polling" {
  var cable = watchers(each(1us, 50ms, 10s), Line {})
  cable.a.connect()
  cable.settle()
  for _ in 0..each(0..20) { cable.step() }
  for _ in 0..20 { cable.b.send("x".repeat(256)) }
  cable.settle()
  expect cable.a.received.size == 20

  wanted = Settings { frame_size: :bytes_256, check: :crc16, escaping: :xon_xoff }
  cable.b.change(device().preferring(wanted))
  cable.settle()
  expect cable.a.link.status() == :open(wanted) and cable.b.link.status() == :open(wanted)
}

test "settling an unplugged cable ends, though one end or the other is always calling" {
  var cable = watchers(10s, Line { plug: :unplugged, baud: each(100, 9600) })
  cable.a.connect()
  while cable.elapsed < 20s { cable.step() }
  cable.b.connect()
  cable.settle()
  expect cable.a.link.status() == :failed(:no_answer)
  expect cable.b.link.status() == :failed(:no_answer)
}

test "a long queue takes no longer than its data would in short ones" {
  policy = Policy([:bytes_1024], [:crc32], [:minimal])
  var cable = Cable(Link(policy, 1), Link(policy, 2))
  cable.a.connect()
  cable.settle()
  frames = List.filled_by(8000, n => List.filled(1000, u8('a' + n % 26)))
  for frame in frames { cable.a.send(frame) }
  cable.settle()
  expect cable.b.received == frames
}

// This was recorded before the queue was rewritten for speed.
test "a seed gives the faults that it always has, however long the queue" {
  var cable = cable_with(Line { byte_loss: 0.001, byte_damage: 0.001 }, 7), digest: u32 = 0
  for n in 0..400 {
    cable.a.send("{n}".repeat(60))
    if n % 3 == 0 { cable.b.send("{n}".repeat(80)) }
    for _ in 0..n % 7 { cable.step() }
  }

  cable.settle()
  for frame in cable.a.received + cable.b.received { digest = crc.crc32(digest, frame) }
  expect digest == 2_971_052_737
}
