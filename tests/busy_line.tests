// Changes of settings in the middle of a transfer, when a port's queue is long or full.

import ../cable { Cable, Line }
import ../parley { Link, Policy, Settings }
import ./full_port { PortFull }

fn device() -> Policy {
  Policy([:bytes_1024, :bytes_256], [:crc32, :crc16], [:minimal])
}

const large = Settings { frame_size: :bytes_1024, check: :crc32, escaping: :minimal }
const small = Settings { frame_size: :bytes_256, check: :crc16, escaping: :minimal }

// A Link, the bytes that it has written, and the data that it has delivered.
type Port { link: Link, queue: List<u8> = [], delivered: List<Text> = [] }

data Unwanted {}

fn Port.connect(edit self) { @link.connect(bytes => @queue.extend(bytes)) }

fn Port.change(edit self) {
  @link.change(device().preferring(small), bytes => @queue.extend(bytes))
}

fn Port.send(edit self, text: Str) { @link.send(text, bytes => @queue.extend(bytes)) }

fn Port.wait(edit self, seconds: Int) {
  for _ in 0..seconds { @link.tick(1s, bytes => @queue.extend(bytes)) }
}

fn Port.drain(edit self) -> List<u8> { replace(edit @queue, []) }

fn Port.receive(edit self, arrived: [u8]) {
  @link.receive(arrived, bytes => @queue.extend(bytes), data => @delivered.push(data.utf8_lossy()))
}

fn Port.receive_while_full(edit self, arrived: [u8], unwanted: Str = "") {
  @link.receive(
    arrived,
    _ => { fail PortFull {} },
    data => {
      if data == unwanted.bytes { fail Unwanted {} }
      @delivered.push(data.utf8_lossy())
    },
  )
}

type Pair { a: Port, b: Port }

fn Pair.settle(edit self) {
  while not @a.queue.is_empty() or not @b.queue.is_empty() {
    @b.receive(@a.drain())
    @a.receive(@b.drain())
  }
}

fn Pair.is_open_with(self, settings: Settings) -> Bool {
  @a.link.status() == :open(settings) and @b.link.status() == :open(settings)
}

fn idle_pair() -> Pair {
  Pair { a: Port { link: Link(device(), 1) }, b: Port { link: Link(device(), 2) } }
}

fn open_pair() -> Pair {
  var pair = idle_pair()
  pair.a.connect()
  pair.settle()
  expect pair.is_open_with(large)
  pair
}

// B has changed, and A's queue has its answer and then three frames.
fn pair_with_data_behind_an_answer() -> Pair {
  var pair = open_pair()
  pair.b.change()
  pair.a.receive(pair.b.drain())
  for text in ["one", "two", "three"] { pair.a.send(text) }
  pair
}

test "data that follows an answer is delivered, though the reply can't be written" {
  var pair = pair_with_data_behind_an_answer()
  expect pair.b.receive_while_full(pair.a.drain()) fails PortFull {}
  expect pair.b.delivered == ["one", "two", "three"]

  pair.b.wait(3)
  pair.settle()
  expect pair.is_open_with(small)
}

test "a delivery that fails stops the call with its own error, though a write failed first" {
  var pair = pair_with_data_behind_an_answer()
  expect pair.b.receive_while_full(pair.a.drain(), unwanted: "two") fails Unwanted {}
  expect pair.b.delivered == ["one"]
}

test "data that prompts a call is delivered, though the call can't be written" {
  var pair = open_pair()
  pair.b.change()
  pair.b.wait(30)
  pair.b.queue.clear()
  expect pair.b.link.status() == :failed(:no_answer)

  pair.a.send("one")
  pair.a.send("two")
  expect pair.b.receive_while_full(pair.a.drain()) fails PortFull {}
  expect pair.b.delivered == ["one", "two"]
}

test "data whose send failed at the closing flag isn't delivered when a change follows" {
  var pair = open_pair(), whole = copy pair.a
  whole.send("hello")
  expect pair.a.link.send("hello", bytes => {
    if pair.a.queue.size + bytes.size == whole.queue.size { fail PortFull {} }
    pair.a.queue.extend(bytes)
  }) fails PortFull {}

  expect pair.a.queue + [0x7e] == whole.queue
  pair.a.change()
  pair.settle()
  expect pair.is_open_with(small) and pair.b.delivered.is_empty()
}

test "only the first answer to the latest call counts, though both calls were given up" {
  var pair = idle_pair(), answers = List<List<u8>>()
  for _ in 0..2 {
    pair.a.connect()
    pair.b.receive(pair.a.drain())
    answers.push(pair.b.drain())
    pair.a.wait(30)
    pair.a.queue.clear()
    expect pair.a.link.status() == :failed(:no_answer)
  }

  pair.a.receive(answers[0])
  expect pair.a.queue.is_empty() and pair.a.link.status() == :failed(:no_answer)

  pair.a.receive(answers[1])
  expect pair.a.link.status() == :negotiating
  pair.settle()
  expect pair.is_open_with(large)

  pair.a.receive(answers[1])
  expect pair.a.queue.is_empty() and pair.is_open_with(large)
}

fn open_slow_cable() -> Cable {
  var cable = Cable(Link(device(), 1), Link(device(), 2), Line { baud: 1200 })
  cable.a.connect()
  cable.settle()
  expect cable.is_open_with(large)
  cable
}

fn Cable.is_open_with(self, settings: Settings) -> Bool {
  @a.link.status() == :open(settings) and @b.link.status() == :open(settings)
}

fn Cable.run_until(edit self, time: Duration) {
  while @elapsed < time { @step() }
}

// Full frames, each of one letter.
fn letters(count: Size) -> List<List<u8>> {
  List.filled_by(count, at => List.filled(1024, u8('a' + at)))
}

test "a change that waits behind this end's data is given up, and then goes through" {
  var cable = open_slow_cable()
  start = cable.elapsed
  for frame in letters(4) { cable.a.send(frame) }
  cable.a.change(device().preferring(small))
  cable.run_until(start + 31s)
  expect cable.a.link.status() == :failed(:no_answer)
  cable.run_until(start + 60s)
  expect cable.b.received == letters(4) and cable.is_open_with(small)
}

test "so does one whose answer waits behind the other end's data" {
  var cable = open_slow_cable()
  for frame in letters(7) { cable.b.send(frame) }
  cable.a.change(device().preferring(small))
  cable.settle()
  expect cable.a.received == letters(7) and cable.is_open_with(small)
}
