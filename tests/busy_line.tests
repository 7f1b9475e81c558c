// Changes of settings in the middle of a transfer, when a port's queue is long or full.

import ../cable { Cable, Line }
import ../parley { Link, Policy, Settings }
import ./cables { is_open_with, run_for }
import ./full_port { PortFull, write_up_to }
import ./pairs { Pair }

fn device() -> Policy {
  Policy([:bytes_1024, :bytes_256], [:crc32, :crc16], [:minimal])
}

const large = Settings { frame_size: :bytes_1024, check: :crc32, escaping: :minimal }
const small = Settings { frame_size: :bytes_256, check: :crc16, escaping: :minimal }

fn open_pair() -> Pair {
  pair = Pair.connected(device(), device())
  expect pair.is_open_with(large)
  pair
}

fn Pair.wait(edit self, seconds: Int) {
  for _ in 0..seconds { @tick(1s) }
}

data Unwanted {}

fn Pair.run_b_while_full(edit self, unwanted: Str = "") {
  @b.receive(
    replace(edit @to_b, []),
    _ => { fail PortFull {} },
    data => {
      if data == unwanted.bytes { fail Unwanted {} }
      @at_b.push(data.utf8_lossy())
    },
  )
}

// B has changed, and A's queue has its answer and then three frames.
fn pair_with_data_behind_an_answer() -> Pair {
  var pair = open_pair()
  pair.change_b(device().preferring(small))
  pair.run_a()
  for text in ["one", "two", "three"] { pair.send_from_a(text) }
  pair
}

test "data that follows an answer is delivered, though the reply can't be written" {
  var pair = pair_with_data_behind_an_answer()
  expect pair.run_b_while_full() fails PortFull {}
  expect pair.at_b == ["one", "two", "three"]

  pair.wait(3)
  pair.settle()
  expect pair.is_open_with(small)
}

test "a delivery that fails stops the call with its own error, though a write failed first" {
  var pair = pair_with_data_behind_an_answer()
  expect pair.run_b_while_full(unwanted: "two") fails Unwanted {}
  expect pair.at_b == ["one"]
}

test "data that prompts a call is delivered, though the call can't be written" {
  var pair = open_pair()
  pair.change_b(device().preferring(small))
  pair.wait(30)
  pair.to_a.clear()
  expect pair.b.status() == :failed(:no_answer)

  pair.send_from_a("one")
  pair.send_from_a("two")
  expect pair.run_b_while_full() fails PortFull {}
  expect pair.at_b == ["one", "two"]
}

test "data whose send failed at the closing flag isn't delivered when a change follows" {
  var pair = open_pair(), whole = copy pair
  whole.send_from_a("hello")
  limit = whole.to_b.size - 1
  expect pair.a.send("hello", bytes => write_up_to(limit, edit pair.to_b, bytes)) fails PortFull {}

  expect pair.to_b + [0x7e] == whole.to_b
  pair.change_a(device().preferring(small))
  pair.settle()
  expect pair.is_open_with(small) and pair.at_b.is_empty()
}

test "only the first answer to the latest call counts, though both calls were given up" {
  var pair = Pair { a: Link(device(), 1), b: Link(device(), 2) }, answers = List<List<u8>>()
  for _ in 0..2 {
    pair.connect_a()
    pair.run_b()
    answers.push(replace(edit pair.to_a, []))
    pair.wait(30)
    pair.to_b.clear()
    expect pair.a.status() == :failed(:no_answer)
  }

  pair.to_a = answers[0]
  pair.run_a()
  expect pair.to_b.is_empty() and pair.a.status() == :failed(:no_answer)

  pair.to_a = answers[1]
  pair.run_a()
  expect pair.a.status() == :negotiating
  pair.settle()
  expect pair.is_open_with(large)

  pair.to_a = answers[1]
  pair.run_a()
  expect pair.to_b.is_empty() and pair.is_open_with(large)
}

fn open_slow_cable() -> Cable {
  var cable = Cable(Link(device(), 1), Link(device(), 2), Line { baud: 1200 })
  cable.a.connect()
  cable.settle()
  expect is_open_with(cable, large)
  cable
}

// Full frames, each of one letter.
fn letters(count: Size) -> List<List<u8>> {
  List.filled_by(count, at => List.filled(1024, u8('a' + at)))
}

test "a change that waits behind this end's data is given up, and then goes through" {
  var cable = open_slow_cable()
  for frame in letters(4) { cable.a.send(frame) }
  cable.a.change(device().preferring(small))
  run_for(edit cable, 31s)
  expect cable.a.link.status() == :failed(:no_answer)
  run_for(edit cable, 29s)
  expect cable.b.received == letters(4) and is_open_with(cable, small)
}

test "a change whose answer waits behind the other end's data goes through" {
  var cable = open_slow_cable()
  for frame in letters(7) { cable.b.send(frame) }
  cable.a.change(device().preferring(small))
  cable.settle()
  expect cable.a.received == letters(7) and is_open_with(cable, small)
}
