// Two ends, and the bytes that are on their way to each.
type Pair { a: Link, b: Link, to_a: List<u8> = [], to_b: List<u8> = [] }

fn Pair.settle(edit self) {
  while not @to_a.is_empty() or not @to_b.is_empty() {
    @b.receive(replace(edit @to_b, []), bytes => @to_a.extend(bytes))
    @a.receive(replace(edit @to_a, []), bytes => @to_b.extend(bytes))
  }
}

fn new_device() -> Policy {
  Policy([:bytes_1024, :bytes_64], [:crc32, :crc16], [:minimal, :xon_xoff])
}

fn old_device() -> Policy { Policy([:bytes_64, :bytes_32], [:sum8, :crc16], [:xon_xoff]) }

const in_common = Settings { frame_size: :bytes_64, check: :crc16, escaping: :xon_xoff }

fn idle_pair() -> Pair { Pair { a: Link(new_device(), 1), b: Link(old_device(), 2) } }

fn open_pair() -> Pair {
  var pair = idle_pair()
  pair.a.connect(bytes => pair.to_b.extend(bytes))
  pair.settle()
  pair
}

test "a new device and an old one find what they have in common" {
  pair = open_pair()
  expect pair.a.status() == :open(in_common) and pair.b.status() == :open(in_common)
}

test "an end's buffer is just large enough for its largest frame" {
  pair = open_pair()
  expect pair.a.buffer_size() == 1031 and pair.b.buffer_size() == 71
}

test "a lost call is made again" {
  var pair = idle_pair()
  expect pair.a.time_to_retry() is none
  pair.a.connect(_ => {})
  pair.a.tick(1s, bytes => pair.to_b.extend(bytes))
  expect pair.to_b.is_empty() and pair.a.time_to_retry() == 2s
  pair.a.tick(2s, bytes => pair.to_b.extend(bytes))
  pair.settle()
  expect pair.a.status() == :open(in_common) and pair.a.time_to_retry() is none
}

data LineBusy {}

test "a write that fails is like a lost frame" {
  var pair = idle_pair()
  expect pair.a.connect(bytes => {
    if pair.to_b.size > 5 { fail LineBusy {} }
    pair.to_b.extend(bytes)
  }) fails LineBusy {}

  pair.a.tick(3s, bytes => pair.to_b.extend(bytes))
  pair.settle()
  expect pair.a.status() == :open(in_common)
}

test "a message with a weaker check than messages have is ignored" {
  var pair = idle_pair()
  weak = Header { ..message_header, style: Style { check: :sum8, escaping: :controls } }
  write_frame(weak, Message { kind: :hello, from: 7 }.encode(), bytes => pair.to_b.extend(bytes))
  pair.b.receive(pair.to_b, bytes => pair.to_a.extend(bytes))
  expect pair.to_a.is_empty()
}
