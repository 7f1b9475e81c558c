import random
import ./core/frame { Header, Style }
import ./tests/full_port { PortFull, write_up_to }
import ./tests/pairs { Pair }

fn new_device() -> Policy {
  Policy([:bytes_1024, :bytes_64], [:crc32, :crc16], [:minimal, :xon_xoff])
}

fn old_device() -> Policy { Policy([:bytes_64, :bytes_32], [:sum8, :crc16], [:xon_xoff]) }

const in_common = Settings { frame_size: :bytes_64, check: :crc16, escaping: :xon_xoff }

fn idle_pair() -> Pair { Pair { a: Link(new_device(), 1), b: Link(old_device(), 2) } }

fn open_pair() -> Pair { Pair.connected(new_device(), old_device()) }

test "a new device and an old one find what they have in common" {
  pair = open_pair()
  expect pair.is_open_with(in_common)
}

test "an end's buffer is just large enough for its largest frame" {
  pair = open_pair()
  expect pair.a.buffer_size() == 1031 and pair.b.buffer_size() == 71
}

test "a lost call is made again" {
  var pair = idle_pair()
  expect pair.a.time_to_retry() is none
  pair.a.connect(_ => {})
  pair.a.tick(1s, bytes => pair.to_b.extend(bytes))
  expect pair.to_b.is_empty() and pair.a.time_to_retry() == 2s
  pair.a.tick(2s, bytes => pair.to_b.extend(bytes))
  pair.settle()
  expect pair.a.status() == :open(in_common) and pair.a.time_to_retry() is none
}

test "an end keeps to the patience that it was given" {
  var link = Link(new_device(), 1, Patience { retry_after: 1s, max_tries: 1 })
  link.connect(_ => {})
  expect link.time_to_retry() == 1s
  link.tick(1s, _ => {})
  expect link.status() == :failed(:no_answer)
}

test "a write that fails is like a lost frame" {
  var pair = idle_pair()
  expect pair.a.connect(bytes => {
    if pair.to_b.size > 5 { fail PortFull {} }
    pair.to_b.extend(bytes)
  }) fails PortFull {}

  pair.a.tick(3s, bytes => pair.to_b.extend(bytes))
  pair.settle()
  expect pair.a.status() == :open(in_common)
}

// Sends from A through a queue that only has room for this many more bytes.
fn Pair.send_with_room(edit self, payload: [u8], room: Size) {
  limit = @to_b.size + room
  @a.send(payload, bytes => write_up_to(limit, edit @to_b, bytes))
}

test "data whose send has failed isn't delivered, in whole or in part" {
  var pair = Pair.connected(with_checks([:sum8]), with_checks([:sum8]))

  // The queue fills up just before the check or the closing flag, unless a byte is escaped.
  room = each(7, 8)
  for last in 0..256 {
    expect pair.send_with_room(['a', 'b', u8(last)], room) fails PortFull {}
  }

  pair.send_from_a("next")
  pair.settle()
  expect pair.at_b == ["next"]
}

// The queue may take some of a piece that it has no room for.
fn write_some(edit queue: List<u8>, bytes: [u8], edit rng: random.Rng) {
  if rng.chance(0.05) {
    queue.extend(bytes[..rng.below(bytes.size)])
    fail PortFull {}
  }

  queue.extend(bytes)
}

test "exactly the data whose send returned is delivered, whichever writes fail" (
  seed: u32,
  settings: Settings,
) {
  var rng = random.new(seed), sent = List<List<u8>>(), delivered = List<List<u8>>()
  only = Policy([settings.frame_size], [settings.check], [settings.escaping])
  var a = Link(only, 1), b = Link(only, 2), to_a = List<u8>(), to_b = List<u8>()
  for _ in 0..300 {
    _ = {
      match rng.below(20) {
        0 => a.connect(bytes => write_some(edit to_b, bytes, edit rng))
        1 => a.tick(3s, bytes => write_some(edit to_b, bytes, edit rng))
        2..=9 => {
          arrived = replace(edit to_a, [])
          a.receive(arrived, bytes => write_some(edit to_b, bytes, edit rng), _ => {})
        }
        else => if a.status() is :open(_) {
          payload = rng.bytes(rng.below(33))
          a.send(payload, bytes => write_some(edit to_b, bytes, edit rng))
          sent.push(payload)
        }
      }
    } catch PortFull {} {}

    b.receive(replace(edit to_b, []), bytes => to_a.extend(bytes), data => delivered.push(data))
  }

  expect delivered == sent
  expect a.counts() == Counts { sent: sent.size } and b.counts() == Counts { delivered: sent.size }
}

test "a message with a weaker check than messages have is ignored" {
  var pair = idle_pair()
  weak = Header { ..message_header, style: Style { check: :sum8, escaping: :controls } }
  write_frame(weak, Message { kind: :hello, from: 7 }.encode(), bytes => pair.to_b.extend(bytes))
  pair.run_b()
  expect pair.to_a.is_empty()
}

test "data goes both ways" {
  var pair = open_pair()
  pair.send_from_a("~ping}")
  pair.send_from_b("")
  pair.send_from_b("x".repeat(64))
  pair.settle()
  expect pair.at_b == ["~ping}"] and pair.at_a == ["", "x".repeat(64)]
}

test "data is refused if the link isn't open, or if it's too large" {
  var idle = idle_pair(), open = open_pair()
  expect idle.send_from_a("hi") fails SendError.not_open
  expect open.send_from_a("x".repeat(65)) fails SendError.too_large(:bytes_64)
  expect idle.to_b.is_empty() and open.to_b.is_empty()
}

test "data that breaks the agreement isn't delivered, even if it fits the buffer" {
  var pair = open_pair()
  header = (Agreement.held_by(pair.b.station.negotiator) else panic("not open")).outgoing_header()
  weak = Header { ..header, style: Style { ..header.style, check: :sum8 } }
  write_frame(header, "x".repeat(65), bytes => pair.to_a.extend(bytes))
  write_frame(weak, "weak", bytes => pair.to_a.extend(bytes))
  write_frame(header, "good", bytes => pair.to_a.extend(bytes))
  pair.settle()
  expect pair.at_a == ["good"]
}

test "data from an earlier session isn't delivered, though the settings are the same" {
  var pair = open_pair()
  pair.send_from_a("late")
  late = replace(edit pair.to_b, [])
  if each(false, true) { pair.a = Link(new_device(), 3) }
  pair.connect_a()
  pair.settle()
  pair.to_b = late
  pair.settle()
  expect pair.b.status() == :open(in_common) and pair.at_b.is_empty()
}

test "a frame isn't delivered again after its delivery has failed" {
  var pair = open_pair()
  pair.send_from_a("first")
  expect pair.b.receive(
    replace(edit pair.to_b, []),
    _ => {},
    _ => { fail PortFull {} },
  ) fails PortFull {}
  pair.send_from_a("second")
  pair.settle()
  expect pair.at_b == ["second"]
}

test "each end counts the data that it sent and delivered, and the damaged frames" {
  var pair = open_pair()
  pair.send_from_a("spoiled")
  pair.to_b = pair.to_b.replace("oil", "ill")
  pair.send_from_a("one")
  pair.send_from_b("two")
  expect pair.send_from_a("x".repeat(65)) fails SendError.too_large(:bytes_64)
  pair.settle()

  // Neither the messages nor a new negotiation make any difference.
  pair.connect_a()
  pair.settle()
  expect pair.a.counts() == Counts { sent: 2, delivered: 1, damaged: 0 }
  expect pair.b.counts() == Counts { sent: 1, delivered: 1, damaged: 1 }
}

test "a delivery that fails isn't counted, and nor is the frame that it cuts in two" {
  var pair = open_pair()
  for text in ["first", "second", "third"] { pair.send_from_a(text) }
  rest = pair.to_b.split_off(pair.to_b.find_bytes("cond") else panic("no second frame"))
  expect pair.b.receive(pair.to_b, _ => {}, _ => { fail PortFull {} }) fails PortFull {}
  pair.to_b = rest
  pair.settle()
  expect pair.at_b == ["third"] and pair.b.counts() == Counts { delivered: 1 }
}

const small = Settings { frame_size: :bytes_64, check: :crc16, escaping: :xon_xoff }

// Two new devices, open with 1024-byte frames.
fn open_twins() -> Pair { Pair.connected(new_device(), new_device()) }

test "either end can ask for other settings" {
  var pair = open_twins()
  wanted = new_device().preferring(small)
  if each(false, true) { pair.change_a(wanted) } else { pair.change_b(wanted) }

  pair.settle()
  expect pair.is_open_with(small)
}

test "asking for what the other end can't do leaves the link open" {
  var pair = open_pair()
  pair.change_a(new_device().preferring(Settings { ..in_common, frame_size: :bytes_1024 }))
  pair.settle()
  expect pair.is_open_with(in_common)
}

test "data that's on its way during a change still arrives" {
  var pair = open_twins()
  pair.send_from_a("before")
  pair.change_a(Policy([:bytes_64], [:crc16], [:xon_xoff]))
  pair.run_b()
  pair.send_from_b("x".repeat(1024))
  pair.run_a()
  pair.run_b()
  pair.send_from_b("after")
  pair.settle()
  expect pair.a.status() == :open(small)
  expect pair.at_b == ["before"] and pair.at_a == ["x".repeat(1024), "after"]
}

test "a change to larger frames grows the buffer, even in the middle of a frame" {
  var pair = open_pair()
  pair.send_from_a("cut in two")
  rest = pair.to_b.split_off(8)
  pair.run_b()
  pair.change_b(new_device())
  pair.to_b = rest
  pair.settle()
  pair.send_from_a("x".repeat(1024))
  pair.settle()
  expect pair.b.buffer_size() == 1031 and pair.at_b == ["cut in two", "x".repeat(1024)]
}

test "after a change that ends in disagreement, the ends can still reach each other" {
  var pair = open_pair()
  pair.change_a(Policy([:bytes_2048], [:crc32], [:minimal]))
  pair.settle()
  expect pair.a.status() is :failed(:disagreement(_))
    and pair.b.status() is :failed(:disagreement(_))
  pair.change_a(new_device())
  pair.settle()
  expect pair.is_open_with(in_common)
}

test "an end that gave up on a change calls again when it hears data" {
  var pair = open_twins()
  pair.a.change(new_device().preferring(small), _ => {})
  for _ in 0..10 {
    pair.a.tick(3s, _ => {})
  }

  expect pair.a.status() == :failed(:no_answer) and pair.b.status() is :open(_)
  pair.send_from_b("still here")
  pair.settle()
  expect pair.is_open_with(small)
  expect pair.at_a == ["still here"]
}

test "an end that has restarted calls when it hears data" {
  var pair = open_twins()
  pair.a = Link(old_device(), 3)
  pair.send_from_b("hello?")
  pair.settle()
  expect pair.is_open_with(in_common)
  expect pair.at_a.is_empty()
}

test "the link opens though the other end restarts after its welcome or its counteroffer" {
  // B's counteroffer will have sum8, which A has to decline.
  forbidden = [Combination { check: :sum8 }]
  wary = Policy([:bytes_64], [:crc32, :crc16, :sum8], [:xon_xoff], forbidden)
  var pair = Pair { a: Link(wary, 1), b: Link(old_device(), 2) }
  pair.connect_a()
  pair.run_b()
  if each(false, true) {
    pair.run_a()
    pair.run_b()
  }

  pair.b = Link(old_device(), 3)
  for _ in 0..10 {
    pair.settle()
    expect pair.a.status() == :negotiating
    pair.tick(3s)
  }

  pair.settle()
  expect pair.is_open_with(in_common)
}

// Runs for 100 ms, in which A sends a frame and nothing that B sends gets through.
fn Pair.run_with_b_cut(edit self) {
  @send_from_a("data")
  @tick(100ms)
  @run_b()
  @to_a.clear()
}

test "an end that can't be heard says so, though data keeps making it call" {
  var pair = open_pair(), statuses = List<Status>()
  pair.b = Link(old_device(), 3)
  for _ in 0..6000 {
    pair.run_with_b_cut()
    statuses.push(pair.b.status())
    expect pair.b.time_to_retry() is not none
  }

  expect statuses[..300].all(it => it == :negotiating)
  expect statuses[300..].all(it => it == :failed(:no_answer))

  // The wire is mended.
  pair.tick(3s)
  pair.send_from_a("data")
  pair.settle()
  expect pair.is_open_with(in_common)
}

fn with_checks(checks: [Check]) -> Policy { Policy([:bytes_64], checks, [:minimal]) }

// A has just forbidden the sum8 that the link was opened with, and B hasn't heard.
fn pair_leaving_sum8() -> Pair {
  both = with_checks([:sum8, :crc16])
  var pair = Pair.connected(both, both)
  pair.a.change(with_checks([:crc16]), _ => {})
  pair
}

// Runs for 1 s, in which B sends a frame and nothing that A sends gets through.
fn Pair.run_with_a_cut(edit self) {
  @send_from_b("data")
  @run_a()
  @tick(1s)
  @to_b.clear()
}

test "data under settings that are now forbidden stops when the change fails" {
  var pair = pair_leaving_sum8()
  for _ in 0..600 { pair.run_with_a_cut() }
  expect pair.at_a.size == 30 and pair.a.status() == :failed(:no_answer)

  // Trying again doesn't bring it back, but the link can still open.
  pair.connect_a()
  pair.send_from_b("data")
  pair.settle()
  expect pair.at_a.size == 30 and pair.a.status() is :open(settings) and settings.check == :crc16
}

test "forbidden data stops after a minute, if the user never lets the change fail" {
  var pair = pair_leaving_sum8()
  changes = each(false, true)
  for _ in 0..600 {
    pair.run_with_a_cut()
    if changes {
      pair.a.change(with_checks([:crc16]), _ => {})
    } else {
      pair.a.connect(_ => {})
    }
  }

  expect pair.at_a.size == 60
}

test "no forbidden data is lost if the hello and the proposal each take almost all of their time" {
  var pair = pair_leaving_sum8()
  for _ in 0..2 {
    for _ in 0..29 { pair.tick(1s) }
    pair.send_from_b("slow")
    pair.run_b()
    pair.run_a()
  }

  expect pair.at_a == ["slow", "slow"]
  expect pair.a.status() is :open(settings) and settings.check == :crc16
}

test "a late answer opens the link, but doesn't bring back data that's forbidden" {
  var pair = pair_leaving_sum8()
  for _ in 0..10 { pair.tick(3s) }
  expect pair.a.status() == :failed(:no_answer)

  pair.run_b()
  pair.send_from_b("behind the answer")
  pair.settle()
  expect pair.at_a.is_empty() and pair.a.status() is :open(settings) and settings.check == :crc16
}

test "data under settings that are still permitted goes on being delivered" {
  var pair = pair_leaving_sum8()
  pair.a.change(with_checks([:crc16, :sum8]), _ => {})
  for _ in 0..600 { pair.run_with_a_cut() }
  expect pair.at_a.size == 600
}

// An open pair, in which A has sent data while it could only hear itself.
fn looped_pair() -> Pair {
  var pair = open_pair()
  pair.send_from_a("anyone?")
  for _ in 0..2 {
    pair.to_a = replace(edit pair.to_b, [])
    pair.run_a()
  }

  pair
}

test "an end whose data comes back finds the loop, and doesn't deliver the data" {
  pair = looped_pair()
  expect pair.a.status() == :failed(:looped_back) and pair.at_a.is_empty()
}

test "once a loop is gone, an end calls again when it hears the other's data" {
  var pair = looped_pair()
  pair.send_from_b("still here")
  pair.run_a()
  expect pair.a.status() == :failed(:looped_back)
  pair.settle()
  expect pair.is_open_with(in_common)
  expect pair.at_a == ["still here"]
}

test "an end that has found a loop sends nothing when more of its own data comes back" {
  var pair = looped_pair(), before = open_pair()
  before.send_from_a("anyone?")
  pair.to_a = before.to_b
  pair.run_a()
  expect pair.a.status() == :failed(:looped_back) and pair.to_b.is_empty()
}

test "a call that the user asks for withdraws the explanation" {
  var pair = looped_pair()
  if each(false, true) {
    pair.a.connect(_ => {})
  } else {
    pair.change_a(new_device())
  }

  expect pair.a.status() == :negotiating
}

test "one stray copy of an end's own data doesn't close the link" {
  var pair = open_pair()
  pair.send_from_a("anyone?")
  pair.to_a = replace(edit pair.to_b, [])
  pair.settle()
  expect pair.is_open_with(in_common)
}

test "data isn't lost if a second change overtakes the acceptance of the first" {
  var pair = open_twins()
  pair.change_a(new_device().preferring(small))
  pair.run_b()
  pair.run_a()
  pair.run_b()
  pair.send_from_b("under the first change")
  pair.change_a(new_device())
  pair.run_b()
  pair.send_from_b("still under it")
  pair.settle()
  expect pair.at_a == ["under the first change", "still under it"]
}

test "data isn't lost if the proposals of several changes are, so that the other end stays open" {
  var pair = open_twins()
  for attempt in 1..=3 {
    pair.change_a(new_device().preferring(small))
    pair.run_b()
    pair.run_a()
    pair.to_b.clear()
    pair.send_from_b("after {attempt}")
    pair.run_a()
  }

  expect pair.at_a == ["after 1", "after 2", "after 3"]
}

test "data isn't lost if a lost proposal has since been forbidden, and forgotten" {
  var pair = Pair.connected(with_checks([:crc16]), with_checks([:crc16]))
  pair.change_a(with_checks([:sum8, :crc16]))
  pair.run_b()
  pair.run_a()
  pair.change_a(with_checks([:crc16]))
  for _ in 0..10 { pair.tick(3s) }
  pair.to_b.clear()

  pair.connect_a()
  pair.run_b()
  pair.send_from_b("still open")
  pair.settle()
  expect pair.at_a == ["still open"]
}

test "data that comes after a disagreement isn't delivered, and doesn't start a call" {
  var pair = open_pair()
  pair.send_from_b("late")
  late = replace(edit pair.to_a, [])

  // If it's B that changes, A's own policy still permits the data.
  impossible = Policy([:bytes_2048], [:crc32], [:minimal])
  if each(false, true) { pair.change_a(impossible) } else { pair.change_b(impossible) }

  pair.settle()
  pair.to_a = late
  pair.run_a()
  expect pair.a.status() is :failed(:disagreement(_)) and pair.at_a.is_empty()
  expect pair.to_b.is_empty()
}

test "a message that's unknown, or that has no sender, is ignored" {
  var pair = open_pair()
  nameless = Message { kind: :hello, from: 0 }
  write_frame(message_header, "z".repeat(30), bytes => pair.to_b.extend(bytes))
  write_frame(message_header, nameless.encode(), bytes => pair.to_b.extend(bytes))
  pair.run_b()
  expect pair.to_a.is_empty() and pair.b.status() == :open(in_common)
}

test "the smallest buffer has room for a message with 6 more bytes" {
  var pair = Pair { ..idle_pair(), b: Link(Policy([:bytes_32], [:sum8], [:minimal]), 2) }
  var hello = copy Message { kind: :hello, from: 7 }.encode()[..]
  (extra, is_answered) = each((6, true), (7, false))
  hello.grow_by(extra, 0xff)
  write_frame(message_header, hello, bytes => pair.to_b.extend(bytes))
  pair.run_b()
  expect pair.to_a.is_empty() != is_answered
}

test "a caller's mistakes are explained" {
  pair = open_pair()
  wanted = Settings { ..in_common, check: :crc32 }
  expect pair.b.policy().preferring(wanted) fails NotPermitted { .. }
  expect "{NotPermitted { settings: wanted }}"
    == "the policy doesn't permit 64-byte frames, crc32, xon_xoff escaping"

  expect "{NothingPermitted {}}" == "the policy permits no settings at all"
  expect "{SendError.not_open}" == "the link isn't open"
  expect "{SendError.too_large(:bytes_64)}" == "the link's frames carry at most 64 bytes"
}
