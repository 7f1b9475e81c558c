// The rules of NOTES.md, tried on whole links whose `write` fails.

import random { Rng }
import ../core/deframer { Deframer }
import ../parley { Link, Patience, Policy }
import ./devices { random_device }
import ./full_port { PortFull, write_up_to }

// Each of a call's failed writes has the next number, from 0.
type Trouble = port_full(Int) | unwanted

// All that a call of `receive` did.
data Outcome {
  written: List<u8> = [],
  failed_writes: Int = 0,
  delivered: List<List<u8>> = [],
  error: Trouble? = none,
}

// Each write fails by this chance, and `deliver` fails once it has had all the frames that it
// wants.
fn receive(edit link: Link, bytes: [u8], chance: F64, wanted: Int, edit rng: Rng) -> Outcome {
  var outcome = Outcome {}
  link.receive(
    bytes,
    piece => {
      if rng.chance(chance) {
        outcome.failed_writes += 1
        fail Trouble.port_full(outcome.failed_writes - 1)
      }

      outcome.written.extend(piece)
    },
    data => {
      if outcome.delivered.size == wanted { fail Trouble.unwanted }
      outcome.delivered.push(data)
    },
  ) catch error {
    outcome.error = error
  }

  outcome
}

fn frames_in(bytes: [u8]) -> List<List<u8>> {
  var deframer = Deframer(:bytes_32), frames = List<List<u8>>()
  deframer.receive(bytes, arrival => {
    if arrival is :good(_, payload) { frames.push(payload) }
  })

  frames
}

// Gives the same bytes to the link, whose writes may fail, and to a copy whose writes don't.
fn receive_and_compare(edit link: Link, bytes: [u8], edit queue: List<u8>, edit rng: Rng) {
  var twin = copy link
  wanted = rng.below(20)
  smooth = receive(edit twin, bytes, 0.0, wanted, edit rng)
  rough = receive(edit link, bytes, [0.0, 0.02, 1.0][rng.below(3)], wanted, edit rng)
  expect rough.delivered == smooth.delivered and link.counts() == twin.counts()
  expect link.status() == twin.status() and link.time_to_retry() == twin.time_to_retry()

  // Each reply is tried, and a failed write loses just that one.
  (replies, all_replies) = (frames_in(rough.written), frames_in(smooth.written))
  expect replies.all(reply => all_replies.has(reply))
  expect replies.size + rough.failed_writes == all_replies.size

  first_write_error: Trouble? = if rough.failed_writes > 0 { :port_full(0) } else { none }
  expect rough.error == (smooth.error else first_write_error)
  queue.extend(rough.written)
}

fn act_at_random(edit link: Link, edit incoming: List<u8>, edit queue: List<u8>, edit rng: Rng) {
  match rng.below(20) {
    0 => {
      permitted = link.policy().permitted
      wanted = link.policy().preferring(permitted[rng.below(permitted.size)])
      link.change(wanted, piece => queue.extend(piece))
    }
    1 | 2 => link.tick(3s, piece => queue.extend(piece))
    3..=11 => if link.status() is :open(_) {
      link.send(rng.bytes(rng.below(33)), piece => queue.extend(piece))
    }
    else => {
      rest = incoming.split_off(if rng.chance(0.8) { incoming.size } else { incoming.size / 2 })
      receive_and_compare(edit link, replace(edit incoming, rest), edit queue, edit rng)
    }
  }
}

test "a write that fails during receive only loses its reply, and fails the call at its end" (
  seed: u32,
) {
  var rng = random.new(seed), to_a = List<u8>(), to_b = List<u8>()
  (policy, patience) = (random_device(edit rng).policy, Patience { max_tries: rng.between(1, 3) })
  var a = Link(policy, 1, patience), b = Link(policy, 2, patience)
  for _ in 0..300 {
    act_at_random(edit a, edit to_a, edit to_b, edit rng)
    act_at_random(edit b, edit to_b, edit to_a, edit rng)
  }
}

// Every way in which a Link comes to write.
type Call = connect | change | close | tick | receive | send

// Makes the call through a queue that only has room for this many more bytes, and returns the data
// that it sent, if any. `receive` is given a hello, so that it has something to answer.
fn attempt(edit link: Link, call: Call, hello: [u8], edit queue: List<u8>, room: Size) -> Text? {
  limit = queue.size + room
  {
    match call {
      :connect => link.connect(piece => write_up_to(limit, edit queue, piece))
      :change => link.change(link.policy(), piece => write_up_to(limit, edit queue, piece))
      :close => link.close(piece => write_up_to(limit, edit queue, piece))
      :tick => link.tick(3s, piece => write_up_to(limit, edit queue, piece))
      :receive => link.receive(hello, piece => write_up_to(limit, edit queue, piece), _ => {})
      :send => if link.status() is :open(_) {
        link.send("later", piece => write_up_to(limit, edit queue, piece))
        return "later"
      }
    }
  } catch PortFull {} {}

  none
}

test "data whose send failed isn't delivered, whichever calls write next and however they fail" {
  policy = Policy([:bytes_64], [:crc32], [:minimal])
  var a = Link(policy, 1), b = Link(policy, 2), to_a = List<u8>(), to_b = List<u8>()
  a.connect(piece => to_b.extend(piece))
  while not to_b.is_empty() {
    b.receive(replace(edit to_b, []), piece => to_a.extend(piece), _ => {})
    a.receive(replace(edit to_a, []), piece => to_b.extend(piece), _ => {})
  }

  // With all but its closing flag written, any flag would finish the frame.
  var whole = List<u8>(), hello = List<u8>(), spare = copy a, caller = copy b
  spare.send("failed", piece => whole.extend(piece))
  expect a.send("failed", piece => write_up_to(whole.size - 1, edit to_b, piece)) fails PortFull {}
  caller.connect(piece => hello.extend(piece))

  var sent = List<Text>(), delivered = List<Text>()
  for _ in 0..2 {
    (call, room) = (each(Call.all), each(0, 1, 2, 100))
    if attempt(edit a, call, hello, edit to_b, room) is some(data) { sent.push(data) }
  }

  a.connect(piece => to_b.extend(piece))
  b.receive(to_b, _ => {}, data => delivered.push(data.utf8_lossy()))
  expect delivered == sent
}
