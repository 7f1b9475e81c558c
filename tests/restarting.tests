// An end that has lost track of the link, and hears data that's too long for its buffer.

import random { Rng }
import ../cable { queued_at }
import ../core/frame { Header, Style, write_frame }
import ../parley { Check, Counts, Escaping, FrameSize, Link, Patience, Policy }
import ./scenes { Scene, crc32_with }

fn small_device() -> Policy { Policy([:bytes_64], [:crc32], [:minimal]) }

test "an end that restarts with smaller frames is found by the first frame that's sent" {
  var scene = Scene(watch_interval: none)
  scene.cable.b.link = Link(small_device(), 3)
  scene.cable.a.send("x".repeat(each(1000, 65)))
  scene.run_until(2s)
  expect scene.is_open_with(crc32_with(:bytes_64, :minimal))
  expect scene.cable.b.link.counts() == Counts { damaged: 1 }
  expect scene.cable.b.link.buffer_size() == 71
}

test "data that's too long for the buffer doesn't make a closed end call" {
  var scene = Scene(watch_interval: none)
  scene.cable.b.link = Link(small_device(), 3)
  scene.cable.b.close()
  expect queued_at(scene.cable.b).is_empty()
  scene.cable.a.send("x".repeat(each(1000, 65)))
  scene.run_until(1m)
  expect scene.b_wrote_at.is_empty() and scene.cable.b.link.status() == :closed(:this_end)
}

type State = idle | calling | unanswered | looped_back | closed

fn end_in(state: State, largest: FrameSize) -> Link {
  var link = Link(Policy([largest], [:crc32], [:minimal]), 3, Patience { max_tries: 1 })
  var hello = List<u8>()
  if state != :idle { link.connect(bytes => hello.extend(bytes)) }
  match state {
    :idle | :calling => {}
    :unanswered => link.tick(3s, _ => {})
    :looped_back => link.receive(hello, _ => {}, _ => {})
    :closed => link.close(_ => {})
  }

  link
}

// A frame of any size and style, which may be spoiled, abandoned or on a channel that isn't data's.
fn random_frame(edit rng: Rng) -> List<u8> {
  style = Style { check: Check.all[rng.below(3)], escaping: Escaping.all[rng.below(3)] }
  header = Header { style, channel: u16(rng.below(1 << 16)) }
  payload = rng.bytes(rng.below(if rng.chance(0.5) { 100 } else { 2049 }))
  var wire = List<u8>()
  write_frame(header, payload, bytes => wire.extend(bytes))
  at = rng.between(1, wire.size - 1)
  match rng.below(5) {
    0 => wire[at] ^= u8(1) << rng.below(8)
    1 => wire = wire[..at] + [0x7d, 0x7e]
    else => {}
  }

  wire
}

fn replies_to(edit link: Link, wire: [u8], piece_size: Int) -> List<u8> {
  var written = List<u8>()
  for piece in wire.chunks(piece_size) {
    link.receive(piece, bytes => written.extend(bytes), _ => {})
  }

  written
}

test "whether a frame makes an end call doesn't depend on the size of its buffer" (
  seed: u32,
  state: State,
  largest: FrameSize,
) {
  var rng = random.new(seed)
  for _ in 0..10 {
    var small = end_in(state, largest), roomy = end_in(state, :bytes_2048)
    wire = random_frame(edit rng)
    piece_size = rng.between(1, if rng.chance(0.5) { 10 } else { 3000 })
    expect replies_to(edit small, wire, piece_size) == replies_to(edit roomy, wire, piece_size)
    expect small.status() == roomy.status()
  }
}
