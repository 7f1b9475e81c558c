import random
import ./plain_frames { Frame, count_damaged, decode, encode }
import ./settings { Check, Escaping }

// Feeds the stream to a deframer for 32-byte payloads, in pieces of the given size.
fn read(wire: [u8], piece_size: Int = 1000) -> List<Frame> {
  var deframer = Deframer(:bytes_32), frames = List<Frame>()
  for piece in wire.chunks(piece_size) {
    deframer.receive(piece, arrival => {
      if arrival is :good(header, payload) { frames.push(Frame { header, payload }) }
    })
  }

  frames
}

fn damage_in(wire: [u8], piece_size: Int = 1000) -> Int {
  var deframer = Deframer(:bytes_32), count = 0
  for piece in wire.chunks(piece_size) {
    deframer.receive(piece, arrival => { count += Int(arrival is :damaged(_)) })
  }

  count
}

fn sample(check: Check, escaping: Escaping, size: Size) -> Frame {
  awkward: [u8; 7] = [0x7e, 'a', 0x7d, 0x11, 0, 0xff, 0x13]
  header = Header { style: Style { check, escaping }, channel: 0x117e }
  Frame { header, payload: List.filled_by(size, i => awkward[i % 7]) }
}

fn wire_of(frame: Frame) -> List<u8> { encode(frame.header, frame.payload) }

test "frames are read back, however the stream is cut" {
  frame = sample(each(Check.all), each(Escaping.all), each(0, 1, 32))
  expect read(wire_of(frame) + wire_of(frame), each(1, 2, 7, 1000)) == [frame, frame]
}

test "a frame that doesn't fit is dropped, and the next one is read" {
  small = sample(:crc32, :minimal, 3)
  expect read(wire_of(sample(:crc32, :minimal, each(33, 34, 500))) + wire_of(small)) == [small]
}

test "flow control characters from the line are ignored anywhere" {
  frame = sample(:crc16, each(Escaping.xon_xoff, Escaping.controls), 10)
  noisy = wire_of(frame).flat_map(byte => [byte, 0x13, 0x11])
  expect read(noisy) == [frame]
}

test "a flipped bit loses its own frame, and no other" {
  frame = sample(:crc32, :controls, 10)
  good = wire_of(frame)
  for bit in 0..good.size * 8 {
    var damaged = copy good
    damaged[bit / 8] ^= u8(1) << (bit % 8)
    frames = read(good + damaged + good)

    expect frames == [frame, frame]
  }
}

test "a frame is damaged if it's malformed, too long or has a bad check" {
  good = wire_of(sample(:crc32, :minimal, 3))
  bad: List<u8> = each(
    [0x7e, 'n', 'o', 0x7e],
    good[..5] + [0x7e],
    wire_of(sample(:crc32, :minimal, 33)),
    good.replace("a", "b"),
  )

  expect damage_in(good + bad + good, each(1, 1000)) == 1
}

test "an abandoned frame isn't, wherever it was cut, and nor are XON and XOFF between frames" {
  whole = wire_of(sample(:crc16, each(Escaping.all), each(5, 40)))
  good = wire_of(sample(:crc16, :minimal, 3))
  flow_control: List<u8> = each([], [0x13, 0x11])
  for cut in 0..whole.size {
    wire = concat([flow_control, good, flow_control, whole[..cut], [0x7d], flow_control, good])
    expect damage_in(wire) == 0 and damage_in(wire, 1) == 0
  }
}

test "any bytes are read as the plain version reads them" (wire: List<u8>) {
  expect read(wire) == decode(wire, 39)
  expect damage_in(wire) == count_damaged(wire, 39)
}

test "damaged frames are read as the plain version reads them" (seed: u32) {
  var rng = random.new(seed), wire = List<u8>()
  for _ in 0..20 {
    wire.extend(wire_of(sample(Check.all[rng.below(3)], Escaping.all[rng.below(3)], rng.below(40))))
  }

  for _ in 0..10 {
    at = rng.below(wire.size)
    match rng.below(3) {
      0 => _ = wire.remove(at)
      1 => wire[at] = u8(rng.below(256))
      else => wire.insert(at, rng.choice<u8>([0x7e, 0x7d, 0x11, 0x00, 0x80]) else panic("empty"))
    }
  }

  expect read(wire, rng.between(1, 50)) == decode(wire, 39)
  expect damage_in(wire, rng.between(1, 50)) == count_damaged(wire, 39)
}
