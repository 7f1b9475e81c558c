import ./plain_frames

fn written(header: Header, payload: [u8]) -> List<u8> {
  var wire = List<u8>()
  write_frame(header, payload, bytes => wire.extend(bytes))
  wire
}

test "the checks give their standards' check values" {
  expect checksum(:sum8, "1234", "56789")[..1] == [0xdd]
  expect checksum(:crc16, "1234", "56789")[..2] == [0x6e, 0x90]
  expect checksum(:crc32, "1234", "56789") == [0x26, 0x39, 0xf4, 0xcb]
}

test "a small frame, byte for byte" {
  header = Header { style: Style { check: :sum8, escaping: :xon_xoff }, channel: 0x0102 }
  expect written(header, [0x11, 0x7e, 0x12])
    == [0x7e, 0x84, 0x01, 0x02, 0x7d, 0x31, 0x7d, 0x5e, 0x12, 0x28, 0x7e]
}

test "frames are written as the plain version writes them" (header: Header, payload: List<u8>) {
  expect written(header, payload) == plain_frames.encode(header, payload)
}

test "the largest frame, with every byte in it, is written as the plain version writes it" {
  style = Style { check: each(Check.all), escaping: each(Escaping.all) }
  payload = List.filled_by(2048, i => u8.wrap(i * 7))
  header = Header { style, channel: 0x7e13 }
  expect written(header, payload) == plain_frames.encode(header, payload)
}
