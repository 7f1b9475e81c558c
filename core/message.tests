import codec

const sample = Message {
  kind: :offer,
  from: 0x0102,
  to: 0x0304,
  turn: 5,
  options: Options { bits: 0x1101 },
  refused: Options { bits: 0xffff_e000 },
}

test "a message, byte for byte" {
  expect codec.hex(sample.encode())
    == "43" + "0000000000000102" + "0000000000000304" + "05" + "00001101" + "ffffe000"
}

test "extra bytes are ignored, but short messages and unknown kinds are dropped" {
  var bytes: List<u8> = copy sample.encode()[..]
  expect Message.decode(bytes[..25]) is none
  bytes.push(9)
  expect Message.decode(bytes) == sample
  bytes[0] = 0x48
  expect Message.decode(bytes) is none
}
