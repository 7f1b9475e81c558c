// The slow and obvious version of the frame format, which shares no code with the real one.

import ./frame { Header, Style }
import ./settings { Check, Escaping }

pub fn is_reserved(byte: u8, escaping: Escaping) -> Bool {
  byte == 0x7e or byte == 0x7d or match escaping {
    :minimal => false
    :xon_xoff => byte == 0x11 or byte == 0x13
    :controls => byte < 32
  }
}

fn bitwise_crc(bytes: [u8], polynomial: u32, all_ones: u32) -> u32 {
  var register = all_ones
  for byte in bytes {
    register ^= u32(byte)
    for _ in 0..8 {
      register = (register >> 1) ^ (if register % 2 == 1 { polynomial } else { 0 })
    }
  }

  register ^ all_ones
}

pub fn check_bytes(check: Check, bytes: [u8]) -> List<u8> {
  match check {
    :sum8 => [u8(bytes.sum(byte => Int(byte)) % 256)]
    :crc16 => copy bitwise_crc(bytes, 0x8408, 0xffff).le_bytes()[..2]
    :crc32 => copy bitwise_crc(bytes, 0xedb8_8320, 0xffff_ffff).le_bytes()[..]
  }
}

pub fn encode(header: Header, payload: [u8]) -> List<u8> {
  var contents: List<u8> = [u8(128 + 4 * Int(header.style.escaping) + Int(header.style.check))]
  contents.put_be16(header.channel)
  contents.extend(payload)
  contents.append(check_bytes(header.style.check, contents))

  var wire: List<u8> = [0x7e]
  for byte in contents {
    if is_reserved(byte, header.style.escaping) {
      wire.extend([0x7d, byte ^ 32])
    } else {
      wire.push(byte)
    }
  }

  wire.push(0x7e)
  wire
}

pub data Frame { header: Header, payload: List<u8> }

// The good frames in a whole stream, for a receiver with a buffer of this size.
pub fn decode(wire: [u8], buffer_size: Int) -> List<Frame> {
  parts = wire.split(0x7e).list()
  parts[..parts.size - 1].filter_map(part => decode_one(part, buffer_size))
}

// How many of a whole stream's frames are neither good nor abandoned.
pub fn count_damaged(wire: [u8], buffer_size: Int) -> Int {
  parts = wire.split(0x7e).list()
  parts[..parts.size - 1].count(part => {
    is_frame = part.any(byte => not is_reserved(byte, :controls))
    is_abandoned = part.filter(byte => byte != 0x11 and byte != 0x13).ends_with([0x7d])
    is_frame and not is_abandoned and decode_one(part, buffer_size) is none
  })
}

fn decode_one(part: [u8], buffer_size: Int) -> Frame? {
  start = try part.find_where(byte => not is_reserved(byte, :controls))
  check = try Check.all.get((Int(part[start]) - 128) % 4)
  escaping = try Escaping.all.get((Int(part[start]) - 128).floor_div(4))

  var contents = List<u8>(), is_escaped = false
  for byte in part[start..] {
    if byte == 0x7d { is_escaped = true }
    if is_reserved(byte, escaping) { continue }
    contents.push(if is_escaped { byte ^ 32 } else { byte })
    is_escaped = false
  }

  end = contents.size - check.size
  if is_escaped or contents.size > buffer_size or end < 3 { return none }
  if contents[end..] != check_bytes(check, contents[..end])[..] { return none }
  header = Header { style: Style { check, escaping }, channel: contents.load_be16(1) }
  Frame { header, payload: copy contents[3..end] }
}
