// The slow and obvious version of the frame format, which shares no code with the real one.

import ./frame { Header }
import ./settings { Check, Escaping }

pub fn is_reserved(byte: u8, escaping: Escaping) -> Bool {
  byte == 0x7e or byte == 0x7d or match escaping {
    :minimal => false
    :xon_xoff => byte == 0x11 or byte == 0x13
    :controls => byte < 32
  }
}

fn bitwise_crc(bytes: [u8], polynomial: u32, all_ones: u32) -> u32 {
  var register = all_ones
  for byte in bytes {
    register ^= u32(byte)
    for _ in 0..8 {
      register = (register >> 1) ^ (if register % 2 == 1 { polynomial } else { 0 })
    }
  }

  register ^ all_ones
}

pub fn check_bytes(check: Check, bytes: [u8]) -> List<u8> {
  match check {
    :sum8 => [u8(bytes.sum(byte => Int(byte)) % 256)]
    :crc16 => copy bitwise_crc(bytes, 0x8408, 0xffff).le_bytes()[..2]
    :crc32 => copy bitwise_crc(bytes, 0xedb8_8320, 0xffff_ffff).le_bytes()[..]
  }
}

pub fn encode(header: Header, payload: [u8]) -> List<u8> {
  var contents: List<u8> = [u8(128 + 4 * Int(header.style.escaping) + Int(header.style.check))]
  contents.put_be16(header.channel)
  contents.extend(payload)
  contents.append(check_bytes(header.style.check, contents))

  var wire: List<u8> = [0x7e]
  for byte in contents {
    if is_reserved(byte, header.style.escaping) {
      wire.extend([0x7d, byte ^ 32])
    } else {
      wire.push(byte)
    }
  }

  wire.push(0x7e)
  wire
}
