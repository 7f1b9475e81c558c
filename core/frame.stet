// The format of a frame, and how one is written.
//
//     flag | style | channel (2 bytes) | payload | check (1, 2 or 4 bytes) | flag
//
// Between the flags, a reserved byte is sent as the escape byte and then itself with bit 5 flipped,
// as in HDLC. The style byte names the frame's own check and escaping, so an end can read any
// frame, whatever it believes the settings to be. A frame that ends in the escape byte has been
// abandoned by its sender, and is dropped.

must only panic explicitly

import crc
import ./settings { Check, Escaping }

pub const flag: u8 = 0x7e
pub const escape: u8 = 0x7d
pub const flipped_bit: u8 = 0x20

pub const header_size = 3
pub const max_check_size = 4

pub data Style { check: Check, escaping: Escaping }

pub data Header { style: Style, channel: u16 }

// The top bit is set so that the style byte itself is never reserved.
fn Style.byte(self) -> u8 { 0x80 | u8(Int(@escaping) * 4 + Int(@check)) }

pub fn Style.from_byte(byte: u8) -> Style? {
  claim every style: Style { (result == style) == (style.byte() == byte) }

  if (byte & 0xf0) != 0x80 { return none }
  Style { check: try Check.all.get(byte & 3), escaping: try Escaping.all.get((byte >> 2) & 3) }
}

const reserved_by_minimal = ascii_set_where(byte => byte == flag or byte == escape)
const reserved_by_xon_xoff = ascii_set_where(byte => byte is 0x11 | 0x13 | 0x7d | 0x7e)
const reserved_by_controls = ascii_set_where(byte => byte < 0x20 or byte == flag or byte == escape)

pub fn is_reserved(byte: u8, escaping: Escaping) -> Bool {
  match escaping {
    :minimal => reserved_by_minimal.has(byte)
    :xon_xoff => reserved_by_xon_xoff.has(byte)
    :controls => reserved_by_controls.has(byte)
  }
}

// How many bytes come before the first reserved one. Each set is a constant in a call of its own,
// which lets the compiler make a vector search of it.
pub inline fn plain_run(bytes: [u8], escaping: Escaping) -> Size {
  claim result <= bytes.size

  match escaping {
    :minimal => bytes.find_in_or_end(reserved_by_minimal)
    :xon_xoff => bytes.find_in_or_end(reserved_by_xon_xoff)
    :controls => bytes.find_in_or_end(reserved_by_controls)
  }
}

const x25 = crc.Crc.of(0x8408)

// A frame has the low `check.size` bytes, lowest first.
fn checksum(check: Check, header: [u8], payload: [u8]) -> [u8; max_check_size] {
  running_sum(check, payload, before: running_sum(check, header)).le_bytes()
}

// Carries a checksum on from the bytes that came before these. The CRCs are those of HDLC and PPP.
pub fn running_sum(check: Check, bytes: [u8], before: u32 = 0) -> u32 {
  match check {
    :sum8 => u8.wrap(before) +% byte_sum(bytes)
    :crc16 => x25.update_raw(before ^ 0xffff, bytes) ^ 0xffff
    :crc32 => crc.crc32(before, bytes)
  }
}

fn byte_sum(bytes: [u8]) -> u8 {
  var sum: u8 = 0
  for byte in bytes { sum = sum +% byte }
  sum
}

// Writes one frame after another, through a function that may fail partway.
pub type Framer { pub readonly is_mid_frame: Bool = false }

pub fn Framer.new() -> Framer { Framer {} }

pub fn Framer.write<E>(edit self, header: Header, payload: [u8], write: fn([u8]) fails E) fails E {
  if @is_mid_frame { abandon_frame(write) }
  @is_mid_frame = true
  write_frame(header, payload, write)
  @is_mid_frame = false
}

// The next frame's first flag would finish one that was cut short, which might pass its check.
fn abandon_frame<E>(write: fn([u8]) fails E) fails E { write([escape]) }

// Passes the frame to `write` in pieces, most of them slices of the payload, so it needs no buffer.
pub fn write_frame<E>(header: Header, payload: [u8], write: fn([u8]) fails E) fails E {
  style = header.style
  channel = header.channel.be_bytes()
  start = [style.byte(), channel[0], channel[1]]
  write([flag])
  write_escaped(start, style.escaping, write)
  write_escaped(payload, style.escaping, write)
  write_escaped(checksum(style.check, start, payload)[..style.check.size], style.escaping, write)
  write([flag])
}

fn write_escaped<E>(bytes: [u8], escaping: Escaping, write: fn([u8]) fails E) fails E {
  var at = 0
  while at < bytes.size {
    run = plain_run(bytes[at..], escaping)
    if run > 0 { write(bytes[at..at + run]) }
    at += run
    if at < bytes.size {
      write([escape, bytes[at] ^ flipped_bit])
      at += 1
    }
  }
}
