// Finds the frames in a stream of bytes, and tells the good ones from the damaged.

must only panic explicitly

import ./frame {
  Header, Style, escape, flag, flipped_bit, header_size, is_reserved, max_check_size, plain_run,
  running_sum,
}
import ./settings { Check, FrameSize }

pub type Deframer {
  buffer: List<u8>,  // Its first `used` bytes are the frame so far, with its escapes undone.
  used: Size = 0,
  spilled: u32? = none,  // If the frame is too long, the checksum up to what the buffer still has.
  state: State = :before_style,
  ended_in_escape: Bool = false,  // Whether the bytes of the earlier calls did.
  was_interrupted: Bool = false,  // Whether this frame's start may have been dropped at this end.
} where used <= buffer.size and buffer.size > header_size + max_check_size

type State = before_style | inside(Style) | after_escape(Style) | skipping

pub type Arrival = good(Header, [u8]) | damaged(Damage)

// A frame that's too long for the buffer has lost its payload, but has passed its check. A garbled
// one is malformed or has a bad check.
pub type Damage = too_long(Header) | garbled

pub fn Deframer.new(largest: FrameSize) -> Deframer {
  Deframer { buffer: List.filled(room_for(largest), u8(0)) }
}

// The buffer never shrinks, since larger frames may still be on their way.
pub fn Deframer.make_room_for(edit self, largest: FrameSize) {
  @buffer.grow_to(room_for(largest), 0)
}

fn room_for(size: FrameSize) -> Int { header_size + size.bytes + max_check_size }

pub fn Deframer.buffer_size(self) -> Size { @buffer.size }

// Takes the next bytes of the stream, cut anywhere, and calls `on_frame` for each frame that they
// complete, unless its sender abandoned it.
pub fn Deframer.receive<E>(edit self, bytes: [u8], on_frame: fn(Arrival) fails E) fails E {
  claim @buffer_size() == (old self).buffer_size()

  var at = 0
  while at < bytes.size {
    decreases bytes.size - at

    at += @take_run(bytes[at..])
    if at == bytes.size { break }
    if bytes[at] == flag { @finish(bytes[..at], on_frame) } else { @take_byte(bytes[at]) }
    at += 1
  }

  @ended_in_escape = @ends_in_escape(bytes)
}

// Whether the stream ends in the escape byte once it has had these bytes, apart from XON and XOFF.
// The state can't say, since it doesn't follow the escapes of a frame that's being skipped.
fn Deframer.ends_in_escape(self, bytes: [u8]) -> Bool {
  last = bytes.last_where(byte => byte is not 0x11 | 0x13) else return @ended_in_escape
  last == escape
}

// Deals at one go with the leading bytes that don't change the state, and returns how many they
// are.
fn Deframer.take_run(edit self, bytes: [u8]) -> Size {
  claim result <= bytes.size and @buffer.size == old @buffer.size

  match @state {
    :inside(style) => {
      run = plain_run(bytes, style.escaping)
      if run > @buffer.size - @used {
        for byte in bytes[..run] { @store(byte, style) }
      } else {
        @buffer[@used..@used + run].copy_from(bytes[..run])
        @used += run
      }

      run
    }
    :skipping => bytes.find_or_end(flag)
    :before_style | :after_escape(_) => 0
  }
}

// A sender never puts a reserved byte on the wire, apart from the flag and the escape byte. So any
// other was added by the line, as XON and XOFF are, and is ignored.
//
// It's inline because the call to `spill` would make each call of it cost more.
inline fn Deframer.take_byte(edit self, byte: u8) {
  match @state {
    :before_style => if Style.from_byte(byte) is some(style) {
      @store(byte, style)
    } else if not is_reserved(byte, :controls) {
      @state = :skipping
    }
    :inside(style) => if byte == escape { @state = :after_escape(style) }
    :after_escape(style) => if not is_reserved(byte, style.escaping) {
      @store(byte ^ flipped_bit, style)
    }
    :skipping => {}
  }
}

fn Deframer.store(edit self, byte: u8, style: Style) {
  if @used == @buffer.size { @spill(style.check) }
  @buffer[@used] = byte
  @used += 1
  @state = :inside(style)
}

// Makes room in a full buffer. It keeps the header, and the last bytes, which may be the check. The
// rest only go into the checksum, which is what tells a long frame from noise.
fn Deframer.spill(edit self, check: Check) {
  kept_at = @buffer.size - max_check_size
  @spilled = checksum_so_far(check, @buffer[..kept_at], @spilled)
  @buffer.copy_items(from: kept_at, to: header_size, n: max_check_size)
  @used = header_size + max_check_size
}

// Once any bytes have been spilled, their checksum includes the header.
fn checksum_so_far(check: Check, contents: [u8], spilled: u32?) -> u32 {
  require contents.size >= header_size

  before = spilled else return running_sum(check, contents)
  running_sum(check, contents[header_size..], before)
}

// `before_flag` has the bytes of this call that came before the closing flag.
fn Deframer.finish<E>(edit self, before_flag: [u8], on_frame: fn(Arrival) fails E) fails E {
  // The state is reset first, so that a frame isn't seen twice if `on_frame` fails.
  state = replace(edit @state, :before_style)
  contents = @buffer[..replace(edit @used, 0)]
  spilled = @spilled.take()
  was_interrupted = replace(edit @was_interrupted, true)
  if state is :inside(style) and checked_frame(style, contents, spilled) is some(frame) {
    on_frame(frame)
  } else if state != :before_style and not was_interrupted and not @ends_in_escape(before_flag) {
    on_frame(:damaged(:garbled))
  }

  @was_interrupted = false
}

fn checked_frame(style: Style, contents: [u8], spilled: u32?) -> Arrival? {
  if contents.size < header_size + style.check.size { return none }

  check_at = contents.size - style.check.size
  expected = checksum_so_far(style.check, contents[..check_at], spilled).le_bytes()
  if contents[check_at..] != expected[..style.check.size] { return none }
  header = Header { style, channel: contents.load_be16(1) }
  if spilled is not none { return :damaged(:too_long(header)) }
  :good(header, contents[header_size..check_at])
}
