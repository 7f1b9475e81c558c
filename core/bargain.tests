import ./policy { Combination }
import ./settings { Check, FrameSize }

const no_refusals = Options {}

fn settings(frame_size: FrameSize, check: Check) -> Settings {
  Settings { frame_size, check, escaping: :minimal }
}

// It permits 64 and 128 bytes with either CRC, apart from 128 bytes with crc16.
fn sample_policy() -> Policy {
  forbidden = [Combination { min_frame_size: :bytes_128, check: :crc16 }]
  Policy([:bytes_64, :bytes_128], [:crc16, :crc32], [:minimal], forbidden)
}

fn Bargain.hear(edit self, offer: Settings, refused: Options = no_refusals) -> Answer {
  @answer(sample_policy(), offer.options(), refused)
}

test "permitted settings are accepted, even if they aren't the first choice" {
  var bargain = Bargain.new()
  expect bargain.hear(settings(:bytes_128, :crc32)) == :accept(settings(:bytes_128, :crc32))
}

test "a counteroffer keeps what it can of the offer" {
  var bargain = Bargain.new()
  expect bargain.hear(settings(:bytes_128, :sum8)) == :counter(settings(:bytes_128, :crc32))
}

test "preferences choose between counteroffers that are equally close" {
  var bargain = Bargain.new()
  expect bargain.hear(settings(:bytes_128, :crc16)) == :counter(settings(:bytes_64, :crc16))
}

test "an option from a newer device gets a counteroffer" {
  var bargain = Bargain.new()
  offer = Options { bits: FrameSize.bytes_128.bit | 0x1000 | 0x80_0000 }
  expect bargain.answer(sample_policy(), offer, no_refusals)
    == :counter(settings(:bytes_128, :crc32))
}

test "a refusal is remembered, even if it isn't repeated" {
  var bargain = Bargain.new()
  refused = Options { bits: Check.crc32.bit }
  expect bargain.hear(settings(:bytes_32, :crc16), refused) == :counter(settings(:bytes_64, :crc16))
  expect bargain.hear(settings(:bytes_128, :crc16)) == :nothing_left
}

test "an offer that was already declined is circling" {
  var bargain = Bargain.new()
  expect bargain.hear(settings(:bytes_128, :crc16)) is :counter(_)
  expect bargain.hear(settings(:bytes_128, :crc16)) == :circling
}

test "an offer of an option that this end has refused is circling" {
  var bargain = Bargain.opening_with(settings(:bytes_64, :crc16))
  expect bargain.hear(settings(:bytes_64, :sum8)) == :circling
}
