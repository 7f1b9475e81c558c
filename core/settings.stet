// What the two ends bargain over, and the bit sets that stand for it.

must only panic explicitly

// The most data that one frame may carry. In this table and the next two, `bit` is the option's
// code on the wire, so it must never change.
pub table FrameSize | bytes: Int | bit: u32 {
  bytes_32          | 32         | 0x0001
  bytes_64          | 64         | 0x0002
  bytes_128         | 128        | 0x0004
  bytes_256         | 256        | 0x0008
  bytes_512         | 512        | 0x0010
  bytes_1024        | 1024       | 0x0020
  bytes_2048        | 2048       | 0x0040
}

// How damage to a frame is detected, and how many bytes that takes.
pub table Check | size: Int | bit: u32 {
  sum8          | 1         | 0x0100
  crc16         | 2         | 0x0200
  crc32         | 4         | 0x0400
}

// From weakest, the order is sum8, crc16, crc32.
pub fn Check.is_weaker_than(self, other: Check) -> Bool { @size < other.size }

// Which bytes are kept off the wire, besides the two that framing needs: no others, XON and XOFF,
// or all 32 ASCII control characters.
pub table Escaping | bit: u32 {
  minimal          | 0x1000
  xon_xoff         | 0x2000
  controls         | 0x4000
}

pub data Settings { frame_size: FrameSize, check: Check, escaping: Escaping }

Settings is Shown {
  fn text(self) -> Text {
    "{@frame_size.bytes}-byte frames, {@check.name}, {@escaping.name} escaping"
  }
}

// How many different settings there are.
pub const settings_count = 63

// A set of options, with one bit for each. The bits that the tables don't name are for options that
// newer devices may have.
pub data Options { bits: u32 = 0 }

pub fn Options.overlaps(self, other: Options) -> Bool { (@bits & other.bits) != 0 }

pub fn Options.union(self, other: Options) -> Options {
  claim every options: Options {
    options.overlaps(result) == (options.overlaps(self) or options.overlaps(other))
  }

  claim every options: Options {
    if options.is_within(self) or options.is_within(other) { options.is_within(result) }
  }

  claim if @bits == 0 or self == other { result == other }

  Options { bits: @bits | other.bits }
}

pub fn Options.is_within(self, other: Options) -> Bool { not @overlaps(other.complement()) }

// Every option that isn't in this set, including those that this version has never heard of.
pub fn Options.complement(self) -> Options {
  claim ~result.bits == @bits

  Options { bits: ~@bits }
}

pub fn Options.intersection(self, other: Options) -> Options {
  Options { bits: @bits & other.bits }
}

pub fn Options.without(self, other: Options) -> Options {
  claim not result.overlaps(other)
  claim if not @overlaps(other) { result == self }
  claim every options: Options {
    if result.overlaps(options) { @overlaps(options) }
  }

  @intersection(other.complement())
}

pub fn Options.size(self) -> Int { @bits.count_ones() }

pub fn Options.frame_sizes(self) -> List<FrameSize> {
  FrameSize.all.filter(size => (@bits & size.bit) != 0)
}

pub fn Options.checks(self) -> List<Check> { Check.all.filter(check => (@bits & check.bit) != 0) }

pub fn Options.escapings(self) -> List<Escaping> {
  Escaping.all.filter(escaping => (@bits & escaping.bit) != 0)
}

pub fn Settings.options(self) -> Options {
  Options { bits: @frame_size.bit | @check.bit | @escaping.bit }
}

// Returns none unless the set is exactly one frame size, one check and one escaping.
pub fn Options.settings(self) -> Settings? {
  claim every settings: Settings { (result == settings) == (settings.options() == self) }

  settings = Settings {
    frame_size: try FrameSize.all.first_where(size => (@bits & size.bit) != 0),
    check: try Check.all.first_where(check => (@bits & check.bit) != 0),
    escaping: try Escaping.all.first_where(escaping => (@bits & escaping.bit) != 0),
  }

  if settings.options() == self { settings } else { none }
}

// A set of settings, with one bit for each.
pub type SettingsSet { bits: u64 = 0 }
  claim @bits < 1 << settings_count

pub fn SettingsSet.new() -> SettingsSet {
  claim every settings: Settings { not result.has(settings) }
  claim result.size() == 0

  SettingsSet {}
}

pub fn SettingsSet.has(self, settings: Settings) -> Bool { ((@bits >> settings.index()) & 1) != 0 }

pub fn SettingsSet.size(self) -> Int {
  claim 0 <= result <= settings_count

  @bits.count_ones()
}

pub fn SettingsSet.add(edit self, settings: Settings) {
  claim every other: Settings { @has(other) == (other == settings or (old self).has(other)) }
  claim @size() == (old self).size() + Int(not (old self).has(settings))

  @bits |= u64(1) << settings.index()
}

fn Settings.index(self) -> Int {
  claim 0 <= result < settings_count

  Int(@frame_size) * 9 + Int(@check) * 3 + Int(@escaping)
}
