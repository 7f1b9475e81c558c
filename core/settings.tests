fn any_settings() -> Settings {
  Settings { frame_size: each(FrameSize.all), check: each(Check.all), escaping: each(Escaping.all) }
}

expect FrameSize.all.size * Check.all.size * Escaping.all.size == settings_count

test "settings are read back from their options" {
  settings = any_settings()
  expect settings.options().settings() == settings
}

test "options that are missing, doubled or unknown aren't settings" {
  expect Options { bits: 0x1101 }.settings() is not none
  expect Options { bits: each(0, 0x1100, 0x1001, 0x0101, 0x1301, 0x1_1101) }.settings() is none
}

test "a set has what was added, and nothing else" (added: List<Settings>, other: Settings) {
  var set = SettingsSet.new()
  for settings in added { set.add(settings) }
  expect added.all(settings => set.has(settings))
  expect set.has(other) == added.has(other)
  expect set.size() == Set.of(added).size
}

test "settings are shown in words" {
  settings = Settings { frame_size: :bytes_256, check: :crc16, escaping: :xon_xoff }
  expect "{settings}" == "256-byte frames, crc16, xon_xoff escaping"
}
