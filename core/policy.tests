fn ranking(policy: Policy) -> List<Text> { policy.permitted.map(settings => "{settings}") }

test "frame size outranks the check, which outranks escaping" {
  policy = Policy([:bytes_64, :bytes_32], [:crc32, :sum8], [:controls, :minimal])
  expect ranking(policy)[..5] == [
    "64-byte frames, crc32, controls escaping",
    "64-byte frames, crc32, minimal escaping",
    "64-byte frames, sum8, controls escaping",
    "64-byte frames, sum8, minimal escaping",
    "32-byte frames, crc32, controls escaping",
  ]
}

test "an option that's listed twice keeps its first place" {
  policy = Policy([:bytes_64], [:crc32, :sum8, :crc32], [:minimal])
  expect policy.permitted.map(settings => settings.check) == [:crc32, :sum8]
}

test "a forbidden combination needs all of its parts" {
  weak = Combination { check: :sum8, min_frame_size: :bytes_64, max_frame_size: :bytes_128 }
  policy =
    Policy([:bytes_32, :bytes_64, :bytes_128, :bytes_256], [:sum8, :crc16], [:minimal], [weak])
  with_sum = policy.permitted.filter(settings => settings.check == :sum8)
  expect with_sum.map(settings => settings.frame_size.bytes) == [32, 256]
  expect policy.permitted.count(settings => settings.check == :crc16) == 4
}

test "an option is supported even if every use of it is forbidden" {
  forbidden = [Combination { escaping: :controls }]
  policy = Policy([:bytes_32], [:crc16], [:controls, :minimal], forbidden)
  expect ranking(policy) == ["32-byte frames, crc16, minimal escaping"]
  expect policy.supported.escapings() == [:minimal, :controls]
}

test "a policy has to permit something" {
  expect Policy([], [:crc16], [:minimal]) fails NothingPermitted {}
  expect Policy([:bytes_32], [:crc16], [:minimal], [Combination {}]) fails NothingPermitted {}
}

test "preferring moves permitted settings to the front" {
  policy = Policy([:bytes_32], [:sum8, :crc16, :crc32], [:minimal])
  wanted = Settings { frame_size: :bytes_32, check: :crc32, escaping: :minimal }
  checks = policy.preferring(wanted).permitted.map(settings => settings.check)
  expect checks == [:crc32, :sum8, :crc16]
  expect policy.preferring(Settings { ..wanted, frame_size: :bytes_64 }) fails NotPermitted { .. }
}
