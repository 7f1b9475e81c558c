import ./settings { Escaping }

// Every step from these settings, in the order in which they're tried if each is declined.
fn steps_from(in_use: Settings, policy: Policy, refused: Options = Options {}) -> List<Text> {
  var declined = SettingsSet(), steps = List<Text>()
  while next_step(in_use, policy, refused, declined) is some(step) {
    expect step.check == in_use.check
    declined.add(step)
    steps.push("{step.frame_size.bytes} {step.escaping.name}")
  }

  steps
}

fn everything() -> Policy { Policy(FrameSize.all, Check.all, Escaping.all) }

fn ladder(frame_size: FrameSize, escaping: Escaping) -> Text {
  steps_from(Settings { frame_size, check: :crc16, escaping }, everything()).join(", ")
}

test ladder {
  :bytes_128, :minimal  => "128 xon_xoff, 128 controls, 64 minimal, 32 minimal"
  :bytes_128, :xon_xoff => "64 xon_xoff, 32 xon_xoff, 128 controls"
  :bytes_128, :controls => "64 controls, 32 controls"
  :bytes_32, :minimal   => "32 xon_xoff, 32 controls"
  :bytes_32, :xon_xoff  => "32 controls"
  :bytes_32, :controls  => ""
}

test "steps that this end doesn't permit, or the other doesn't support, are skipped" {
  in_use = Settings { frame_size: :bytes_256, check: :crc16, escaping: :minimal }
  policy = Policy([:bytes_32, :bytes_128, :bytes_256], [:crc16], Escaping.all)
  refused = Options { bits: FrameSize.bytes_128.bit | Escaping.xon_xoff.bit }
  expect steps_from(in_use, policy, refused) == ["256 controls", "32 minimal"]
}
