// Which settings a watching end asks for on a bad line.

must only panic explicitly

import ./policy { Policy }
import ./settings { FrameSize, Options, Settings, SettingsSet }

// Returns the first step down from the settings in use that's worth asking for. `refused` has the
// options that the other end doesn't support, and `declined` has the steps that it has turned down.
pub fn next_step(
  in_use: Settings,
  policy: Policy,
  refused: Options,
  declined: SettingsSet,
) -> Settings? {
  first_step_where(in_use, step => {
    policy.permits(step) and not step.options().overlaps(refused) and not declined.has(step)
  })
}

fn first_step_where(in_use: Settings, is_wanted: fn(Settings) -> Bool) -> Settings? {
  with_xon_xoff = Settings { ..in_use, escaping: :xon_xoff }
  with_controls = Settings { ..in_use, escaping: :controls }
  if in_use.escaping == :minimal {
    if is_wanted(with_xon_xoff) { return with_xon_xoff }
    if is_wanted(with_controls) { return with_controls }
  }

  for frame_size in reverse FrameSize.all {
    smaller = Settings { ..in_use, frame_size }
    if frame_size.bytes < in_use.frame_size.bytes and is_wanted(smaller) { return smaller }
  }

  if in_use.escaping == :xon_xoff and is_wanted(with_controls) { with_controls } else { none }
}
