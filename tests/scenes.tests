// Two ends on a cable, of which A watches, and a record of when each of them wrote a message.

import ../cable { Cable, Line, queued_at }
import ../parley { Combination, Escaping, FrameSize, Interval, Link, Policy, Settings }
import ./cables { is_open_with }

pub fn device(forbidden: [Combination] = []) -> Policy {
  Policy([:bytes_1024, :bytes_256, :bytes_64], [:crc32], [:minimal, :xon_xoff], forbidden)
}

pub fn crc32_with(frame_size: FrameSize, escaping: Escaping) -> Settings {
  Settings { frame_size, check: :crc32, escaping }
}

pub const first_choice = crc32_with(:bytes_1024, :minimal)

pub type Scene {
  pub cable: Cable,
  pub a_wrote_at: List<Duration> = [],
  pub b_wrote_at: List<Duration> = [],
  opened_at: Duration,
}

// A has called, and has just opened. Times are from then.
pub fn Scene.new(
  line: Line = Line {},
  watch_interval: Interval? = 10s,
  take b: Link = Link(device(), 2),
) -> Scene {
  scene = Scene.between(Link(device(), 1, watch_interval: watch_interval), b, line)
  expect scene.cable.a.link.status() == :open(first_choice)
  scene
}

pub fn Scene.between(take a: Link, take b: Link, line: Line = Line {}) -> Scene {
  var cable = Cable(a, b, line)
  cable.a.connect()
  while cable.a.link.status() is not :open(_) { cable.step() }
  Scene { opened_at: cable.elapsed, cable }
}

pub fn Scene.time(self) -> Duration { @cable.elapsed - @opened_at }

pub fn Scene.step(edit self) {
  (from_a, from_b) = (copy queued_at(@cable.a), copy queued_at(@cable.b))
  @cable.step()
  if not from_a.ends_with(queued_at(@cable.a)) { @a_wrote_at.push(@time()) }
  if not from_b.ends_with(queued_at(@cable.b)) { @b_wrote_at.push(@time()) }
}

pub fn Scene.run_until(edit self, time: Duration) {
  while @time() < time { @step() }
}

pub fn Scene.is_open_with(self, settings: Settings) -> Bool { is_open_with(@cable, settings) }
