// Helpers for tests that run on a Cable.

import ../cable { Cable, End, give }
import ../parley { Settings }

pub fn is_open_with(cable: Cable, settings: Settings) -> Bool {
  cable.a.link.status() == :open(settings) and cable.b.link.status() == :open(settings)
}

// Whether both ends are open, with the same settings.
pub fn is_open(cable: Cable) -> Bool {
  cable.a.link.status() is :open(settings) and is_open_with(cable, settings)
}

pub fn run_for(edit cable: Cable, time: Duration) {
  for _ in 0..time / 10ms { cable.step() }
}

// Gives an end 5 damaged frames, which is just enough for a step down.
pub fn spoil(edit end: End) { give(edit end, "~junk~".repeat(5)) }
