// Random devices, each of which knows what it permits without asking the package.

import random { Rng }
import ../parley { Check, Combination, Escaping, FrameSize, Policy, Settings }

pub data Device { policy: Policy, permitted: List<Settings> }

fn some_of<T: Copy>(edit rng: Rng, all: [T]) -> List<T> {
  rng.sample(all, if rng.chance(0.7) { all.size } else { rng.between(1, all.size) })
}

pub fn only(settings: Settings) -> Combination {
  Combination {
    min_frame_size: settings.frame_size,
    max_frame_size: settings.frame_size,
    check: settings.check,
    escaping: settings.escaping,
  }
}

// Many of them forbid nearly everything, which makes for long negotiations.
pub fn random_device(edit rng: Rng) -> Device {
  frame_sizes = some_of(edit rng, FrameSize.all)
  checks = some_of(edit rng, Check.all)
  escapings = some_of(edit rng, Escaping.all)
  var all = List<Settings>()
  for frame_size in frame_sizes {
    for check in checks {
      for escaping in escapings { all.push(Settings { frame_size, check, escaping }) }
    }
  }

  rng.shuffle(edit all)
  forbidden =
    all.split_off(rng.between(1, if rng.chance(0.5) { min(all.size, 8) } else { all.size }))
  Device { policy: Policy(frame_sizes, checks, escapings, forbidden.map(only)), permitted: all }
}

pub fn Device.can_agree_with(self, other: Device) -> Bool {
  @permitted.any(settings => other.permitted.has(settings))
}

pub fn Device.random_partner(self, edit rng: Rng) -> Device {
  loop {
    other = random_device(edit rng)
    if @can_agree_with(other) { return other }
  }
}

pub fn compatible_devices(edit rng: Rng) -> (Device, Device) {
  first = random_device(edit rng)
  (first, first.random_partner(edit rng))
}
