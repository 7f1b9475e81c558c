// What one end supports, prefers and forbids.

must only panic explicitly

import ./settings { Check, Escaping, FrameSize, Options, Settings }

// Describes the settings that have all of the given parts. A part that's left out matches anything,
// so `Combination { check: :sum8, min_frame_size: :bytes_256 }` is sum8 on 256 bytes or more.
pub data Combination {
  min_frame_size: FrameSize = :bytes_32,
  max_frame_size: FrameSize = :bytes_2048,
  check: Check? = none,
  escaping: Escaping? = none,
}

pub fn Combination.covers(self, settings: Settings) -> Bool {
  @min_frame_size.bytes <= settings.frame_size.bytes <= @max_frame_size.bytes
    and (@check is none or @check == settings.check)
    and (@escaping is none or @escaping == settings.escaping)
}

pub type Policy {
  pub readonly supported: Options,
  pub readonly permitted: List<Settings>,  // The most preferred comes first.
}
  claim @permitted.size > 0
  claim every settings in @permitted { settings.options().is_within(@supported) }

// A policy's lists were empty, or it forbade every combination of them.
pub data NothingPermitted {}

NothingPermitted is Shown {
  fn text(self) -> Text { "the policy permits no settings at all" }
}

// Each list has the options that this end supports, with the most preferred first. When it can't
// have all of its first choices, it gives way on escaping first, then the check, then frame size.
pub fn Policy.new(
  frame_sizes: [FrameSize],
  checks: [Check],
  escapings: [Escaping],
  forbidden: [Combination] = [],
) -> Policy fails NothingPermitted {
  claim if succeeds {
    every settings: Settings {
      result.permits(settings)
        == (is_listed(settings, frame_sizes, checks, escapings)
          and not is_forbidden(settings, forbidden))
    }
  }

  claim if fails {
    every settings: Settings {
      if is_listed(settings, frame_sizes, checks, escapings) { is_forbidden(settings, forbidden) }
    }
  }

  // It supports what's in the lists, and nothing else.
  claim if succeeds {
    every options: Options {
      options.overlaps(result.supported) == (any settings: Settings {
        is_listed(settings, frame_sizes, checks, escapings) and options.overlaps(settings.options())
      })
    }
  }

  var supported = Options {}, permitted = List<Settings>()
  all = combinations(frame_sizes, checks, escapings)
  for at, settings in all {
    invariant every other: Settings {
      permitted.has(other) == (all[..at].has(other) and not is_forbidden(other, forbidden))
    }

    invariant every earlier in permitted { earlier.options().is_within(supported) }
    invariant every options: Options {
      options.overlaps(supported)
        == (any earlier in all[..at] { options.overlaps(earlier.options()) })
    }

    supported = supported.union(settings.options())
    if not is_forbidden(settings, forbidden) { _ = permitted.push_unique(settings) }
  }

  if permitted.is_empty() { fail NothingPermitted {} }
  Policy { supported, permitted }
}

spec fn is_listed(
  settings: Settings,
  frame_sizes: [FrameSize],
  checks: [Check],
  escapings: [Escaping],
) -> Bool {
  frame_sizes.has(settings.frame_size)
    and checks.has(settings.check)
    and escapings.has(settings.escaping)
}

fn is_forbidden(settings: Settings, forbidden: [Combination]) -> Bool {
  forbidden.any(combination => combination.covers(settings))
}

// Every way to choose one option from each list, in order of preference.
fn combinations(
  frame_sizes: [FrameSize],
  checks: [Check],
  escapings: [Escaping],
) -> List<Settings> {
  claim every settings: Settings {
    result.has(settings) == is_listed(settings, frame_sizes, checks, escapings)
  }

  var all = List<Settings>()
  for frame_size in frame_sizes {
    spec before = all
    for j, check in checks {
      invariant every s: Settings {
        all.has(s)
          == (before.has(s)
            or s.frame_size == frame_size
              and checks[..j].has(s.check)
              and escapings.has(s.escaping))
      }

      all.append(escapings.map(escaping => Settings { frame_size, check, escaping }))
    }
  }

  all
}

pub fn Policy.permits(self, settings: Settings) -> Bool { @permitted.has(settings) }

pub fn Policy.largest_frame(self) -> FrameSize {
  claim every settings in @permitted { settings.frame_size.bytes <= result.bytes }

  var largest = FrameSize.bytes_32
  for settings in @permitted {
    if settings.frame_size.bytes > largest.bytes { largest = settings.frame_size }
  }

  largest
}

// Settings were asked for that the policy doesn't permit.
pub data NotPermitted { settings: Settings }

NotPermitted is Shown {
  fn text(self) -> Text { "the policy doesn't permit {@settings}" }
}

// Returns a policy that permits the same settings, and likes `wanted` best.
pub fn Policy.preferring(self, wanted: Settings) -> Policy fails NotPermitted {
  claim fails == not @permits(wanted)
  claim if succeeds {
    result.permitted[0] == wanted and result.supported == @supported
  }

  claim if succeeds {
    every settings: Settings { result.permits(settings) == @permits(settings) }
  }

  if not @permits(wanted) { fail NotPermitted { settings: wanted } }
  var permitted: List<Settings> = [wanted]
  permitted.append(@permitted.filter(settings => settings != wanted))
  Policy { supported: @supported, permitted }
}
