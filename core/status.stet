// What an end reports about its link.

must only panic explicitly

import ./settings { Options, Settings }

pub type Status = idle | negotiating | open(Settings) | closed(Closer) | failed(Failure)

// Whose user closed the link.
pub type Closer = this_end | other_end

pub type Failure = no_answer | looped_back | circling | disagreement(Disagreement)

// No settings are permitted by both ends. These are the options that each of them supports.
pub data Disagreement { ours: Options, theirs: Options }

// The first kind of option that the ends don't share. If they share some of each kind, then every
// combination of those is forbidden by one end or the other.
pub type Obstacle = frame_size | check | escaping | forbidden_combinations

pub fn Disagreement.obstacle(self) -> Obstacle {
  common = @ours.intersection(@theirs)
  if common.frame_sizes().is_empty() { return :frame_size }
  if common.checks().is_empty() { return :check }
  if common.escapings().is_empty() { return :escaping }
  :forbidden_combinations
}

Status is Shown {
  fn text(self) -> Text {
    match self {
      :idle => "idle"
      :negotiating => "negotiating"
      :open(settings) => "open with {settings}"
      :closed(:this_end) => "closed by this end"
      :closed(:other_end) => "closed by the other end"
      :failed(failure) => "failed: {failure}"
    }
  }
}

Failure is Shown {
  fn text(self) -> Text {
    match self {
      :no_answer => "the other end doesn't answer"
      :looped_back => "this end hears itself, so the cable is looped back"
      :circling => "the bargaining went in circles"
      :disagreement(disagreement) => "{disagreement}"
    }
  }
}

Disagreement is Shown {
  fn text(self) -> Text {
    match @obstacle() {
      :frame_size => mismatch("frame size", frame_sizes_in(@ours), frame_sizes_in(@theirs))
      :check => mismatch("check", checks_in(@ours), checks_in(@theirs))
      :escaping => mismatch("escaping", escapings_in(@ours), escapings_in(@theirs))
      :forbidden_combinations => {
        common = @ours.intersection(@theirs)
        "both ends have {frame_sizes_in(common)} bytes with {checks_in(common)} and "
          + "{escapings_in(common)} escaping, but one or the other forbids each combination"
      }
    }
  }
}

fn mismatch(kind: Str, ours: Str, theirs: Str) -> Text {
  other = if theirs.is_empty() { "none that this end knows" } else { theirs }
  "no {kind} in common: this end has {ours}, and the other has {other}"
}

fn frame_sizes_in(options: Options) -> Text {
  options.frame_sizes().map(size => "{size.bytes}").join("/")
}

fn checks_in(options: Options) -> Text { options.checks().map(check => check.name).join("/") }

fn escapings_in(options: Options) -> Text {
  options.escapings().map(escaping => escaping.name).join("/")
}
