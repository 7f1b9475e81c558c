// When a watching end finds its line bad, and which settings it then asks for.

must only panic explicitly

import ./policy { Policy }
import ./settings { Check, FrameSize, Options, Settings, SettingsSet }
import ./ticket { Session }

const frames_judged = 20
const damaged_on_a_bad_line = 5

// Which of the latest frames were damaged, with the very latest in the lowest bit.
pub type RecentFrames { session: Session = Session {}, damaged: u32 = 0 }

pub fn RecentFrames.new() -> RecentFrames { RecentFrames {} }

pub fn RecentFrames.note_good(edit self) { @damaged = @damaged <<% 1 }

// Notes a frame that came damaged while the link was open, and returns whether the line is bad. A
// session only opens once, so a new one means that the link has opened since the last such frame.
pub fn RecentFrames.note_damaged(edit self, session: Session) -> Bool {
  earlier = if session == @session { @damaged <<% 1 } else { 0 }
  @session = session
  @damaged = (earlier | 1) & ((1 << frames_judged) - 1)
  @damaged.count_ones() >= damaged_on_a_bad_line
}

// What an end remembers of its steps down, since it last called for another reason.
pub type StepsDown {
  // If this negotiation is a step down, this is proposed in place of the policy's first choice.
  pub readonly current: Settings? = none,

  // What the other end has declined in those steps.
  pub readonly declined: SettingsSet,
}

pub fn StepsDown.new() -> StepsDown { StepsDown { declined: SettingsSet() } }

pub fn StepsDown.next(self, in_use: Settings, policy: Policy, refused: Options) -> Settings? {
  next_step(in_use, policy, refused, @declined)
}

// The end is calling to ask for this step, or else for another reason, which forgets them all.
pub fn StepsDown.note_call(edit self, step: Settings?) {
  @current = step
  if step is none { @declined = SettingsSet() }
}

// The other end has declined an offer, which only matters if it was part of a step.
pub fn StepsDown.note_declined(edit self, offered: Settings) {
  if @current is not none { @declined.add(offered) }
}

pub fn StepsDown.drop_current(edit self) { @current = none }

// A step keeps its check if it can. Any other negotiation may end in any check.
pub fn StepsDown.check_to_keep(self) -> Check? { @current?.check }

// Returns the first step down from the settings in use that's worth asking for. `refused` has the
// options that the other end doesn't support, and `declined` has the steps that it has turned down.
pub fn next_step(
  in_use: Settings,
  policy: Policy,
  refused: Options,
  declined: SettingsSet,
) -> Settings? {
  claim if result is some(step) {
    is_possible(step, policy, refused, declined) and place(step, in_use) is not none
  }

  // Nothing that's possible comes before it.
  claim every other: Settings {
    if is_possible(other, policy, refused, declined) and place(other, in_use) is some(later) {
      result is some(step) and place(step, in_use) is some(first) and first <= later
    }
  }

  // A step never gives up any protection, and always gains some.
  claim if result is some(step) {
    step.check == in_use.check
      and step.frame_size.bytes <= in_use.frame_size.bytes
      and Int(step.escaping) >= Int(in_use.escaping)
      and height(step) < height(in_use)
  }

  first_step_where(in_use, step => {
    policy.permits(step) and not step.options().overlaps(refused) and not declined.has(step)
  })
}

spec fn is_possible(
  step: Settings,
  policy: Policy,
  refused: Options,
  declined: SettingsSet,
) -> Bool {
  policy.permits(step) and not step.options().overlaps(refused) and not declined.has(step)
}

// Where a step comes in the order, lowest first, or none if it isn't a step from these settings.
spec fn place(step: Settings, in_use: Settings) -> Int? {
  if step.check != in_use.check { return none }
  shrinkage = in_use.frame_size.bytes - step.frame_size.bytes
  match (in_use.escaping, step.escaping) {
    (:minimal, :xon_xoff) if shrinkage == 0 => -2
    (:minimal, :controls) if shrinkage == 0 => -1
    (:xon_xoff, :controls) if shrinkage == 0 => 2048
    (before, after) if before == after and shrinkage > 0 => shrinkage
    else => none
  }
}

// This goes from 8, for the largest frames with the least escaping, down to 0.
pub spec fn height(settings: Settings) -> Int {
  Int(settings.frame_size) + 2 - Int(settings.escaping)
}

fn first_step_where(in_use: Settings, is_wanted: fn(Settings) -> Bool) -> Settings? {
  with_xon_xoff = Settings { ..in_use, escaping: :xon_xoff }
  with_controls = Settings { ..in_use, escaping: :controls }
  if in_use.escaping == :minimal {
    if is_wanted(with_xon_xoff) { return with_xon_xoff }
    if is_wanted(with_controls) { return with_controls }
  }

  for frame_size in reverse FrameSize.all {
    smaller = Settings { ..in_use, frame_size }
    if frame_size.bytes < in_use.frame_size.bytes and is_wanted(smaller) { return smaller }
  }

  if in_use.escaping == :xon_xoff and is_wanted(with_controls) { with_controls } else { none }
}
