// How one end chooses its offers and answers the other's, during one negotiation.

must only panic explicitly

import ./policy { Policy }
import ./settings { Options, Settings, SettingsSet }

pub type Bargain {
  pub readonly offered: SettingsSet,   // What this end has offered.
  pub readonly declined: SettingsSet,  // What the other end has offered.
  pub readonly refused: Options,       // What the other end has said that it can't do.
}

pub type Answer = accept(Settings) | counter(Settings) | nothing_left | circling

pub fn Bargain.new() -> Bargain {
  Bargain { offered: SettingsSet.new(), declined: SettingsSet.new(), refused: Options {} }
}

// Begins a bargain in which this end speaks first.
pub fn Bargain.opening_with(first: Settings) -> Bargain {
  claim every settings: Settings {
    result.offered.has(settings) == (settings == first) and not result.declined.has(settings)
  }

  var bargain = Bargain.new()
  bargain.offered.add(first)
  bargain
}

pub fn Bargain.note_refusals(edit self, refused: Options) { @refused = @refused.union(refused) }

// Answers an offer, which came with the options that the other end refuses.
pub fn Bargain.answer(edit self, policy: Policy, offer: Options, refused: Options) -> Answer {
  claim @refused == (old @refused).union(refused)
  claim if result is :accept(settings) { policy.permits(settings) and settings.options() == offer }
  claim if offer.settings() is some(settings) and policy.permits(settings) {
    result == :accept(settings)
  }

  claim if result is :counter(settings) {
    policy.permits(settings)
      and not settings.options().overlaps(@refused)
      and not (old @offered).has(settings)
      and @offered.has(settings)
      and @offered.size() == (old @offered).size() + 1
  } else {
    @offered == old @offered
  }

  claim every other: Settings {
    @offered.has(other) == ((old @offered).has(other) or result == :counter(other))
  }

  claim every other: Settings {
    if @declined.has(other) { (old @declined).has(other) or other.options() == offer }
  }

  // It's circling to repeat an offer that was declined, or to offer what has been refused.
  claim (result == :circling)
    == (result is not :accept(_)
      and ((offer.settings() is some(settings) and (old @declined).has(settings))
        or ((old @offered).size() > 0 and not offer.is_within(policy.supported))))

  claim if result is :nothing_left {
    every settings in policy.permitted { not @can_offer(settings) }
  }

  @note_refusals(refused)
  if offer.settings() is some(settings) {
    if policy.permits(settings) { return :accept(settings) }
    if @declined.has(settings) { return :circling }
    @declined.add(settings)
  }

  // Each of our offers lists what we refuse, so after the first, the other end knows better.
  if @offered.size() > 0 and not offer.is_within(policy.supported) { return :circling }

  counter = @closest_to(offer, policy) else return :nothing_left
  @offered.add(counter)
  :counter(counter)
}

pub fn Bargain.can_offer(self, settings: Settings) -> Bool {
  not @offered.has(settings) and not settings.options().overlaps(@refused)
}

// A counteroffer keeps as much of the offer as it can. The policy's preferences break ties.
fn Bargain.closest_to(self, offer: Options, policy: Policy) -> Settings? {
  claim if result is some(settings) { policy.permits(settings) and @can_offer(settings) }
  claim if result is none {
    every settings in policy.permitted { not @can_offer(settings) }
  }

  var best: Settings? = none, most_shared = 0
  for settings in policy.permitted {
    shared_count = settings.options().intersection(offer).size()
    if @can_offer(settings) and (best is none or shared_count > most_shared) {
      (best, most_shared) = (settings, shared_count)
    }
  }

  best
}
