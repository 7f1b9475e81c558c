// How one end chooses its offers and answers the other's, during one negotiation.

must only panic explicitly

import ./policy { Policy }
import ./settings { Check, Options, Settings, SettingsSet }

pub type Bargain {
  pub readonly offered: SettingsSet,   // What this end has offered.
  pub readonly declined: SettingsSet,  // What the other end has offered.
  pub readonly refused: Options,       // What the other end has said that it can't do.
}

// To insist is to turn down an offer that this end permits, and ask for a stronger check.
pub type Answer = accept(Settings) | counter(Settings) | insist(Settings) | nothing_left | circling

pub spec fn Answer.offer(self) -> Settings? {
  if self is :counter(settings) | :insist(settings) { settings } else { none }
}

pub fn Bargain.new() -> Bargain {
  Bargain { offered: SettingsSet.new(), declined: SettingsSet.new(), refused: Options {} }
}

// Begins a bargain in which this end speaks first.
pub fn Bargain.opening_with(first: Settings) -> Bargain {
  claim every settings: Settings {
    result.offered.has(settings) == (settings == first) and not result.declined.has(settings)
  }

  var bargain = Bargain.new()
  bargain.offered.add(first)
  bargain
}

pub fn Bargain.note_refusals(edit self, refused: Options) { @refused = @refused.union(refused) }

// Answers an offer, which came with the options that the other end refuses. It only accepts or
// offers a check that's weaker than `check_to_keep` once it has nothing else left to offer.
pub fn Bargain.answer(
  edit self,
  policy: Policy,
  offer: Options,
  refused: Options,
  check_to_keep: Check? = none,
) -> Answer {
  claim @refused == (old @refused).union(refused)
  claim if result is :accept(settings) { policy.permits(settings) and settings.options() == offer }
  claim if offer.settings() is some(settings) and policy.permits(settings) {
    result == :accept(settings) or (result is :insist(_) and weakens(settings, check_to_keep))
  }

  claim if result is :insist(_) {
    offer.settings() is some(settings) and policy.permits(settings)
  }

  claim if result is :insist(settings) { not weakens(settings, check_to_keep) }
  claim if result is :accept(weak) | :counter(weak) and weakens(weak, check_to_keep) {
    every settings in policy.permitted {
      if @can_offer(settings) { weakens(settings, check_to_keep) }
    }
  }

  claim if result.offer() is some(settings) {
    policy.permits(settings)
      and not settings.options().overlaps(@refused)
      and not (old @offered).has(settings)
      and @offered.has(settings)
      and @offered.size() == (old @offered).size() + 1
  } else {
    @offered == old @offered
  }

  claim every other: Settings {
    @offered.has(other) == ((old @offered).has(other) or result.offer() == other)
  }

  claim every other: Settings {
    if @declined.has(other) {
      result is not :insist(_) and ((old @declined).has(other) or other.options() == offer)
    }
  }

  // It's circling to repeat an offer that was declined, or to offer what has been refused.
  claim (result == :circling)
    == (result is not :accept(_) | :insist(_)
      and ((offer.settings() is some(settings) and (old @declined).has(settings))
        or ((old @offered).size() > 0 and not offer.is_within(policy.supported))))

  claim if result is :nothing_left {
    every settings in policy.permitted { not @can_offer(settings) }
  }

  @note_refusals(refused)
  if offer.settings() is some(settings) {
    if policy.permits(settings) {
      if not weakens(settings, check_to_keep) { return :accept(settings) }
      stronger = @closest_to(offer, policy, check_to_keep) else return :accept(settings)
      @offered.add(stronger)

      // It's asked in a new session, where the other end begins again.
      @declined = SettingsSet.new()
      return :insist(stronger)
    }

    if @declined.has(settings) { return :circling }
    @declined.add(settings)
  }

  // Each of our offers lists what we refuse, so after the first, the other end knows better.
  if @offered.size() > 0 and not offer.is_within(policy.supported) { return :circling }

  closest = @closest_to(offer, policy, check_to_keep) else @closest_to(offer, policy, none)
  counter = closest else return :nothing_left
  @offered.add(counter)
  :counter(counter)
}

fn weakens(settings: Settings, check_to_keep: Check?) -> Bool {
  check_to_keep is some(check) and settings.check.is_weaker_than(check)
}

pub fn Bargain.can_offer(self, settings: Settings) -> Bool {
  not @offered.has(settings) and not settings.options().overlaps(@refused)
}

// A counteroffer keeps as much of the offer as it can. The policy's preferences break ties.
fn Bargain.closest_to(self, offer: Options, policy: Policy, check_to_keep: Check?) -> Settings? {
  claim if result is some(settings) {
    policy.permits(settings) and @can_offer(settings) and not weakens(settings, check_to_keep)
  }

  claim if result is none {
    every settings in policy.permitted {
      if @can_offer(settings) { weakens(settings, check_to_keep) }
    }
  }

  var best: Settings? = none, most_shared = 0
  for settings in policy.permitted {
    if weakens(settings, check_to_keep) { continue }
    shared_count = settings.options().intersection(offer).size()
    if @can_offer(settings) and (best is none or shared_count > most_shared) {
      (best, most_shared) = (settings, shared_count)
    }
  }

  best
}
