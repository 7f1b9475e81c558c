// The rules of NOTES.md, tried on a wire that keeps frames in order, and may lose any of them.

import random { Rng }
import ../core/agreement { Agreement }
import ../core/message { Kind }
import ../core/retry_timer { Patience }
import ../core/station { Station }
import ../parley { Check, Policy }
import ./devices { Device, random_device }
import ./sides { Side }

// It always permits crc32, and the other checks come and go.
fn policy_with_crc32(edit rng: Rng) -> Policy {
  var checks = Check.all.filter(check => check == :crc32 or rng.chance(0.5))
  rng.shuffle(edit checks)
  Policy([:bytes_64], checks, [:minimal])
}

fn act_at_random(edit side: Side, edit other: Side, loss: F64, edit rng: Rng) {
  match rng.below(20) {
    0 => other.post(side.station.change(policy_with_crc32(edit rng)))
    1 => other.post(side.station.tick(3s))
    2..=4 => if Agreement.held_by(side.station.negotiator) is some(agreement) {
      other.inbox.push_back(:data(agreement.outgoing_header()))
    }
    else => match side.inbox.pop_front() else return {
      :message(message) => if not rng.chance(loss) { _ = side.hear(:message(message), edit other) }
      :data(header) => {
        reaction = side.hear(:data(header), edit other)
        if header.style.check == :crc32 { expect reaction.delivers }
      }
    }
  }
}

test "data that arrives is delivered if it was never forbidden, whichever messages are lost" (
  seed: u32,
) {
  var rng = random.new(seed)
  patience = Patience { max_tries: rng.between(1, 3) }
  var a = Side { station: Station(policy_with_crc32(edit rng), 1, patience) }
  var b = Side { station: Station(policy_with_crc32(edit rng), 2, patience) }
  loss = rng.float() / 2.0
  for _ in 0..2000 {
    act_at_random(edit a, edit b, loss, edit rng)
    act_at_random(edit b, edit a, loss, edit rng)
  }
}

// Lets time pass and takes the messages that have come. `losses` has a chance for each kind.
fn run_unattended(edit side: Side, edit other: Side, losses: [F64], edit rng: Rng) {
  other.post(side.station.tick(1s))
  while side.inbox.pop_front() is some(:message(message)) {
    if not rng.chance(losses[Int(message.kind)]) { _ = side.hear(:message(message), edit other) }
  }
}

fn Side.is_quiet(self) -> Bool { @inbox.is_empty() and not @station.negotiator.is_waiting() }

// Some kinds never get through. Most often that's the last word, whose sender can't tell.
fn random_losses(edit rng: Rng) -> List<F64> {
  Kind.all.map(kind => {
    is_blocked = rng.chance(if kind is :accept | :refuse { 0.7 } else { 0.1 })
    if is_blocked { 1.0 } else { rng.float() / 5.0 }
  })
}

// If it can, it asks first for what the other end will decline, so either may have the last word.
fn awkward_side(device: Device, other: Device, seed: u32, max_tries: Int) -> Side {
  declined = device.permitted.first_where(settings => not other.permitted.has(settings))
  policy = device.policy.preferring(declined else device.permitted[0])
  Side { station: Station(policy, seed, Patience { max_tries }) }
}

test "two ends that are left alone stop bargaining, whichever messages are lost" (seed: u32) {
  var rng = random.new(seed), negotiations = Set<u64>()
  (a_device, b_device) = (random_device(edit rng), random_device(edit rng))
  (a_tries, b_tries) = (rng.between(1, 4), rng.between(1, 4))
  (a_losses, b_losses) = (random_losses(edit rng), random_losses(edit rng))
  var a = awkward_side(a_device, b_device, 1, a_tries)
  var b = awkward_side(b_device, a_device, 2, b_tries)
  b.post(a.station.call())
  if rng.chance(0.5) { a.post(b.station.call()) }
  while not (a.is_quiet() and b.is_quiet()) {
    run_unattended(edit a, edit b, a_losses, edit rng)
    run_unattended(edit b, edit a, b_losses, edit rng)

    // Each end may call once, and start over as many times as it has tries.
    session = a.station.negotiator.session
    if session.mine != 0 { _ = negotiations.add(session.mine) }
    expect negotiations.size <= a_tries + b_tries + 2
  }
}
