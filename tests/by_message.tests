// The rules of NOTES.md, tried on messages, which can be repeated and reordered as bytes can't be.

import random { Rng }
import ../core/message { Message }
import ../core/negotiator { Negotiator }
import ../parley { Check, Escaping, FrameSize, Policy, Settings }
import ./devices { only, random_device }

fn everything() -> Policy { Policy(FrameSize.all, Check.all, Escaping.all) }

fn all_but(forbidden: [Settings]) -> Policy {
  Policy(FrameSize.all, Check.all, Escaping.all, forbidden.map(only))
}

// Passes messages back and forth until there are none, and returns how many were offers.
fn count_offers(edit caller: Negotiator, edit other: Negotiator) -> Int {
  var message = caller.call(), offers = 0, is_for_caller = false
  loop {
    if message.kind == :offer { offers += 1 }
    edit receiver = if is_for_caller { caller } else { other }
    message = receiver.receive(message) else return offers
    is_for_caller = not is_for_caller
  }
}

test "two devices that split all the settings between them try each one once" {
  all = everything().permitted
  var a = Negotiator(all_but(all[32..]), 1), b = Negotiator(all_but(all[..32]), 2)
  expect count_offers(edit a, edit b) == 63
  expect a.status() is :failed(:disagreement(why)) and why.obstacle() == :forbidden_combinations
  expect b.status() is :failed(:disagreement(_))
}

test "a device that only talks nonsense runs out of turns" {
  var a = Negotiator(everything(), 1), b = Negotiator(everything(), 2)
  proposal = a.receive(b.receive(a.call()) else panic("no welcome")) else panic("no proposal")
  nonsense = Message { kind: :offer, from: proposal.to, to: proposal.from }
  for turn in 2..=124 by 2 {
    expect a.receive(Message { ..nonsense, turn: u8(turn) })?.kind == :offer
  }

  expect a.receive(Message { ..nonsense, turn: 126 })?.kind == :refuse
  expect a.status() is :failed(_)
}

fn new_end(edit rng: Rng) -> Negotiator {
  Negotiator(random_device(edit rng).policy, u32(rng.below(1 << 32)))
}

// Most picks are recent, so that negotiations get somewhere.
fn pick(messages: [Message], edit rng: Rng) -> Message {
  reach = if rng.chance(0.8) { min(messages.size, 2) } else { messages.size }
  messages[messages.size - 1 - rng.below(reach)]
}

// The proof of this rule needs seeds that go up. These are random.
test "open ends agree, and a second copy of a message changes nothing" (seed: u32) {
  var rng = random.new(seed)
  var ends = [new_end(edit rng), new_end(edit rng)]
  var sent: [List<Message>; 2] = [[ends[0].call()], [ends[1].call()]]
  for _ in 0..500 {
    side = rng.below(2)
    edit end = ends[side]
    output: Message? = match rng.below(100) {
      0 => {
        end = new_end(edit rng)
        none
      }
      1 => end.change(random_device(edit rng).policy)
      2 | 3 => end.call()
      4 => end.receive(pick(sent[side], edit rng))
      5..=14 => end.tick(3s)
      15 => end.close()
      else => {
        message = pick(sent[1 - side], edit rng)
        reply = end.receive(message)
        before = copy end
        _ = end.receive(message)
        expect end == before
        reply
      }
    }

    if output is some(message) { sent[side].push(message) }
    if ends[0].status() is :open(first) and ends[1].status() is :open(second) {
      expect first == second and ends[0].policy.permits(first) and ends[1].policy.permits(first)
    }
  }
}

// Unlike the proof, this counts the refusals in every message that's heard, even a stale one.
test "no offer has an option that its sender has heard refused in that negotiation" (seed: u32) {
  var rng = random.new(seed)
  var ends = [new_end(edit rng), new_end(edit rng)]
  var sent: [List<Message>; 2] = [[ends[0].call()], [ends[1].call()]]
  var heard: [List<Message>; 2] = [[], []]
  for _ in 0..500 {
    side = rng.below(2)
    output: Message? = match rng.below(20) {
      0 => {
        sent[1 - side].push(ends[1 - side].call())
        ends[side].change(random_device(edit rng).policy)
      }
      1..=4 => ends[side].tick(3s)
      else => {
        message = pick(sent[1 - side], edit rng)
        heard[side].push(message)
        ends[side].receive(message)
      }
    }

    message = output else continue
    sent[side].push(message)
    if message.kind == :offer {
      in_session = heard[side].filter(it => it.from == message.to and it.to == message.from)
      expect in_session.all(it => not message.options.overlaps(it.refused))
    }
  }
}
