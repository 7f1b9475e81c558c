import ./policy { Combination }
import ./settings { Check }

fn settings_with(check: Check) -> Settings {
  Settings { frame_size: :bytes_64, check, escaping: :minimal }
}

// An end that only has a choice of checks.
fn end_with(checks: [Check], seed: u32) -> Negotiator {
  Negotiator(Policy([:bytes_64], checks, [:minimal]), seed)
}

fn Negotiator.reply(edit self, message: Message) -> Message {
  @receive(message) else panic("expected a reply")
}

// Has the caller greet the other end, and returns its proposal without delivering it.
fn greet(edit caller: Negotiator, edit other: Negotiator) -> Message {
  caller.reply(other.reply(caller.call()))
}

// Runs a whole negotiation, and returns its messages from the proposal on.
fn negotiate(edit caller: Negotiator, edit other: Negotiator) -> List<Message> {
  var messages: List<Message> = [greet(edit caller, edit other)]
  loop {
    edit receiver = if messages.size % 2 == 1 { other } else { caller }
    messages.push(receiver.receive(messages[messages.size - 1]) else return messages)
  }
}

fn kinds(messages: [Message]) -> List<Kind> { messages.map(message => message.kind) }

test "the caller gets its first choice if the other end permits it" {
  var a = end_with([:crc32, :crc16], 1), b = end_with([:crc16, :crc32], 2)
  expect kinds(negotiate(edit a, edit b)) == [:offer, :accept]
  expect a.status() == :open(settings_with(:crc32)) and b.status() == a.status()
}

test "a counteroffer is accepted" {
  var a = end_with([:crc32, :sum8], 1), b = end_with([:crc16, :sum8], 2)
  expect kinds(negotiate(edit a, edit b)) == [:offer, :offer, :accept]
  expect a.status() == :open(settings_with(:sum8)) and b.status() == a.status()
}

test "both ends can explain a disagreement" {
  var a = end_with([:crc32], 1), b = end_with([:sum8], 2)
  expect kinds(negotiate(edit a, edit b)) == [:offer, :refuse]
  expect "{a.status()}" == "failed: no check in common: this end has crc32, and the other has sum8"
  expect "{b.status()}" == "failed: no check in common: this end has sum8, and the other has crc32"
}

test "when proposals cross, the higher ticket's stands" {
  var a = end_with([:crc32, :crc16], 1), b = end_with([:crc16, :crc32], 2)
  (hello_a, hello_b) = (a.call(), b.call())
  (welcome_a, welcome_b) = (a.reply(hello_b), b.reply(hello_a))
  (offer_a, offer_b) = (a.reply(welcome_b), b.reply(welcome_a))
  expect b.receive(offer_a) is none
  expect b.receive(a.reply(offer_b)) is none
  expect a.status() == :open(settings_with(:crc16)) and b.status() == a.status()
}

test "an offer that comes again gets the same last word" {
  var a = end_with([:crc32], 1), b = end_with([each(Check.crc32, Check.sum8)], 2)
  messages = negotiate(edit a, edit b)
  before = b
  expect b.receive(messages[0]) == messages[1]
  expect b == before
}

test "an acceptance of something else doesn't open the link" {
  var a = end_with([:crc32, :crc16], 1), b = end_with([:crc32], 2)
  accept = b.reply(greet(edit a, edit b))
  expect a.receive(Message { ..accept, options: settings_with(:crc16).options() }) is none
  expect a.status() == :negotiating
}

test "messages from an earlier negotiation change nothing" {
  var a = end_with([:crc32, :sum8], 1), b = end_with([:crc16, :sum8], 2)
  earlier = negotiate(edit a, edit b)
  _ = greet(edit a, edit b)
  before = a
  expect a.receive(earlier[1]) is none and a == before
}

test "a welcome to an earlier call changes nothing" {
  var a = end_with([:crc32], 1), b = end_with([:crc32], 2)
  welcome = b.reply(a.call())
  _ = a.call()
  before = a
  expect a.receive(welcome) is none and a == before
}

test "an end that keeps making the same counteroffer is told that it's circling" {
  forbidden = [Combination { check: :sum8 }]
  var a = Negotiator(Policy([:bytes_64], [:crc32, :crc16, :sum8], [:minimal], forbidden), 1)
  var b = end_with([:sum8], 2)
  proposal = greet(edit a, edit b)
  options = settings_with(:sum8).options()
  stubborn = Message { kind: :offer, from: proposal.to, to: proposal.from, turn: 2, options }
  expect a.reply(stubborn).kind == :offer
  expect a.reply(Message { ..stubborn, turn: 4 }).kind == :circling
  expect a.status() == :failed(:circling)
}

test "an end that is told that it's circling stops" {
  var a = end_with([:crc32], 1), b = end_with([:sum8], 2)
  refusal = b.reply(greet(edit a, edit b))
  expect a.receive(Message { ..refusal, kind: :circling }) is none
  expect a.status() == :failed(:circling)
}
