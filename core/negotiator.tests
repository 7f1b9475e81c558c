import ./policy { Combination }
import ./settings { Check, FrameSize }

fn settings_with(check: Check) -> Settings {
  Settings { frame_size: :bytes_64, check, escaping: :minimal }
}

// An end that only has a choice of checks.
fn end_with(checks: [Check], seed: u32) -> Negotiator {
  Negotiator(Policy([:bytes_64], checks, [:minimal]), seed)
}

fn Negotiator.reply(edit self, message: Message) -> Message {
  @receive(message) else panic("expected a reply")
}

// Has the caller greet the other end, and returns its proposal without delivering it.
fn greet(edit caller: Negotiator, edit other: Negotiator) -> Message {
  caller.reply(other.reply(caller.call()))
}

// Runs a whole negotiation, and returns its messages from the proposal on.
fn negotiate(edit caller: Negotiator, edit other: Negotiator) -> List<Message> {
  var messages: List<Message> = [greet(edit caller, edit other)]
  loop {
    edit receiver = if messages.size % 2 == 1 { other } else { caller }
    messages.push(receiver.receive(messages[messages.size - 1]) else return messages)
  }
}

fn kinds(messages: [Message]) -> List<Kind> { messages.map(message => message.kind) }

test "the caller gets its first choice if the other end permits it" {
  var a = end_with([:crc32, :crc16], 1), b = end_with([:crc16, :crc32], 2)
  expect kinds(negotiate(edit a, edit b)) == [:offer, :accept]
  expect a.status() == :open(settings_with(:crc32)) and b.status() == a.status()
}

test "a counteroffer is accepted" {
  var a = end_with([:crc32, :sum8], 1), b = end_with([:crc16, :sum8], 2)
  expect kinds(negotiate(edit a, edit b)) == [:offer, :offer, :accept]
  expect a.status() == :open(settings_with(:sum8)) and b.status() == a.status()
}

test "both ends can explain a disagreement" {
  var a = end_with([:crc32], 1), b = end_with([:sum8], 2)
  expect kinds(negotiate(edit a, edit b)) == [:offer, :refuse]
  expect "{a.status()}" == "failed: no check in common: this end has crc32, and the other has sum8"
  expect "{b.status()}" == "failed: no check in common: this end has sum8, and the other has crc32"
}

test "when proposals cross, the higher ticket's stands" {
  var a = end_with([:crc32, :crc16], 1), b = end_with([:crc16, :crc32], 2)
  (hello_a, hello_b) = (a.call(), b.call())
  (welcome_a, welcome_b) = (a.reply(hello_b), b.reply(hello_a))
  (offer_a, offer_b) = (a.reply(welcome_b), b.reply(welcome_a))
  expect b.receive(offer_a) is none
  expect b.receive(a.reply(offer_b)) is none
  expect a.status() == :open(settings_with(:crc16)) and b.status() == a.status()
}

// Both ends propose at once. B, whose ticket is higher, hears A's proposal. This returns B's own.
fn cross_proposals(edit a: Negotiator, edit b: Negotiator) -> Message {
  (hello_a, hello_b) = (a.call(), b.call())
  (welcome_a, welcome_b) = (a.reply(hello_b), b.reply(hello_a))
  (offer_a, offer_b) = (a.reply(welcome_b), b.reply(welcome_a))
  expect b.receive(offer_a) is none
  offer_b
}

test "a proposal is sent again without what a crossed proposal refused" {
  var a = end_with([:sum8], 1), b = end_with([:crc32, :sum8], 2)
  proposal = cross_proposals(edit a, edit b)
  again = b.tick(3s) else panic("expected a retry")
  expect again == Message { ..proposal, options: Options { bits: 0x1002 } }

  // It doesn't matter which of the two gets through, or if both do.
  (first, second) = each((proposal, again), (again, proposal))
  counteroffer = a.reply(first)
  expect a.receive(second) is none
  expect a.receive(b.reply(counteroffer)) is none
  expect a.status() == :open(settings_with(:sum8)) and b.status() == a.status()
}

test "a proposal that's sent again without what was refused still gets a lost refusal repeated" {
  var a = end_with([:sum8], 1), b = end_with([:crc32], 2)
  refusal = a.reply(cross_proposals(edit a, edit b))
  expect a.reply(b.tick(3s) else panic("expected a retry")) == refusal
}

test "an offer that comes again gets the same last word" {
  var a = end_with([:crc32], 1), b = end_with([each(Check.crc32, Check.sum8)], 2)
  messages = negotiate(edit a, edit b)
  before = b
  expect b.receive(messages[0]) == messages[1]
  expect b.receive(Message { ..messages[0], turn: 3 }) is none
  expect b == before
}

test "an acceptance of something else doesn't open the link" {
  var a = end_with([:crc32, :crc16], 1), b = end_with([:crc32], 2)
  accept = b.reply(greet(edit a, edit b))
  expect a.receive(Message { ..accept, options: settings_with(:crc16).options() }) is none
  expect a.status() == :negotiating
}

test "messages from an earlier negotiation change nothing" {
  var a = end_with([:crc32, :sum8], 1), b = end_with([:crc16, :sum8], 2)
  earlier = negotiate(edit a, edit b)
  _ = greet(edit a, edit b)
  before = a
  expect a.receive(earlier[1]) is none and a == before
}

test "a welcome to an earlier call changes nothing" {
  var a = end_with([:crc32], 1), b = end_with([:crc32], 2)
  welcome = b.reply(a.call())
  _ = a.call()
  before = a
  expect a.receive(welcome) is none and a == before
}

test "an end that keeps making the same counteroffer is told that it's circling" {
  forbidden = [Combination { check: :sum8 }]
  var a = Negotiator(Policy([:bytes_64], [:crc32, :crc16, :sum8], [:minimal], forbidden), 1)
  var b = end_with([:sum8], 2)
  proposal = greet(edit a, edit b)
  options = settings_with(:sum8).options()
  stubborn = Message { kind: :offer, from: proposal.to, to: proposal.from, turn: 2, options }
  expect a.reply(stubborn).kind == :offer
  expect a.reply(Message { ..stubborn, turn: 4 }).kind == :circling
  expect a.status() == :failed(:circling)
}

test "an end that is told that it's circling stops" {
  var a = end_with([:crc32], 1), b = end_with([:sum8], 2)
  refusal = b.reply(greet(edit a, edit b))
  expect a.receive(Message { ..refusal, kind: :circling }) is none
  expect a.status() == :failed(:circling)
}

test "a call is sent as many times as patience allows, and then given up" {
  policy = Policy([:bytes_64], [:crc32], [:minimal])
  var a = Negotiator(policy, 1, Patience { retry_after: 1s, max_tries: 3 })
  hello = a.call()
  for _ in 0..2 {
    expect a.tick(999ms) is none
    expect a.tick(1ms) == hello
  }

  expect a.tick(999ms) is none and a.status() == :negotiating
  expect a.tick(1ms) is none and a.status() == :failed(:no_answer)
}

test "each message gets all of its time, with fewer tries in a start that follows a slow answer" {
  var a = end_with([:crc32], 1), b = end_with([:crc32], 2)
  hello = a.call()
  (repeats, spacing) = each((0, 1), (1, 3), (9, 3))
  for _ in 0..repeats { expect a.tick(3s) == hello }
  proposal = a.reply(b.reply(hello))
  for _ in 0..9 { expect a.tick(3s) == proposal }
  second_hello = a.tick(3s) else panic("expected to start over")
  expect second_hello.kind == :hello and second_hello != hello
  for n in 1..=9 {
    expect a.tick(3s) == if n % spacing == 0 { second_hello } else { none }
  }

  expect a.tick(3s) is none and a.status() == :failed(:no_answer)

  // It's too late for an answer now.
  expect a.receive(b.reply(proposal)) is none and a.status() == :failed(:no_answer)
}

// Lets the caller run out of tries on its offer, and returns what it sends next.
fn ignore_offer(edit caller: Negotiator, spacing: Int = 1) -> Message? {
  for n in 1..=9 {
    expect caller.tick(3s)?.kind == if n % spacing == 0 { :offer } else { none }
  }

  caller.tick(3s)
}

// The other end answers each hello, and no offer, until the caller gives up.
fn count_hellos(edit caller: Negotiator, edit other: Negotiator, first: Message) -> Int {
  var hello = first
  for count in 1..100 {
    _ = caller.reply(other.reply(hello))
    hello = ignore_offer(edit caller) else return count
  }

  panic("the caller never gave up")
}

test "an end only starts over ten times in a row, until it's told to call" {
  var a = end_with([:crc32], 1), b = end_with([:crc32], 2)
  for _ in 0..2 {
    hello = a.call()
    expect count_hellos(edit a, edit b, hello) == 11 and a.status() == :failed(:no_answer)
  }
}

test "the other end's last word or data lets an end that has run out of starts start over again" {
  var a = end_with([:crc32, :sum8], 1), b = end_with([:crc16, :sum8], 2)
  hello = a.call()
  _ = count_hellos(edit a, edit b, hello)

  // If B proposes crc16 it has the last word, and otherwise A does.
  (proposed, sends_data) = (each(Check.crc16, Check.sum8), each(false, true))
  _ = b.change(Policy([:bytes_64], [proposed, :sum8], [:minimal]))
  _ = negotiate(edit b, edit a)
  if sends_data { _ = a.notice_data() }
  expect a.status() is :open(_)

  _ = b.change(Policy([:bytes_64], [:crc16, :sum8], [:minimal]))
  _ = a.reply(greet(edit b, edit a))
  if proposed == :crc16 or sends_data {
    expect ignore_offer(edit a)?.kind == :hello
  } else {
    expect ignore_offer(edit a) is none and a.status() == :failed(:no_answer)
  }
}

test "answers that all come late don't give an end any more starts" {
  var a = end_with([:crc32], 1), b = end_with([:crc32], 2)
  var hello: Message? = a.call(), proposals = List<Message>()
  while hello is some(sent) and proposals.size < 100 {
    for _ in 0..10 { _ = a.tick(3s) }
    expect a.status() == :failed(:no_answer) and not a.is_waiting()
    proposals.push(a.reply(b.reply(sent)))
    hello = ignore_offer(edit a, spacing: if proposals.size == 1 { 1 } else { 3 })
  }

  expect proposals.size == 11 and a.status() == :failed(:no_answer)

  // It was an offer that it gave up last, so there's no answer that would count.
  before = a
  welcome = Message { kind: :welcome, from: b.next_ticket, to: a.next_ticket }
  expect a.receive(welcome) is none and a.receive(b.reply(proposals[10])) is none and a == before
}

// A calls, and then 15 minutes pass on a wire that loses some of the messages.
fn run_losing(edit a: Negotiator, edit b: Negotiator, is_lost: fn(Message) -> Bool) {
  var to_b: Message? = a.call(), to_a: Message? = none
  for _ in 0..300 {
    while to_a is not none or to_b is not none {
      if to_b.take() is some(it) and not is_lost(it) { to_a = b.receive(it) else to_a }
      if to_a.take() is some(it) and not is_lost(it) { to_b = a.receive(it) }
    }

    (to_b, to_a) = (a.tick(3s), b.tick(3s))
  }
}

test "two ends that lose every counteroffer don't keep each other starting over" {
  var a = end_with([:crc32, :sum8], 1), b = end_with([:crc16, :sum8], 2)
  run_losing(edit a, edit b, message => message.turn >= 2)
  expect a.status() == :failed(:no_answer) and b.status() == :failed(:no_answer)
}

test "two ends that lose every acceptance don't keep each other starting over" {
  var a = end_with([:crc32, :sum8], 1), b = end_with([:crc16, :sum8], 2)
  run_losing(edit a, edit b, message => message.kind == :accept)
  expect a.status() is :open(_) and b.status() == :failed(:no_answer)
}

test "an open link sends nothing as time passes" {
  var a = end_with([:crc32], 1), b = end_with([:crc32], 2)
  _ = negotiate(edit a, edit b)
  expect a.tick(24h) is none and b.tick(24h) is none
  expect a.status() is :open(_) and b.status() is :open(_)
}

test "an end that hears its own call is looped back" {
  var a = end_with([:crc32], 1)
  hello = a.call()
  expect a.receive(hello) is none and a.status() == :failed(:looped_back)
}

test "an answer to a call that was looped back changes nothing, even if the echo came late" {
  var a = end_with([:crc32], 1), b = end_with([:crc32], 2)
  hello = a.call()
  for _ in 0..each(0, 10) { _ = a.tick(3s) }
  _ = a.receive(hello)
  before = a
  expect a.receive(b.reply(hello)) is none and a == before and a.status() == :failed(:looped_back)
}

test "a loop that's made in the middle of bargaining is noticed" {
  var a = end_with([:crc32], 1), b = end_with([:crc32], 2)
  proposal = greet(edit a, edit b)
  expect a.receive(proposal) is none and a.status() == :failed(:looped_back)
}

test "the echo of an earlier call doesn't stop a new one" {
  var a = end_with([:crc32], 1)
  earlier = a.call()
  _ = a.call()
  _ = a.receive(earlier)
  expect a.status() == :negotiating
}

fn sized(frame_size: FrameSize) -> Settings { Settings { ..settings_with(:crc32), frame_size } }

const three_sizes: List<FrameSize> = [:bytes_256, :bytes_128, :bytes_64]

// An end that only has a choice of frame sizes, and may support one that it forbids.
fn end_sized(sizes: [FrameSize], seed: u32, forbidden: FrameSize = :bytes_2048) -> Negotiator {
  only = Combination { min_frame_size: forbidden, max_frame_size: forbidden }
  Negotiator(Policy(sizes, [:crc32], [:minimal], [only]), seed)
}

// Passes messages back and forth until there are none, and returns what the caller proposed.
fn follow_call(edit caller: Negotiator, edit other: Negotiator, hello: Message?) -> Settings? {
  proposal = caller.reply(other.reply(try hello))
  var message = proposal
  while other.receive(message) is some(reply) and caller.receive(reply) is some(next) {
    message = next
  }

  proposal.options.settings()
}

fn take_step(edit stepper: Negotiator, edit other: Negotiator) -> Settings? {
  hello = stepper.step_down()
  follow_call(edit stepper, edit other, hello)
}

test "a step skips what the other end doesn't support, whichever of them had the last word" {
  var a = end_sized(three_sizes, 1), b = end_sized([:bytes_256, :bytes_64], 2)
  expect a.step_down() is none
  _ = if each(false, true) { negotiate(edit a, edit b) } else { negotiate(edit b, edit a) }
  expect take_step(edit a, edit b) == sized(:bytes_64) and a.status() == :open(sized(:bytes_64))

  before = a
  expect a.step_down() is none and a == before
}

test "a step that was declined is skipped, until this end calls for another reason" {
  var a = end_sized(three_sizes, 1), b = end_sized(three_sizes, 2, forbidden: :bytes_128)
  _ = negotiate(edit a, edit b)
  for _ in 0..2 {
    expect take_step(edit a, edit b) == sized(:bytes_128) and a.status() == :open(sized(:bytes_256))

    // The other end's call makes no difference.
    _ = negotiate(edit b, edit a)
    expect take_step(edit a, edit b) == sized(:bytes_64)

    hello = match each(0..3) {
      0 => a.call()
      1 => a.change(a.policy)
      else => a.call_again(:no_answer)
    }

    expect follow_call(edit a, edit b, hello) == sized(:bytes_256)
  }
}

test "a step skips a counteroffer that was declined in a step, but not one in another negotiation" {
  sizes: List<FrameSize> = [:bytes_256, :bytes_128, :bytes_64, :bytes_32]
  var a = end_sized([:bytes_64, :bytes_256, :bytes_128, :bytes_32], 1, forbidden: :bytes_32)
  middle = Combination { min_frame_size: :bytes_64, max_frame_size: :bytes_128 }
  var b = Negotiator(Policy(sizes.reversed(), [:crc32], [:minimal], [middle]), 2)
  _ = negotiate(edit a, edit b)

  // B counters 128 with 32, and A counters that with 64.
  expect take_step(edit a, edit b) == sized(:bytes_128) and a.status() == :open(sized(:bytes_256))
  expect a.step_down() is none
}

test "a step that starts over, or is answered late, asks for the same settings" {
  var a = end_sized(three_sizes, 1), b = end_sized(three_sizes, 2)
  _ = negotiate(edit a, edit b)
  _ = a.reply(b.reply(a.step_down() else panic("no step")))
  hello = ignore_offer(edit a)
  for _ in 0..each(0, 10) { _ = a.tick(3s) }
  expect follow_call(edit a, edit b, hello) == sized(:bytes_128)
}

test "once a step has failed, a call that data prompts begins from the first choice" {
  var a = end_sized(three_sizes, 1), b = end_sized(three_sizes, 2)
  _ = negotiate(edit a, edit b)
  _ = a.step_down()
  for _ in 0..10 { _ = a.tick(3s) }
  hello = a.notice_data()
  expect follow_call(edit a, edit b, hello) == sized(:bytes_256)
}

test "when two steps cross, the end that gives way hasn't had its own declined" {
  var a = end_sized(three_sizes, 1), b = end_sized(three_sizes, 2, forbidden: :bytes_128)
  _ = negotiate(edit a, edit b)
  (hello_a, hello_b) = (a.step_down() else panic("no step"), b.step_down() else panic("no step"))
  (welcome_a, welcome_b) = (a.reply(hello_b), b.reply(hello_a))
  (offer_a, offer_b) = (a.reply(welcome_b), b.reply(welcome_a))
  expect b.receive(offer_a) is none and b.receive(a.reply(offer_b)) is none
  expect a.status() == :open(sized(:bytes_64)) and b.status() == a.status()

  _ = negotiate(edit b, edit a)
  expect take_step(edit a, edit b) == sized(:bytes_128)
}

test "an end that joins the other's negotiation drops its step" {
  var a = end_sized(three_sizes, 1), b = end_sized([:bytes_32, :bytes_256, :bytes_128], 2)
  _ = negotiate(edit a, edit b)
  _ = a.step_down()
  expect a.reply(greet(edit b, edit a)).kind == :offer
  hello = ignore_offer(edit a)
  expect follow_call(edit a, edit b, hello) == sized(:bytes_256)
}

test "a step that's countered with a weaker check repeats a new proposal until it's answered" {
  sizes: List<FrameSize> = [:bytes_256, :bytes_128]
  forbidden = [Combination { max_frame_size: :bytes_128, check: :crc32 }]
  var a = Negotiator(Policy(sizes, [:crc32, :sum8], [:minimal]), 1)
  var b = Negotiator(Policy(sizes.reversed(), [:sum8, :crc32], [:minimal], forbidden), 2)
  _ = negotiate(edit a, edit b)
  counteroffer = b.reply(a.reply(b.reply(a.step_down() else panic("no step"))))
  proposal = a.reply(counteroffer)
  expect proposal.turn == 1 and proposal.to == b.next_ticket

  expect a.receive(counteroffer) is none and a.tick(3s) == proposal
  expect a.receive(b.reply(proposal)) is none
  expect a.status() == :open(sized(:bytes_256)) and b.status() == a.status()
}
