import ./message { not_open_turn }

fn device() -> Policy { Policy([:bytes_256, :bytes_64], [:crc32], [:minimal]) }

fn Station.hear(edit self, message: Message) -> Message? {
  @receive(message_header, message.encode()).reply
}

fn Station.reply(edit self, message: Message) -> Message {
  @hear(message) else panic("expected a reply")
}

// Passes messages back and forth until there are none.
fn converse(edit sender: Station, edit other: Station, first: Message) {
  var message = first
  loop {
    message = sender.hear(other.hear(message) else return) else return
  }
}

// The first of them watches.
fn open_ends() -> (Station, Station) {
  var a = Station(device(), 1, watch_interval: 10s), b = Station(device(), 2)
  hello = a.call()
  converse(edit a, edit b, hello)
  (a, b)
}

fn Station.say_goodbye(edit self) -> Message { @close() else panic("expected a goodbye") }

fn Station.data_header(self) -> Header {
  (Agreement.held_by(@negotiator) else panic("not open")).outgoing_header()
}

test "closing gives up a call or an offer, so that its answer changes nothing" {
  var (a, b) = open_ends()
  var answer = b.reply(a.call())
  if each(false, true) { answer = b.reply(a.reply(answer)) }
  _ = a.close()
  before = a
  expect a.hear(answer) is none and a.tick(24h) is none and a == before
}

test "a closed end that hears itself stays closed" {
  var (a, _) = open_ends()
  sent = if each(false, true) { a.call() } else { a.say_goodbye() }
  _ = a.close()
  before = a
  expect a.hear(sent) is none and a == before
}

test "a closed end answers a call, and is closed until the proposal comes" {
  var (a, b) = open_ends()
  _ = b.close()
  welcome = b.reply(a.call())
  expect b.status() == :closed(:this_end)
  converse(edit b, edit a, welcome)
  expect a.status() is :open(_) and b.status() == a.status()
}

test "data from before the close isn't delivered once the end is calling again" {
  var (a, b) = open_ends()
  _ = b.close()
  _ = b.call()
  expect not b.receive(a.data_header(), "data").delivers
}

test "a goodbye changes nothing the second time, or once the link has opened again" {
  var (a, b) = open_ends()
  goodbye = b.say_goodbye()
  expect a.hear(goodbye) is none and a.status() == :closed(:other_end)
  if each(false, true) {
    hello = b.call()
    converse(edit b, edit a, hello)
  }

  before = a
  expect a.hear(goodbye) is none and a == before
}

test "a goodbye closes an end that missed the acceptance, even once it has started over" {
  var a = Station(device(), 1), b = Station(device(), 2)
  _ = b.reply(a.reply(b.reply(a.call())))
  for _ in 0..each(0, 10) { _ = a.tick(3s) }
  expect a.hear(b.say_goodbye()) is none
  expect a.status() == :closed(:other_end) and a.time_to_retry() is none
}

test "an end that has restarted ignores a goodbye" {
  var (_, b) = open_ends()
  var a = Station(device(), 3)
  expect a.hear(b.say_goodbye()) is none and a.status() == :idle
}

test "an end repeats its goodbye for each poll, even if it's closed again, until it calls" {
  var (a, b) = open_ends()
  poll = a.tick(10s) else panic("expected a poll")
  goodbye = b.say_goodbye()
  expect b.reply(poll) == goodbye and b.reply(poll) == goodbye
  expect b.close() is none and b.reply(poll) == goodbye
  _ = b.call()
  expect b.reply(poll).kind == :welcome
}

test "it doesn't repeat it for a call, or for the offer that it had accepted" {
  var a = Station(device(), 1), b = Station(device(), 2)
  proposal = a.reply(b.reply(a.call()))
  _ = b.reply(proposal)
  _ = b.say_goodbye()
  expect b.hear(proposal) is none and b.reply(a.call()).kind == :welcome
}

test "a closed end that wrote no goodbye answers a poll as an idle one does" {
  var (a, b) = open_ends()
  poll = a.tick(10s) else panic("expected a poll")
  if each(false, true) { _ = b.hear(a.say_goodbye()) } else { _ = b.call() }
  if b.status() == :negotiating or each(false, true) { expect b.close() is none }
  answer = b.reply(poll)
  expect answer.kind == :welcome and answer.turn == not_open_turn
}

test "a goodbye closes an end that has found a loop, which ends its user's call" {
  var (a, b) = open_ends()
  _ = a.hear(a.call())
  expect a.status() == :failed(:looped_back)
  expect a.hear(b.say_goodbye()) is none and a.status() == :closed(:other_end)
}

test "a goodbye that was repeated doesn't undo the call that opens the link again" {
  var (a, b) = open_ends()
  goodbye = b.say_goodbye()
  _ = a.hear(goodbye)
  hello = a.call()
  expect a.hear(goodbye) is none and a.status() == :negotiating
  converse(edit a, edit b, hello)
  expect a.status() is :open(_) and b.status() == a.status()
}

// A has begun a step down, which B has welcomed. This returns A's proposal.
fn propose_a_step(edit a: Station, edit b: Station) -> Message {
  a.reply(b.reply(a.step_down() else panic("expected a step")))
}

test "an earlier version, which takes up a proposal from before its close, is closed again" {
  var (a, b) = open_ends()
  proposal = propose_a_step(edit a, edit b)
  var earlier_version = copy b
  expect a.hear(b.say_goodbye()) is none and b.hear(proposal) is none

  expect earlier_version.hear(a.reply(earlier_version.reply(proposal))) is none
  expect a.status() == :closed(:other_end) and earlier_version.status() == :closed(:other_end)
}

test "its goodbye changes nothing once that proposal has been answered" {
  var (a, b) = open_ends()
  proposal = propose_a_step(edit a, edit b)
  var closed = copy b
  goodbye = closed.say_goodbye()
  converse(edit a, edit b, proposal)
  if each(false, true) { _ = a.tick(1h) }
  before = a
  expect a.hear(goodbye) is none and a == before
}

test "a user's call gives way to the goodbye for a link that came of it, though it missed that" {
  var (a, b) = open_ends()
  _ = b.reply(a.reply(b.reply(a.call())))
  var hello: Message? = none
  for _ in 0..10 { hello = a.tick(3s) }
  proposal = a.reply(b.reply(hello else panic("expected to start over")))
  expect a.hear(b.say_goodbye()) is none and b.hear(proposal) is none
  expect a.status() == :closed(:other_end) and b.status() == :closed(:this_end)
}

test "a user's call stands after a restart, whichever seed the goodbye is addressed to" {
  var (_, b) = open_ends()
  var a = Station(device(), each(0, 3))
  _ = a.reply(b.reply(a.call()))
  hello = a.reply(b.say_goodbye())
  converse(edit a, edit b, hello)
  expect a.status() is :open(_) and b.status() == a.status()
}
