import ./message { not_open_turn }
import ./two_stations { converse, data_header, device, hear, open_ends, reply }

fn Station.say_goodbye(edit self) -> Message { @close() else panic("expected a goodbye") }

test "closing gives up a call or an offer, so that its answer changes nothing" {
  var (a, b) = open_ends()
  var answer = reply(edit b, a.call())
  if each(false, true) { answer = reply(edit b, reply(edit a, answer)) }
  _ = a.close()
  before = a
  expect hear(edit a, answer) is none and a.tick(24h) is none and a == before
}

test "a closed end that hears itself stays closed" {
  var (a, _) = open_ends()
  sent = if each(false, true) { a.call() } else { a.say_goodbye() }
  _ = a.close()
  before = a
  expect hear(edit a, sent) is none and a == before
}

test "a closed end answers a call, and is closed until the proposal comes" {
  var (a, b) = open_ends()
  _ = b.close()
  welcome = reply(edit b, a.call())
  expect b.status() == :closed(:this_end)
  converse(edit b, edit a, welcome)
  expect a.status() is :open(_) and b.status() == a.status()
}

test "data from before the close isn't delivered once the end is calling again" {
  var (a, b) = open_ends()
  _ = b.close()
  _ = b.call()
  expect not b.receive(data_header(a), "data").delivers
}

test "a goodbye changes nothing the second time, or once the link has opened again" {
  var (a, b) = open_ends()
  goodbye = b.say_goodbye()
  expect hear(edit a, goodbye) is none and a.status() == :closed(:other_end)
  if each(false, true) {
    hello = b.call()
    converse(edit b, edit a, hello)
  }

  before = a
  expect hear(edit a, goodbye) is none and a == before
}

test "a goodbye closes an end that missed the acceptance, even once it has started over" {
  var a = Station(device(), 1), b = Station(device(), 2)
  _ = reply(edit b, reply(edit a, reply(edit b, a.call())))
  for _ in 0..each(0, 10) { _ = a.tick(3s) }
  expect hear(edit a, b.say_goodbye()) is none
  expect a.status() == :closed(:other_end) and a.time_to_retry() is none
}

test "an end that has restarted ignores a goodbye" {
  var (_, b) = open_ends()
  var a = Station(device(), 3)
  expect hear(edit a, b.say_goodbye()) is none and a.status() == :idle
}

test "an end repeats its goodbye for each poll, even if it's closed again, until it calls" {
  var (a, b) = open_ends()
  poll = a.tick(10s) else panic("expected a poll")
  goodbye = b.say_goodbye()
  expect reply(edit b, poll) == goodbye and reply(edit b, poll) == goodbye
  expect b.close() is none and reply(edit b, poll) == goodbye
  _ = b.call()
  expect reply(edit b, poll).kind == :welcome
}

test "an end doesn't repeat its goodbye for a call, or for the offer that it had accepted" {
  var a = Station(device(), 1), b = Station(device(), 2)
  proposal = reply(edit a, reply(edit b, a.call()))
  _ = reply(edit b, proposal)
  _ = b.say_goodbye()
  expect hear(edit b, proposal) is none and reply(edit b, a.call()).kind == :welcome
}

test "a closed end that wrote no goodbye answers a poll as an idle one does" {
  var (a, b) = open_ends()
  poll = a.tick(10s) else panic("expected a poll")
  if each(false, true) { _ = hear(edit b, a.say_goodbye()) } else { _ = b.call() }
  if b.status() == :negotiating or each(false, true) { expect b.close() is none }
  answer = reply(edit b, poll)
  expect answer.kind == :welcome and answer.turn == not_open_turn
}

test "a goodbye closes an end that has found a loop, which ends its user's call" {
  var (a, b) = open_ends()
  _ = hear(edit a, a.call())
  expect a.status() == :failed(:looped_back)
  expect hear(edit a, b.say_goodbye()) is none and a.status() == :closed(:other_end)
}

test "a goodbye that was repeated doesn't undo the call that opens the link again" {
  var (a, b) = open_ends()
  goodbye = b.say_goodbye()
  _ = hear(edit a, goodbye)
  hello = a.call()
  expect hear(edit a, goodbye) is none and a.status() == :negotiating
  converse(edit a, edit b, hello)
  expect a.status() is :open(_) and b.status() == a.status()
}

// A has begun a step down, which B has welcomed. This returns A's proposal.
fn propose_a_step(edit a: Station, edit b: Station) -> Message {
  reply(edit a, reply(edit b, a.step_down() else panic("expected a step")))
}

test "an earlier version, which takes up a proposal from before its close, is closed again" {
  var (a, b) = open_ends()
  proposal = propose_a_step(edit a, edit b)
  var earlier_version = copy b
  expect hear(edit a, b.say_goodbye()) is none and hear(edit b, proposal) is none

  expect hear(edit earlier_version, reply(edit a, reply(edit earlier_version, proposal))) is none
  expect a.status() == :closed(:other_end) and earlier_version.status() == :closed(:other_end)
}

test "a goodbye changes nothing once the proposal that replaces its link has been answered" {
  var (a, b) = open_ends()
  proposal = propose_a_step(edit a, edit b)
  var closed = copy b
  goodbye = closed.say_goodbye()
  converse(edit a, edit b, proposal)
  if each(false, true) { _ = a.tick(1h) }
  before = a
  expect hear(edit a, goodbye) is none and a == before
}

test "a user's call gives way to the goodbye for a link that came of it, though it missed that" {
  var (a, b) = open_ends()
  _ = reply(edit b, reply(edit a, reply(edit b, a.call())))
  var hello: Message? = none
  for _ in 0..10 { hello = a.tick(3s) }
  proposal = reply(edit a, reply(edit b, hello else panic("expected to start over")))
  expect hear(edit a, b.say_goodbye()) is none and hear(edit b, proposal) is none
  expect a.status() == :closed(:other_end) and b.status() == :closed(:this_end)
}

test "a user's call stands after a restart, whichever seed the goodbye is addressed to" {
  var (_, b) = open_ends()
  var a = Station(device(), each(0, 3))
  _ = reply(edit a, reply(edit b, a.call()))
  hello = reply(edit a, b.say_goodbye())
  converse(edit a, edit b, hello)
  expect a.status() is :open(_) and b.status() == a.status()
}
