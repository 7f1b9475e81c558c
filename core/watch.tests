import ./message { Kind }
import ./retry_timer { Patience }
import ./settings { Settings }
import ./station { Reaction, Station }
import ./status { Failure }
import ./two_stations { converse, data_header, device, hear, open_ends, reply }

// Sleeps for just as long as it may, and returns what it then sends.
fn Station.wake(edit self) -> Message {
  @tick(@time_to_retry() else panic("nothing to wait for")) else panic("expected a message")
}

fn Station.hear_data_from(edit self, other: Station) -> Reaction {
  @receive(data_header(other), "data")
}

test "an idle end doesn't poll" {
  var a = Station(device(), 1, watch_interval: 10s)
  expect a.time_to_retry() is none and a.tick(24h) is none and a.status() == :idle
}

test "the end that was called polls an interval after it opens, and after each answer" {
  var (a, b) = open_ends()
  expect a.tick(9s) is none
  hello = b.call()
  converse(edit b, edit a, hello)
  for _ in 0..2 {
    expect a.time_to_retry() == 10s
    poll = a.wake()
    expect a.tick(2s) is none and a.time_to_retry() == 1s
    expect hear(edit a, reply(edit b, poll)) is none
  }
}

test "a poll is repeated as patience says, and changes nothing at the other end" {
  var a = Station(device(), 1, Patience { retry_after: 1s, max_tries: 3 }, 10s)
  var b = Station(device(), 2)
  hello = a.call()
  converse(edit a, edit b, hello)
  (poll, before) = (a.wake(), b)
  _ = reply(edit b, poll)
  expect b == before
  for _ in 0..2 { expect a.time_to_retry() == 1s and a.wake() == poll }
  expect a.time_to_retry() == 1s and not a.wake().is_poll() and a.status() == :failed(:no_answer)
}

test "only the first answer to the latest poll counts" {
  var (a, b) = open_ends()
  answer = reply(edit b, a.wake())
  _ = hear(edit a, answer)
  for elapsed in [5s, 5s] {
    _ = a.tick(elapsed)
    before = a
    expect hear(edit a, answer) is none and a == before
  }
}

test "an answer to a poll doesn't count once the link has opened again, or its tries have run out" {
  var (a, b) = open_ends()
  answer = reply(edit b, a.wake())
  if each(false, true) {
    hello = b.call()
    converse(edit b, edit a, hello)
    _ = a.wake()
  } else {
    for _ in 0..10 { _ = a.wake() }
  }

  before = a
  expect hear(edit a, answer) is none and a == before
}

test "data is no answer, and is still delivered when the tries have run out" {
  var (a, b) = open_ends()
  for second in 1..=200 {
    _ = a.tick(1s)
    expect a.hear_data_from(b).delivers
    expect if second < 40 { a.status() is :open(_) } else { a.status() == :failed(:no_answer) }
  }
}

test "a call that has failed is repeated less often once data shows that it's held up" {
  var (a, b) = open_ends()
  while a.status() is :open(_) { _ = a.wake() }
  (hears_data, wait) = each((false, 3s), (true, 9s))
  if hears_data { _ = a.hear_data_from(b) }
  hello = a.wake()
  expect a.time_to_retry() == wait

  converse(edit a, edit b, hello)
  while a.status() is :open(_) { _ = a.wake() }
  expect a.time_to_retry() == 3s
}

test "late ticks don't keep a dead link open for longer" {
  var (a, _) = open_ends()
  period = each(700ms, 2s, 7s, 39s, 1h)
  var time = 0s
  while a.status() is :open(_) {
    expect time < 40s
    _ = a.tick(period)
    time += period
  }

  expect time >= 40s
}

test "an end calls one interval after each failed call, or each finding of a loop" {
  var a = Station(device(), 1, Patience { max_tries: 1 }, 10s), hello = a.call()
  for _ in 0..3 {
    failure = each(Failure.no_answer, Failure.looped_back)
    expect (if failure == :no_answer { a.tick(3s) } else { hear(edit a, hello) }) is none
    expect a.status() == :failed(failure) and a.time_to_retry() == 10s
    expect a.tick(9s) is none

    earlier = replace(edit hello, a.wake())
    expect hello.kind == :hello and hello.from > earlier.from and a.status() == :failed(failure)
  }
}

test "a watching end calls one interval after it has given up on an offer" {
  var a = Station(device(), 1, Patience { max_tries: 1 }, 10s), b = Station(device(), 2)
  _ = reply(edit a, reply(edit b, a.call()))
  _ = reply(edit a, reply(edit b, a.wake()))
  expect a.tick(3s) is none and a.status() == :failed(:no_answer) and a.time_to_retry() == 10s

  hello = a.wake()
  converse(edit a, edit b, hello)
  expect a.status() is :open(_) and b.status() == a.status()
}

test "a watching end doesn't call again after a disagreement or circling" {
  var (a, b) = open_ends()
  proposal = reply(edit a, reply(edit b, a.call()))
  kind = each(Kind.refuse, Kind.circling)
  _ = hear(edit a, Message { kind, from: proposal.to, to: proposal.from, turn: 2 })
  expect a.status() is :failed(_) and a.time_to_retry() is none and a.tick(24h) is none
}

// The ways in which the other end can stop being open, without this end's hearing of it.
type Lapse = restart | restart_before_each_poll | lost_call | loop_found

test "an end calls on the second answer from one that's no longer open" {
  var (a, b) = open_ends()
  (lapse, is_older) = (each(Lapse.all), each(false, true))
  match lapse {
    :restart | :restart_before_each_poll => b = Station(device(), 3)
    :lost_call => _ = b.call()
    :loop_found => _ = hear(edit b, b.negotiator.test_for_loop() else panic("not open"))
  }

  // The version from before watching takes a poll for any other hello.
  var call: Message? = none
  for _ in 0..2 {
    expect call is none and a.status() is :open(_)
    poll = a.wake()
    call = hear(edit a, reply(edit b, if is_older { Message { ..poll, to: 0 } } else { poll }))
    if lapse == :restart_before_each_poll { b = Station(device(), 4) }
  }

  if is_older and lapse == :loop_found {
    expect call is none and a.status() is :open(_)
  } else {
    expect a.status() == :negotiating
    converse(edit a, edit b, call else panic("expected a call"))
    expect a.status() is :open(_) and b.status() == a.status()
  }
}

test "a watching end doesn't call while the other keeps changing before it has heard its welcome" {
  // A's proposal would stand if they crossed.
  var a = Station(device(), 9, watch_interval: 1ms), b = Station(device(), 2)
  hello = a.call()
  converse(edit a, edit b, hello)

  small = Settings { frame_size: :bytes_64, check: :crc32, escaping: :minimal }
  var welcome: Message? = none
  for _ in 0..5 {
    poll = a.wake()
    change = b.change(device().preferring(small))
    if welcome is some(stale) { expect hear(edit b, stale) is none }
    welcome = reply(edit a, change)
    expect hear(edit a, reply(edit b, poll)) is none
  }

  converse(edit a, edit b, welcome else panic("no welcome"))
  expect a.status() == :open(small) and b.status() == :open(small)
}

test "an answer from an end whose acceptance was lost is forgotten once it's open" {
  var (a, b) = open_ends()
  proposal = reply(edit b, reply(edit a, b.call()))
  acceptance = reply(edit a, proposal)
  expect hear(edit a, reply(edit b, a.wake())) is none
  _ = hear(edit b, acceptance)
  expect hear(edit a, reply(edit b, a.wake())) is none

  b = Station(device(), 3)
  expect hear(edit a, reply(edit b, a.wake())) is none
}

test "the numbers of polls never run into the tickets" {
  var (a, _) = open_ends()
  var end = a.negotiator, watch = Watch { ..Watch(10s, 1), poll_number: u64.max_value() }
  expect watch.tick(edit end, 10s)?.from == first_poll_number
}
