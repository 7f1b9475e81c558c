// The laws would say little if the runs that they describe never got anywhere.

import ./core/settings { Check, Settings }

fn start(checks: [Check], seed: u32) -> Start {
  Start { policy: Policy([:bytes_64], checks, [:minimal]), seed }
}

test "two ends can open, restart, and open again with other settings" {
  moves: List<Move> = [
    :at_a(:input(:call)),
    :at_b(:hear_other(0)),
    :at_a(:hear_other(0)),
    :at_b(:hear_other(1)),
    :at_a(:hear_other(1)),
    :at_a(:restart(start([:sum8], 2))),
    :at_a(:input(:call)),
    :at_b(:hear_other(2)),
    :at_a(:hear_other(2)),
    :at_b(:hear_other(3)),
    :at_a(:hear_other(3)),
  ]

  (count, check) = each((5, Check.crc16), (11, Check.sum8))
  (a, b) = run_two_ends(start([:crc16], 1), start([:sum8, :crc16], 9), moves[..count])
  expected = Settings { frame_size: :bytes_64, check, escaping: :minimal }
  expect a.status() == :open(expected) and b.status() == :open(expected)
}

test "ends with different seeds can be run on a clean wire, again and again" {
  (checks, opens) = each(([Check.crc16, :sum8], true), ([Check.crc16, :crc16], false))
  var a = start([:crc32, :sum8], 1).end(), b = start(checks, 2).end()
  for _ in 0..3 {
    negotiate_on_a_clean_wire(edit a, edit b)
    negotiate_on_a_clean_wire(edit b, edit a)
    expect (a.status() is :open(_)) == opens and (b.status() is :open(_)) == opens
  }
}

test "two ends that are open can step down on a clean wire, again and again" {
  policy = Policy([:bytes_256, :bytes_64], [:crc16], [:minimal, :xon_xoff])
  var a = Start { policy, seed: 1, watch_interval: 10s }.end(), b = Start { policy, seed: 2 }.end()
  negotiate_on_a_clean_wire(edit a, edit b)
  for size in [256, 64, 64] {
    step_down_on_a_clean_wire(edit a, edit b)
    expect b.status() is :open(it) and it.frame_size.bytes == size and it.escaping == :xon_xoff
  }
}

test "an open end can be closed on a clean wire, while the other end calls by itself" {
  var a = start([:crc16], 1).end(), b = Start { ..start([:crc16], 2), watch_interval: 10s }.end()
  negotiate_on_a_clean_wire(edit a, edit b)
  header = (Agreement.held_by(a.negotiator) else panic("not open")).outgoing_header()
  meanwhile: List<Input> = [:frame(header, [1]), :tick(1h), :frame(header, [2])]
  expect close_on_a_clean_wire(edit a, edit b, meanwhile)
  expect b.status() == :closed(:other_end)
}

test "an open end can be closed while the other proposes a step that it had answered" {
  policy = Policy([:bytes_256, :bytes_64], [:crc16], [:minimal])
  var a = Start { policy, seed: 1 }.end(), b = Start { policy, seed: 2, watch_interval: 10s }.end()
  negotiate_on_a_clean_wire(edit a, edit b)
  welcome = Message {
    kind: :welcome,
    from: a.negotiator.next_ticket,
    to: b.negotiator.next_ticket + 1,
  }

  meanwhile: List<Input> = [:step_down, :frame(message_header, copy welcome.encode()[..])]
  expect close_on_a_clean_wire(edit a, edit b, meanwhile)
  expect b.negotiator.is_unanswered and b.status() == :closed(:other_end)
}

test "an end stays closed though a proposal was on its way" {
  var a = start([:crc16], 1).end(), b = start([:crc16], 2).end()
  welcome = hear(edit b, a.call()) else panic("no welcome")
  stays_closed(edit b, [hear(edit a, welcome) else panic("no proposal")])
  expect b.status() == :closed(:this_end)
}
