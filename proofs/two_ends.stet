// Why two open ends agree. Each kind of event is shown to preserve `are_consistent`.
//
// An end only joins a session on a message to its next ticket, so the tickets that it holds for the
// other end never go down. That puts two open ends in the same session. Within a session they take
// turns, so only one of them can accept, and the other opens on that acceptance.

part of proved

// One of the two devices, and what an onlooker could remember about it.
type Side {
  station: Station,
  sent: List<Message> = [],
  latest: Session = Session {},  // Its latest session, even if it has restarted since.
  first_ticket: Ticket,
  last_ticket: Ticket,
}

fn Side.end(self) -> read Negotiator { @station.negotiator }

fn happen(edit side: Side, other: Side, event: Event) {
  proved require are_consistent(side, other)
  claim are_consistent(side, other)
  claim if reports_a_loop(side.station) {
    reports_a_loop(old side.station) or event is :hear_self(_)
  }

  if side.end().next_ticket >= side.last_ticket { return }
  match event {
    :input(input) => if input.message() is none { take_input(edit side, other, input) }
    :restart(start) => restart(edit side, other, start)
    :hear_other(at) => if at < other.sent.size { hear_other(edit side, other, other.sent[at]) }
    :hear_self(at) => if at < side.sent.size { hear_self(edit side, other, side.sent[at]) }
  }
}

fn take_input(edit side: Side, other: Side, input: Input) {
  proved require input.message() is none
  proved require are_consistent(side, other) and side.end().next_ticket < side.last_ticket
  claim are_consistent(side, other)
  claim if reports_a_loop(side.station) { reports_a_loop(old side.station) }

  side.record(act(edit side.station, input).reply)
}

fn restart(edit side: Side, other: Side, start: Start) {
  proved require are_consistent(side, other)
  claim are_consistent(side, other)
  claim if reports_a_loop(side.station) { reports_a_loop(old side.station) }

  fresh = start.end()
  if side.end().next_ticket < fresh.negotiator.next_ticket <= side.last_ticket {
    side.station = fresh
  }
}

fn hear_other(edit side: Side, other: Side, message: Message) {
  proved require are_consistent(side, other) and side.end().next_ticket < side.last_ticket
  proved require could_have_sent(other, side, message)
  claim are_consistent(side, other)
  claim if reports_a_loop(side.station) { reports_a_loop(old side.station) }

  reply = hear(edit side.station, message)
  side.record(reply)

  // Taking the parts one at a time keeps each search well inside its limit.
  prove has_sound_tickets(side, other)
  prove has_sound_tickets(other, side)
  prove if side.end().phase is :open(mine) and other.end().phase is :open(theirs) {
    mine.options().settings() == mine and theirs.options().settings() == theirs
  }

  prove is_rightly_open(side, other)
}

fn hear_self(edit side: Side, other: Side, message: Message) {
  proved require are_consistent(side, other) and side.end().next_ticket < side.last_ticket
  proved require could_have_sent(side, other, message)
  claim are_consistent(side, other)

  side.record(hear(edit side.station, message))
}

fn Side.record(edit self, output: Message?) {
  if output is some(message) { @sent.push(message) }
  if @end().session.mine != 0 { @latest = @end().session }
}

spec fn are_consistent(x: Side, y: Side) -> Bool {
  (x.last_ticket < y.first_ticket or y.last_ticket < x.first_ticket)
    and has_sound_tickets(x, y)
    and has_sound_tickets(y, x)
    and is_rightly_open(x, y)
    and is_rightly_open(y, x)
    and (every message in x.sent { could_have_sent(x, y, message) })
    and (every message in y.sent { could_have_sent(y, x, message) })
}

spec fn Side.has_reached(self, ticket: Ticket) -> Bool {
  @first_ticket <= ticket <= @end().next_ticket
}

spec fn has_sound_tickets(x: Side, y: Side) -> Bool {
  is_in_session = x.end().phase is :offering(_) | :open(_) or x.end().has_last_word()
  0 < x.first_ticket <= x.end().next_ticket <= x.last_ticket < first_poll_number
    and x.latest.mine < x.end().next_ticket
    and (x.latest == Session {} or x.has_reached(x.latest.mine) and y.has_reached(x.latest.theirs))
    and (x.end().session == x.latest or x.end().session == Session {})
    and (if is_in_session { x.end().session.mine != 0 })
    and (if x.end().phase is :offering(_) { not x.end().has_last_word() })
    and (if x.latest.theirs == y.end().next_ticket { x.latest.mine >= y.latest.theirs })
}

// If x is open, then y has been in x's session. If y is still waiting there, x has accepted its
// offer.
spec fn is_rightly_open(x: Side, y: Side) -> Bool {
  :open(settings) = x.end().phase else return true
  is_shared = x.latest.mine == y.latest.theirs and x.latest.theirs == y.latest.mine
  x.latest.theirs <= y.latest.mine
    and x.latest.mine <= y.latest.theirs
    and (if is_shared and y.end().phase is :offering(_) {
      x.end().has_last_word() and x.end().turn <= y.end().turn + 1
    })
    and (if y.end().phase is :open(theirs) { settings == theirs })
}

spec fn could_have_sent(x: Side, y: Side, message: Message) -> Bool {
  if message.is_poll() {
    return message.from >= first_poll_number and y.has_reached(message.to)
  }

  x.has_reached(message.from)
    and (if message.to == y.end().next_ticket { message.from >= y.latest.theirs })
    and (if message.from == x.latest.mine { fits_session(x, message) })
    and match message.kind {
      :hello => message.to == 0
      // A looped cable can make an end welcome an old hello of its own.
      :welcome => y.has_reached(message.to)
        or x.first_ticket <= message.to < x.end().next_ticket
        or message.to >= first_poll_number
      :offer | :accept | :refuse | :circling | :goodbye => y.has_reached(message.to)
        and message.from <= x.latest.mine
        and message.to <= x.latest.theirs
    }
}

// What x's state says about a message that it sent in its latest session.
spec fn fits_session(x: Side, message: Message) -> Bool {
  match (message.kind, x.end().phase) {
    (:accept, :offering(_)) => false
    (:accept, :open(settings)) => message.options == settings.options()
    (:offer, :offering(_)) => message.turn <= x.end().turn
    // It came before the offer that x accepted, or else it's a proposal that x withdrew.
    (:offer, :open(_)) if x.end().has_last_word() =>
      message.turn < x.end().turn - 1 or (message.turn == 1 and x.latest.mine < x.latest.theirs)
    else => true
  }
}
