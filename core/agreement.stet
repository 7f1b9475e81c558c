// Which data frames belong to a link.

must only panic explicitly

import ./frame { Header, Style }
import ./negotiator { Negotiator }
import ./retry_timer { Patience }
import ./settings { Settings }
import ./ticket { Session, Ticket, seed_of }

const data_bit: u16 = 0x8000

pub fn is_data(header: Header) -> Bool { (header.channel & data_bit) != 0 }

pub data Agreement { session: Session, settings: Settings }

pub fn Agreement.held_by(end: Negotiator) -> Agreement? {
  :open(settings) = end.phase else return none
  Agreement { session: end.session, settings }
}

// Whether a frame that has arrived is the other end's data, sent under this agreement.
pub fn Agreement.admits(self, header: Header, payload_size: Size) -> Bool {
  header == @incoming_header() and payload_size <= @settings.frame_size.bytes
}

pub fn Agreement.incoming_header(self) -> Header { @header(@session.theirs, @session.mine) }

pub fn Agreement.outgoing_header(self) -> Header { @header(@session.mine, @session.theirs) }

// A data channel is a 1 bit, 14 bits that stand for the session, and a bit for the direction. They
// keep out data from other sessions, and show when an end's own data has come back to it.
fn Agreement.header(self, from: Ticket, to: Ticket) -> Header {
  claim result.style.check == @settings.check and result.style.escaping == @settings.escaping
  claim is_data(result) and (result.channel & 1) == Int(from > to)

  sum = from +% to
  digest = u16.wrap(sum +% seed_of(sum) *% 0x9e37)  // The seeds tell restarts apart.
  Header {
    style: Style { check: @settings.check, escaping: @settings.escaping },
    channel: data_bit | (digest <<% 1) | (if from > to { 1 } else { 0 }),
  }
}

// An agreement under which data may arrive, and how much longer that may go on for while this end's
// policy forbids its settings.
pub data Expectation { agreement: Agreement, grace: Duration }

// The other end opens first when it accepts an offer, and goes on sending until it hears of a
// change, so these are needed even while the link isn't open.
pub type Expected {
  pub readonly latest: Expectation? = none,   // What this end last offered or agreed to.
  pub readonly earlier: Expectation? = none,  // An earlier session's, until the latest one opens.
}

pub fn Expected.new() -> Expected { Expected {} }

// Call this after each message that the end has received.
pub fn Expected.follow(edit self, end: Negotiator) {
  settings = match end.phase {
    :offering(settings) | :open(settings) => settings
    :idle | :calling(_) | :overdue | :closed(_) | :failed(_) => return
  }

  // The other end uses up its ticket when it joins a session. If it still has the same one, it
  // never heard the latest offer, and may still be open under the earlier agreement.
  if @latest is some(latest) and latest.agreement.session.theirs != end.session.theirs {
    @earlier = latest
  }

  if end.phase is :open(_) { @earlier = none }
  agreement = Agreement { session: end.session, settings }
  @latest = Expectation { agreement, grace: full_grace(end.patience()) }
}

// The other end stops sending when it has heard a hello and a proposal, and each may take all of
// its tries.
pub fn full_grace(patience: Patience) -> Duration { patience.time_for_all_tries() * 2 }

// Forgets the settings that the end's policy forbids, once it has stopped negotiating or their
// grace has run out. The other end may never hear of the change, so it can't be relied on to stop.
// An end that's closed forgets them all.
pub fn Expected.expire(edit self, end: Negotiator, elapsed: Duration) {
  @latest = aged(@latest, end, elapsed)
  @earlier = aged(@earlier, end, elapsed)
}

fn aged(expectation: Expectation?, end: Negotiator, elapsed: Duration) -> Expectation? {
  it = try expectation
  if end.phase is :closed(_) { return none }
  if end.policy.permits(it.agreement.settings) { return it }
  if end.status() != :negotiating or elapsed >= it.grace { return none }
  Expectation { ..it, grace: it.grace - elapsed }
}

pub fn Expected.admits(self, header: Header, payload_size: Size) -> Bool {
  @any(agreement => agreement.admits(header, payload_size))
}

// Whether a frame that has arrived looks like one that this end sent.
pub fn Expected.is_echo(self, header: Header) -> Bool {
  @any(agreement => agreement.outgoing_header() == header)
}

fn Expected.any(self, matches: fn(Agreement) -> Bool) -> Bool {
  (@latest is some(latest) and matches(latest.agreement))
    or (@earlier is some(earlier) and matches(earlier.agreement))
}
