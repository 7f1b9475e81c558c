// One end of a link, in terms of whole frames. A Link only adds the framing to this.

must only panic explicitly

import ./agreement { Agreement, Expectation, Expected, full_grace, is_data }
import ./frame { Header, Style }
import ./message { Message }
import ./negotiator { Negotiator }
import ./policy { Policy }
import ./retry_timer { Patience }
import ./settings { Settings }
import ./status { Status }
import ./step_down { next_step }
import ./watch { Interval, Watch, is_on_duty }

// Messages always have the strongest check and the most escaping, whatever has been agreed for
// data. So the ends can still bargain when the agreed settings turn out not to suit the line.
pub const message_header = Header {
  style: Style { check: :crc32, escaping: :controls },
  channel: 0x4c4e,
}

pub type Station {
  pub readonly negotiator: Negotiator,
  pub readonly expected: Expected,
  pub readonly watch: Watch?,
}
  claim if @negotiator.phase is :offering(settings) | :open(settings) {
    @expected.latest is some(latest)
      and latest.agreement == Agreement { session: @negotiator.session, settings }
      and latest.grace == full_grace(@negotiator.patience())
  }

  claim if @negotiator.phase is :open(_) { @expected.earlier is none }
  claim if @negotiator.phase is :closed(_) {
    @expected.latest is none and @expected.earlier is none
  }
  claim if @watch is none { @negotiator.steps.current is none }
  claim may_expect(@negotiator, @expected.latest) and may_expect(@negotiator, @expected.earlier)

// Forbidden settings are only expected during a negotiation, and while they have some grace left.
spec fn may_expect(end: Negotiator, expectation: Expectation?) -> Bool {
  it = expectation else return true
  0s < it.grace <= full_grace(end.patience())
    and (end.policy.permits(it.agreement.settings) or end.status() == :negotiating)
}

// What an end does about a frame that has arrived.
pub data Reaction { reply: Message? = none, delivers: Bool = false }

pub fn Station.new(
  take policy: Policy,
  seed: u32,
  patience: Patience = Patience {},
  watch_interval: Interval? = none,
) -> Station {
  Station {
    negotiator: Negotiator(policy, seed, patience),
    expected: Expected(),
    watch: watch_interval.map(interval => Watch(interval, seed)),
  }
}

pub fn Station.status(self) -> Status { @negotiator.status() }

pub fn Station.call(edit self) -> Message { @negotiator.call() }

pub fn Station.change(edit self, take policy: Policy) -> Message { @negotiator.change(policy) }

pub fn Station.close(edit self) -> Message? {
  goodbye = @negotiator.close()
  @expected.expire(@negotiator, 0s)
  goodbye
}

// Acts on a line that has been found bad.
pub fn Station.step_down(edit self) -> Message? {
  spec end = old @negotiator
  claim if old @watch is not none and end.status() is :open(in_use) {
    step = next_step(in_use, end.policy, end.bargain.refused, end.steps.declined)
    if step is none {
      result is none
    } else {
      result?.kind == :hello and @negotiator.steps.current == step
    }
  } else {
    result is none
  }

  claim if result is none { identical(self, old self) }

  if @watch is none { none } else { @negotiator.step_down() }
}

// How long it is until `tick` has something to do, if it ever will.
pub fn Station.time_to_retry(self) -> Duration? {
  // A watching end only rests while it's idle or closed, or after a disagreement or circling.
  claim (result is not none)
    == (@negotiator.is_waiting()
      or @watch is not none and @status() is :open(_) | :failed(:no_answer) | :failed(:looped_back))

  if @negotiator.is_waiting() { return @negotiator.timer.time_to_retry }
  if is_on_duty(@negotiator) { @watch?.time_to_act(@negotiator) } else { none }
}

pub fn Station.tick(edit self, elapsed: Duration) -> Message? {
  require elapsed >= 0s

  // Time alone never opens a link or withdraws an explanation, and only closes a watched link.
  claim match (old self).status() {
    :open(_) if old @watch is not none =>
      identical(@negotiator, old @negotiator) or @status() == :failed(:no_answer)
    :idle | :open(_) | :closed(_) => identical(self, old self)
    :negotiating => @status() is :negotiating | :failed(:no_answer)
    :failed(_) => @status() is :failed(_)
  }

  // It sends something or gives up exactly when `time_to_retry` said that it would.
  claim (result is not none or @negotiator.phase != old @negotiator.phase)
    == ((old self).time_to_retry() is some(time) and elapsed >= time)

  claim if result is some(sent) { @negotiator.has_signed(sent) }

  retry = pass_time(edit @negotiator, edit @watch, elapsed)
  @expected.expire(@negotiator, elapsed)
  retry
}

fn pass_time(edit end: Negotiator, edit watch: Watch?, elapsed: Duration) -> Message? {
  require elapsed >= 0s

  if edit watch is some(it) {
    if is_on_duty(end) { return it.tick(edit end, elapsed) }
    if end.is_waiting() { it.restart() }  // If it gives up now, the interval begins now.
  }

  end.tick(elapsed)
}

// Acts on a frame that has passed its check.
pub fn Station.receive(edit self, header: Header, payload: [u8]) -> Reaction {
  // An open end delivers exactly the frames that keep to its agreement.
  claim if Agreement.held_by(old @negotiator) is some(agreement) {
    result.delivers == agreement.admits(header, payload.size)
  }

  // Unless an end is negotiating, its policy permits whatever it delivers.
  claim if result.delivers and @status() != :negotiating {
    is_permitted(@negotiator.policy, header, payload.size)
  }

  // A stale message changes nothing, not even which data is expected.
  claim if message_in(header, payload) is some(message) and (old self).is_stale(message) {
    identical(self, old self)
  }

  // An explanation stands until the other end answers the latest call, makes one or says goodbye.
  claim if (old self).status() is :failed(_) and @status() is not :failed(_) {
    message_in(header, payload)?.to == old @negotiator.next_ticket
      or (message_in(header, payload)?.kind == :goodbye and @status() == :closed(:other_end))
  }

  // Nothing but a message can change an open end, except that data clears its false starts.
  claim if message_in(header, payload) is none and (old self).status() is :open(_) {
    identical(@negotiator.without_false_starts(), (old @negotiator).without_false_starts())
      and @expected == old @expected
  }

  claim if result.reply is some(sent) { @negotiator.has_signed(sent) }

  if header == message_header {
    message = Message.decode(payload) else return Reaction {}
    reply = pass_message(edit @negotiator, edit @watch, message)
    @expected.follow(@negotiator)
    @expected.expire(@negotiator, 0s)
    return Reaction { reply }
  }

  if @expected.is_echo(header) { return Reaction { reply: @negotiator.test_for_loop() } }
  if not is_data(header) { return Reaction {} }

  reply = @negotiator.notice_data()
  Reaction {
    reply,
    delivers: @negotiator.phase is not :failed(_) and @expected.admits(header, payload.size),
  }
}

// Acts on a frame that passed its check but didn't fit the buffer, while the link isn't open. It
// can't be delivered, but if it's the other end's data, it may prompt a call as any data does.
pub fn Station.notice_long_frame(edit self, header: Header) -> Message? {
  proved require @status() is not :open(_)

  if is_data(header) and not @expected.is_echo(header) { @negotiator.notice_data() } else { none }
}

fn pass_message(edit end: Negotiator, edit watch: Watch?, message: Message) -> Message? {
  if edit watch is some(it) and it.is_answered_by(end, message) {
    return it.take_answer(edit end, message)
  }

  before = (end.session, end.phase)
  reply = end.receive(message)
  if (end.session, end.phase) != before and edit watch is some(it) { it.restart() }
  reply
}

// The Negotiator doesn't know about polls, so it takes any answer to one for stale.
spec fn Station.is_stale(self, message: Message) -> Bool {
  answers_poll = @watch is some(watch)
    and @status() is :open(_)
    and watch.is_polling
    and message.kind == :welcome
    and message.to == watch.poll_number
  @negotiator.is_stale(message) and not answers_poll
}

pub spec fn message_in(header: Header, payload: [u8]) -> Message? {
  is_protected = header.style.check == :crc32 and header.style.escaping == :controls
  if is_protected and header.channel == 0x4c4e { Message.decode(payload) } else { none }
}

// Whether a frame could have been sent under these settings.
pub spec fn fits(settings: Settings, header: Header, payload_size: Int) -> Bool {
  header.style.check == settings.check
    and header.style.escaping == settings.escaping
    and payload_size <= settings.frame_size.bytes
}

pub spec fn is_permitted(policy: Policy, header: Header, payload_size: Int) -> Bool {
  any settings in policy.permitted { fits(settings, header, payload_size) }
}
