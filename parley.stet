// Lets the two ends of a serial link bargain over frame size, checks and escaping.
//
// A Link does no input or output, and reads no clock. Give it the bytes that arrive and the time
// that passes, and it hands what it has to send to a `write` function of yours. If that function
// fails, so does the call, and the frame is lost: the other end drops whatever was written of it.

pub module

must only panic explicitly

import ./core/agreement { Agreement }
import ./core/deframer { Damage, Deframer }
import ./core/frame { Framer, write_frame }
import ./core/message { Message }
import ./core/policy
import ./core/retry_timer
import ./core/settings
import ./core/station { Station, fits, message_header }
import ./core/status
import ./core/step_down { RecentFrames }
import ./core/watch

pub type FrameSize = settings.FrameSize
pub type Check = settings.Check
pub type Escaping = settings.Escaping
pub type Settings = settings.Settings
pub type Options = settings.Options

pub type Policy = policy.Policy
pub type Combination = policy.Combination
pub type NothingPermitted = policy.NothingPermitted
pub type NotPermitted = policy.NotPermitted
pub type Patience = retry_timer.Patience
pub type Interval = watch.Interval

pub type Status = status.Status
pub type Closer = status.Closer
pub type Failure = status.Failure
pub type Disagreement = status.Disagreement
pub type Obstacle = status.Obstacle

// How many frames an end has dealt with since it was made.
pub data Counts {
  sent: Size = 0,       // Frames of data for which `send` returned.
  delivered: Size = 0,  // Frames of data for which `deliver` returned.
  damaged: Size = 0,    // Frames that came malformed, too long for the buffer or with a bad check.
}

// One end of a link.
pub type Link {
  station: Station,
  framer: Framer,
  deframer: Deframer,
  recent: RecentFrames,
  counts: Counts = Counts {},
}
  // The buffer has room for any frame that the policy permits, with its header and its check.
  claim every permitted in @station.negotiator.policy.permitted {
    permitted.frame_size.bytes + 7 <= @deframer.buffer_size()
  }

  // No call forgets a frame that was cut short, unless it has abandoned it on the wire.
  claim every method {
    not old @framer.is_mid_frame or @framer.is_mid_frame or frame.abandon_frame returned _
  }

pub type SendError = not_open | too_large(FrameSize)

SendError is Shown {
  fn text(self) -> Text {
    match self {
      :not_open => "the link isn't open"
      :too_large(limit) => "the link's frames carry at most {limit.bytes} bytes"
    }
  }
}

// The seed has to differ from the other end's, and from any that this end had before a restart. A
// random number will do. A new Link is idle, and answers if the other end calls.
//
// An end that's given a `watch_interval` polls the other that often while the link is open, and
// calls that often once it has lost it. It also steps down if many frames arrive damaged.
pub fn Link.new(
  take own_policy: Policy,
  seed: u32,
  patience: Patience = Patience {},
  watch_interval: Interval? = none,
) -> Link {
  Link {
    framer: Framer(),
    deframer: Deframer(own_policy.largest_frame()),
    recent: RecentFrames(),
    station: Station(own_policy, seed, patience, watch_interval),
  }
}

pub fn Link.status(self) -> Status { @station.status() }

pub fn Link.policy(self) -> Policy { @station.negotiator.policy }

pub fn Link.is_watching(self) -> Bool { @station.watch is not none }

pub fn Link.counts(self) -> Counts { @counts }

// The size of this end's only buffer: 7 bytes more than the largest frame that it has ever
// permitted.
pub fn Link.buffer_size(self) -> Size { @deframer.buffer_size() }

// Starts a negotiation. It can be called in any state, and by both ends at once.
pub fn Link.connect<E>(edit self, write: fn([u8]) fails E) fails E {
  write_message(edit @framer, @station.call(), write)
}

// Negotiates again under a new policy, and grows the buffer if that permits larger frames. To ask
// for other settings with no risk of a disagreement, pass `link.policy().preferring(settings)`.
pub fn Link.change<E>(edit self, take new_policy: Policy, write: fn([u8]) fails E) fails E {
  @deframer.make_room_for(new_policy.largest_frame())
  write_message(edit @framer, @station.change(new_policy), write)
}

// Closes this end, in any state, until either user calls `connect` or `change`. It writes a
// goodbye if the link was open, and is closed even if that fails.
pub fn Link.close<E>(edit self, write: fn([u8]) fails E) fails E {
  claim @status() == :closed(:this_end)
  claim @policy() == (old self).policy() and @counts == old @counts
  claim @station.watch == old @station.watch
  claim Framer.write.calls.size == Int((old self).status() is :open(_)) except [write]

  write_message(edit @framer, @station.close(), write)
}

// Lets time pass, which may poll, send a message again or give up on an answer.
pub fn Link.tick<E>(edit self, elapsed: Duration, write: fn([u8]) fails E) fails E {
  require elapsed >= 0s

  write_message(edit @framer, @station.tick(elapsed), write)
}

// How long it is until `tick` has something to do, or none if this end isn't waiting for an answer
// or for its interval. An end that has failed may be waiting too, since it can call again by
// itself.
pub fn Link.time_to_retry(self) -> Duration? { @station.time_to_retry() }

// Sends one frame of data. The wire may lose it, and it isn't sent again.
pub fn Link.send<E>(edit self, payload: [u8], write: fn([u8]) fails E) fails SendError | E {
  // Data only leaves an open end, under its settings and on its own channel.
  claim before write_frame(header, bytes, _) {
    (old self).status() is :open(agreed)
      and fits(agreed, header, bytes.size)
      and bytes == payload
      and Agreement.held_by(old @station.negotiator)?.outgoing_header() == header
  } except [write]

  claim if (old self).status() is :open(agreed) and payload.size <= agreed.frame_size.bytes {
    Framer.write called
  } except [write]

  claim if succeeds { write_frame returned _ } except [write]
  claim identical(@station, old @station)
  claim @counts == Counts { ..old @counts, sent: old @counts.sent + Int(succeeds) }

  // A frame that it cuts short is remembered, so that the next call to write abandons it.
  claim if write_frame failed _ { @framer.is_mid_frame } except [write]

  agreement = Agreement.held_by(@station.negotiator) else fail SendError.not_open
  limit = agreement.settings.frame_size
  if payload.size > limit.bytes { fail SendError.too_large(limit) }
  @framer.write(agreement.outgoing_header(), payload, write)
  @counts.sent += 1
}

// Takes bytes from the wire, cut anywhere, and calls `deliver` with the payload of each frame of
// data. If `write` fails, only that reply is lost, and the call fails with the first such error
// once it has acted on all the bytes. If `deliver` fails, the call fails at once with that error,
// and the rest of the bytes are dropped.
pub fn Link.receive<E>(edit self, bytes: [u8], write: fn([u8]) fails E, deliver: fn([u8]) fails E)
    fails E {
  claim @buffer_size() == (old self).buffer_size()

  var write_error: E? = none
  @deframer.receive(bytes, arrival => match arrival {
    :good(header, payload) => {
      @recent.note_good()
      reaction = @station.receive(header, payload)
      write_reply(edit @framer, reaction.reply, write, edit write_error)
      if reaction.delivers {
        deliver(payload)
        @counts.delivered += 1
      }
    }
    :damaged(damage) => {
      @counts.damaged += 1
      reply = act_on_damage(edit @station, edit @recent, damage)
      write_reply(edit @framer, reply, write, edit write_error)
    }
  })

  if take write_error is some(error) { fail error }
}

// While the link is open, damage of either kind counts toward a step down. Otherwise none does, but
// a frame that was only too long may show that the other end believes that it's open.
fn act_on_damage(edit end: Station, edit recent: RecentFrames, damage: Damage) -> Message? {
  if end.status() is :open(_) {
    is_line_bad = recent.note_damaged(end.negotiator.session)
    return if is_line_bad { end.step_down() } else { none }
  }

  match damage {
    :too_long(header) => end.notice_long_frame(header)
    :garbled => none
  }
}

// A reply that can't be written mustn't stop `receive`, so the first error is kept for its end.
fn write_reply<E>(
  edit framer: Framer,
  reply: Message?,
  write: fn([u8]) fails E,
  edit first_error: E?,
) {
  write_message(edit framer, reply, write) catch error {
    if first_error is none { first_error = error }
  }
}

fn write_message<E>(edit framer: Framer, outgoing: Message?, write: fn([u8]) fails E) fails E {
  if outgoing is some(it) { framer.write(message_header, it.encode(), write) }
}
