// The lemmas for the laws about which data an end delivers.

part of proved

// Everything that the end expects is something that it has offered or accepted.
spec fn expects_only(end: Station, sent: [Message]) -> Bool {
  was_sent(end.expected.latest, sent) and was_sent(end.expected.earlier, sent)
}

spec fn was_sent(expectation: Expectation?, sent: [Message]) -> Bool {
  it = expectation else return true
  any message in sent { agreement_in(message) == it.agreement }
}

fn act_and_record(edit end: Station, edit sent: List<Message>, input: Input) -> Reaction {
  proved require expects_only(end, sent)
  claim expects_only(end, sent)
  claim if input is :frame(header, payload) and result.delivers {
    was_agreed(header, payload.size, sent)
  }

  reaction = act_and_expect(edit end, input)
  if reaction.reply is some(message) { sent.push(message) }
  reaction
}

// An end only comes to expect what it has just offered or accepted.
fn act_and_expect(edit end: Station, input: Input) -> Reaction {
  claim is_accounted_for(end.expected.latest, old end, result.reply)
  claim is_accounted_for(end.expected.earlier, old end, result.reply)
  claim if input is :frame(header, payload) and result.delivers {
    end.expected.admits(header, payload.size)
  }

  if input.message() is some(heard) {
    // Working on a bare Negotiator first keeps each search well inside its limit.
    var bare = copy end.negotiator
    bare_reply = hear_and_agree(edit bare, heard)
    reaction = act(edit end, input)
    prove follows_negotiator(old end, end, reaction.reply, bare, bare_reply)
    return reaction
  }

  act(edit end, input)
}

fn hear_and_agree(edit end: Negotiator, heard: Message) -> Message? {
  claim if end.phase is :offering(settings) | :open(settings) {
    (end.session == old end.session
        and old end.phase is :offering(was) | :open(was)
        and was == settings)
      or (result is some(sent)
        and agreement_in(sent) == Agreement { session: end.session, settings })
  }

  end.receive(heard)
}

spec fn is_accounted_for(expectation: Expectation?, before: Station, reply: Message?) -> Bool {
  it = expectation else return true
  before.expected.latest?.agreement == it.agreement
    or before.expected.earlier?.agreement == it.agreement
    or (reply is some(sent) and agreement_in(sent) == it.agreement)
}

// Any agreement that would let this frame in has no more than this much grace left.
spec fn runs_out_within(end: Station, header: Header, size: Size, time: Duration) -> Bool {
  has_grace_within(end.expected.latest, header, size, time)
    and has_grace_within(end.expected.earlier, header, size, time)
}

spec fn has_grace_within(
  expectation: Expectation?,
  header: Header,
  size: Size,
  time: Duration,
) -> Bool {
  it = expectation else return true
  if fits(it.agreement.settings, header, size) { it.grace <= time }
}

fn act_while_forbidden(
  edit end: Station,
  edit time_left: Duration,
  input: Input,
  header: Header,
  size: Size,
) {
  proved require not is_permitted(end.negotiator.policy, header, size)
  proved require if input is :change(policy) { not is_permitted(policy, header, size) }
  proved require runs_out_within(end, header, size, time_left)
  claim not is_permitted(end.negotiator.policy, header, size)
  claim runs_out_within(end, header, size, time_left)

  _ = act(edit end, input)
  if input is :tick(elapsed) { time_left -= elapsed }
}
