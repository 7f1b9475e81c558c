// The steps for the laws about which data an end delivers.

part of proved

// Everything that the end expects is something that it has offered or accepted.
spec fn expects_only(end: Station, sent: [Message]) -> Bool {
  was_sent(end.expected.latest, sent) and was_sent(end.expected.earlier, sent)
}

spec fn was_sent(expectation: Expectation?, sent: [Message]) -> Bool {
  it = expectation else return true
  any message in sent { agreement_in(message) == it.agreement }
}

fn act_and_record(edit end: Station, edit sent: List<Message>, input: Input) -> Reaction {
  proved require expects_only(end, sent)
  claim expects_only(end, sent)
  claim if input is :frame(header, payload) and result.delivers {
    was_agreed(header, payload.size, sent)
  }

  reaction = act(edit end, input)
  if reaction.reply is some(message) { sent.push(message) }
  reaction
}

// Any agreement that would let this frame in has no more than this much grace left.
spec fn runs_out_within(end: Station, header: Header, size: Size, time: Duration) -> Bool {
  has_grace_within(end.expected.latest, header, size, time)
    and has_grace_within(end.expected.earlier, header, size, time)
}

spec fn has_grace_within(
  expectation: Expectation?,
  header: Header,
  size: Size,
  time: Duration,
) -> Bool {
  it = expectation else return true
  if fits(it.agreement.settings, header, size) { it.grace <= time }
}

fn act_while_forbidden(
  edit end: Station,
  edit time_left: Duration,
  input: Input,
  header: Header,
  size: Size,
) {
  proved require not is_permitted(end.negotiator.policy, header, size)
  proved require if input is :change(policy) { not is_permitted(policy, header, size) }
  proved require runs_out_within(end, header, size, time_left)
  claim not is_permitted(end.negotiator.policy, header, size)
  claim runs_out_within(end, header, size, time_left)

  _ = act(edit end, input)
  if input is :tick(elapsed) { time_left -= elapsed }
}
