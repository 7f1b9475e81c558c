// The lemmas for the laws about watching and stepping down.

part of proved

// What an onlooker could remember about a watching end.
spec data Vigil { quiet: Int = 0, poll: u64? = none }

spec fn Vigil.after(self, before: Station, input: Input, end: Station, reply: Message?) -> Vigil {
  has_opened =
    before.status() is not :open(_) or end.negotiator.session != before.negotiator.session
  is_answered = input.message() is some(heard)
    and heard.kind == :welcome
    and heard.from != 0
    and heard.to == @poll
  if has_opened or is_answered { return Vigil {} }

  Vigil {
    quiet: if input is :tick(elapsed) { @quiet + elapsed.micros() } else { @quiet },
    poll: if reply is some(sent) and sent.is_poll() { sent.from } else { @poll },
  }
}

spec fn is_kept_by(vigil: Vigil, end: Station, interval: Interval, patience: Patience) -> Bool {
  watch = end.watch else return false
  watch.interval == interval
    and end.negotiator.patience() == patience
    and (if end.status() is :open(_) {
      vigil.quiet == watch.quiet_for.micros()
        and 0 <= vigil.quiet < interval.micros() + time_per_message(patience)
        and (if watch.is_polling { vigil.poll == watch.poll_number } else { vigil.poll is none })
    })
}

fn act_while_watching(edit end: Station, input: Input) -> Message? {
  claim every vigil: Vigil, interval: Interval, patience: Patience {
    if is_kept_by(vigil, old end, interval, patience) {
      is_kept_by(vigil.after(old end, input, end, result), end, interval, patience)
    }
  }

  act(edit end, input).reply
}

// Each step that's accepted leaves the settings lower. Each that's declined may leave them
// anywhere, but is never asked for again.
spec fn steps_left(end: Negotiator) -> Int {
  undeclined = settings_count - end.steps.declined.size()
  if end.phase is :open(in_use) { return undeclined * 9 + height(in_use) }
  if end.phase is :idle | :closed(_) | :failed(_) { return 0 }
  step = end.steps.current else return most_steps
  undeclined * 9 + (if end.steps.declined.has(step) { 8 } else { height(step) })
}

// A step's first offer is the step itself.
spec fn is_true_to_its_step(end: Negotiator) -> Bool {
  if end.phase is :offering(offered) and end.steps.current is some(step) {
    offered == step or end.steps.declined.has(step)
  }
}

fn act_and_count_steps_down(edit end: Station, input: Input) -> Message? {
  proved require is_true_to_its_step(end.negotiator)
  claim is_true_to_its_step(end.negotiator)
  claim if not begins_afresh(old end, input, end) {
    steps_left(end.negotiator) + Int(input is :step_down and result is not none)
      <= steps_left(old end.negotiator)
  }

  act(edit end, input).reply
}

// The end hasn't begun a step. If it's calling, it has either forgotten its steps, or is carrying
// on with a negotiation that was under way.
spec fn begins_no_step(was: Negotiator, now: Negotiator) -> Bool {
  (now.steps.current is none or now.steps.current == was.steps.current)
    and (if now.phase is :calling(_) {
      now.steps == StepsDown()
        or (was.is_waiting() and now.session == was.session and now.turn == was.turn)
    })
}

fn act_and_follow_the_step(edit end: Station, input: Input) {
  claim if input is not :step_down { begins_no_step(old end.negotiator, end.negotiator) }
  claim if input.is_users_call() { end.negotiator.steps == StepsDown() }

  if input.message() is some(heard) {
    // Working on a bare Negotiator first keeps each search well inside its limit.
    var bare = copy end.negotiator
    hear_and_follow_the_step(edit bare, heard)
    _ = act(edit end, input)
    prove identical(end.negotiator, bare)
      or identical(end.negotiator, old end.negotiator)
      or end.negotiator.steps == StepsDown()
  } else {
    _ = act(edit end, input)
  }
}

fn hear_and_follow_the_step(edit end: Negotiator, heard: Message) {
  claim begins_no_step(old end, end)

  _ = end.receive(heard)
}
