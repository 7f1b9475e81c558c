// When a message that hasn't been answered is sent again, and when its tries have run out.

must only panic explicitly

// How long an end waits for each answer, and how many times it sends a message. `max_tries` is also
// how many times in a row it starts over when an offer goes unanswered.
pub data Patience { retry_after: Duration = 3s, max_tries: Int = 10 }
  where retry_after > 0s and max_tries >= 1

internal fn Patience.time_for_all_tries(self) -> Duration { @retry_after * @max_tries }

// On a line that's only just fast enough, repeats and their answers fill it, so a queue never
// drains, and every offer times out behind the repeats of the one before. An end that's starting
// over or calling again after being held up waits this many times as long between its tries.
const held_up_spacing = 3

// Times the message that an end is waiting to have answered.
pub type RetryTimer {
  pub readonly patience: Patience,

  // A longer wait uses up more than one retry, so a message gets the same time however often it's
  // sent.
  pub readonly retries_left: Int = 0,
  pub readonly time_to_retry: Duration = 0s,

  // Whether the last answer took `retry_after` or longer, or there has since been another sign that
  // answers are waiting in a queue.
  pub readonly is_held_up: Bool = false,
}
  claim 0 <= @retries_left < @patience.max_tries and 0s <= @time_to_retry
  claim @time_to_retry.micros()
    <= (@patience.max_tries - @retries_left) * @patience.retry_after.micros()

pub fn RetryTimer.new(patience: Patience) -> RetryTimer { RetryTimer { patience } }

// Begins to time a message that has just been sent for the first time. An end is trying again if it
// has started over, or is calling after a failure.
pub fn RetryTimer.start(edit self, is_trying_again: Bool) {
  @wait(@patience.max_tries, is_trying_again)
}

pub type Verdict = keep_waiting | send_again | out_of_tries

// Lets time pass, and says what to do about the message.
pub fn RetryTimer.tick(edit self, elapsed: Duration, is_trying_again: Bool) -> Verdict {
  require elapsed >= 0s

  if elapsed < @time_to_retry {
    @time_to_retry -= elapsed
    return :keep_waiting
  }

  if @retries_left == 0 { return :out_of_tries }
  @wait(@retries_left, is_trying_again)
  :send_again
}

// Whether it's just as it was before, but for this much less time to wait.
pub spec fn RetryTimer.has_only_run_down(self, before: RetryTimer, elapsed: Duration) -> Bool {
  @time_to_retry == before.time_to_retry - elapsed
    and @patience == before.patience
    and @retries_left == before.retries_left
    and @is_held_up == before.is_held_up
}

// Waits for the answer to a message that has just been sent, with this many tries left in all.
fn RetryTimer.wait(edit self, tries: Int, is_trying_again: Bool) {
  proved require 1 <= tries <= @patience.max_tries

  spacing = if @is_held_up and is_trying_again { min(held_up_spacing, tries) } else { 1 }
  @retries_left = tries - spacing
  @time_to_retry = @patience.retry_after * spacing
}

// The message has been answered within its tries.
pub fn RetryTimer.note_answer(edit self) {
  waited = @patience.retry_after * (@patience.max_tries - @retries_left) - @time_to_retry
  @is_held_up = waited >= @patience.retry_after
}

pub fn RetryTimer.note_hold_up(edit self) { @is_held_up = true }
