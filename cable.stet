// A simulated serial cable with a Link at each end, for demos and tests. Time is simulated too, and
// the same seed always gives the same faults.

pub module

must only panic explicitly

import random
import ./parley { Link, Policy, SendError }

pub type Chance = F64 where 0.0 <= it <= 1.0

pub type Plug = connected | unplugged | looped_back

pub data Line {
  baud: u32 = 9600,  // A byte takes ten bits.
  byte_loss: Chance = 0.0,
  byte_damage: Chance = 0.0,        // One bit of the byte is flipped.
  swallows_xon_xoff: Bool = false,  // As a modem with software flow control does.
  plug: Plug = :connected,          // When it's looped back, each end hears only itself.
} where baud > 0

// The bytes that have been written to a port, and haven't left yet.
type Queue { written: List<u8> = [], gone: Size = 0 } where gone <= written.size

fn Queue.bytes(self) -> [u8] { @written[@gone..] }

fn Queue.extend(edit self, bytes: [u8]) { @written.extend(bytes) }

// What's left is only moved up once as much has gone, so the time grows in step with the data.
fn Queue.drop_first(edit self, count: Size) {
  require count <= @written.size - @gone

  @gone += count
  if @gone >= @written.size - @gone { @written.remove_range(0, replace(edit @gone, 0)) }
}

// A Link, and the buffers that stand for its serial port and its application.
pub type End { pub link: Link, pub received: List<List<u8>> = [], unsent: Queue = Queue {} }

pub fn End.connect(edit self) { @link.connect(bytes => @unsent.extend(bytes)) }

pub fn End.change(edit self, take policy: Policy) {
  @link.change(policy, bytes => @unsent.extend(bytes))
}

pub fn End.close(edit self) { @link.close(bytes => @unsent.extend(bytes)) }

pub fn End.send(edit self, payload: [u8]) fails SendError {
  @link.send(payload, bytes => @unsent.extend(bytes))
}

fn End.step(edit self, arrived: [u8]) {
  @link.tick(time_step, bytes => @unsent.extend(bytes))
  @link.receive(arrived, bytes => @unsent.extend(bytes), payload => @received.push(payload))
}

// A watching end always has another poll or call to come, so those aren't waited for.
fn End.is_busy(self) -> Bool {
  if @link.is_watching() {
    @link.status() == :negotiating
  } else {
    @link.time_to_retry() is not none
  }
}

fn End.is_quiet(self) -> Bool { @unsent.bytes().is_empty() and not @is_busy() }

const time_step = 10ms
const baud_for_a_byte_each_step = 1000

// Its ends and its line may be changed between runs, as to restart a device or pull the plug.
pub type Cable {
  pub a: End,
  pub b: End,
  pub line: Line,
  pub readonly elapsed: Duration = 0s,
  rng: random.Rng,
  spare_baud: u32 = 0,  // What was left over from the last step, which wasn't enough for a byte.
}

pub fn Cable.new(take a: Link, take b: Link, line: Line = Line {}, seed: Int = 0) -> Cable {
  Cable { a: End { link: a }, b: End { link: b }, line, rng: random.new(seed) }
}

// Runs for 10 ms.
pub fn Cable.step(edit self) {
  baud = Int(@spare_baud) + Int(@line.baud)
  count = baud / baud_for_a_byte_each_step
  @spare_baud = u32(baud % baud_for_a_byte_each_step)
  from_a = carry(edit @a.unsent, count, @line, edit @rng)
  from_b = carry(edit @b.unsent, count, @line, edit @rng)
  (to_a, to_b) = match @line.plug {
    :connected => (from_b, from_a)
    :unplugged => ([], [])
    :looped_back => (from_a, from_b)
  }

  @a.step(to_a)
  @b.step(to_b)
  @elapsed += time_step
}

// On a line that's too slow for their patience, watching ends may fail and negotiate without end.
const most_negotiations_awaited = 100

// Runs until neither end is waiting for an answer, and nothing is left on the wire.
//
// A watching end is only waited for while it's negotiating. Its polls and calls may never leave the
// wire empty, so then it's enough that whatever else was queued has had time to play out.
pub fn Cable.settle(edit self) {
  is_watched = @a.link.is_watching() or @b.link.is_watching()
  allowance = @time_to_play_out()  // A queue that a watching end floods mustn't lengthen this.
  var deadline = @elapsed + allowance, negotiations = 0
  while not (@a.is_quiet() and @b.is_quiet()) {
    if is_watched and @elapsed > deadline { return }

    were_busy = @busy_watchers()
    @step()
    if @busy_watchers() > were_busy { negotiations += 1 }
    if (@a.is_busy() or @b.is_busy()) and negotiations <= most_negotiations_awaited {
      deadline = @elapsed + allowance
    }
  }
}

fn Cable.busy_watchers(self) -> Int {
  Int(@a.link.is_watching() and @a.is_busy()) + Int(@b.link.is_watching() and @b.is_busy())
}

// A poll and an answer to one, which may be ahead of anything that's sent.
const watching_bytes = 140

// What's queued may prompt a call, whose answer starts a negotiation. That's three crossings.
fn Cable.time_to_play_out(self) -> Duration {
  bytes = max(@a.unsent.bytes().size, @b.unsent.bytes().size) + watching_bytes
  (10s * bytes / @line.baud + time_step) * 3
}

// Takes up to `count` bytes from the sender, and returns what the line makes of them.
fn carry(edit unsent: Queue, count: Size, line: Line, edit rng: random.Rng) -> List<u8> {
  sent_count = min(count, unsent.bytes().size)
  var arrived = List<u8>()
  for byte in unsent.bytes()[..sent_count] {
    if rng.chance(line.byte_loss) { continue }
    heard = if rng.chance(line.byte_damage) { byte ^ (u8(1) << rng.below(8)) } else { byte }
    if not (line.swallows_xon_xoff and heard is 0x11 | 0x13) { arrived.push(heard) }
  }

  unsent.drop_first(sent_count)
  arrived
}
