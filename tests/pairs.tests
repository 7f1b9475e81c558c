// Two links with no cable between them, so that a test decides when each one hears what.

import ../parley { Link, Policy, Settings }

// Two ends, the bytes that are on their way to each, and the data that each has been given.
pub type Pair {
  pub a: Link,
  pub b: Link,
  pub to_a: List<u8> = [],
  pub to_b: List<u8> = [],
  pub at_a: List<Text> = [],
  pub at_b: List<Text> = [],
}

// A has called, and the two have finished bargaining.
pub fn Pair.connected(a: Policy, b: Policy) -> Pair {
  var pair = Pair { a: Link(a, 1), b: Link(b, 2) }
  pair.connect_a()
  pair.settle()
  pair
}

pub fn Pair.is_open_with(self, settings: Settings) -> Bool {
  @a.status() == :open(settings) and @b.status() == :open(settings)
}

pub fn Pair.connect_a(edit self) { @a.connect(bytes => @to_b.extend(bytes)) }

pub fn Pair.change_a(edit self, policy: Policy) { @a.change(policy, bytes => @to_b.extend(bytes)) }

pub fn Pair.change_b(edit self, policy: Policy) { @b.change(policy, bytes => @to_a.extend(bytes)) }

pub fn Pair.run_a(edit self) {
  @a.receive(
    replace(edit @to_a, []),
    bytes => @to_b.extend(bytes),
    data => @at_a.push(data.utf8_lossy()),
  )
}

pub fn Pair.run_b(edit self) {
  @b.receive(
    replace(edit @to_b, []),
    bytes => @to_a.extend(bytes),
    data => @at_b.push(data.utf8_lossy()),
  )
}

pub fn Pair.settle(edit self) {
  while not @to_a.is_empty() or not @to_b.is_empty() {
    @run_b()
    @run_a()
  }
}

pub fn Pair.send_from_a(edit self, text: Str) { @a.send(text, bytes => @to_b.extend(bytes)) }

pub fn Pair.send_from_b(edit self, text: Str) { @b.send(text, bytes => @to_a.extend(bytes)) }

pub fn Pair.tick(edit self, elapsed: Duration) {
  @a.tick(elapsed, bytes => @to_b.extend(bytes))
  @b.tick(elapsed, bytes => @to_a.extend(bytes))
}
