// Times sending and receiving 64 MB under each check and escaping, and then a negotiation.

import parley { Check, Escaping, Link, Policy }
import random

const frames_per_batch = 32
const batches = 1024

fn open_link(edit a: Link, edit b: Link) {
  var to_a = List<u8>(), to_b = List<u8>()
  a.connect(bytes => to_b.extend(bytes))
  while not to_b.is_empty() {
    b.receive(to_b, bytes => to_a.extend(bytes), _ => {})
    to_b.clear()
    a.receive(to_a, bytes => to_b.extend(bytes), _ => {})
    to_a.clear()
  }
}

fn time_data(title: Str, check: Check, escaping: Escaping, batch: [u8]) {
  policy = Policy([:bytes_2048], [check], [escaping])
  var a = Link(policy, 1), b = Link(policy, 2), wire = List<u8>()
  var sending = 0s, receiving = 0s, delivered = 0
  open_link(edit a, edit b)
  for _ in 0..batches {
    start = Clock.monotonic()
    for payload in batch.chunks(2048) { a.send(payload, bytes => wire.extend(bytes)) }
    sent = Clock.monotonic()
    b.receive(wire, _ => {}, payload => { delivered += payload.size })
    sending += sent - start
    receiving += Clock.monotonic() - sent
    wire.clear()
  }

  if delivered != batch.size * batches { panic("data was lost on a clean wire") }
  Console.print(
    "{title}, {check.name}, {escaping.name}: sends {delivered / sending.micros()} MB/s, "
      + "receives {delivered / receiving.micros()} MB/s"
  )
}

fn time_negotiation() {
  policy = Policy([:bytes_256], Check.all, Escaping.all)
  var a = Link(policy, 1), b = Link(Policy([:bytes_256], [:crc32], [:controls]), 2)
  start = Clock.monotonic()
  for _ in 0..100_000 { open_link(edit a, edit b) }
  Console.print("100,000 negotiations take {Clock.monotonic() - start}, and end {a.status()}")
}

fn main() {
  var rng = random.new(1)
  noise = rng.bytes(frames_per_batch * 2048)
  for check in Check.all {
    for escaping in Escaping.all { time_data("random bytes", check, escaping, noise) }
  }

  time_data("all escaped", :crc32, :controls, List.filled(noise.size, u8(0)))
  time_negotiation()
}
