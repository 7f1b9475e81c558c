// Lets a test tap the wire.

// The bytes that an end has written, and that haven't left yet.
pub fn queued_at(end: End) -> [u8] { end.unsent.bytes() }

// Gives an end some bytes, as if they had just arrived.
pub fn give(edit end: End, bytes: [u8]) {
  end.link.receive(bytes, reply => end.unsent.extend(reply), payload => end.received.push(payload))
}
