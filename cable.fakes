// Lets a test tap the wire.

// The bytes that an end has written, and that haven't left yet.
pub fn queued_at(end: End) -> [u8] { end.unsent }
