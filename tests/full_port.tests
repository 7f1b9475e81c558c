// A port whose queue fills up, so that `write` fails.

pub data PortFull {}

// Adds all of a piece to a queue that holds `limit` bytes, or else none of it.
pub fn write_up_to(limit: Int, edit queue: List<u8>, piece: [u8]) {
  if queue.size + piece.size > limit { fail PortFull {} }
  queue.extend(piece)
}
