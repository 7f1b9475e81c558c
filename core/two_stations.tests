// Helpers for tests that pass messages between two Stations by hand.

import ./agreement { Agreement }
import ./frame { Header }
import ./message { Message }
import ./policy { Policy }
import ./station { Station, message_header }

pub fn device() -> Policy { Policy([:bytes_256, :bytes_64], [:crc32], [:minimal]) }

pub fn hear(edit end: Station, message: Message) -> Message? {
  end.receive(message_header, message.encode()).reply
}

pub fn reply(edit end: Station, message: Message) -> Message {
  hear(edit end, message) else panic("expected a reply")
}

// Passes messages back and forth until there are none.
pub fn converse(edit sender: Station, edit other: Station, first: Message) {
  var message = first
  loop {
    message = hear(edit sender, hear(edit other, message) else return) else return
  }
}

// The first of them watches.
pub fn open_ends() -> (Station, Station) {
  var a = Station(device(), 1, watch_interval: 10s), b = Station(device(), 2)
  hello = a.call()
  converse(edit a, edit b, hello)
  (a, b)
}

pub fn data_header(end: Station) -> Header {
  (Agreement.held_by(end.negotiator) else panic("not open")).outgoing_header()
}
