// The exact bytes on the wire. Devices in the field depend on them, so if one of these tests fails,
// mend the code and not the test. The bytes were worked out from the format by a separate program.

import codec
import ../parley { Check, Combination, Escaping, FrameSize, Interval, Link, Policy }
import ./full_port { PortFull }

const caller_seed: u32 = 0xdead_beef
const other_seed: u32 = 0x1234_5678

const hello = "7e8a4c4e416f56df77807d207d207d227d207d207d207d207d207d207d20"
  + "7d207d207d207d207d207d207d207d207d207d207d215d3bd77e"

const welcome = "7e8a4c4e427d297d3a2b3c7d207d207d207d216f56df77807d207d207d22"
  + "7d207d207d207d207d207d207d207d207d209f47b2d67e"

const proposal = "7e8a4c4e436f56df77807d207d207d227d297d3a2b3c7d207d207d207d21"
  + "7d217d207d207d3420ffffc8dd3f8aa25c7e"

const counteroffer = "7e8a4c4e437d297d3a2b3c7d207d207d207d216f56df77807d207d207d22"
  + "7d227d207d20217d22ffffdcfc454a72507e"

const second_offer = "7e8a4c4e436f56df77807d207d207d227d297d3a2b3c7d207d207d207d21"
  + "7d237d207d20227d22ffffc8dd6d3a767d3b7e"

const acceptance = "7e8a4c4e447d297d3a2b3c7d207d207d207d216f56df77807d207d207d22"
  + "7d247d207d20227d22ffffdcfc473a3f7d5d7e"

const refusal = "7e8a4c4e457d297d3a2b3c7d207d207d207d216f56df77807d207d207d22"
  + "7d227d207d207d207d20ffffbefe7d2e7a59607e"

const stubborn_offer = "7e8a4c4e437d297d3a2b3c7d207d207d207d216f56df77807d207d207d22"
  + "7d247d207d20217d22ffffdcfccf3368237e"

const circling = "7e8a4c4e466f56df77807d207d207d227d297d3a2b3c7d207d207d207d21"
  + "7d257d207d207d207d20ffffc8ddf38441957e"

const data_from_caller = "7e85d649007d31417d5d7d5eb80d7e"
const data_from_other = "7e85d648007d31417d5d7d5e93097e"

// It has a byte for each kind of escaping, and one that's never escaped.
const payload: List<u8> = [0x00, 0x11, 0x41, 0x7d, 0x7e]

fn new_caller(watch_interval: Interval? = none) -> Link {
  policy = Policy(
    frame_sizes: [:bytes_1024, :bytes_64],
    checks: [:crc32, :crc16, :sum8],
    escapings: [:minimal, :xon_xoff],
    forbidden: [Combination { check: :sum8 }],
  )

  Link(policy, caller_seed, watch_interval: watch_interval)
}

fn new_other() -> Link {
  Link(Policy([:bytes_64, :bytes_32], [:sum8, :crc16], [:xon_xoff]), other_seed)
}

fn bytes_of(hex: Str) -> List<u8> { codec.from_hex(hex) else panic("not hex") }

fn call(edit link: Link) -> Text {
  var wire = List<u8>()
  link.connect(bytes => wire.extend(bytes))
  codec.hex(wire)
}

fn reply(edit link: Link, heard: Str) -> Text {
  var wire = List<u8>()
  link.receive(bytes_of(heard), bytes => wire.extend(bytes), _ => {})
  codec.hex(wire)
}

fn sent_data(edit link: Link) -> Text {
  var wire = List<u8>()
  link.send(payload, bytes => wire.extend(bytes))
  codec.hex(wire)
}

fn delivered(edit link: Link, heard: Str) -> List<List<u8>> {
  var frames = List<List<u8>>()
  link.receive(bytes_of(heard), _ => {}, bytes => frames.push(bytes))
  frames
}

test "the caller's side of a negotiation, and its data" {
  var link = new_caller()
  expect call(edit link) == hello
  expect reply(edit link, welcome) == proposal
  expect reply(edit link, counteroffer) == second_offer
  expect reply(edit link, acceptance) == ""
  expect sent_data(edit link) == data_from_caller
  expect delivered(edit link, data_from_other) == [payload]
}

test "the called end's side of a negotiation, and its data" {
  var link = new_other()
  expect reply(edit link, hello) == welcome
  expect reply(edit link, proposal) == counteroffer
  expect reply(edit link, second_offer) == acceptance
  expect sent_data(edit link) == data_from_other
  expect delivered(edit link, data_from_caller) == [payload]
}

const poll = "7e8a4c4e41ef56df77807d207d207d217d297d3a2b3c7d207d207d207d21"
  + "7d207d207d207d207d207d207d207d207d20789765db7e"

const answer_to_poll = "7e8a4c4e427d297d3a2b3c7d207d207d207d22ef56df77807d207d207d21"
  + "7d207d207d207d207d207d207d207d207d207d36ea8f6d7e"

const answer_if_not_open = "7e8a4c4e427d297d3a2b3c7d207d207d207d22ef56df77807d207d207d21"
  + "7d217d207d207d207d207d207d207d207d2055fef47a7e"

// The version from before watching gives the first answer whether it's open or not.
test "a poll, and its answers" {
  var caller = new_caller(watch_interval: 10s), other = new_other()
  _ = call(edit caller)
  _ = reply(edit other, reply(edit caller, welcome + counteroffer))
  _ = reply(edit caller, acceptance)

  var wire = List<u8>()
  caller.tick(10s, bytes => wire.extend(bytes))
  expect codec.hex(wire) == poll
  expect reply(edit other, poll) == answer_to_poll
  expect reply(edit caller, answer_to_poll) == "" and caller.time_to_retry() == 10s

  _ = reply(edit other, acceptance)  // It's looped back.
  expect reply(edit other, poll) == answer_if_not_open
}

const goodbye = "7e8a4c4e477d297d3a2b3c7d207d207d207d216f56df77807d207d207d22"
  + "7d207d207d207d207d207d207d207d207d20d6773b7d3b7e"

test "a goodbye" {
  var caller = new_caller(), other = new_other(), wire = List<u8>()
  _ = call(edit caller)
  _ = reply(edit other, reply(edit caller, welcome + counteroffer))
  _ = reply(edit caller, acceptance)

  other.close(bytes => wire.extend(bytes))
  expect codec.hex(wire) == goodbye and reply(edit other, poll) == goodbye
  expect reply(edit caller, goodbye) == "" and caller.status() == :closed(:other_end)
}

test "an escape byte abandons a frame that was cut short" {
  var link = new_other()
  _ = reply(edit link, proposal + second_offer)
  expect link.send(payload, _ => { fail PortFull {} }) fails PortFull {}
  expect sent_data(edit link) == "7d" + data_from_other
  expect sent_data(edit link) == data_from_other
}

test "a refusal" {
  var link = Link(Policy([:bytes_32], [:sum8], [:controls]), other_seed)
  expect reply(edit link, proposal) == refusal
}

test "a report of circling" {
  var link = new_caller()
  _ = call(edit link)
  expect reply(edit link, welcome + counteroffer) == proposal + second_offer
  expect reply(edit link, stubborn_offer) == circling
}

test "the bit for each option" {
  expect FrameSize.all.map(size => (size.bytes, size.bit))
    == [(32, 0x01), (64, 0x02), (128, 0x04), (256, 0x08), (512, 0x10), (1024, 0x20), (2048, 0x40)]

  expect [Check.sum8, :crc16, :crc32].map(check => check.bit) == [0x100, 0x200, 0x400]
  expect [Escaping.minimal, :xon_xoff, :controls].map(escaping => escaping.bit)
    == [0x1000, 0x2000, 0x4000]
}

fn data_frame(check: Check, escaping: Escaping) -> Text {
  policy = Policy([:bytes_32], [check], [escaping])
  var caller = Link(policy, caller_seed), other = Link(policy, other_seed)
  _ = call(edit caller)
  _ = reply(edit caller, reply(edit other, reply(edit caller, welcome)))
  sent_data(edit caller)
}

test data_frame {
  :sum8, :minimal   => "7e80d6490011417d5d7d5eec7e"
  :sum8, :xon_xoff  => "7e84d649007d31417d5d7d5ef07e"
  :sum8, :controls  => "7e88d6497d207d31417d5d7d5ef47e"
  :crc16, :minimal  => "7e81d6490011417d5d7d5e661b7e"
  :crc16, :xon_xoff => "7e85d649007d31417d5d7d5eb80d7e"
  :crc16, :controls => "7e89d6497d207d31417d5d7d5eda367e"
  :crc32, :minimal  => "7e82d6490011417d5d7d5e98bca9207e"
  :crc32, :xon_xoff => "7e86d649007d31417d5d7d5e62b2e3a47e"
  :crc32, :controls => "7e8ad6497d207d31417d5d7d5e2da74cf37e"
}
