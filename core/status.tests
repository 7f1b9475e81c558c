fn explain(ours: u32, theirs: u32) -> Text {
  "{Disagreement { ours: Options { bits: ours }, theirs: Options { bits: theirs } }}"
}

test explain {
  0x1103, 0x1140 => "no frame size in common: this end has 32/64, and the other has 2048"
  0x1101, 0x1601 => "no check in common: this end has sum8, and the other has crc16/crc32"
  0x1101, 0x4101 => "no escaping in common: this end has minimal, and the other has controls"
}

test "a newer device may have only options that this end doesn't know" {
  expect explain(0x1101, 0x1801)
    == "no check in common: this end has sum8, and the other has none that this end knows"
}

test "if every kind of option is shared, the combinations are to blame" {
  expect explain(0x1303, 0x1706)
    == "both ends have 64 bytes with sum8/crc16 and minimal escaping, "
      + "but one or the other forbids each combination"
}

test "a status is shown in words" {
  expect "{Status.idle}, {Status.negotiating}" == "idle, negotiating"
  expect "{Status.closed(:this_end)}" == "closed by this end"
  expect "{Status.closed(:other_end)}" == "closed by the other end"
  expect "{Status.failed(:no_answer)}" == "failed: the other end doesn't answer"
  expect "{Status.failed(:circling)}" == "failed: the bargaining went in circles"
}
