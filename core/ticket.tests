test "a seed's tickets have that seed in them, and are below the numbers of polls" (seed: u32) {
  first = first_ticket(seed)
  expect 0 < first < first_poll_number <= start_of_poll_numbers(seed)
  expect seed_of(first) == seed and seed_of(first + 2_000_000_000) == seed
}

test "a higher ticket is only later if it has the same seed" {
  first = first_ticket(1)
  expect is_later_ticket(first + 1, first)
  expect not is_later_ticket(first, first) and not is_later_ticket(first_ticket(2), first)
}

test "every ticket but the highest has one after it" {
  expect ticket_after(7) == 8 and ticket_after(u64.max_value()) is none
}
