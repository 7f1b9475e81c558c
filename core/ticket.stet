// The numbers that tie a message to its negotiation.
//
//     bit 63     bits 31 to 62     bits 0 to 30
//     is a poll  the end's seed    a count, from 1
//
// An end uses its tickets in order: one for each call, session or close.

must only panic explicitly

// A number that names one end in one negotiation. An end never uses a ticket twice, so a message
// that outlives its negotiation can't be taken for part of another. No end has ticket 0.
pub type Ticket = u64

const count_bits = 31

// Each seed has a range of 2^31 tickets to itself.
fn start_of_range(seed: u32) -> u64 { u64(seed) << count_bits }

pub fn first_ticket(seed: u32) -> Ticket { start_of_range(seed) + 1 }

pub fn seed_of(ticket: Ticket) -> u64 { ticket >> count_bits }

// The ticket that an end gives out once it has begun a session with this one, until it calls,
// closes or begins another. Only a ticket that no real end has can be the last.
pub fn ticket_after(ticket: Ticket) -> Ticket? {
  if ticket < u64.max_value() { ticket + 1 } else { none }
}

// Whether an end has gone on from the earlier ticket without a restart, which changes its seed.
pub fn is_later_ticket(ticket: Ticket, earlier: Ticket) -> Bool {
  ticket > earlier and seed_of(ticket) == seed_of(earlier)
}

// Polls are numbered from here up, which is above every seed's tickets.
pub const first_poll_number: u64 = 1 << 63

// An end counts its polls on from this, so that an answer from before a restart doesn't count.
pub fn start_of_poll_numbers(seed: u32) -> u64 { first_poll_number + start_of_range(seed) }

// One negotiation, and the link that it opens.
pub data Session { mine: Ticket = 0, theirs: Ticket = 0 }

pub spec fn Session.has_two_ends(self) -> Bool { @mine != 0 and @theirs != 0 and @mine != @theirs }
