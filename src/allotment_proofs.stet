// What follows from `is_served_in_order`.
part of allotment

pub proof fn serving_leaves_nobody_beside_free_bunks(
  before: [Place],
  after: [Place],
  huts: [Hut],
  today: Date,
) {
  require is_served_in_order(before, after, huts, today)
  claim nobody_waits_needlessly(after, huts, today)

  // A night that was full at a party's turn stays full, since those behind it only take more bunks.
  prove every i in 0..after.size {
    every stay: Stay {
      guests(after[..i], stay) + guests(before[i..], stay) <= guests(after, stay)
    }
  } by {
    guests_only_grow(before, after, i)
  }
}

proof fn guests_only_grow(before: [Place], after: [Place], turn: Int) {
  require 0 <= turn <= before.size and after.size == before.size
  require every i in 0..before.size { is_kept(before[i], after[i]) }
  claim every stay: Stay {
    guests(after[..turn], stay) + guests(before[turn..], stay) <= guests(after, stay)
  }

  decreases before.size - turn

  if turn < before.size { guests_only_grow(before, after, turn + 1) }
}

// The rule leaves no choice: the order, the huts and the date settle every outcome.
proof fn serving_has_one_result(
  before: [Place],
  a: [Place],
  b: [Place],
  huts: [Hut],
  today: Date,
  turn: Int,
) {
  require is_served_in_order(before, a, huts, today) and is_served_in_order(before, b, huts, today)
  require 0 <= turn <= before.size
  claim a[..turn] == b[..turn]
  decreases turn

  if turn > 0 { serving_has_one_result(before, a, b, huts, today, turn - 1) }
}
