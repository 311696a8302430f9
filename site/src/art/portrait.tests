import ../rules/samples { someone }

test "every guest is posed once, in a row that fits the frame" {
  count = each(1..=24)
  guests = List.filled_by(count, id => Person { ..someone("Ada", 1800 - id * 7 % 50, :farm), id })
  rows = pose(guests)
  expect rows.flat_map(row => row).sorted_by(guest => guest.id) == guests
  expect rows.size <= 3 and rows.all(row => 1 <= row.size <= 8)
}
