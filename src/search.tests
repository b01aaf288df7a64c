test "the search finds the most that fit, from any guess" (available: u8, guess: u8, room: u8) {
  var tries = 0
  found = most_that_fit(available, guess, count => {
    tries += 1
    count <= room
  })

  expect found == min(room, available) and tries <= 20
}

test "the search stops at the first misfit, however cautious its test is" (
  from: u8,
  more: u8,
  misfits: List<u8>,
  reach: u8,
) {
  // Each misfit is given by how many groups fit before it, past those that the part has already.
  var held = 0
  found = before_first_misfit(from, Int(from) + more, count => {
    tried = count - from
    if tried - held > Int(reach) + 1 or misfits.any(after => held <= after < tried) { return false }
    held = tried
    true
  })

  expect found - from == min(misfits.min() else more, more)
}
