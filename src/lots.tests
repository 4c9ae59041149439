// The same number always gives the same draws.
pub fn lots_of(number: Int) -> Lots { Lots(Seed { bytes: "{number}.".into_bytes() }) }

// If no word were skipped, half of these would be in the lowest third. Each count here and below
// is within four standard deviations of its fair share.
test "every number is equally likely, even below a bound that doesn't divide the words" {
  var drawing = lots_of(0), thirds = [0; 3]
  for _ in 0..3000 { thirds[drawing.below(3 << 30) >> 30] += 1 }
  expect thirds.all(times => 897 <= times <= 1103)
}

test "one draw says nothing about the next" {
  var pairs = Map<(Int, Int), Int>()
  for lot in 0..3600 {
    var drawing = lots_of(lot)
    first = drawing.below(6)
    pairs.get_or_insert((first, drawing.below(6)), 0) += 1
  }

  expect pairs.size == 36 and pairs.all((_, times) => 61 <= times <= 139)
}
