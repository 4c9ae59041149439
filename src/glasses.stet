// The coded glasses, and which oil goes into which.
import ./lots { Lots }
import ./soundness

pub type Code = Int where 100 <= it <= 999

// There are enough codes for this many oils, even if every one is poured twice.
pub const max_oils = 450

// The glass that an oil is poured into, and a second one if it's a repeat.
pub data Pour { oil_id: Text, first: Code, second: Code? } where second != first

pub fn Pour.codes(self) -> List<Code> {
  if @second is some(second) { [@first, second] } else { [@first] }
}

// Glasses are served in the order of their codes. Those are drawn at random, so the order says
// nothing about when an oil was registered, or where its repeat is.
pub fn serving_order(pours: [Pour]) -> List<Code> {
  // Opening and its rule both call this, so only these claims would notice a mistake in it.
  claim every i in 1..result.size { result[i - 1] <= result[i] }
  claim every code: Code {
    result.has(code) == any pour in pours { pour.first == code or pour.second == code }
  }

  pours.flat_map(pour => pour.codes()).sorted()
}

// Picks one of the codes that aren't in use, at random.
pub fn unused_code(pours: [Pour], edit drawing: Lots) -> Code {
  claim every pour in pours { result != pour.first and result != pour.second }

  var unused = List<Code>()
  for code in 100..=999 {
    if pours.all(pour => pour.first != code and pour.second != code) { unused.push(code) }
  }

  unused[drawing.below(unused.size)]
}

// Pours the oils into this many glasses, or else twice each if that is fewer. The codes and the
// repeats are drawn at random. It's given only a number, so it can't echo an earlier pouring.
pub fn pour_afresh(oil_ids: [Text], glass_count: Int, edit drawing: Lots) -> List<Pour> {
  require oil_ids.size <= max_oils, oil_ids.size <= glass_count

  claim result.size == oil_ids.size and every i, pour in result { pour.oil_id == oil_ids[i] }
  claim if glass_count <= 2 * oil_ids.size {
    result.size + result.count(pour => pour.second is not none) == glass_count
  }

  claim every i, one in result {
    every j, other in result { i == j or soundness.share_no_glass(one, other) }
  }

  repeats = min(glass_count - oil_ids.size, oil_ids.size)
  var is_repeat = List.filled(repeats, true) + List.filled(oil_ids.size - repeats, false)
  var codes = List.filled_by(2 * max_oils, i => Code(100 + i))
  drawing.shuffle(edit is_repeat)
  drawing.shuffle(edit codes)
  pours = List.filled_by(oil_ids.size, i => Pour {
    oil_id: oil_ids[i],
    first: codes[2 * i],
    second: if is_repeat[i] { codes[2 * i + 1] } else { none },
  })

  prove is_repeat.count(it => it) == repeats
  prove pours.map(pour => pour.second is not none) == is_repeat
  pours
}
