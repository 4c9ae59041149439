// The coded glasses, and which oil goes into which.

pub type Code = Int where 100 <= it <= 999

// The glass that an oil is poured into, and a second one if it's a repeat.
pub data Pour { oil_id: Text, first: Code, second: Code? } where second != first
