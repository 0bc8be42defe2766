// What the engineer has said really happened to a train.

// In seconds. A train that ran early has a negative one.
pub type Delay = Int where -86_400 <= it <= 86_400

pub data Correction { delay: Delay = 0, is_cancelled: Bool = false, is_left_out: Bool = false }

pub fn parse_delay(text: Str) -> Delay? { Delay.of(try text.trim().to_int()) }
