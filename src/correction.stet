// What the engineer has said really happened to a train.
import ./ticks

// In seconds. A train that ran early has a negative one.
pub type Delay = Int where -86_400 <= it <= 86_400

pub data Correction { delay: Delay = 0, is_cancelled: Bool = false, is_left_out: Bool = false }

pub fn parse_delay(text: Str) -> Delay? { Delay.of(try text.trim().to_int()) }

// The delay of a train that was due at one tick and heard at another, or none if it's out of range.
pub fn delay_between(due: Int, heard_at: Int) -> Delay? {
  spec late = heard_at - due
  claim (result is none) == (late.abs() >= 864_010)

  // Only a fraction of a second is dropped, whether the train is late or early.
  claim if result is some(delay) {
    (late - 10 * delay).abs() < 10 and (10 * delay).abs() <= late.abs()
  }

  Delay.of((heard_at - due) / ticks.second)
}
