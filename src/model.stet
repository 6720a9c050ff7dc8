// A power model, which says what a kind of phone draws.
import ./units { Microwatts, Millis }

pub const max_tail_stages = 4

// One stage of the radio's lingering after a transmission.
pub data Stage { power: Microwatts, length: Millis }

// The phone always draws `idle`. It draws `awake` more while any app keeps it awake, and `send`
// more while it transmits. After the last transmission, the radio goes through the stages of
// `tail`.
pub data Model { idle: Microwatts, awake: Microwatts, send: Microwatts, tail: List<Stage> }
  where tail.size <= max_tail_stages and never_rises(send, tail)

// If the radio's power could rise as it lingers, a transmission could save energy by restarting
// the tail, and its app's saving would be negative.
pub fn never_rises(send: Microwatts, tail: [Stage]) -> Bool {
  every i, stage in tail {
    stage.power <= if i == 0 { send } else { tail[i - 1].power }
  }
}
