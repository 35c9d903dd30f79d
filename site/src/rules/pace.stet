// How often a phrase comes back, and how long a student has to answer.
import json { Json }
import ./times { Tenths, second }

pub type FirstWait = Int where 5 <= it <= 30
pub type Growth = Int where 25 <= it <= 50
pub type Rounds = Int where 1 <= it <= 6
pub type Thinking = Int where 1 <= it <= 6
pub type WarmUp = Int where 0 <= it <= 600 and it % 10 == 0

pub data Pace {
  first_wait_seconds: FirstWait = 8,
  // What each wait is multiplied by to give the next, in tenths.
  growth: Growth = 30,
  rounds: Rounds = 4,
  // The silence after a prompt is this much longer than its answer.
  thinking_seconds: Thinking = 2,
  // The most time that recalls may take before the first clip.
  warm_up_seconds: WarmUp = 180,
}

Pace is Json

// A review may come after its wait, or at any time until that wait has doubled.
pub fn longest_wait(wait: Tenths) -> Tenths { 2 * wait }

// Even the latest that a review may come is a shorter gap than the soonest that a later one may.
pub spec fn are_widening(waits: [Tenths]) -> Bool {
  every later in 0..waits.size {
    waits[later] > 0 and every earlier in 0..later { 2 * waits[earlier] < waits[later] }
  }
}

// For each round, the least time that passes between last hearing a phrase and being asked for it.
pub fn Pace.waits(self) -> List<Tenths> {
  claim result.size == @rounds and result[0] == @first_wait_seconds * second
  claim every round in 1..result.size { result[round] == result[round - 1] * @growth / 10 }
  claim are_widening(result)

  var waits = List<Tenths>(), wait = @first_wait_seconds * second
  for _ in 0..@rounds {
    waits.push(wait)
    wait = wait * @growth / 10
  }

  waits
}
