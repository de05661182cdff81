// The moments that the player can jump to.
import ./plan { Plan }
import ./space { ticks_per_day }

pub type Landmark = tenth | day | burn

pub type Jump = previous(Landmark) | next(Landmark)

const ticks_per_tenth = ticks_per_day / 10

// Returns the tick that a jump aims for. The flight may end before it.
pub fn Jump.target(self, now: Size, plan: Plan) -> Size {
  // A jump never goes the wrong way, and only two kinds can stay where they are.
  claim match self {
    :previous(_) => result < now or result == 0
    :next(landmark) => result > now or (result == now and landmark is :burn)
  }

  match self {
    :previous(_) if now == 0 => 0
    :previous(:tenth) => (now - 1) / ticks_per_tenth * ticks_per_tenth
    :previous(:day) => (now - 1) / ticks_per_day * ticks_per_day
    :previous(:burn) => plan.tick_before(now) else 0
    :next(:tenth) => (now + 1).round_up(ticks_per_tenth)
    :next(:day) => (now + 1).round_up(ticks_per_day)
    :next(:burn) => plan.tick_after(now) else now
  }
}
