// A feather star's ring of arms is called its crown. This is how a stroke spreads around it.
import ./hex { Direction, Hex }

part proofs/crown

// An arm is tired for one turn after it strokes. One that's lost never strokes.
pub type Arm = rested | stroking | tired | lost

// The arms go clockwise from the top. They grow on six rays, one for each direction.
pub type Crown { pub readonly arms: List<Arm> }
  // Without this, a lone wave could run round a whole crown for ever.
  claim is_in_step(@arms)

// Think of each arm as having a clock, which ticks whenever the arm strokes, tires or recovers.
spec data Clocks { ticks: List<Int> }

// Arms are in step if no clock need be more than one tick ahead of its neighbor's.
spec fn is_in_step(arms: [Arm]) -> Bool {
  opaque

  any clocks: Clocks { clocks.fit(arms) }
}

spec fn Clocks.fit(self, arms: [Arm]) -> Bool {
  @ticks.size == arms.size
    and (every i in 0..arms.size {
      @ticks[i] >= 0 and (arms[i] == :lost or @ticks[i] % 3 == Int(arms[i]))
    })
    and every i in 0..arms.size {
      every j in 0..arms.size {
        if are_neighbors(arms, i, j) and arms[i] != :lost and arms[j] != :lost {
          @ticks[i] <= @ticks[j] + 1
        }
      }
    }
}

spec fn are_neighbors(arms: [Arm], a: Int, b: Int) -> Bool {
  (a - b).abs() == 1 or (a - b).abs() == arms.size - 1
}

pub fn Crown.at_rest(arms_per_ray: Size, lost: [Int] = []) -> Crown {
  claim result.arms.size == 6 * arms_per_ray
  claim every i, arm in result.arms {
    arm == if lost.has(i) { :lost } else { :rested }
  }

  arms = List.filled_by(6 * arms_per_ray, i => if lost.has(i) { Arm.lost } else { :rested })
  proof rested_arms_are_in_step(arms)
  Crown { arms }
}

// The way that an arm points, which is the way that it pushes.
pub fn Crown.direction(self, arm: Int) -> Direction {
  require 0 <= arm < @arms.size

  Direction.all[arm * 6 / @arms.size]
}

// Whether a neighbor has just stroked.
fn Crown.is_nudged(self, arm: Int) -> Bool {
  before = if arm == 0 { @arms.size - 1 } else { arm - 1 }
  after = if arm == @arms.size - 1 { 0 } else { arm + 1 }
  @arms[before] == :stroking or @arms[after] == :stroking
}

// Whether a wave reaches this arm on the next turn.
pub fn Crown.is_next(self, arm: Int) -> Bool { @arms.get(arm) == :rested and @is_nudged(arm) }

// Whether twitching this arm would make any difference.
pub fn Crown.can_twitch(self, arm: Int) -> Bool {
  claim result == (@after(arm) != @after(none))

  @arms.get(arm) == :rested and not @is_nudged(arm)
}

// Whether every wave has died out, so that nothing more strokes until an arm is twitched.
pub fn Crown.is_still(self) -> Bool {
  claim result == every arm in 0..@arms.size { not @is_next(arm) }

  for arm in 0..@arms.size {
    if @is_next(arm) { return false }
  }

  true
}

// Whether the last arm to stroke has also had its rest.
pub fn Crown.is_at_rest(self) -> Bool { @arms.all(arm => arm is :rested | :lost) }

// The arms a turn later.
pub fn Crown.after(self, twitched: Int?) -> Crown {
  spec count = @arms.size
  claim result.arms.size == count

  // An arm strokes just when it's rested, and either twitched or next to one that just stroked.
  claim every i in 0..count {
    (result.arms[i] == :stroking)
      == (@arms[i] == :rested
        and (twitched == i
          or @arms[(i + 1) % count] == :stroking
          or @arms[(i + count - 1) % count] == :stroking))
  }

  // An arm is tired for just the turn after its stroke, and none is lost or grows back.
  claim every i in 0..count { (result.arms[i] == :tired) == (@arms[i] == :stroking) }
  claim every i in 0..count { (result.arms[i] == :lost) == (@arms[i] == :lost) }

  arms = List.filled_by(@arms.size, i => next_state(@arms[i], twitched == i or @is_nudged(i)))
  proof a_turn_stays_in_step(@arms, arms)
  Crown { arms }
}

// Whatever was twitched before, a crown that's left alone for more turns than it has arms is at
// rest.
pub proof fn waves_die_out(crowns: [Crown]) {
  require crowns.size > 0 and crowns.size - 1 > crowns[0].arms.size
  require every turn in 1..crowns.size { crowns[turn] == crowns[turn - 1].after(none) }
  claim every arm in crowns[crowns.size - 1].arms { arm is :rested | :lost }

  last = crowns.size - 1
  countdown_reaches(crowns, last)

  // By then, the waves have no turns left.
  countdown_ends(crowns[last], crowns[0].arms.size + 1 - last)
}

table next_state(arm: Arm, is_prompted: Bool) -> Arm {
  :rested   | true  => :stroking
  :rested   | false => :rested
  :stroking | _     => :tired
  :tired    | _     => :rested
  :lost     | _     => :lost
}

// A stroking arm pushes the body one cell.
fn Crown.push_of(self, arm: Int) -> Hex {
  if @arms.get(arm) == :stroking { Hex {}.step(@direction(arm)) } else { Hex {} }
}

// The combined push of all the arms.
pub fn Crown.push(self) -> Hex {
  claim result.q == range_list(0, @arms.size).sum(arm => @push_of(arm).q)
  claim result.r == range_list(0, @arms.size).sum(arm => @push_of(arm).r)
  claim if not @arms.has(:stroking) { result == Hex {} }

  var total = Hex {}
  for arm in 0..@arms.size { total = total.plus(@push_of(arm)) }

  total
}

pub proof fn only_a_stroke_pushes(crown: Crown, arm: Int) {
  require 0 <= arm < crown.arms.size
  claim Hex {}.distance(crown.push_of(arm)) == if crown.arms[arm] == :stroking { 1 } else { 0 }
}

// One step along each ray, clockwise from the top. These are written out again, apart from
// Direction's table, so that a slip in that table can't pass.
spec fn along_ray(ray: Int) -> Hex {
  match ray {
    0 => Hex { q: 1, r: -1 }
    1 => Hex { q: 1, r: 0 }
    2 => Hex { q: 0, r: 1 }
    3 => Hex { q: -1, r: 1 }
    4 => Hex { q: -1, r: 0 }
    else => Hex { q: 0, r: -1 }
  }
}

// The arms are shared out equally among the rays, in order.
pub proof fn an_arm_pushes_along_its_ray(crown: Crown, arms_per_ray: Int, ray: Int, arm: Int) {
  require crown.arms.size == 6 * arms_per_ray and 0 <= ray < 6
  require 0 <= arm < crown.arms.size and ray * arms_per_ray <= arm < (ray + 1) * arms_per_ray
  claim if crown.arms[arm] == :stroking { crown.push_of(arm) == along_ray(ray) }
}

pub proof fn opposite_arms_cancel(crown: Crown, arm: Int, opposite: Int) {
  require crown.arms.size is 6 | 12 | 18
  require 0 <= arm and opposite == arm + crown.arms.size / 2 and opposite < crown.arms.size
  require crown.arms[arm] == :stroking and crown.arms[opposite] == :stroking
  claim crown.push_of(arm).plus(crown.push_of(opposite)) == Hex {}
}
