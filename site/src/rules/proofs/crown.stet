// Why waves die out. A stroke only brings an arm's clock level with that of the neighbor that
// nudged it, so on each turn a wave has fewer arms left that aren't already ahead of it.
part of crown

// What `Crown.after` does, as far as these proofs need it.
spec fn is_turn(before: [Arm], after: [Arm]) -> Bool {
  after.size == before.size
    and (every i in 0..before.size { after[i] == next_state(before[i], after[i] == :stroking) })
    and every i in 0..before.size {
      every j in 0..before.size {
        if are_neighbors(before, i, j) and before[i] == :rested and before[j] == :stroking {
          after[i] == :stroking
        }
      }
    }
}

spec fn is_untwitched(before: [Arm], after: [Arm]) -> Bool {
  every i in 0..after.size {
    if after[i] == :stroking {
      any j in 0..before.size { are_neighbors(before, i, j) and before[j] == :stroking }
    }
  }
}

spec fn Clocks.ticked(self, before: [Arm], after: [Arm]) -> Clocks {
  require @ticks.size == before.size and after.size == before.size
  claim result.ticks.size == @ticks.size
  claim every i in 0..@ticks.size {
    result.ticks[i] == @ticks[i] + if after[i] == before[i] { 0 } else { 1 }
  }

  Clocks {
    ticks: range_list(0, @ticks.size)
      .map(i => @ticks[i] + if after[i] == before[i] { 0 } else { 1 }),
  }
}

proof fn rested_arms_are_in_step(arms: [Arm]) {
  require every arm in arms { arm is :rested | :lost }
  claim is_in_step(arms)

  prove Clocks { ticks: arms.map(_ => 0) }.fit(arms)
}

proof fn ticked_clocks_fit(clocks: Clocks, before: [Arm], after: [Arm]) {
  require clocks.fit(before) and is_turn(before, after)
  claim clocks.ticked(before, after).fit(after)
}

proof fn a_turn_stays_in_step(before: [Arm], after: [Arm]) {
  require is_in_step(before) and is_turn(before, after)
  claim is_in_step(after)

  prove every clocks: Clocks {
    if clocks.fit(before) { is_in_step(after) }
  } by {
    ticked_clocks_fit(clocks, before, after)
  }
}

// How many of the first `count` arms have yet to pass this tick.
spec fn Clocks.behind(self, tick: Int, count: Int) -> Int {
  require 0 <= count <= @ticks.size
  claim 0 <= result <= count
  claim every i in 0..count {
    if @ticks[i] <= tick { result > 0 }
  }

  if count == 0 { return 0 }
  @behind(tick, count - 1) + if @ticks[count - 1] <= tick { 1 } else { 0 }
}

// The prover can find this by itself, but it's why the count goes down.
proof fn one_fewer_is_behind(before: Clocks, after: Clocks, arm: Int, count: Int) {
  require 0 <= count <= before.ticks.size and after.ticks.size == before.ticks.size
  require 0 <= arm < before.ticks.size and before.ticks[arm] < after.ticks[arm]
  require every i in 0..before.ticks.size { before.ticks[i] <= after.ticks[i] }
  claim after.behind(before.ticks[arm], count) + (if arm < count { 1 } else { 0 })
    <= before.behind(before.ticks[arm], count)

  if count > 0 { one_fewer_is_behind(before, after, arm, count - 1) }
}

spec fn Clocks.stop_within(self, arms: [Arm], turns: Int) -> Bool {
  @fit(arms) and every i in 0..arms.size {
    (if arms[i] == :tired { turns > 0 })
      and if arms[i] == :stroking { @behind(@ticks[i], arms.size) < turns }
  }
}

// Whether the waves can be shown to need no more than this many turns.
pub spec fn rests_within(arms: [Arm], turns: Int) -> Bool {
  opaque

  any clocks: Clocks { clocks.stop_within(arms, turns) }
}

pub proof fn countdown_starts(crown: Crown) { claim rests_within(crown.arms, crown.arms.size + 1) }

proof fn ticked_clocks_stop_sooner(clocks: Clocks, before: [Arm], after: [Arm], turns: Int) {
  require clocks.stop_within(before, turns)
    and is_turn(before, after)
    and is_untwitched(before, after)
  claim clocks.ticked(before, after).stop_within(after, turns - 1)

  later = clocks.ticked(before, after)
  prove every j in 0..before.size {
    if before[j] == :stroking { later.behind(clocks.ticks[j], before.size) < turns - 1 }
  } by {
    one_fewer_is_behind(clocks, later, j, before.size)
  }
}

pub proof fn countdown_goes_on(before: Crown, after: Crown, turns: Int) {
  require rests_within(before.arms, turns) and after == before.after(none)
  claim rests_within(after.arms, turns - 1)

  prove every clocks: Clocks {
    if clocks.stop_within(before.arms, turns) { rests_within(after.arms, turns - 1) }
  } by {
    ticked_clocks_stop_sooner(clocks, before.arms, after.arms, turns)
  }
}

pub proof fn countdown_ends(crown: Crown, turns: Int) {
  require rests_within(crown.arms, turns)
  claim turns > 0 or crown.is_at_rest()
}

proof fn countdown_reaches(crowns: [Crown], turn: Int) {
  require 0 <= turn < crowns.size
  require every i in 1..crowns.size { crowns[i] == crowns[i - 1].after(none) }
  claim rests_within(crowns[turn].arms, crowns[0].arms.size + 1 - turn)

  if turn == 0 {
    // At first, a wave has at most all the arms left to reach.
    countdown_starts(crowns[0])
  } else {
    countdown_reaches(crowns, turn - 1)
    countdown_goes_on(crowns[turn - 1], crowns[turn], crowns[0].arms.size + 2 - turn)
  }
}
