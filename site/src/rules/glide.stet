// The turns that follow by themselves, once the player has twitched an arm or chosen to glide.
import ./crown
import ./reef { Reef }
import ./star { Star, Turn }

pub spec fn star_before(start: Star, turns: [Turn], n: Int) -> Star {
  require 0 <= n <= turns.size

  if n == 0 { start } else { turns[n - 1].after }
}

// Any twitch comes first, and every other turn is played because the star could still glide.
spec fn is_glide_so_far(reef: Reef, start: Star, twitched: Int?, turns: [Turn]) -> Bool {
  every n in 0..turns.size {
    before = star_before(start, turns, n)
    choice = if n == 0 { twitched } else { none }
    (choice is not none or before.can_glide(reef))
      and before.next(reef, choice) returns _
      and turns[n] == before.next(reef, choice)
  }
}

pub spec fn is_whole_glide(reef: Reef, start: Star, twitched: Int?, turns: [Turn]) -> Bool {
  is_glide_so_far(reef, start, twitched, turns)
    and (twitched is none or turns.size > 0)
    and not star_before(start, turns, turns.size).can_glide(reef)
}

pub fn glide_turns(reef: Reef, start: Star, twitched: Int?) -> List<Turn> {
  claim is_whole_glide(reef, start, twitched, result)
  claim terminates

  var turns = List<Turn>(), star = copy start
  if twitched is not none {
    turns.push(start.next(reef, twitched))
    star = turns[0].after
  }

  // The loop ends because waves die out.
  spec var most_left = star.crown.arms.size + 1
  while star.can_glide(reef) {
    invariant is_glide_so_far(reef, start, twitched, turns) and (twitched is none or turns.size > 0)
    invariant star == star_before(start, turns, turns.size)
    decreases most_left

    turn = star.next(reef, none)
    proof crown.countdown_goes_on(star.crown, turn.after.crown, most_left)
    spec most_left -= 1
    star = turn.after
    turns.push(turn)
  }

  turns
}

pub proof fn there_is_one_glide(reef: Reef, start: Star, twitched: Int?, a: [Turn], b: [Turn]) {
  require is_whole_glide(reef, start, twitched, a) and is_whole_glide(reef, start, twitched, b)
  claim a == b

  glides_begin_alike(reef, start, twitched, a, b, min(a.size, b.size))
}

proof fn glides_begin_alike(
  reef: Reef,
  start: Star,
  twitched: Int?,
  a: [Turn],
  b: [Turn],
  count: Int,
) {
  require is_glide_so_far(reef, start, twitched, a) and is_glide_so_far(reef, start, twitched, b)
  require 0 <= count <= min(a.size, b.size)
  claim every n in 0..count { a[n] == b[n] }

  if count > 0 { glides_begin_alike(reef, start, twitched, a, b, count - 1) }
}
