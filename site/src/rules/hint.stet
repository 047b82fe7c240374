// A hint keeps as much of the player's swim as can still make par, and gives away the next twitch.
import ./level { Level }
import ./pilot { Pilot }
import ./voyage { Voyage }

// `voyage` is the player's own up to turn `kept`, and then waits until `arm` should be twitched.
// There's no arm if the player needs only to wait.
pub data Hint { voyage: Voyage, arm: Int?, kept: Int, has_gone_back: Bool }

// Whether `finish` begins by doing what the hint says.
spec fn Hint.leads_to(self, finish: Voyage) -> Bool {
  turn = @voyage.moves.size
  identical(finish.reef, @voyage.reef)
    and turn <= finish.moves.size
    and finish.moves[..turn] == @voyage.moves
    and if @arm is none {
      every n in turn..finish.moves.size { finish.moves[n] is none }
    } else {
      turn < finish.moves.size and finish.moves[turn] == @arm
    }
}

pub fn Hint.new(level: Level, so_far: Voyage) -> Hint {
  proved require identical(so_far.reef, level.reef)
  claim identical(result.voyage.reef, level.reef)

  // It makes no twitch for the player, and says whether it has dropped any of these turns.
  claim 0 <= result.kept <= min(so_far.moves.size, result.voyage.moves.size)
  claim result.voyage.turns[..result.kept + 1] == so_far.turns[..result.kept + 1]
  claim every n in result.kept..result.voyage.moves.size { result.voyage.moves[n] is none }
  claim if result.arm is none { result.voyage.moves.size == result.kept }
  claim result.has_gone_back == (result.kept < so_far.moves.size)

  // What it says can be done, and then par can still be made.
  claim any finish: Voyage {
    result.leads_to(finish) and finish.is_won() and finish.now().twitches <= level.par()
  }

  // The pilot isn't proved, so its route is played by the rules before any of it is given away.
  (kept, route) = latest_route(level, so_far)
  var finish = so_far.until(kept)
  for move in route { finish.play(move) }

  if not finish.is_won() or finish.now().twitches > level.par() { panic("a hint missed par") }

  has_gone_back = kept < so_far.moves.size
  for turn in kept..finish.moves.size {
    if finish.moves[turn] is some(arm) {
      return Hint { voyage: finish.until(turn), arm, kept, has_gone_back }
    }
  }

  Hint { voyage: finish.until(kept), arm: none, kept, has_gone_back }
}

// The latest turn from which par can be reached, and the moves that reach it.
fn latest_route(level: Level, so_far: Voyage) -> (Int, List<Int?>) {
  var pilot = Pilot(level.reef)
  for n, turn in reverse so_far.turns {
    left = level.par() - turn.after.twitches
    if left >= 0 and pilot.route(turn.after, left) is some(route) { return (n, route) }
  }

  panic("par can always be reached from a reef's start")
}
