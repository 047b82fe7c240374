// What the reef asks for, and how the swim is going.
import icons { Icon }
import ../aim
import ../game
import ../hints
import ../motion
import ../narrator { narrate }

pub view Brief() {
  <section class="brief">
    <small>{game.spot.region()}</small>
    <h2>{game.level.name}</h2>
    <p>{game.level.tip}</p>
    <p class="hint-cost" class.helped={game.is_helped} aria-live="polite">
      <Icon name={icons.lightbulb}/>
      if game.is_helped and game.is_won and game.has_finished_alone {
        "Helped since this finish, which keeps its pearls."
      } else if game.is_helped {
        "Helped: one pearl, unless you restart."
      } else {
        "A hint limits this swim to one pearl."
      }
    </p>
  </section>
}

pub view Tally() {
  food = game.level.reef.food.size

  <dl class="tally">
    <div class="twitches"><dt>"Twitches"</dt><dd>{game.star.twitches}</dd></div>
    <div><dt>"Par"</dt><dd>{game.level.par()}</dd></div>
    <div class="food"><dt>"Food"</dt><dd>"{food - game.star.uneaten.size}/{food}"</dd></div>
    <div><dt>"Turn"</dt><dd>{game.star.turn}</dd></div>
  </dl>
}

pub view Caption() {
  gone_back = match hints.went_back_to {
    none => ""
    some(turn) if turn == game.star.turn => "Gone back to turn {turn}. "
    some(turn) => "Gone back to turn {turn}, and waited. "
  }

  <p class="caption" class.sr-only={motion.has_shown_finish} role="status">
    if motion.is_gliding {
      "Gliding…"
    } else if motion.is_playing {
      "Playing…"
    } else if hints.marked_arm is not none and hints.marked_arm == aim.pointed_arm {
      {gone_back}
      "The marked arm keeps par, as twitch {game.star.twitches + 1} of {game.level.par()}."
    } else if hints.says_to_wait and aim.pointed_arm is none {
      {gone_back}
      "You need no more twitches. Keep waiting, and you'll settle."
    } else {
      {narrate(game.level.reef, game.star, aim.pointed_arm)}
    }
  </p>
}
