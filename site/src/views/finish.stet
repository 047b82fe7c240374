// The score, once the star has settled. It leaves the reef in view, to show the path that was swum.
import ../game
import ../player
import ../progress
import ./pearls { Pearls }
import ./shield

pub view Finish() {
  (twitches, par) = (game.star.twitches, game.level.par())

  <section class="finish" aria-label="Your score">
    <div>
      <h2>
        "Settled in {twitches.with_noun("twitch", "twitches")}"
        <Pearls count={game.pearls}/>
      </h2>
      <p>
        if twitches <= par { "It can't be done in fewer." } else { "It can be done in {par}." }
        if progress.fewest(game.level) is some(best) and best < twitches { " Your best is {best}." }
      </p>
      if not game.has_finished_alone {
        <p>"Hints were used. Swimming it again alone can earn more pearls."</p>
      }
    </div>
    <div class="row">
      <button
        on.click={
          player.start_over()
          shield.raise()
        }
      >
        "Swim again"
      </button>
      // Someone who's working the timeline keeps the focus there.
      <button
        class="primary"
        autofocus={not game.is_browsing}
        on.click={
          player.open(game.spot.next())
          shield.raise()
        }
      >
        "Next reef"
      </button>
    </div>
  </section>
}
