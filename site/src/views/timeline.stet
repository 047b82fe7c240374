// Every turn of the swim. The strip has a button for each, and the slider spans them all at once.
import browser
import icons { Icon }
import ../game
import ../links
import ../motion
import ../player

// In pixels.
const turn_width = 32

// A narrow slider has no room to tell more twitches apart than this.
const most_ticks = 400

live moves = game.voyage.moves
live last_turn = @moves.size
live shown = game.star.turn

pub view Timeline() {
  <section class="timeline" aria-label="Timeline">
    <Strip/>
    <button class="copy" aria-disabled={not links.can_copy} on.click={links.copy_link()}>
      "Copy link"
    </button>
    <StepButton label="Back" is_offered={@shown > 0} on.press={player.step(-1)}>
      <Icon name={icons.chevron_left}/>
    </StepButton>
    <StepButton
      label={if motion.is_playing { "Pause" } else { "Play" }}
      is_offered={game.has_later_turns or motion.is_playing}
      on.press={player.play_or_pause()}
    >
      <Icon name={if motion.is_playing { icons.pause } else { icons.play }}/>
    </StepButton>
    <StepButton label="Forward" is_offered={game.has_later_turns} on.press={player.step(1)}>
      <Icon name={icons.chevron_right}/>
    </StepButton>
    <Slider/>
    <button aria-disabled={game.best is none} on.click={player.show_best()}>"My best"</button>
  </section>
}

view StepButton(label: Str, is_offered: Bool, children: view(), on.press) {
  <button aria-label={label} aria-disabled={not is_offered} on.click={on.press()}>
    children()
    <span>{label}</span>
  </button>
}

// Only the turns in view have buttons, so that thousands cost no more than a few.
view Strip() {
  var scrolled = 0
  var width = 0

  live first = max(@scrolled / turn_width - 10, 0)
  live last = min((@scrolled + @width) / turn_width + 10, @last_turn)

  fn measure() {
    strip = document.element("div#turns")
    @scrolled = strip.scroll_left.to_int_clamped()
    @width = strip.client_width
  }

  // It stays still while the turn is well in view, so that it doesn't slide from under a finger.
  task follow_star {
    restart on @shown, @last_turn, @width

    await next_draw()
    strip = document.element("div#turns")
    left = F64(@shown * turn_width)
    if not 0.0 <= left - strip.scroll_left <= F64(strip.client_width - turn_width) {
      strip.scroll_left = left - F64(strip.client_width - turn_width) / 2.0
    }

    measure()
  }

  <div
    id="turns"
    class="strip"
    tabindex="-1"
    on.mount={ResizeObserver(_ => measure()).observe(element)}
    on.scroll={measure()}
  >
    <div style.width="{(@last_turn + 1) * turn_width}px">
      for turn in @first..=@last {
        <TurnButton turn={turn} twitched={@moves.get(turn) else none}/>
      }
    </div>
  </div>
}

// The keys reach every turn through the slider, so Tab passes over these.
view TurnButton(turn: Int, twitched: Int?) {
  <button
    class="plain"
    id="turn-{turn}"
    tabindex="-1"
    aria-label={name_of(turn, twitched)}
    aria-current={turn == @shown}
    class.twitch={twitched is not none}
    class.later={turn > @shown}
    class.long={turn >= 1000}
    style.left="{turn * turn_width}px"
    style.width="{turn_width}px"
    on.click={player.pick(turn)}
  >
    {turn}
  </button>
}

fn name_of(turn: Int, twitched: Int?) -> Text {
  if twitched is some(arm) { "Turn {turn}, twitch of Arm {arm + 1}" } else { "Turn {turn}" }
}

view Slider() {
  live ticks = twitch_ticks(@moves)

  <div class="slider" style.--shown="{100.0 * F64(@shown) / F64(max(@last_turn, 1))}%">
    <svg viewBox="0 0 {most_ticks} 1" preserveAspectRatio="none" aria-hidden="true">
      <path d={@ticks}/>
    </svg>
    <input
      type="range"
      aria-label="Turn shown"
      aria-valuetext="{name_of(@shown, @moves.get(@shown) else none)}, of {@last_turn}"
      min="0"
      max={@last_turn}
      value={@shown}
      on.input={player.pick(value)}
      // The browser moves a slider by all four arrows, so none of them is a shortcut here.
      on.keydown={if event.key.starts_with("Arrow") { event.stop_propagation() }}
    />
  </div>
}

fn twitch_ticks(moves: [Int?]) -> Text {
  var places = Set<Int>()
  for turn, move in moves {
    if move is not none { places.add(turn * most_ticks / moves.size) }
  }

  places.keys().map(x => "M{x} 0V1").join("")
}
