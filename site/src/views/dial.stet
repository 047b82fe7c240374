// A button for each arm, in a ring around a diagram of how the last turn's pushes added up.
import ../aim
import ../draw/plane { Point, middle, polar }
import ../draw/star { arm_angle }
import ../game
import ../hints
import ../motion
import ../player
import ../rules/crown { Crown }
import ../rules/hex { Hex }

// How long a push of one cell is in the diagram, which is 100 wide.
const push_length = 17.0

pub view Dial() {
  crown = game.star.crown

  <div class="dial" class.crowded={crown.arms.size > 12} role="group" aria-label="Arms">
    if crown.is_at_rest() and not game.is_won {
      <p>"Twitch an arm"</p>
    } else {
      <Pushes crown={crown}/>
    }
    for arm in 0..crown.arms.size { <ArmButton crown={crown} arm={arm}/> }
  </div>
}

fn heading(crown: Crown, arm: Int) -> Point { middle(Hex {}.step(crown.direction(arm))) }

view ArmButton(crown: Crown, arm: Int) {
  place = polar(arm_angle(crown, arm), 42.0)
  state = if crown.is_next(arm) { "next" } else { crown.arms[arm].name }

  <button
    class="plain"
    id="arm-{arm}"
    data-state={state}
    aria-label="Arm {arm + 1}, {crown.direction(arm).name}, {state}"
    aria-disabled={not motion.can_twitch(arm)}
    class.aimed={aim.arm == arm}
    class.hinted={hints.marked_arm == arm}
    style.left="{50.0 + place.x}%"
    style.top="{50.0 + place.y}%"
    on.click={player.twitch(arm)}
    on.pointerenter={aim.at(:arm(arm))}
    on.pointerleave={aim.leave(arm)}
    on.focus={aim.at(:arm(arm))}
    on.blur={aim.leave(arm)}
  >
    <svg viewBox="-10 -10 20 20" aria-hidden="true">
      <path
        d="M-4 0H4M1 -3L4 0L1 3"
        transform="rotate({heading(crown, arm).angle().to_degrees()})"
      />
    </svg>
  </button>
}

// The pushes are laid end to end, and the arrow goes straight to where they finish.
view Pushes(crown: Crown) {
  total = middle(crown.push())
  cells = Hex {}.distance(crown.push())
  stops = end_to_end(crown)
  scale = min(push_length, 30.0 / (stops.map(stop => stop.length()).max() else 0.0))

  <svg
    class="pushes"
    viewBox="-50 -50 100 100"
    role="img"
    aria-label="The last push: {cells.with_noun("cell", "cells")}"
  >
    <polyline points={stops.map(stop => "{stop.x * scale},{stop.y * scale}").join(" ")}/>
    for i, stop in stops key i {
      <circle cx={stop.x * scale} cy={stop.y * scale} r="1.3"/>
    }
    if cells > 0 {
      <path
        d="M0 0H{total.length() * scale}m-3 -3l3 3l-3 3"
        transform="rotate({total.angle().to_degrees().round()})"
      />
    }
    <text y={if total.y > 0.0 { -20 } else { 23 }}>
      if cells > 0 { "push {cells}" } else if stops.size > 1 { "canceled" } else { "no push" }
    </text>
  </svg>
}

fn end_to_end(crown: Crown) -> List<Point> {
  var stops: List<Point> = [Point {}]
  for i, arm in crown.arms {
    if arm == :stroking { stops.push(stops[stops.size - 1] + heading(crown, i)) }
  }

  stops
}
