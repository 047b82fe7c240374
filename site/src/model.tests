// A plain model of hints, pearls and kept swims on the first reef, to compare the page with. It
// shares only the star's movement and the hint's route with the page's code.
import random
import test_tabs { BrowserTab, css, wait }
import ./atlas { levels }
import ./helpers { choose_reef, is_helped, is_offered, open_game, tally, twitch }
import ./rules/hint { Hint }
import ./rules/voyage { Voyage }

with test_tabs

type Step = right_arm | wrong_arm | wait | hint | undo | restart | reload | look_away

// `earned` is what the swim earned at the moment that it finished.
data Moment { voyage: Voyage = Voyage(levels[0].reef), is_helped: Bool = false, earned: Int = 0 }
data Model { now: Moment = Moment {}, past: List<Moment> = [], pearls: Int = 0 }

fn Model.can_restart(self) -> Bool { @now.voyage.now().turn > 0 or @now.is_helped }

fn Model.play(edit self, arm: Int?) {
  if @now.voyage.is_won() { return }
  if arm is some(chosen) and not @now.voyage.now().crown.can_twitch(chosen) { return }
  @past.push(@now)
  @now.voyage.play(arm)
  while arm is not none and @now.voyage.now().can_glide(levels[0].reef) { @now.voyage.play(none) }

  if @now.voyage.is_won() {
    twitches = @now.voyage.now().twitches
    @now.earned = if @now.is_helped or twitches > 3 { 1 } else if twitches > 1 { 2 } else { 3 }
    @pearls = max(@pearls, @now.earned)
  }
}

fn Model.step(edit self, step: Step) {
  match step {
    :right_arm => @play(2)
    :wrong_arm => @play(3)
    :wait => @play(none)
    :hint => if not @now.voyage.is_won() or @now.voyage.now().twitches > 1 {
      voyage = Hint(levels[0], @now.voyage).voyage
      if voyage != @now.voyage { @past.push(@now) }
      @now = Moment { voyage, is_helped: true }
    }
    :undo => if @past.pop() is some(earlier) {
      @now = Moment { ..earlier, is_helped: earlier.is_helped or @now.is_helped }
    }
    :restart => if @can_restart() { @past.push(replace(edit @now, Moment {})) }
    :reload | :look_away => {
      @past = []
      if @now.voyage.is_won() { @now = Moment {} }
    }
  }
}

fn perform(tab: BrowserTab, step: Step) {
  match step {
    :right_arm => twitch(tab, 2)
    :wrong_arm => twitch(tab, 3)
    :wait => tab.click("Wait")
    :hint => tab.click("Hint")
    :undo => tab.click("Undo")
    :restart => tab.click("Restart")
    :reload => tab.reload()
    :look_away => for number in [2, 1] { choose_reef(tab, number) }
  }

  while tab.is_visible("Pause") { wait(250ms) }

  // A wait can finish the reef, and the card comes once that turn has been shown.
  if step is :wait { wait(1s) }
}

test "through any presses and reloads, the swim, its help and its pearls agree with the model" {
  set_time_limit(300s)
  var rng = random.new(each(1, 2, 3)), model = Model {}
  steps = List.filled(2, Step.undo) + Step.all
  tab = open_game(address: "/?reef=1")
  for _ in 0..40 {
    step = steps[rng.below(steps.size)]
    model.step(step)
    perform(tab, step)

    swim = model.now.voyage.now()
    expect tally(tab) == "{swim.twitches} 1 {1 - swim.uneaten.size}/1 {swim.turn}"
    expect is_helped(tab) == model.now.is_helped
    expect is_offered(tab, "Undo") == not model.past.is_empty()
    expect is_offered(tab, "Restart") == model.can_restart()
    expect tab.count(css(".finish .won")) == model.now.earned
    if model.now.earned > 0 or step is :reload {
      tab.click("Reefs")
      expect tab.is_visible("{model.pearls} of 48 pearls")
      tab.click("Close")
    }
  }
}
