// A plain model of the timeline, hints, pearls, links, and kept and best swims on the first reef,
// to compare the page with. It shares only the star's movement and the hint's route with the page's
// code.
import random
import test_tabs { BrowserTab, css, wait }
import ./atlas { levels }
import ./helpers {
  choose_reef, copied_link, is_helped, is_offered, last_turn, open_game, run_to_end, says_replaced,
  tally, twitch,
}
import ./rules/hint { Hint }
import ./rules/star { Star }
import ./rules/voyage { Voyage }

with test_tabs

type Step =
  | right_arm
  | wrong_arm
  | wait
  | hint
  | undo
  | restart
  | reload
  | look_away
  | back
  | forward
  | first_turn
  | play
  | best
  | copy_link
  | open_link
  | open_cut_link

const link_steps: List<Step> = [:copy_link, :open_link, :open_cut_link]

fn voyage_of(moves: [Int?]) -> Voyage {
  var voyage = Voyage(levels[0].reef)
  for move in moves { voyage.play(move) }

  voyage
}

// `earned` is what the timeline's finish earned at the moment that it was first swum.
data Moment { moves: List<Int?> = [], shown: Int = 0, is_helped: Bool = false, earned: Int = 0 }

fn Moment.star(self) -> Star { voyage_of(@moves[..@shown]).now() }

fn Moment.card(self) -> Int {
  if @shown == @moves.size { @earned } else { 0 }
}

// `replaced` is what a reload brings back while the best swim is being watched. `warned_of` has the
// turns of a swim that a link has replaced, for as long as the page has to say so.
data Model {
  now: Moment = Moment {},
  past: List<Moment> = [],
  pearls: Int = 0,
  best: Moment? = none,
  replaced: Moment? = none,
  copied: Moment? = none,
  warned_of: List<Int?>? = none,
}

fn Model.can_restart(self) -> Bool { @now.moves.size > 0 or @now.is_helped }

fn Model.can_hint(self) -> Bool { @now.card() == 0 or @now.star().twitches > 1 }

fn Model.can_copy(self) -> Bool { 1 <= @now.moves.size <= 1000 and @now.earned == 0 }

fn Model.kept(self) -> Moment {
  @replaced else if @now.earned > 0 { Moment {} } else { @now }
}

fn cost(moves: [Int?]) -> (Int, Int) { (moves.count(move => move is not none), moves.size) }

fn Model.play(edit self, arm: Int?) {
  if @now.card() > 0 { return }
  if arm is some(chosen) and not @now.star().crown.can_twitch(chosen) { return }
  @past.push(@now)
  @play_turn(arm)
  while arm is not none and @now.star().can_glide(levels[0].reef) { @play_turn(none) }
}

fn Model.play_turn(edit self, move: Int?) {
  @now.shown += 1
  if @now.shown <= @now.moves.size and @now.moves[@now.shown - 1] == move { return }
  @now.moves.truncate(@now.shown - 1)
  @now.moves.push(move)
  @now.earned = 0
  if not voyage_of(@now.moves).is_won() { return }

  twitches = @now.star().twitches
  @now.earned = if @now.is_helped or twitches > 3 { 1 } else if twitches > 1 { 2 } else { 3 }
  @pearls = max(@pearls, @now.earned)
  is_beaten = @best is some(best) and cost(best.moves) <= cost(@now.moves)
  if not @now.is_helped and not is_beaten { @best = @now }
}

fn Model.step(edit self, step: Step) {
  timeline = copy @now.moves
  match step {
    :right_arm => @play(2)
    :wrong_arm => @play(3)
    :wait => @play(none)
    :hint => if @can_hint() {
      moves = Hint(levels[0], voyage_of(@now.moves[..@now.shown])).voyage.moves
      if moves != @now.moves or moves.size != @now.shown { @past.push(@now) }
      @now = Moment { shown: moves.size, moves, is_helped: true }

      // No Undo leads to a time before the hint was seen.
      for edit earlier in @past { earlier.is_helped = true }
    }
    :undo => if @past.pop() is some(earlier) { @now = earlier }
    :restart => if @can_restart() { @past.push(replace(edit @now, Moment {})) }
    :reload | :look_away | :open_cut_link => {
      @past = []
      @now = @kept()
      @warned_of = none
    }
    :back => @now.shown = max(@now.shown - 1, 0)
    :forward => @now.shown = min(@now.shown + 1, @now.moves.size)
    :first_turn => @now.shown = 0
    :play => @now.shown = @now.moves.size
    :best => if @best is some(best) {
      watched = Moment { ..best, shown: 0, is_helped: @now.is_helped }
      @replaced = @kept()
      if watched != @now { @past.push(replace(edit @now, watched)) }
    }
    :copy_link => if @can_copy() { @copied = @now }
    :open_link => {
      own = @kept()
      copied = @copied else panic("a link is copied first")
      @now = Moment { ..copied, is_helped: copied.is_helped or own.is_helped }
      @past = if @now == own { [] } else { [own] }
      @replaced = none
      @warned_of = if own.moves.is_empty() { none } else { own.moves }
    }
  }

  if @warned_of == @now.moves { @warned_of = none }
  if step is not :best and @now.moves != timeline { @replaced = none }
}

fn perform(tab: BrowserTab, step: Step) {
  match step {
    :right_arm => twitch(tab, 2)
    :wrong_arm => twitch(tab, 3)
    :wait => tab.click("Wait")
    :hint => tab.click("Hint")
    :undo => tab.click("Undo")
    :restart => tab.click("Restart")
    :reload => tab.reload()
    :look_away => for number in [2, 1] { choose_reef(tab, number) }
    :back => tab.click("Back")
    :forward => tab.click("Forward")
    :first_turn => tab.press_in("Turn shown", "home")
    :play => tab.click("Play")
    :best => tab.click("My best")
    :copy_link => tab.click("Copy link")
    :open_link => tab.visit(copied_link(tab))
    :open_cut_link => {
      link = copied_link(tab)
      tab.visit(link[..link.size - 1])
    }
  }

  run_to_end(tab)

  // A wait can finish the reef, and the card comes once that turn has been shown.
  if step is :wait { wait(1s) }
}

test "through any presses and reloads, the swim, its help and its pearls agree with the model" {
  set_time_limit(300s)
  seed = each(1..=6)
  var rng = random.new(seed)
  choices = List.filled(2, Step.undo) + Step.all.filter(step => not link_steps.has(step))

  // Half of the runs begin with a best swim, which can be improved on.
  opening: List<Step> = if seed % 2 == 0 { [:wrong_arm, :right_arm] } else { [] }
  compare_with_model(opening + List.filled_by(40, _ => choices[rng.below(choices.size)]))
}

test "the page agrees with the model when links are copied and opened too" {
  set_time_limit(300s)
  seed = each(1..=4)
  var rng = random.new(seed)
  choices = List.filled(3, Step.undo) + List.filled(2, Step.open_link) + [:copy_link] + Step.all

  // Each run has a best swim to lose, and half begin with a helped swim's link.
  opening: List<Step> = [
    :wrong_arm,
    :right_arm,
    :restart,
    if seed % 2 == 0 { :hint } else { :wait },
    :wrong_arm,
    :copy_link,
    :restart,
  ]
  compare_with_model(opening + List.filled_by(30, _ => choices[rng.below(choices.size)]))
}

test "the page agrees with the model about the notice, whatever follows a link that replaces a swim" {
  set_time_limit(300s)
  var rng = random.new(each(1..=3))
  choices = List.filled(5, Step.undo) + Step.all
  var steps: List<Step> = [:wrong_arm, :copy_link]
  for _ in 0..3 {
    steps.extend([:restart, :wait, :open_link])
    steps.extend(List.filled_by(5, _ => choices[rng.below(choices.size)]))
  }

  compare_with_model(steps)
}

fn compare_with_model(steps: [Step]) {
  var model = Model {}
  tab = open_game(address: "/?reef=1")
  for step in steps {
    model.step(step)
    perform(tab, step)

    star = model.now.star()
    expect tally(tab) == "{star.twitches} 1 {1 - star.uneaten.size}/1 {star.turn}"
    expect last_turn(tab) == model.now.moves.size
    expect is_helped(tab) == model.now.is_helped
    expect is_offered(tab, "Undo") == not model.past.is_empty()
    expect is_offered(tab, "Restart") == model.can_restart()
    expect is_offered(tab, "Hint") == model.can_hint()
    expect is_offered(tab, "My best") == (model.best is not none)
    expect is_offered(tab, "Copy link") == model.can_copy()
    expect says_replaced(tab) == (model.warned_of is not none)
    expect tab.count(css(".finish .won")) == model.now.card()
    if model.now.card() > 0 or step is :reload {
      tab.click("Reefs")
      expect tab.is_visible("{model.pearls} of 48 pearls")
      tab.click("Close")
    }
  }
}
