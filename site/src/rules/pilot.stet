// Finds routes for hints. The solver plays every turn by the rules, which takes far too long on the
// largest reefs. This asks the rules once about each stroke and each push, and then looks them up.
import ./crown { Crown }
import ./hex { Hex }
import ./reef { Reef }
import ./star { Star, is_caught }

// A star in numbers. `cell` and `pose` are places in a pilot's lists, `uneaten` has a bit for each
// morsel, and `phase` is how far round the food has gone. Equal states have the same future.
data State { cell: Int, pose: Int, uneaten: Int, phase: Int }

// A crown that the search has met. `push` is the one that it has just made. The poses that can
// follow it are filled in when they're first needed.
data Pose {
  crown: Crown,
  push: Int,
  is_still: Bool,
  after_wait: Int? = none,
  after_twitches: List<(Int, Int)>? = none,
}

// What one push does from one cell: where it ends, and the food that it misses in each phase.
data Hop { end: Int, missed: List<Int> }

// `hops` is by push and then by cell. `tried[n]` has the states from which n twitches aren't
// enough.
pub type Pilot {
  reef: Reef,
  period: Int,
  cells: Map<Hex, Int>,
  perch: Int,
  poses: List<Pose> = [],
  pose_by_digits: Map<Int, Int> = Map(),
  hops: List<List<Hop>> = [],
  pushes: Map<Hex, Int> = Map(),
  tried: List<Set<Int>> = [],
}

pub fn Pilot.new(reef: Reef) -> Pilot {
  var cells = Map<Hex, Int>()
  for i, cell in reef.water.keys() { cells[cell] = i }

  Pilot { reef, period: reef.period(), perch: place_of(cells, reef.perch), cells }
}

fn place_of(cells: Map<Hex, Int>, cell: Hex) -> Int {
  cells.get(cell) else panic("the star and its perch are always in water")
}

// The moves that settle the star with no more than `twitches` twitches. The first of those is as
// early as it can be, and of the lowest arm. Dead ends are remembered from one call to the next.
pub fn Pilot.route(edit self, star: Star, twitches: Int) -> List<Int?>? {
  while @tried.size <= twitches { @tried.push(Set()) }

  start = State {
    cell: place_of(@cells, star.at),
    pose: @pose_of(star.crown),
    uneaten: star.uneaten.sum(i => 1 << i),
    phase: star.turn % @period,
  }

  moves = try @search(start, twitches)

  // The states along this route were marked on the way, and they aren't dead ends.
  @tried.clear()
  moves
}

fn Pilot.search(edit self, start: State, twitches: Int) -> List<Int?>? {
  var state = start, waits = 0
  loop {
    is_still = @poses[state.pose].is_still
    if is_still and state.cell == @perch and state.uneaten == 0 { return List.filled(waits, none) }
    if not @tried[twitches].add(@number_of(state)) { return none }
    if twitches > 0 {
      for (arm, pose) in @after_twitches(state.pose) {
        if twitches == 1 and @landing(state.cell, pose) != @perch { continue }
        rest = @search(@next(state, pose), twitches - 1) else continue
        return List.filled(waits, none) + [some(arm)] + rest
      }
    }

    state = @next(state, @after_wait(state.pose))
    waits += 1
  }
}

// The cell where the star stops, if its arms go to `first` and are then left alone. This rules out
// nearly every last twitch, whatever the food does.
fn Pilot.landing(edit self, from: Int, first: Int) -> Int {
  var cell = from, pose = first
  loop {
    cell = @hops[@poses[pose].push][cell].end
    if @poses[pose].is_still { return cell }
    pose = @after_wait(pose)
  }
}

fn Pilot.number_of(self, state: State) -> Int {
  (((state.pose * @cells.size + state.cell) * @period + state.phase) << @reef.food.size)
    + state.uneaten
}

// The state a turn later, if the arms are then in `pose`.
fn Pilot.next(self, state: State, pose: Int) -> State {
  hop = @hops[@poses[pose].push][state.cell]
  phase = (state.phase + 1) % @period
  State { cell: hop.end, pose, uneaten: state.uneaten & hop.missed[phase], phase }
}

fn Pilot.after_wait(edit self, pose: Int) -> Int {
  if @poses[pose].after_wait is some(known) { return known }
  next = @pose_of(@poses[pose].crown.after(none))
  @poses[pose].after_wait = next
  next
}

// Each arm that can be twitched, and the pose that follows.
fn Pilot.after_twitches(edit self, pose: Int) -> List<(Int, Int)> {
  if @poses[pose].after_twitches is some(known) { return known }
  crown = copy @poses[pose].crown
  var choices = List<(Int, Int)>()
  for arm in 0..crown.arms.size {
    if crown.can_twitch(arm) { choices.push((arm, @pose_of(crown.after(arm)))) }
  }

  @poses[pose].after_twitches = copy choices
  choices
}

fn Pilot.pose_of(edit self, crown: Crown) -> Int {
  // A number is quicker to look up than a list. An arm that's lost is lost in every crown.
  var digits = 0
  for arm in crown.arms { digits = digits * 3 + Int(arm) % 3 }

  if @pose_by_digits.get(digits) is some(known) { return known }
  push = @push_of(crown.push())
  @pose_by_digits[digits] = @poses.size
  @poses.push(Pose { crown, push, is_still: crown.is_still() })
  @poses.size - 1
}

fn Pilot.push_of(edit self, push: Hex) -> Int {
  if @pushes.get(push) is some(known) { return known }
  @pushes[push] = @hops.size
  @hops.push(@cells.keys().map(cell => @hop(cell, push)))
  @hops.size - 1
}

fn Pilot.hop(self, from: Hex, push: Hex) -> Hop {
  passage = @reef.passage(from, push)
  var missed = List.filled(@period, 0)
  for phase in 0..@period {
    for i, morsel in @reef.food {
      if not is_caught(morsel, phase, passage) { missed[phase] += 1 << i }
    }
  }

  Hop { end: place_of(@cells, passage.end()), missed }
}
