import ../atlas { levels }
import ./samples { played, waits }

// These are told apart by how many turns they have.
fn waited(turns: Int, is_helped: Bool = false) -> Swim {
  played(levels[0], waits(turns), is_helped: is_helped)
}

type Move = step | undo | unpin

test "Undo reaches the latest steps, and then one that's pinned" (
  is_pinned: Bool,
  early_steps: u8,
  moves: List<Move>,
) {
  var history = History(most_steps: 3)
  history.record(waited(0), is_pinned: is_pinned)
  var latest: List<Int> = [0], pinned: Int? = if is_pinned { 0 } else { none }
  for i, move in List.filled(early_steps % 6, Move.step) + moves + List.filled(5, Move.undo) {
    match move {
      :step => {
        history.record(waited(i + 1))
        latest.push(i + 1)
        if latest.size > 3 { _ = latest.remove(0) }
      }
      :undo => {
        wanted = if latest.is_empty() { pinned } else { latest.pop() }
        expect history.undo(waited(0))?.shown == wanted
        if wanted == pinned { pinned = none }
      }
      :unpin => {
        history.unpin()
        pinned = none
      }
    }

    expect history.pinned()?.shown == pinned
    expect history.can_undo() == (not latest.is_empty() or pinned is not none)
  }
}

test "Undo carries help back only after a hint, and never clears an earlier swim's" {
  (has_seen_hint, was_helped, is_helped, comes_back_helped) = each(
    (false, false, true, false),
    (true, false, true, true),
    (true, false, false, false),
    (false, true, false, true),
    (true, true, false, true),
  )

  var history = History()
  history.record(waited(1, is_helped: was_helped))
  if has_seen_hint { history.note_hint() }
  expect history.undo(waited(2, is_helped: is_helped)) == waited(1, is_helped: comes_back_helped)
}
