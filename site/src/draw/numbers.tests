import ../atlas { levels }
import ../rules/voyage { Voyage }

fn turns_in(label: Label) -> List<Int> {
  (first, last) = label.text.cut_text("–")
  from = first.to_int() else panic("a label begins with a number")
  List.filled_by((last?.to_int() else from) - from + 1, i => from + i)
}

// The stages are those of a phone, a phone on its side and a laptop.
test "each turn of a preview is numbered on the cell that it's played to, and no number is hidden" {
  set_time_limit(120s)
  reef = levels[each(0..levels.size)].reef
  var so_far = Voyage(reef)
  for _ in 0..each(0, 9000) { so_far.play(none) }
  for _ in 0..each(0, 2) { so_far.play(0) }

  for (x, y) in [(375.0, 240.0), (424.0, 260.0), (944.0, 650.0)] {
    camera = Camera.for_stage(reef, Point { x, y }) else panic("this stage has room")
    for arm in 0..reef.crown.arms.size {
      var played = copy so_far
      played.play(arm)
      while played.now().can_glide(reef) { played.play(none) }

      labels = lay_out_turns(Forecast(reef, so_far.now(), arm), [reef.perch], camera)
      expect labels.flat_map(turns_in)
        == played.turns[so_far.turns.size..].map(turn => turn.after.turn)
      for i, label in labels {
        expect turns_in(label)
          .all(n => camera.to_screen(middle(played.turns[n].after.at)) == label.anchor)
        (low, high) = (label.patch.center - label.patch.half, label.patch.center + label.patch.half)
        expect low.x >= 0.0 and low.y >= 0.0 and high.x <= x and high.y <= y - 48.0
        for other in labels[..i] {
          (gap, reach) =
            (other.patch.center - label.patch.center, other.patch.half + label.patch.half)
          expect gap.x.abs() > reach.x or gap.y.abs() > reach.y
        }
      }
    }
  }
}
