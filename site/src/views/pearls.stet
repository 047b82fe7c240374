import ../rules/level { most_pearls }

pub view Pearls(count: Int) {
  <span class="pearls" role="img" aria-label="{count} of {most_pearls} pearls">
    for i in 0..most_pearls { <i class.won={i < count}></i> }
  </span>
}
