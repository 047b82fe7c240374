// Every charted reef, with a small map of it and the pearls that it has earned, and then the wild
// reefs that have a swim.
import widgets/dialog
import ../atlas { chapters, levels, levels_per_chapter }
import ../draw/plane { Camera, Point, middle }
import ../game
import ../player
import ../progress
import ../rules/level { most_pearls }
import ../rules/reef { Reef }
import ../rules/wild { wild_name }
import ../spot { Spot }
import ../swims
import ./pearls { Pearls }

pub view ReefList(on.close) {
  live wild_reefs = swims.watch_wild_reefs()

  // The reef that's open already is left as it is, unless it was chosen for its swim.
  fn choose(chosen: Spot, wants_kept_swim: Bool = false) {
    if chosen != game.spot {
      player.open(chosen)
    } else if wants_kept_swim {
      player.show_kept_swim()
    }

    on.close()
  }

  <dialog.Dialog class="reef-list" aria-label="Reefs" on.close={on.close()}>
    <header>
      <h2>"Reefs"</h2>
      <p>"{progress.pearls} of {levels.size * most_pearls} pearls"</p>
      <button class="ghost" on.click={on.close()}>"Close"</button>
    </header>
    for number, chapter in chapters key number {
      <section>
        <h3>{chapter}</h3>
        for i in number * levels_per_chapter..(number + 1) * levels_per_chapter {
          <button
            class="plain tile"
            id="reef-{i + 1}"
            aria-current={game.spot == :charted(i)}
            on.click={choose(:charted(i))}
          >
            <Thumbnail reef={levels[i].reef}/>
            <span>{levels[i].name}</span>
            <Pearls count={progress.pearls_for(levels[i])}/>
          </button>
        }
      </section>
    }
    if not @wild_reefs.numbers.is_empty() {
      <section class="wild">
        <h3>"Your swims in the Open Sea"</h3>
        for number in @wild_reefs.numbers {
          <button
            class="plain tile"
            aria-current={game.spot == :wild(number)}
            on.click={choose(:wild(number), wants_kept_swim: true)}
          >
            {wild_name(number)}
          </button>
        }
      </section>
    }
    <footer>
      <p>"The open sea has thousands more."</p>
      <button class="primary" on.click={choose(Spot.any_wild())}>"Find a wild reef"</button>
    </footer>
  </dialog.Dialog>
}

view Thumbnail(reef: Reef) {
  camera = Camera(reef, Point { x: 60.0, y: 54.0 }) else panic("a thumbnail has an area")

  <svg viewBox="0 0 60 54" aria-hidden="true">
    for i, cell in reef.water.keys() key i {
      dot = camera.to_screen(middle(cell))
      <circle
        cx={dot.x}
        cy={dot.y}
        r={camera.zoom * 0.46}
        class.food={reef.food.any(morsel => morsel.at(0) == cell)}
        class.perch={cell == reef.perch}
        class.start={cell == reef.start}
      />
    }
  </svg>
}
