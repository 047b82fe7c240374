// The reefs to play, in order. rules/chart.stet says how to read their charts.
// Scores and swims are saved by name, so a reef that's redrawn must get a new name.
import ./rules/chart { read_chart }
import ./rules/crown { Crown }
import ./rules/level { Level }
import ./rules/solver { Twitch }

pub const chapters: List<Text> = ["The Shallows", "The Lagoon", "Once Bitten", "The Outer Reef"]
pub const levels_per_chapter = 4

// Each pair is a turn, and the arm to twitch on it.
fn plan(twitches: [(Int, Int)]) -> List<Twitch> {
  twitches.map(((turn, arm)) => Twitch { turn, arm })
}

pub const levels: List<Level> = [
  Level {
    name: "First Stroke",
    tip: "Point along an arm to see the path that its wave will swim, and click to twitch it. Find one that reaches the food.",
    best_plan: plan([(0, 2)]),
    reef: read_chart(Crown.at_rest(2), [:swirl(:east)], """
         . . . . . .
        . . . . . a .
       . . . . . . . .
      . . O . . . . . .
       . . . . . . . .
        . . . . . # .
         . . . . .
      """),
  },
  Level {
    name: "Push Off",
    tip: "In open water, a wave brings you back to where you began. But a push into coral is lost, so swim at the wall.",
    best_plan: plan([(0, 8)]),
    reef: read_chart(Crown.at_rest(2), [:tide(:east)], """
         . . . . . .
        . . . . . . .
       . # . . . P . .
      . # S . . . . . .
       . # . . a . . .
        . . . . . . .
         . . . . . .
      """),
  },
  Level {
    name: "Long Reach",
    tip: "The two arms of a pair curl opposite ways. Try both before you choose.",
    best_plan: plan([(0, 4)]),
    reef: read_chart(Crown.at_rest(2), [:swirl(:southwest), :tide(:northeast)], """
         . . . . . . .
        P . . . . . . .
       . . . . . . # . .
      . b # S . . . . . .
       . . . . . a . . .
        . . . # . . . .
         . . . . . . .
      """),
  },
  Level {
    name: "The Pillar",
    tip: "Coral is something to push off from. Find a good place to rest, and go again from there.",
    best_plan: plan([(0, 6), (6, 8)]),
    reef: read_chart(Crown.at_rest(2), [:tide(:west), :swirl(:southwest)], """
          . b . . . .
         . . . P . . .
        . . . . . . . .
       . . . a # . . . .
      . . . . # # . . . .
       . S . . # . . . .
        . . . . . . . .
         . . . . . . .
          . . . . . .
      """),
  },
  Level {
    name: "Hatchling",
    tip: "This youngster has just six arms, so its waves are short.",
    best_plan: plan([(0, 0), (4, 1)]),
    reef: read_chart(Crown.at_rest(1), [:swirl(:west), :tide(:east)], """
         . . . . .
        . . . . . .
       . . # . . . .
      . . S . . . . .
       . . . . # . .
        P . . a . .
         b . . . .
      """),
  },
  Level {
    name: "Stepping Stones",
    tip: "Work your way from one coral to the next. Waiting is free, so let the food come to you.",
    best_plan: plan([(0, 4), (4, 3), (9, 1)]),
    reef: read_chart(Crown.at_rest(1), [:swirl(:east), :tide(:southeast)], """
          . . a . . .
       . b . . . # . .
      . . . P . . . . .
       S . . # . . . .
      . . . . . . # . .
       . # . . . . . .
          . . . . .
      """),
  },
  Level {
    name: "Curlicue",
    tip: "You needn't let a wave finish. Switch on Turn by turn, and twitch again partway through to bend its path.",
    best_plan: plan([(0, 3), (4, 4)]),
    reef: read_chart(Crown.at_rest(2), [:tide(:northeast), :eddy(:east), :swirl(:east)], """
          . . . . . . .
         . . . . . . . .
        . . # . . . . . .
       . . . . . . . # . .
      . . . . S . c . . . .
       . . . . . . . . . .
        . . . b . # . a .
         . . . . . P . .
          . . . . . . .
      """),
  },
  Level {
    name: "The Narrows",
    tip: "There's one way through. Line yourself up first.",
    best_plan: plan([(0, 8), (9, 2), (18, 8)]),
    reef: read_chart(Crown.at_rest(2), [:tide(:east), :eddy(:west), :swirl(:east)], """
         . . .       . c .
        . . . . #   . . . P
       . . . . . # . . . . .
      . . . . b . . a . . . .
       . S . . . . . . . . .
      . . . . . # # . . . . .
       . . . . #   . . # . .
        . . .       . . . .
      """),
  },
  Level {
    name: "One Way Round",
    tip: "A fish has taken an arm, and no wave can cross the stump. What was a thin loop is now a wide one.",
    best_plan: plan([(0, 0)]),
    reef: read_chart(
      Crown.at_rest(2, lost: [11]),
      [:eddy(:southeast), :swirl(:west), :tide(:northeast)],
      """
            . . . . . . a
           . . . b . . . .
          . . . . . . . . .
         . . . S . . . . . .
        . . . . . . P . . . .
         . . . . . # . . . .
          . . . . . . . . .
           . . . . . . . .
            . . . . c . .
        """,
    ),
  },
  Level {
    name: "The Atoll",
    tip: "The nearer the stump you twitch, the wider you swing.",
    best_plan: plan([(0, 2), (9, 8)]),
    reef: read_chart(
      Crown.at_rest(2, lost: [11]),
      [:eddy(:northwest), :swirl(:east), :tide(:east)],
      """
            . c . . . . .
           . . . . . . . .
          . . . S . b . . .
         . . . . # # . . . .
        . . . . # # # . . . P
         . . . . # # . . . .
          . . . . . . . . .
           . . . . . . a .
            . . . . . . .
        """,
    ),
  },
  Level {
    name: "Two Halves",
    tip: "Two stumps split the crown in two, and each half rows its own way.",
    best_plan: plan([(0, 2), (4, 1), (7, 1)]),
    reef: read_chart(
      Crown.at_rest(2, lost: [3, 10]),
      [:eddy(:northeast), :swirl(:west), :tide(:southwest)],
      """
             . . . P . . .
          . . . . # . . . . .
         . . . . . . . . . . .
        . . . b . a . . # . . .
         . . . # . . . # . . .
        . . . . c . . . . . . .
         . S . . . . . . . . .
          . . . . # . . . . .
             . . .   . . .
        """,
    ),
  },
  Level {
    name: "Crooked Creek",
    tip: "An arm is ready again three turns after it strokes. Try keeping a beat.",
    best_plan: plan([(0, 10), (3, 10), (14, 9)]),
    reef: read_chart(
      Crown.at_rest(2, lost: [6]),
      [:tide(:northwest), :eddy(:east), :swirl(:southeast)],
      """
            . . . . . . c
         . S . . b . . . .
          . . . . . . . . .
           . . # . . . . P .
              # # . . . . . .
             . . . . . . # . .
            . . . . . . . . . .
             . . . . . . a . .
                . . . . . .
        """,
    ),
  },
  Level {
    name: "Full Bloom",
    tip: "Eighteen arms make a long wave. One twitch can do it all.",
    best_plan: plan([(0, 7)]),
    reef: read_chart(
      Crown.at_rest(3),
      [:swirl(:northwest), :tide(:southwest), :eddy(:southeast)],
      """
            . . . . . . . .
           P . . . . . . . .
          . . a . . b # . . .
         . . . . . . . . . . .
        . . . S . . . . . . . .
         . . . . . . . . # . .
          . . c # . . . . . .
           . . . . . . . . .
            . . . . . . . .
        """,
    ),
  },
  Level {
    name: "Coral Garden",
    tip: "The same twitch catches different food on a different turn.",
    best_plan: plan([(0, 12), (12, 3)]),
    reef: read_chart(
      Crown.at_rest(3),
      [:swirl(:northeast), :eddy(:southeast), :tide(:southeast)],
      """
             . . . . b . .
          . . . . . . . . . .
         . . . # . . . # P . .
        . . . . . . . . . . . .
         . . . . . # . . a . . .
        . . S . . . . . . # . .
         c . . . . . . . . . . .
        . . . # . . . # . . . .
         . . . . . . . . . . .
            . . . . . . . .
        """,
    ),
  },
  Level {
    name: "Ricochet",
    tip: "Bounce off the coral, and twitch again while you're still moving.",
    best_plan: plan([(0, 4), (5, 6)]),
    reef: read_chart(
      Crown.at_rest(3),
      [:eddy(:southeast), :eddy(:northwest), :swirl(:west), :tide(:southeast)],
      """
             . . . . . . .
            . . . . . . . .
           . . . . . . . . .
          . d . . # . . . . .
         . . . . . . . b . . .
        . P . . . . S . # . . .
         . . . . . . . . . . .
          . . . . # . . . . .
           . . a . . . . . .
            . . . . . . c .
             . . . . . . .
        """,
    ),
  },
  Level {
    name: "The Great Reef",
    tip: "Five morsels, and the whole reef to cross. Finish it first, and then try for par.",
    best_plan: plan([(4, 2), (9, 4), (21, 12)]),
    reef: read_chart(
      Crown.at_rest(3),
      [:swirl(:southeast), :swirl(:east), :tide(:southwest), :tide(:southwest), :swirl(:southwest)],
      """
           . . . .   . . . . .
          . . . . . a . . . . .
         . . . . . . . . # . . .
        . . . # # . . . . . . . .
         . . . . . e . . . . . P
          . . . . . # . c . . .
         . . . . . . # . . . b .
        . S . d . . . . . # . . .
         . . . # . . . . . . . .
          . . . . . . . . . . .
           . . . . .   . . . .
        """,
    ),
  },
]
