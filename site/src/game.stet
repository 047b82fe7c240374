// The game that's being played, and all that the player can do to it.
import ./atlas

pub var level = atlas.levels[0]
