// The game that's being played, and all that the player can do to it.
import ./atlas
import ./rules/voyage { Voyage }

pub var level = atlas.levels[0]
pub var voyage = Voyage(atlas.levels[0].reef)
