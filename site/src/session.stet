// The game that's being played.
import ./game { deal }
import ./position { Move }

pub var current = deal(4)

pub fn play(move: Move) { _ = @current.play(move) }
