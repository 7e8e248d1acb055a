// Whatever a player can open. Only this type says whether that's a made puzzle.
import ./level { Level }
import ./levels { levels, puzzle_count }
import ./made { MadePuzzle }

// A place in `levels`, where free play comes after the numbered ones.
pub type LevelIndex = Int where 0 <= it <= puzzle_count

pub type Playable = built_in(LevelIndex) | made(MadePuzzle)

pub fn Playable.free_play() -> Playable { :built_in(puzzle_count) }

pub fn Playable.built_in_with(id: Str) -> Playable? {
  :built_in(try levels.find_where(level => level.id == id))
}

pub fn Playable.level(self) -> read Level {
  match self {
    :built_in(index) => levels[index]
    :made(puzzle) => puzzle.level
  }
}

pub fn Playable.is_made(self) -> Bool { self is :made(_) }

// Free play and made puzzles have no number.
pub fn Playable.number(self) -> Int? {
  if self is :built_in(index) and index < puzzle_count { index + 1 } else { none }
}
