// Small villages with a set goal. The first five each teach one rule.
import ./beach { ShellSize, Tile }
import ./chain { Squeeze }
import ./game { Game }
import ./grid { Cell }
import ./village { Village }

// A map has a word for each cell: `.` for sand, `#` for a rock, `o` for a pool, `w` for weed, and
// `4:2` for a crab of size 4 with a squeeze of 2.
pub data Puzzle { name: Text, tip: Text, goal: Size, pieces: List<Tile>, map: Text }

pub fn Puzzle.start(self) -> Game {
  var village = Village()
  for cell, word in @map.words().list() {
    lay_word(edit village, cell, word) catch _ { panic("a cell was used twice") }
  }

  Game(village, @pieces, @pieces.size)
}

fn lay_word(edit village: Village, cell: Cell, word: Str) {
  match word {
    "." => return
    "#" => village.lay(cell, :rock)
    "o" => village.lay(cell, :pool)
    "w" => village.lay(cell, :weed)
    else => {
      [size, squeeze] =
        word.split(':').list().filter_map(it => it.to_int()) else panic("bad word in a map")
      village.lay(cell, :shell(ShellSize(size)), squeeze: Squeeze(squeeze))
    }
  }
}

pub const puzzles: List<Puzzle> = [
  Puzzle {
    name: "Moving day",
    tip: "Set the shell near the biggest crab, and the whole street moves up.",
    goal: 4,
    pieces: [:shell(5)],
    map: """
          .     .     .     .     .     #     .
       .     .     .     .     .     .     #     .
          .     .    4:4    .    1:1    .     .
       .     .     .    3:3   2:2    .     .     .
          .     .     .     w     .     .     .
       .     #     .     .     .     o     .     .
          .     .     .     .     .     .     .
      """,
  },
  Puzzle {
    name: "The missing neighbor",
    tip: "Shells stay where you set them. Fill the gap in the street before you spend the big one.",
    goal: 6,
    pieces: [:shell(7), :shell(4)],
    map: """
          .     #     .     .     .     .     .
       .     .     .     .     .    1:1    .     .
          .     .     .     .     .    2:2    .
       .    6:3   5:2    .     .    3:3    .     .
          .     .     .     .     .     .     .
       .     .     #     #     .     .     .     .
          .     .     .     .     .     o     .
      """,
  },
  Puzzle {
    name: "Across town",
    tip: "A crab can cross only one cell of bare sand, but any length of lane.",
    goal: 5,
    pieces: [:lane, :lane, :shell(6)],
    map: """
          .     .     .     .     #     .     .
       .    5:3    .     .     .     #     .     .
          .    4:2    .     .     .     .     .
       .     .     .     .     .    3:3    .     .
          .     .     #     .     .    2:2    .
       .     w     .     .     .    1:1    .     .
          o     .     .     .     .     .     .
      """,
  },
  Puzzle {
    name: "The line jumper",
    tip: "A cramped little crab is about to cut in. Nobody can walk through a pool.",
    goal: 5,
    pieces: [:pool, :shell(7)],
    map: """
          .     .     .     .     .     #     .
       .     .     .     .     .     .     .     .
         6:4   5:3   4:2    .    1:6    .     .
       .     .     .    3:1    #     .     .     .
          .     .     .    2:1    .     .     .
       .     .     .     .     .     .     .     #
          .     w     .     .     .     .     .
      """,
  },
  Puzzle {
    name: "Second helpings",
    tip: "You can't wall off a next-door neighbor. Feed the others until they need it more.",
    goal: 5,
    pieces: [:weed, :shell(7)],
    map: """
          .     #     .     .     .     .     o
       .     .     .     .     .     .     .     .
          .     .     .    2:3    .     .     .
       .    6:4   5:3   4:2   3:2    .     .     .
          .     .     .     .     .     .     #
       .     .     .     .     .     .     #     .
          .     .     .     .     .     .     .
      """,
  },
  Puzzle {
    name: "Every last one",
    tip: "The small crabs at the far end are the ones who need feeding. Mind when you do it.",
    goal: 7,
    pieces: [:lane, :weed, :shell(8)],
    map: """
          .     .     .    6:2   7:3    .     .
       .     .     .    3:2    .     .     #     #
          .    4:3   5:3    .     .     .     .
       .    3:1    .     .     #     .     .     .
          #    2:2   1:2    .     .     #     .
      2:4    .     .     .     .     .     .     .
          .     .     .     .     .     .     .
      """,
  },
  Puzzle {
    name: "Good timing",
    tip: "A crab that has just moved has hardly any squeeze, so the order matters.",
    goal: 9,
    pieces: [:shell(5), :pool, :shell(10)],
    map: """
          .     .     #     .     .     .     .
       .     .     .     #     #     .     .     .
          .     .    1:1    .     .     .     .
       .     .     .    4:2    .     .     .     .
          .    2:2   3:1    .     #     .    3:4
       .     .    1:4    .     .     .     .     .
          .     #    6:2   7:1   8:2   9:2    .
      """,
  },
  Puzzle {
    name: "The grand shuffle",
    tip: "Rehouse one crab of every size, from 11 down to 1.",
    goal: 11,
    pieces: [:shell(7), :weed, :shell(12)],
    map: """
          .     .     #     .     .     .     #
       .     .     .     #    5:1    .    6:2    .
          .     .     .     .     .     .    8:1
       .     .     .     .     .    4:3    .    9:3
          .     #     .     .    3:1    .    10:2
       .    3:3   1:2    .    2:2    .    11:3  1:3
          .     .     .     #     .     .     .
      """,
  },
]
