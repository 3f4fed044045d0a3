// Saved games and shared links rely on each level always starting, and playing out, the same way.
// These answers were recorded from the first published version. If one fails, people's games have
// changed, so mend the code and don't record a new answer.
import codec
import random
import sha256
import ./beach { Tile }
import ./grid { cells }

fn word(tile: Tile) -> Text {
  match tile {
    :sand => "."
    :rock => "#"
    :lane => "="
    :pool => "o"
    :weed => "w"
    :shell(size) => "{size}"
  }
}

// The beach, each crab's home and squeeze, the pieces still to play, and the score.
fn describe(game: Game) -> List<Text> {
  [
    game.village.beach.map(word).join(" "),
    game.village.crabs.map(crab => "{crab.home}:{crab.squeeze}").join(" "),
    (game.hand + game.deck).map(word).join(" "),
    "chain {game.longest_chain}, joy {game.joy}, {game.turns_left} turns left",
  ]
}

fn fingerprint(games: [Game]) -> Text {
  codec.hex(sha256.sha256(games.flat_map(describe).join("\n")))[..16]
}

fn played_at_random(level: Level, seed: Int) -> Game {
  var rng = random.new(seed), game = level.replay([])
  for cell in rng.sample(cells, cells.size) { _ = game.play(Play { card: rng.below(4), cell }) }
  game
}

fn days_from_2027(count: Size) -> List<Level> {
  new_year = time.Date { year: 2027, month: 1, day: 1 }
  List.filled_by(count, days => beach_on(new_year.plus_days(days) else panic("no such date")))
}

fn deals_of(levels: [Level]) -> Text { fingerprint(levels.map(level => level.replay([]))) }

test "beach 1 and the beach of January 8, 2027 are dealt as they always were" {
  expect describe(Level.beach(1).replay([])) == [
    ". . . 1 w . . . . . . . . . . . . . 2 . . . . . 3 4 . . . . 1 2 5 . . . # . # . . . . . . . 3 # . 6 o .",
    "25:5 24:4 31:4 30:3 3:1 18:1 46:1 32:1 49:1",
    "5 6 7 4 = 3 = o w 6 8 8 5 9 w = = 7 o 9 = o w 10 10 12 11",
    "chain 0, joy 0, 24 turns left",
  ]
  expect describe(Level.beach(20270108).replay([])) == [
    "o . . . . # . . . . . . . . . 2 3 4 w . 5 . 1 . # . . . . . 2 . . . . . . . . . . . 3 . . # 6 1 . . . .",
    "17:5 16:4 15:4 22:3 47:2 30:2 42:1 20:2 46:2",
    "5 = w 6 6 4 = o 7 3 5 7 w = = 9 8 o 8 10 9 12 o w 11 10 =",
    "chain 0, joy 0, 24 turns left",
  ]
}

test "so are two years of days, a spread of random beaches, and numbers up to the largest" {
  expect deals_of(days_from_2027(730)) == "b481c03438ae68b0"
  expect deals_of(List.filled_by(500, n => Level.beach(u32(n * 2003)))) == "316b7a57698b88e4"
  expect deals_of(List.filled_by(33, bits => Level.beach(u32(2.pow(bits) - 1))))
    == "89e0bab3a6001a7b"
}

test "each puzzle keeps its number, its map and its pieces" {
  expect List.filled_by(8, n => deals_of([Level.puzzle(n + 1)])) == [
    "5a787ee69af2fcb1", "1c4f06400548e844", "5b7cc3abbeefdae0", "9cd53d58da5b3c58",
    "49320d7946910bb5", "d76bd1250899f2b1", "8f4ef2106df89451", "ccecb023d1a439ef",
  ]
}

test "the same plays lead to the same ends" {
  expect fingerprint(days_from_2027(20).map(level => played_at_random(level, 1)))
    == "b4b31edae5788395"
}
