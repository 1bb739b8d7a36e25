// A short study that shows what the instrument can do. Its gestures are fixed, and its notes come
// from whichever deck it's played on.
import ./deck { Deck }
import ./piece { Key, Move, Piece, Step }
import ./pitch { Octave }
import ./round { Count, Hand }

// Times here are in beats of this many milliseconds.
const beat = 170

// Moves and the beats that they fall on, which needn't be in order.
type Sketch { moves: List<(Int, Move)> = [], now: Int = 0 }

pub fn on(original: Deck) -> Piece {
  var sketch = Sketch {}
  sketch.add(:voice(:spread))
  sketch.song()
  sketch.change_deck(:choose(:flipped))
  sketch.bells()
  sketch.change_deck(:choose(:reversed))
  sketch.change_deck(:invite(:reversed))
  sketch.waltz()
  sketch.change_deck(:choose(:shifted))
  sketch.finale()
  sketch.played_on(original)
}

// Single notes, in two phrases.
fn Sketch.song(edit self) {
  @melody([(4, 3), (4, 1), (5, 2), (5, 4), (4, 2), (4, 5)])
  @melody([(5, 3), (5, 1), (6, 2), (5, 2), (4, 3), (3, 5)])
}

// Twice, a low chord with three quick notes high above it.
fn Sketch.bells(edit self) {
  for octave in [2, 3] {
    @hold(:main, 3, octave, beats: 10)
    @now += 3
    @melody([(6, 1), (5, 1), (6, 5)])
  }
}

// The second hand's chords go under the main hand's tune.
fn Sketch.waltz(edit self) {
  for bar in 0..4 {
    @hold(:second, 3, 3 - bar % 2, beats: 7)
    @now += 2
    @melody([(5, 2), (5, 1), (5 + bar % 2, 3)])
  }
}

// The hands take turns up the piano, and end with all twelve notes at once.
fn Sketch.finale(edit self) {
  for rung in 0..6 {
    for hand in [Hand.second, Hand.main] {
      @hold(hand, 1, min(2 + rung, 6), beats: 1)
      @now += 1
    }
  }

  @now += 3
  @hold(:second, 6, 2, beats: 18)
  @now += 3
  @hold(:main, 6, 4, beats: 15)
}

fn Sketch.melody(edit self, notes: [(Octave, Int)]) {
  for (octave, beats) in notes {
    @hold(:main, 1, octave, beats: beats)
    @now += beats
  }
}

fn Sketch.change_deck(edit self, move: Move) {
  @add(move)
  @now += 2
}

fn Sketch.hold(edit self, hand: Hand, count: Count, octave: Octave, beats: Int = 1) {
  key = Key { hand, count, octave }
  @add(:press(key))
  @moves.push((@now + beats, :lift(key)))
}

fn Sketch.add(edit self, move: Move) { @moves.push((@now, move)) }

fn Sketch.played_on(self, original: Deck) -> Piece {
  var piece = Piece(original)
  for (at, move) in @moves.sorted_by(timed => timed.0) {
    piece.apply(Step { wait: at * beat - piece.time, move })
  }

  piece
}

test "on any deck, the study is four whole passes, the last two with both hands" (seed: Int) {
  piece = on(deck.shuffled(seed))
  expect piece.game.finished.map(round => round.heard.size) == [12, 12, 24, 24]
  expect piece.game.is_between_rounds() and piece.held.is_empty()
}
