// A round is one pass of the main hand, with one of the second hand beside it if that's playing.
//
// Two hands keep in step by halves. Neither goes past its sixth card until the other has reached
// its own, so together they sound all twelve notes before any returns.
must not panic

import ./deck
import ./note { Note }
import ./partners { half }
import ./pass { Pass }

pub type Hand = main | second

// How many cards a tap asks for.
pub type Count = Int where 1 <= it <= 6

// The cards of one tap. `position` is where the first of them is in its hand's deck.
pub data Handful { hand: Hand, position: Int, notes: List<Note> }

// `heard` has both hands' notes, in the order they were dealt.
pub type Round {
  pub readonly main: Pass,
  pub readonly second: Pass?,
  pub readonly heard: List<Note>,
}
  // No note returns within the first twelve that are heard, or within the second twelve.
  claim every later in 0..@heard.size {
    every earlier in 0..later {
      if (earlier < 12) == (later < 12) { @heard[earlier] != @heard[later] }
    }
  }
  claim if (@second?.dealt() else 0) == 0 { @heard == @main.played }
  claim if @second is some(second) {
    partners.fills_in(second.deck, @main.deck)
      and are_in_step(@main, second)
      and came_from(@heard, @main, second)
  }

spec fn are_in_step(main: Pass, second: Pass) -> Bool {
  max(main.dealt(), second.dealt()) <= 6 or min(main.dealt(), second.dealt()) >= 6
}

// The first twelve notes heard are from the decks' first halves, and the rest from their second.
spec fn came_from(heard: [Note], main: Pass, second: Pass) -> Bool {
  heard.size == main.dealt() + second.dealt() and every at in 0..heard.size {
    is_dealt_in_half(heard[at], main, at < 12) or is_dealt_in_half(heard[at], second, at < 12)
  }
}

spec fn is_dealt_in_half(note: Note, pass: Pass, is_first: Bool) -> Bool {
  any i in 0..pass.dealt() { pass.deck.notes[i] == note and (i < 6) == is_first }
}

pub fn Round.new(take main: Pass) -> Round {
  proved require main.dealt() == 0

  Round { main, second: none, heard: [] }
}

// A second hand can come, go or change its deck until it has played, or the first half is over.
pub fn Round.can_seat(self) -> Bool {
  claim result == (@played(:main).size <= 6 and @played(:second).is_empty())

  @main.dealt() <= half and (@second?.dealt() else 0) == 0
}

pub fn Round.seat(edit self, take second: Pass?) {
  proved require @can_seat()
  proved require if second is some(pass) {
    pass.dealt() == 0 and partners.fills_in(pass.deck, @main.deck)
  }

  claim @second == second and @main == old @main and @heard == old @heard

  @second = second
}

pub fn Round.is_complete(self) -> Bool {
  claim result == (@heard.size == if @second is none { 12 } else { 24 })

  @main.is_complete() and (@second?.is_complete() else true)
}

// The notes that a hand has played in this round.
pub fn Round.played(self, hand: Hand) -> List<Note> {
  match hand {
    :main => @main.played
    :second => @second?.played else []
  }
}

// What a tap is owed. It's dealt by the hand that was asked if that has a card to play, and it has
// as many cards as were asked for if the hand that deals has that many.
pub spec fn Round.is_owed(self, handful: Handful, asked: Hand, count: Count) -> Bool {
  (handful.hand == asked) == (@playable(asked).size > 0)
    and handful.notes.size == min(count, @playable(handful.hand).size)
    and handful.notes == @playable(handful.hand)[..handful.notes.size]
    and handful.position == @played(handful.hand).size
}

// The cards that a hand may play now. That's the rest of its deck, or just the rest of its first
// six until both hands have played theirs.
spec fn Round.playable(self, hand: Hand) -> [Note] {
  second = @second else return if hand == :main { @main.deck.notes[@main.dealt()..] } else { [] }
  own = if hand == :main { @main } else { second }
  own.deck.notes[own.dealt()..if @main.dealt() >= 6 and second.dealt() >= 6 { 12 } else { 6 }]
}

// The position that neither hand may pass yet.
fn Round.limit(self) -> Int {
  second = @second else return deck.size
  if min(@main.dealt(), second.dealt()) < half { half } else { deck.size }
}

// What a tap would deal. A hand with no card that it may play takes the other's, so no tap is lost.
pub fn Round.peek(self, asked: Hand, count: Count) -> Handful {
  proved require not @is_complete()
  claim @is_owed(result, asked, count)

  // No tap is silent, and no chord is bigger than the one that was asked for.
  claim 1 <= result.notes.size <= count

  if @second is some(second)
      and second.dealt() < @limit()
      and (asked == :second or @main.dealt() == @limit()) {
    return @top_of(second, :second, count)
  }

  @top_of(@main, :main, count)
}

fn Round.top_of(self, pass: Pass, hand: Hand, count: Count) -> Handful {
  proved require pass.dealt() < @limit()

  position = pass.dealt()
  Handful { hand, position, notes: pass.deck.notes[position..min(position + count, @limit())] }
}

pub fn Round.deal(edit self, asked: Hand, count: Count) -> Handful {
  proved require not @is_complete()
  claim result == (old self).peek(asked, count) and 1 <= result.notes.size <= count
  claim (old self).is_owed(result, asked, count)
  claim @heard == old @heard + result.notes
  claim every hand: Hand {
    @played(hand) == old @played(hand) + if hand == result.hand { result.notes } else { [] }
  }

  claim @main.form == old @main.form and @main.deck == old @main.deck
  claim @second?.form == old @second?.form and @second?.deck == old @second?.deck

  handful = @peek(asked, count)
  end = handful.position + handful.notes.size
  if handful.hand == :main {
    @heard += @main.deal_to(end)
  } else if edit @second is some(second) {
    @heard += second.deal_to(end)
  }

  handful
}
