// One round after another, and the choices that lead from each to the next.
must not panic

import ./deck { Deck }
import ./form { Direction, Form, Kind }
import ./note { Note }
import ./offers { Offer }
import ./partners { Partner }
import ./pass { Pass }
import ./round { Count, Hand, Handful, Round }

// Decks are offered once the main hand has dealt this many cards.
const offers_open_at = 9

// A player picks a tile, and gets whichever deck that shows when the pass ends. Old links pinned
// the deck that it showed at the time.
pub type Pick = tile(Kind) | pinned(Form)

// The next round is laid out as soon as one is complete, so there's always a card to deal.
// `pick` lasts until the first card of the round that it's for. So does `has_moved_deck`, which
// says that the deck was raised or lowered between two rounds. `partner` is how the second hand's
// deck should stand to the main one, if there's to be a second hand.
pub type Game {
  pub readonly original: Deck,
  pub readonly finished: List<Round> = [],
  pub readonly round: Round,
  pub readonly pick: Pick? = none,
  pub readonly has_moved_deck: Bool = false,
  pub readonly partner: Kind? = none,
}
  claim not @round.is_complete() and is_from(@round, @original)
  claim every round in @finished { round.is_complete() and is_from(round, @original) }
  // No round is left until each hand in it has played a whole, true transformation, in order.
  claim every round in @finished {
    is_whole(round.main, @original)
      and if round.second is some(second) { is_whole(second, @original) }
  }
  claim repeats_none_in_twelve(@heard()) and (@heard().size - @round.heard.size) % 12 == 0
  // There's a pick only while decks are offered, so each is good for one change of deck.
  claim if @round.main.dealt() < 9 and not @is_between_rounds() { @pick is none }
  // A deck that was moved takes the place of any pick, and is good for one change of deck too.
  claim if @has_moved_deck { @is_between_rounds() and @pick is none }
  // Any other round begins with the deck that was picked, or else with the one before.
  claim if @is_between_rounds() and not @has_moved_deck {
    @round.main.form == form_after(@latest(), @pick, @original)
  }
  // The partner that's picked always has a tile, whichever deck the main hand has gone on to.
  claim if @partner is some(relation) { partners.exists(relation, @round.main.form, @original) }
  // Until it's too late to change it, as it never is when a round begins, the second hand has the
  // deck on that tile. With none picked, there's no second hand.
  claim if @round.can_seat() { seats_tile(@round, @partner, @original) }

pub spec fn repeats_none_in_twelve(notes: [Note]) -> Bool {
  every later in 0..notes.size {
    every earlier in 0..later {
      if earlier / 12 == later / 12 { notes[earlier] != notes[later] }
    }
  }
}

spec fn seats_tile(round: Round, picked: Kind?, original: Deck) -> Bool {
  (round.second is none) == (picked is none)
    and every tile in partners.of(round.main.form, original) {
      if picked == tile.relation {
        round.second?.deck == tile.deck and round.second?.form == tile.form
      }
    }
}

spec fn is_whole(pass: Pass, original: Deck) -> Bool {
  pass.played == pass.deck.notes
    and deck.has_each_note_once(pass.played)
    and deck.is_transformation(pass.deck, original)
}

spec fn is_from(round: Round, original: Deck) -> Bool {
  round.main.deck == original.transformed(round.main.form)
    and if round.second is some(second) { second.deck == original.transformed(second.form) }
}

// Every note that a hand has played, pass after pass.
pub spec fn Game.played(self, hand: Hand) -> [Note] {
  @finished.flat_map(round => round.played(hand)) + @round.played(hand)
}

// Every note that has been dealt, by either hand, in order.
pub spec fn Game.heard(self) -> [Note] { @finished.flat_map(round => round.heard) + @round.heard }

pub fn Game.new(take original: Deck) -> Game {
  claim result.original == original and result.round.main.deck == original
  claim result.heard().is_empty() and result.partner is none

  Game { round: Round(Pass(Form {}, original)), original }
}

pub fn Game.deal(edit self, asked: Hand, count: Count) -> Handful {
  claim result == (old @round).peek(asked, count) and (old @round).is_owed(result, asked, count)
  claim every hand: Hand {
    @played(hand) == old @played(hand) + if hand == result.hand { result.notes } else { [] }
  }

  claim @heard() == old @heard() + result.notes
  claim @pick == if old @is_between_rounds() { none } else { old @pick }
  claim not @has_moved_deck
  claim if @pick is not some(:tile(_)) { @next() == old @next() }
  claim @partner == old @partner
  claim if @finished.size > old @finished.size {
    @is_between_rounds() and @round.main.form == @next() and @round.can_seat()
  }

  // Neither hand's deck changes in the middle of a round.
  claim @latest().main.deck == old @round.main.deck
    and @latest().second?.deck == old @round.second?.deck

  if @is_between_rounds() { (@pick, @has_moved_deck) = (none, false) }
  handful = @round.deal(asked, count)
  if @round.is_complete() {
    next = lay_out(form_after(@round, @pick, @original), @round, @partner, @original)
    @finished.push(replace(edit @round, next))
  }

  handful
}

fn form_after(round: Round, pick: Pick?, original: Deck) -> Form {
  proved require pick is none or not round.heard.is_empty()

  match pick {
    none => round.main.form
    some(:tile(kind)) => offers.best_of_kind(kind, round.heard, original).form
    some(:pinned(form)) => form
  }
}

// A round on the deck `main`, to follow or replace the one `before`. The partner changes to match.
fn lay_out(main: Form, before: Round, partner: Kind?, original: Deck) -> Round {
  proved require if partner is some(relation) {
    partners.exists(relation, before.main.form, original)
  }

  claim if partner is some(relation) { partners.exists(relation, result.main.form, original) }
  claim seats_tile(result, partner, original)

  if partner is some(relation) {
    proof partners.follows(relation, before.main.form, main, original)
  }

  var round = Round(Pass(main, original))
  round.seat(second_pass(main, partner, original))
  round
}

fn second_pass(main: Form, partner: Kind?, original: Deck) -> Pass? {
  found = try partners.find(try partner, main, original)
  Pass(found.form, original)
}

// Whether a round has just ended, and no card of the next has been dealt.
pub fn Game.is_between_rounds(self) -> Bool {
  claim result == (@finished.size > 0 and every hand: Hand { @round.played(hand).is_empty() })

  @round.heard.is_empty() and not @finished.is_empty()
}

// The round that was last heard from.
pub fn Game.latest(self) -> read Round {
  claim if not @round.heard.is_empty() { result == @round }
  claim if @round.heard.is_empty() and @finished.last() is some(last) { result == last }

  if @is_between_rounds() { @finished[@finished.size - 1] } else { @round }
}

// The offers stay open from near the end of a pass until the next one's first card.
pub fn Game.offers(self) -> List<Offer> {
  claim result.size == if @round.main.dealt() >= 9 or @is_between_rounds() { 4 } else { 0 }
  claim result.is_empty() or result.map(offer => offer.form.kind) == Kind.all
  claim every offer in result { offer.deck == @original.transformed(offer.form) }
  claim every offer in result { deck.is_transformation(offer.deck, @original) }
  claim every offer in result {
    offers.begins_with_last(offer.deck, @latest().heard, offer.link)
      and offers.has_longest_link(offer, @latest().heard, @original)
  }

  latest = @latest()
  if latest.main.dealt() < offers_open_at { return [] }
  offers.after(latest.heard, @original)
}

// The main hand's deck for the round after the latest, as things stand.
pub fn Game.next(self) -> Form {
  claim if @has_moved_deck { result == @round.main.form }
  claim if @pick is none and not @has_moved_deck { result == @latest().main.form }
  claim if @pick is some(:pinned(form)) { result == form }
  claim every offer in @offers() {
    if @pick == Pick.tile(offer.form.kind) { result == offer.form }
  }

  if @has_moved_deck { @round.main.form } else { form_after(@latest(), @pick, @original) }
}

// The tile that shows the deck that's picked. A pinned deck may be on none.
pub fn Game.marked(self) -> Kind? {
  claim if @pick is none { result is none }
  claim if @pick is some(:tile(kind)) { result == kind }
  claim every offer in @offers() {
    (result == offer.form.kind) == (@pick is not none and offer.form == @next())
  }

  match try @pick {
    :tile(kind) => kind
    :pinned(form) => if @offers().any(offer => offer.form == form) { form.kind } else { none }
  }
}

// Picks the tile of this kind for the next pass, or with none, keeps the same deck.
pub fn Game.choose(edit self, kind: Kind?) {
  claim every hand: Hand { @played(hand) == old @played(hand) }
  claim every offer in old @offers() {
    if kind == offer.form.kind {
      @pick == Pick.tile(offer.form.kind) and @next() == offer.form
    }
  }

  claim if kind is none or (old @offers()).is_empty() {
    @pick is none and @next() == old @latest().main.form
  }

  claim if old @is_between_rounds() { @round.main.form == @next() } else { @round == old @round }
  claim @heard() == old @heard() and @partner == old @partner and not @has_moved_deck

  pick = if @offers().is_empty() { none } else { kind.map(picked => Pick.tile(picked)) }
  if @is_between_rounds() {
    @round = lay_out(form_after(@latest(), pick, @original), @round, @partner, @original)
  }

  (@pick, @has_moved_deck) = (pick, false)
}

// Picks the very deck that this tile shows now, whatever is dealt afterward.
pub fn Game.pin(edit self, kind: Kind) {
  claim every hand: Hand { @played(hand) == old @played(hand) }
  claim every offer in old @offers() {
    if kind == offer.form.kind { @pick == Pick.pinned(offer.form) }
  }

  claim if (old @offers()).is_empty() { @pick is none }
  claim if old @is_between_rounds() { @round.main.form == @next() } else { @round == old @round }
  claim @heard() == old @heard() and @partner == old @partner and not @has_moved_deck

  @choose(kind)
  if @pick is not none { @pick = Pick.pinned(@next()) }
}

// The rule as a listener would put it. However early its tile was picked, a deck begins with the
// last one, two or three notes of the pass before.
pub proof fn picked_deck_joins(game: Game) {
  require game.is_between_rounds() and game.pick is some(:tile(_))
  claim any count in 1..=3 {
    offers.begins_with_last(game.round.main.deck, game.heard(), count)
  }

  // The piece's last notes are its latest round's.
  prove game.finished == game.finished[..game.finished.size - 1] + [game.latest()]
}

// Once either hand has dealt, moving the cards that are left would bring a note back early.
pub fn Game.can_move_deck(self) -> Bool {
  claim result == every hand: Hand { @round.played(hand).is_empty() }

  @round.heard.is_empty()
}

// Raises or lowers the main deck by a semitone, unless its pass has begun.
pub fn Game.move_deck(edit self, direction: Direction) {
  claim every hand: Hand { @played(hand) == old @played(hand) }
  claim @heard() == old @heard() and @finished == old @finished and @original == old @original
  claim @partner == old @partner and @offers() == old @offers()
  claim deck.has_same_tune(@round.main.deck, old @round.main.deck)
  claim if old @can_move_deck() { @is_moved(direction, old self) } else { self == old self }

  if not @can_move_deck() { return }
  is_between_rounds = @is_between_rounds()
  @round = lay_out(@round.main.form.moved(direction), @round, @partner, @original)
  (@pick, @has_moved_deck) = (none, is_between_rounds)
}

// The cards are a semitone away in a deck of the same kind, no tile is marked, and the partner that
// was picked has the deck that's now on its tile.
pub spec fn Game.is_moved(self, direction: Direction, before: Game) -> Bool {
  deck.is_moved_by(if direction == :up { 1 } else { -1 }, @round.main.deck, before.round.main.deck)
    and @round.main.form.kind == before.round.main.form.kind
    and @pick is none
    and @has_moved_deck == @is_between_rounds()
    and @marked() is none
    and @next() == @round.main.form
    and @can_move_deck()
    and seats_tile(@round, before.partner, @original)
}

// The partners on offer, which the page shows as tiles.
pub fn Game.partners(self) -> List<Partner> {
  claim result == partners.of(@round.main.form, @original) and not result.is_empty()
  claim every tile in result { partners.shares_none(tile.deck, @round.main.deck) }
  claim every tile in result { deck.is_transformation(tile.deck, @original) }

  partners.of(@round.main.form, @original)
}

// Asks for a second hand, or for none. If it's too late for this round, that waits for the next.
pub fn Game.invite(edit self, partner: Kind?) {
  claim every hand: Hand { @played(hand) == old @played(hand) }
  claim @pick == old @pick and @has_moved_deck == old @has_moved_deck and @next() == old @next()
  claim @round.main == old @round.main and @heard() == old @heard()
  claim if partner is none or partner == Kind.reversed { @partner == partner }

  // Picking a tile gives the second hand the very deck that it shows, unless it's too late.
  claim every tile in old @partners() {
    if partner == tile.relation {
      @partner == partner and if old @round.can_seat() { @round.second?.deck == tile.deck }
    }
  }

  claim if partner is none and old @round.can_seat() { @round.second is none }
  claim if not old @round.can_seat() { @round == old @round }

  second = second_pass(@round.main.form, partner, @original)
  if partner is not none and second is none { return }
  @partner = partner
  if @round.can_seat() { @round.seat(second) }
}

// How the second hand that's playing now stands to the main one.
pub fn Game.seated(self) -> Kind? {
  claim if @round.can_seat() { result == @partner }

  @round.second.map(second => second.form.kind.then(@round.main.form.kind))
}
