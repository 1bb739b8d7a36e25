// One hand's way through one deck.
must not panic

import ./deck { Deck }
import ./form { Form }
import ./note { Note }

pub type Pass { pub readonly form: Form, pub readonly deck: Deck, pub readonly played: List<Note> }
  // Notes are played from the top of the deck, and none is skipped.
  claim @played.size <= 12 and @played == @deck.notes[..@played.size]
  claim if @played.size == 12 { @played == @deck.notes and deck.has_each_note_once(@played) }

pub fn Pass.new(form: Form, original: Deck) -> Pass {
  Pass { form, deck: original.transformed(form), played: [] }
}

pub fn Pass.dealt(self) -> Int { @played.size }

pub fn Pass.is_complete(self) -> Bool { @dealt() == deck.size }

// Deals the cards from the next one up to position `end`.
pub fn Pass.deal_to(edit self, end: Int) -> List<Note> {
  proved require @dealt() < end <= deck.size
  claim result == @deck.notes[old @dealt()..end] and @played == old @played + result
  claim @form == old @form and @deck == old @deck

  notes: List<Note> = @deck.notes[@dealt()..end]
  @played.extend(notes)
  notes
}
