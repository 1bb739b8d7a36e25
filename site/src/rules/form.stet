// The 48 ways to transform a deck. Musicians call them the forms of a row.

must not panic

pub table Kind | is_flipped: Bool | is_reversed: Bool | title: Str {
  shifted      | false            | false             | "Shifted"
  flipped      | true             | false             | "Flipped"
  reversed     | false            | true              | "Reversed"
  both         | true             | true              | "Flipped and reversed"
}

// The kind that comes of doing one and then the other. Two flips cancel, as do two reversals.
pub fn Kind.then(self, other: Kind) -> Kind {
  claim result.is_flipped == (@is_flipped != other.is_flipped)
  claim result.is_reversed == (@is_reversed != other.is_reversed)

  kind_with(@is_flipped != other.is_flipped, @is_reversed != other.is_reversed)
}

table kind_with(is_flipped: Bool, is_reversed: Bool) -> Kind {
  false | false => :shifted
  true  | false => :flipped
  false | true  => :reversed
  true  | true  => :both
}

// How many semitones every note is raised by.
pub type Shift = Int where 0 <= it < 12

pub data Form { kind: Kind = :shifted, shift: Shift = 0 }

pub type Direction = up | down

// The same kind of deck, a semitone away.
pub fn Form.moved(self, direction: Direction) -> Form {
  Form { ..self, shift: (@shift + if direction == :up { 1 } else { -1 }).floor_mod(12) }
}

pub fn Form.title(self) -> Text {
  if @shift > 0 { return "{@kind.title}, up {@shift}" }
  if @kind == :shifted { "Original" } else { @kind.title }
}

expect Form {}.title() == "Original"
expect Form { kind: :reversed }.title() == "Reversed"
expect Form { kind: :flipped, shift: 5 }.title() == "Flipped, up 5"
expect Form { kind: :flipped, shift: 11 }.moved(:up).title() == "Flipped"
expect Form {}.moved(:down).title() == "Shifted, up 11"
