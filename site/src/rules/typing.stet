// How a computer's keyboard maps onto the pads. Its right half is the main hand, and its left half
// is the second hand, an octave lower. Keys go by their place, whatever the layout prints on them.
import ./piece { Key, counts }
import ./pitch { octaves_from_top }
import ./round { Hand }

const rows: List<Text> = ["1234567890", "QWERTYUIOP", "ASDFGHJKL;", "ZXCVBNM,./"]

// `code` is the browser's name for the key, and `label` is what a US keyboard prints on it.
pub data Binding { code: Text, needs_shift: Bool = false, label: Text, key: Key }

// With no second hand, the whole keyboard plays the main one.
pub fn bindings(has_second_hand: Bool) -> List<Binding> {
  var found = List<Binding>()
  for row, labels in rows {
    for column in reverse 0..labels.size {
      is_left = column < counts.size
      key = Key {
        hand: if is_left and has_second_hand { :second } else { :main },
        count: counts[column % counts.size],
        octave: (if is_left { 5 } else { 6 }) - row,
      }

      label = "{Char(labels[column])}"
      found.push(Binding { code: code_of(label), label, key })
    }
  }

  if has_second_hand { found + found.filter_map(with_shift) } else { found }
}

// Four rows leave each of two hands an octave short, so Shift borrows that row from the other hand.
fn with_shift(plain: Binding) -> Binding? {
  hand: Hand = match plain.key.octave {
    2 => :main
    6 => :second
    else => return none
  }

  Binding { ..plain, needs_shift: true, label: "⇧{plain.label}", key: Key { ..plain.key, hand } }
}

fn code_of(label: Str) -> Text {
  match label {
    ";" => "Semicolon"
    "," => "Comma"
    "." => "Period"
    "/" => "Slash"
    else => if label[0].is_digit() { "Digit{label}" } else { "Key{label}" }
  }
}

test "each key has the place on the pads that it has on the keyboard" {
  plain = bindings(true).filter(binding => not binding.needs_shift)
  keys = Map.of(plain, binding => (binding.code, binding.key))
  expect keys.size == 40
  expect keys.get("Digit6") == Key { hand: :main, count: 1, octave: 6 }
  expect keys.get("Slash") == Key { hand: :main, count: 6, octave: 3 }
  expect keys.get("KeyE") == Key { hand: :second, count: 3, octave: 4 }
  expect keys.get("KeyZ") == Key { hand: :second, count: 1, octave: 2 }
}

test "whatever a pointer can press, the keyboard can" {
  has_second_hand = each(false, true)
  typed = bindings(has_second_hand).map(binding => binding.key)
  for hand in Hand.all {
    if hand == :second and not has_second_hand { continue }
    for count in counts {
      for octave in octaves_from_top { expect typed.has(Key { hand, count, octave }) }
    }
  }
}
