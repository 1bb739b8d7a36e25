# Reviews

## 2027-01-09, at f4f4c07

Two bugs, and none in the twelve-note rules.

### What I tried

All of it was on the built page in Chromium. Touch was emulated, and nobody listened.

- About 3,400 random actions by mouse and keyboard on 25 pieces, some on symmetric rows: taps, picks, partners, raising, steps, End here, Listen, reload and Back. The cards, tiles, strip, struck pitches and MIDI notes always matched a separate model of the rules.
- Keys held while the focus is lost or a dialog opens, Caps Lock, two fingers, and a notice that appears under a finger.
- Back at 60 timings around a save, and after steady playing. Links that were cut short, damaged or had text after them.
- Overlaps and cut-off names at 37 window sizes, with and without touch. Pieces of 10,000 and 50,000 taps.

### Bugs

**1. On a touch screen, a pick is ignored while a chord is held, so the wrong deck is played.**

- Input: open `#7a269048b135` at 390×664 with touch, and tap the key for 6 cards in octave 4. Press it again, and keep that finger down. With another finger, tap the Flipped tile. Let go, and deal 3.
- Right: pass 2 is "Flipped, up 10", and the chord is F D B♭, as it is if the first finger is lifted before the pick. README.md says "Hold a key to let it ring" and "Pick one and play on". Choosing while the last chord rings is how one pass flows into the next, and it works with a keyboard and a mouse.
- Seen: no tile is marked and nothing is said. Pass 2 is "Original", and the chord is G B♭ D.
- "Raise the deck", a partner's tile, "Back a tap" and Spread chords ignore a second finger too, though none is greyed. It's the same at 844×390 and 1024×768.

**2. The MIDI file cuts a held note short if the same hand taps that pitch again.**

- Input: open `#7a269048b135NgAANwGQGAJYGQGQGAJYhgAABAPoBQBkGQds`, and save as MIDI. It holds C♯ E♭ F from 2 to 5 seconds, picks Reversed, and taps that deck's first card, the same F, from 3 to 3.1 seconds. Offers begin with the notes just heard, so this is ordinary playing.
- Right: F sounds until 5 seconds, as the roll shows. README.md says that a MIDI file holds every note "for the length that it was played".
- Seen: C♯ and E♭ last until 5 seconds, but F is 2 to 3 and 3 to 3.1, and is silent from then on.
- A test expects the held note to end at the second strike, so the owner may prefer to change README.md.

### For the owner to decide

I saw each of these. They look deliberate or are named in README.md, but could hurt a player.

1. **A link that's cut short opens as if it were whole.** The link in TICKET.md's case 5, cut to 58 characters after the #, opens with six of its eight taps and says only "This link holds a piece of music." A link grows by eight characters a tap, so a message can easily cut it. README.md doesn't mention this.
2. **Revising after Back loses the newer piece for good.** Play, Shuffle, play, go Back, step back two taps and deal. The second piece is no longer in the history, and nothing warns of it.
3. **Shift is both an octave and a command.** With two hands, hold Shift+Z for the main hand's low octave, and press S for the second hand's chord. The piece is shuffled away, with an Undo. H, pressed meanwhile, deals nothing.
4. **On a phone, a swipe to scroll can replace the piece's ending.** "End here", the strip and the deck's buttons are below the screen, and most of the screen deals. At tap 3 of that same link, a swipe up the roll didn't scroll, dropped five taps and dealt five. There's an Undo.
5. **The last 0.4 seconds can be lost.** Three quick taps and a reload at once kept one.
6. **Listen is uneven in very dense music.** Six-note chords 80 ms apart came in bunches, from 1 to 250 ms apart, on a machine with no GPU. At four chords a second it was even.
7. **The roll drops a note 30 seconds after it began,** even if it's still held under other taps.
