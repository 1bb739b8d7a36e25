# Reviews

## 2027-01-09, at f4f4c07

Two bugs, and none in the twelve-note rules.

### What I tried

All of it was on the built page in Chromium. Touch was emulated, and nobody listened.

- About 3,400 random actions by mouse and keyboard on 25 pieces, some on symmetric rows: taps, picks, partners, raising, steps, End here, Listen, reload and Back. The cards, tiles, strip, struck pitches and MIDI notes always matched a separate model of the rules.
- Keys held while the focus is lost or a dialog opens, Caps Lock, two fingers, and a notice that appears under a finger.
- Back at 60 timings around a save, and after steady playing. Links that were cut short, damaged or had text after them.
- Overlaps and cut-off names at 37 window sizes, with and without touch. Pieces of 10,000 and 50,000 taps.

### Bugs

**1. On a touch screen, a pick is ignored while a chord is held, so the wrong deck is played.**

- Input: open `#7a269048b135` at 390×664 with touch, and tap the key for 6 cards in octave 4. Press it again, and keep that finger down. With another finger, tap the Flipped tile. Let go, and deal 3.
- Right: pass 2 is "Flipped, up 10", and the chord is F D B♭, as it is if the first finger is lifted before the pick. README.md says "Hold a key to let it ring" and "Pick one and play on". Choosing while the last chord rings is how one pass flows into the next, and it works with a keyboard and a mouse.
- Seen: no tile is marked and nothing is said. Pass 2 is "Original", and the chord is G B♭ D.
- "Raise the deck", a partner's tile, "Back a tap" and Spread chords ignore a second finger too, though none is greyed. It's the same at 844×390 and 1024×768.

**2. The MIDI file cuts a held note short if the same hand taps that pitch again.**

- Input: open `#7a269048b135NgAANwGQGAJYGQGQGAJYhgAABAPoBQBkGQds`, and save as MIDI. It holds C♯ E♭ F from 2 to 5 seconds, picks Reversed, and taps that deck's first card, the same F, from 3 to 3.1 seconds. Offers begin with the notes just heard, so this is ordinary playing.
- Right: F sounds until 5 seconds, as the roll shows. README.md says that a MIDI file holds every note "for the length that it was played".
- Seen: C♯ and E♭ last until 5 seconds, but F is 2 to 3 and 3 to 3.1, and is silent from then on.
- A test expects the held note to end at the second strike, so the owner may prefer to change README.md.

### For the owner to decide

I saw each of these. They look deliberate or are named in README.md, but could hurt a player.

1. **A link that's cut short opens as if it were whole.** The link in TICKET.md's case 5, cut to 58 characters after the #, opens with six of its eight taps and says only "This link holds a piece of music." A link grows by eight characters a tap, so a message can easily cut it. README.md doesn't mention this.
2. **Revising after Back loses the newer piece for good.** Play, Shuffle, play, go Back, step back two taps and deal. The second piece is no longer in the history, and nothing warns of it.
3. **Shift is both an octave and a command.** With two hands, hold Shift+Z for the main hand's low octave, and press S for the second hand's chord. The piece is shuffled away, with an Undo. H, pressed meanwhile, deals nothing.
4. **On a phone, a swipe to scroll can replace the piece's ending.** "End here", the strip and the deck's buttons are below the screen, and most of the screen deals. At tap 3 of that same link, a swipe up the roll didn't scroll, dropped five taps and dealt five. There's an Undo.
5. **The last 0.4 seconds can be lost.** Three quick taps and a reload at once kept one.
6. **Listen is uneven in very dense music.** Six-note chords 80 ms apart came in bunches, from 1 to 250 ms apart, on a machine with no GPU. At four chords a second it was even.
7. **The roll drops a note 30 seconds after it began,** even if it's still held under other taps.

## 2027-01-09, second review, at 5df92de

Two more bugs, both small, and again none in the twelve-note rules. The code is as it was for the first review, so I didn't repeat its cases.

### What I tried

All of it was on the built page in Chromium. Touch and keyboard layouts were emulated, and nobody listened. "The sample link" is the one in TICKET.md's case 5.

- 200 links of random steps, with ones that the page never writes: pinned picks, five-card keys, stray releases and a hand that isn't there. Half were on symmetric rows. In their MIDI files, all 1,600 passes were true transformations, and no twelve had a note twice. A revision of each kept the earlier notes, and fell at the right time.
- Playing to a metronome, on a new piece and after 10,000 taps. Seven minutes of steady playing, in which neither memory nor audio nodes piled up.
- Two corners of every key of both pads, at three sizes. Arrange by mouse, finger and keyboard. The keyboard after the focused button has gone. A long strip after Undo and Back. An address with a query.
- Double clicks, larger fonts, forced colors, 55 revisions in one tab, and leaving the page and coming back.

### Bugs

**1. The recording runs fast, by about a millisecond a tap, and the error adds up.**

- Input: open `#7a269048b135`, and press H every 500 ms for two minutes, holding it for 150 ms.
- Right: the 241st tap is at 120.0 seconds. No wait is long enough to be cut. README.md says that a MIDI file holds every note "at the time" that it was played, and TICKET.md that "a link plays back just what I played".
- Seen: the address has it at 119.73 seconds, and Listen and the MIDI file take their times from the same steps. At five taps a second, 419.8 seconds of playing were recorded as 417.6, which is eleven taps early. All seven runs came out short.
- Nobody would hear this in the piece alone. It shows when a take that was played to a click or a track is laid beside it.

**2. With a larger font in the browser, a notice covers Shuffle, and can put Undo in its place.**

- Input: set the browser's font size to 24 pixels ("Very large"), and open `#7a269048b135` at 1366×768. Press H, click the middle of Shuffle, and click there again a second later.
- Right: a second new deck. README.md says "A notice covers no button", and that holds at the usual 16 pixels.
- Seen: the notice hides all of Shuffle and a third of Arrange. The second click lands on Undo, and the old piece comes back.
- At 20 pixels ("Large"), the notice covers 88% of Shuffle at 1280×720 and half of it at 1366×768, and the second click does nothing. It covers a third even at 1920×1080.

### For the owner to decide

1. **On a phone, the Undo for "End here" is off the screen.** Open the sample link at 390×664, go back to tap 3, scroll down until "End here" shows, and press it. Five taps go, and the notice appears above the top of the screen. An Undo lasts about ten seconds. It's the same at 320×640, 844×390 and 640×360. README.md does say that notices scroll with the cards.
2. **A double click on a button that goes away deals a card.** At 1366×768, a double click on Arrange's Cancel or How to play's Close adds a tap to the piece. At tap 3 of the sample link, one on Cancel dropped five taps, with an Undo. One on "Show me" stops the study and records a tap, by mouse or by finger.
3. **Back reaches only the last 50 pieces and takes,** which is Chromium's limit. After a shuffle and 55 revisions of two taps each, the piece from before the shuffle was gone from the tab's history. README.md and How to play promise Back without a limit.
4. **In Arrange, a finger that drags a card at once doesn't move it.** It has to rest on the card first, though the dialog says only "Drag the cards". A quick drag to the right was taken as the browser's swipe back, and left the page.
5. **Some keys fail on other keyboard layouts.** On a German one, [ is typed with AltGr or Option, and with Ctrl+Alt or Alt reported it doesn't step. On a Russian one, Shift+7 is "?", so that key of the second hand opens How to play.
6. **Spread chords doesn't follow Listen, and isn't greyed during it.** It shows as off while spread chords play, and pressing it then changes the address.
7. **A key that's held while the tab goes to another page is still down after Back,** and its chord goes on being recorded under later taps. I saw this only in a headless browser.
