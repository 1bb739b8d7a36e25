# Twelve Card Piano

This web page is an instrument for anyone who's curious about twelve-tone music, in which all twelve notes are played before any returns. The page chooses the notes, and you choose the rhythm, the octaves and the chords. It synthesizes its own piano.

- A **deck** is the twelve notes in some order, laid out as cards. A piece begins with its **original** deck, and every later one is the original shifted, flipped or reversed.
- A **tap** is one press of a key. It deals the next card as a note, or the next few as a chord.
- A **pass** is one trip through a deck, from its first card to its last.
- A **partner** is a deck for a second hand. Its first six notes are the ones that the main deck's first six lack.

## Play a first piece

The page is written in Stet, whose pages are experimental. This command serves it, and needs Node 22.15 or later.

    stet run --watch

Open <http://127.0.0.1:8080/#7a269048b135>. That's the deck of Berg's Violin Concerto, G B♭ D F♯ A C E A♭ B C♯ E♭ F. Then press these keys in turn.

| Press | What happens |
|-|-|
| H | You hear G4. |
| J | You hear B♭4 and D4. |
| K | You hear F♯4, A4 and C4. |
| I | You hear E5, A♭5 and B5, and four decks are offered for the next pass. |
| → twice | The flipped deck is picked, and the page says "Chosen: Flipped, up 4". |
| K | You hear C♯4, E♭4 and F4, which end the pass. |
| Shift+L | The piece is played back. |

Pass 2 is now laid out as "Flipped, up 10", F D B♭ F♯ E♭ C A♭ E C♯ B A G. Your pick followed what you played, so it begins on the F that you just heard. The notes appear on the paper **roll**, the decks that you can pick are **tiles**, and the **strip** under the roll lists the passes.

## What's proved

These rules are proved of the code that decides the music, for every deck, however it's played. **That a finger or a key reaches that code, and that the page shows and sounds its answer, is only tested.**

- **The twelve notes.** Every deck has each note once, and every completed pass, by either hand, plays it in order. Count off a piece's notes in twelves, from both hands together, and no twelve has a note twice.
- **Dealing.** A tap deals from the hand that was asked, or from the other if that one has to wait. It deals as many cards as [the rules](#dealing) give, and always at least one. It records one chord of just those notes, in the octave that was pressed or spread upward from there. The chord ends when its own key is let go or pressed again, and its notes and start never change unless a revision drops it.
- **Offers.** Four decks, one of each kind, are offered from the main hand's ninth card until the next pass begins. Each is a true transformation of the original, with the same intervals. It begins with the last one, two or three notes heard, in any order, and with as many as its kind allows.
- **Picks.** A picked tile stays marked until it's replaced, taken back or used, and the next deck is the one that it has after the pass's last card. With no pick, no tile is marked and the same deck comes round again, unless it's then raised or lowered. A pinned pick keeps its deck.
- **Raising and lowering.** Before a pass's first card, this moves every card of the main deck by a semitone, keeps its kind and marks no tile. A partner gets the deck that's now on its tile, and the original, the offers and what was played don't change. Once the pass has begun, it changes nothing.
- **Partners.** A partner is a true transformation, and is offered only if its first six notes share none with the main deck's first six. Every kind that has such a deck is offered once, and there's always one. The second hand joins, changes or leaves when [the rules](#the-second-hand) say, and gets the deck that's on the picked tile when it joins or its pass is laid out.
- **Revising.** Dropping the taps after a place leaves a piece that could have been played straight through. Earlier taps keep their notes, octaves and starts, and the decks and choices are as they were just before the first dropped tap. A chord that was still held ends when that tap began, which is the time worked out for a new one. A step of a tap goes exactly one tap, and no step goes past either end.
- **MIDI.** The notes that are worked out for a file keep each pitch sounding for as long as any key holds it.
- **Sound.** Each tap sends its own chord to the synthesizer once, and nothing sends it notes but a tap, Listen or Show me. This rests on Stet's experimental model of a page.
- **Crashes.** The code that shuffles, deals, places a chord and finds offers and partners never crashes. That isn't proved of the rest, such as recording, revising, links, MIDI files and drawing, whose sums and indexes are checked as the page runs.

## What's only tested

Nothing else is proved. Chromium is the only browser that has been tried, with emulated touch and a US keyboard.

- **Input and display.** Tests check that each key and button makes its move, that the page shows the result, and what Shift, a second finger and a double click do. The layout is tried at a set of window sizes from 320 pixels wide, in the test machine's fonts.
- **Revising.** Tests check that stepping, listening and trying choices leave the piece alone, where a step of a pass lands, and that chords which had ended before a cut keep their lengths. They also check Undo, Back, and the notes that Listen and Show me play.
- **Raising and lowering.** Tests check that this takes no time, does nothing during Listen, and moves a partner by the same semitone.
- **Links and MIDI files.** Tests check that a link reads back as the same piece, and that old links keep their music and their pinned picks. They check a file's bytes, that it strikes each tap, and that its notes stop.
- **Time.** The recording is tried on a busy page, and against a click for two minutes. Steps and keys are timed in a piece of 10,000 taps.
- **Sound.** A script renders the page's audio, and finds the dealt pitches and no others, though it can't tell a note from an overtone of a lower one. It also checks the damping, the level, the echo and how a chord is rolled. Nobody has judged the tone by ear.

## The rules

### Dealing

- A higher key plays a higher octave, and a key further right deals more cards: 1, 2, 3, 4 or 6. Hold a key to let it ring, or slide for a run. The roll and the cards deal one card at a time.
- A tap deals fewer cards if it reaches the end of the deck or, with two hands, the sixth card.
- A chord stays inside its octave, unless **Spread chords** stacks it upward. A note that would be off the top of the piano goes back to that octave.
- Stepping, listening, saving, copying a link, starting a new piece, Undo and the ? key let go of any held keys.

### Changing decks

- From the main hand's ninth card until the next pass's first, four tiles offer the original shifted, flipped, reversed, and both flipped and reversed. They're renewed at each tap, so that each begins with the last one, two or three notes from either hand, in any order. An offer can be the original or the deck in play, and the new pass still plays all twelve.
- A **pick** chooses a tile for one change of deck, and the next pass gets the deck that it shows when this one ends. With no pick, or after "Keep the same deck", the same deck comes round again. In a link from before picks followed their tiles, a pick is **pinned** to the deck that its tile showed then. It stays so through a revision, and the tile is marked only while it shows that deck.
- **Raise the deck** and **Lower the deck** move every card by a semitone, with B going up to C. The deck keeps its kind, any pick is taken back, and no tile is marked. The moved deck comes round again, unless a tile or "Keep the same deck" replaces it, and neither is there before the first pass. Moving is silent, isn't a tap and takes none of the piece's time.
- The deck can't be moved during Listen, or once either hand has dealt a card of the pass, since a note would then repeat. The buttons are greyed and their keys do nothing, so go back to the start of the pass first.

### The second hand

- Picking a partner adds a second hand. It joins, changes or leaves at once if it hasn't played in this pass and the main hand isn't past its sixth card, and otherwise at the next pass.
- The two hands finish each half of their decks together. The keys of a hand that gets there first play the other's cards until they're level.
- A partner's tile shows the partner of the main deck that's laid out, and the partner changes to match whenever that deck does. If a deck is picked while a partner is waiting, the page says that its notes will change.
- A partner's tile is named from the main deck, as in "Main deck, reversed". Each row of cards is named from the original.

### Going back and listening

- The **place** is counted in taps, as in "Tap 4 of 8", and is at the end after you play or open a link. Four buttons step a tap or a pass, in silence. The strip names each of the piece's own passes, including the one that's laid out at its end, and scrolls if they don't fit. Pressing one goes to its start.
- At an earlier place, the page is as it was just before the next tap, and the later notes are faint. You can try any choice there, which is forgotten when you step or listen. The address, Copy link and the MIDI file hold the whole piece.
- A tap at an earlier place starts a new **take**. It drops all later taps and choices, and falls exactly when the tap that it replaces did. **End here** drops the same without playing, and the next wait is counted from when it's pressed. Both keep the choices that were being tried, and end a held chord when the first dropped tap began.
- **Listen** begins at once with the next tap, or from the top if you're at the end. The place on show follows the music and then comes back, and End here can't be pressed meanwhile. A tap stops it and deals at the place. A step stops it and counts from the last tap heard, so Backspace goes to just before a slip.
- **Show me** plays a short study on the original deck, and a step just stops it.

### Keeping a piece

- The recording goes by when each key was pressed and let go, to within 20 milliseconds, however long you play. It cuts a silence to two seconds, and a wait with a key held to eight.
- A piece is kept only in the page's address and the tab's history, so a reload keeps it and a link shares it. The address changes at most every 0.4 seconds, so leaving at once can lose that much. A link that can't be read is reported, and replaced by the address of the piece on show.
- **Shuffle** starts a new piece on a random deck. **Arrange** starts one on a deck that you put in order, beginning from the original or from a composer's row.
- There's an **Undo** when a take drops more than one tap, and when Shuffle or Arrange replaces a piece that was played, was arranged or came by a link. The browser's Back also returns to those, within [its limit](#known-limits). Starting a piece or a take after going Back drops the ones that Forward led to.
- **Save as MIDI** gives a file with a channel for each hand, which never has one pitch on twice. If a hand strikes a pitch that it's still holding, the file ends that note, strikes it again, and holds it until the last of those keys is let go.

### The keyboard

The right half of the keyboard plays the main hand. The left half plays an octave lower, and is the second hand when there is one. A command acts once, however long its key is held.

| Keys | Command |
|-|-|
| → and ← | Pick the next or the previous offer. |
| ↑ and ↓ | Raise or lower the deck. They scroll only in a dialog. |
| Backspace and Shift+Backspace | Go back or forward a tap. |
| [ and ] | Go back or forward a pass. |
| Shift+P | Add, change or drop the partner. |
| Shift+L | Listen, or stop. |
| Shift+S | Shuffle. |
| ? | Show How to play. |

With one hand, **Shift** only gives commands. With two, it also gives each hand the octave that's marked ⇧, and the other playing keys, the arrows, [ and ] work as they do without it. Once a key or a pointer has dealt a card during that press of Shift, the four commands on playing keys, P, L, S and ?, deal instead. That lasts until Shift is let go, even if the second hand leaves.

### Fingers and clicks

- Every button, tile and switch works for a second finger while a key is held. It acts when that finger lifts, unless it has slid off or moved more than 20 pixels.
- A press on a button never deals. If a click takes its button away or covers it, a press within half a second and 40 pixels deals nothing, and the second half of a double click works no other button. A click that closes a dialog from outside counts as one on a button.

### The screen

- A phone shows the cards, every key, the four offers and the two tap buttons together, from 320×640 upright and 640×360 on its side. Each key is at least 28 pixels each way, and an offer shows its first three notes.
- On a phone, the tap buttons are at the roll's left, or along its top when the phone is on its side. The partners, the strip and the other step and deck buttons are further down, and so is the dial, which an upright phone leaves out.
- A notice lies on the cards, or beside the title in a wide window, and scrolls with them. At the usual font size, it covers no control and moves none. Only the newest three show, and none while a dialog is open.

## Known limits

- With the browser's font at 20 pixels or more, a notice can cover Shuffle.
- Back reaches only the last 50 pieces and takes in Chromium.
- A link that's cut short opens as a shorter piece, with no warning.
- On a phone, the Undo for "End here" can be off the screen, and a swipe on the roll deals instead of scrolling. A chord's names may overlap there too.
- In Arrange, a finger has to rest on a card before it drags.
- [ and ] don't work where they need AltGr or Option, and some layouts put ? on a playing key.
- Spread chords doesn't follow Listen, the roll drops a note that's held over 30 seconds, and Listen can be uneven in very dense chords. The roll is also slower to draw at many more than four taps a second.
- A key that's held while leaving the page may still be down after Back.
- A browser without CSS anchor positioning gets its notices at a fixed place, which isn't tested.

## The code

    stet prove
    stet test --scripts     # needs Chromium, and only the scripts hear the real sound
    stet build && SITE=site/tmp/site slow/metronome.mjs  # takes three minutes
    stet release --scripts  # writes the site to site/dist

| In site/src | What it holds |
|-|-|
| rules/ | The music, as plain values and functions, with nearly all of the claims. Read deck, pass, round, game, piece and revision, in that order. |
| session | The piece, the place in it, and the choices that are made there. |
| taps, fingers, recorder | What a tap sets off, which keys are held, and the recording of each press and lift, by input_clock's time. |
| playback | Listen, Show me and stepping. |
| takes, address | New pieces, new takes and Undo, and keeping the piece in the address. |
| keymap, keyboard | What each key means, with the whole rule for Shift, and carrying that out. |
| presses, presses/ | A second finger's click, and the rest of a double click. |
| audio/ | The piano's samples, and the Web Audio that plays them. |
| app, views/ | What's drawn, with each view's styles beside it. |

The claims on sound are in recorder, audio/speaker and app. [AGENTS.md](AGENTS.md) says where the tests go. A link names only the kind of deck that was picked, so which deck wins a tie must never change.

The page uses Stet's look, icons, dialog, toasts, tooltips, shortcuts and extra/sortable. The keys that play notes don't go through widgets/shortcuts, which reports no release and goes by a key's letter instead of its place. The strip draws only the passes near those in view by itself, since a loop's `row_height` is for lists that run down the page. Undo doesn't use extra/undo, since old takes are kept in the browser's history.
