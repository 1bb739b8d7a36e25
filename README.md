# Twelve Card Piano

An instrument made of twelve note cards, which must all be played before any returns. The deck chooses the notes, and you choose the rhythm, the register and the chords. The page synthesizes its own piano.

    stet run --watch        # serves it at http://127.0.0.1:8080
    stet test --scripts     # needs Node 22.15 or later, and Chromium
    stet build && SITE=site/tmp/site slow/metronome.mjs  # takes three minutes
    stet prove
    stet release --scripts  # writes the site to site/dist

Without `--scripts`, nothing listens to the page's real sound.

It's written in Stet, whose pages are experimental. It has only been tried in Chromium.

## Playing

- **Deal** by tapping the keys. Higher is a higher octave, and further right is a bigger handful: 1, 2, 3, 4 or 6 cards. Hold a key to let it ring, or slide for a run. The paper roll and the cards deal single cards, and the computer's keyboard works too. **Show me** plays a short study on your deck.
- **Choose while a chord rings.** Every button, tile and switch works for another finger while a key is held. It acts when that finger lifts, unless it has slid off or moved more than 20 pixels.
- **A press on a button never deals,** and nor does a double click or double tap on one that goes away. Once a button has gone or been covered, a press within **half a second and 40 pixels** of the click on it deals nothing. Any other tap deals at once.
- **Change decks** near the end of a pass, when four are offered: the original shifted, flipped, reversed, and both flipped and reversed. Pick one and play on, and it will begin where the pass ends.
- **Raise the deck** or **Lower the deck** by a semitone, with the two buttons by its name or the up and down arrow keys. That works **only before a pass's first card**, and not during Listen. The deck keeps its kind and its tune, B goes up to C, and a partner changes to match. It takes back any pick, and while decks are offered, a tile or "Keep the same deck" replaces the moved deck. Otherwise that comes round again. It's silent, isn't a tap and takes none of the piece's time.
- **Add a second hand** by picking a partner deck.
- **With two hands, Shift** gives each the octave that's marked ⇧, and changes no other key that plays. Shift+S, Shift+L, Shift+P and ? are commands only until a card is dealt during that press of Shift. From then until Shift is let go, they deal.
- **Shuffle** for a new deck, or **Arrange** one by hand or from a composer's row. Either starts a new piece. If the old one was played or arranged, or came by a link, there's an Undo, and the browser's Back returns to it later.
- **Listen** to what you've played, or save it as MIDI. The page's address holds the whole piece, so a reload keeps it and a link shares it.

## Revising

- **Go back** a tap with Backspace, and forward with Shift+Backspace. [ and ] step a pass, and each of the four has a button. The strip names every pass, and pressing one goes to its start. The place is counted in taps, as in "Tap 4 of 8", and is at the end after you play or open a link.
- **At an earlier place,** the page is as it was just before the next tap, and the roll has the later notes faint. You can try another pick, partner or Spread chords there, or raise or lower the deck, which is forgotten when you step or listen. Stepping is silent and lets go of held keys. The address, Copy link and the MIDI file still hold the whole piece.
- **Listen** begins at once with the next tap, or from the top if you're at the end, and leaves you at the place. A tap stops it and deals at the place. A step stops it and counts from the last tap heard, so Backspace goes to just before a slip.
- **Play it again.** A tap at an earlier place drops all later taps and choices, and falls exactly when the tap that it replaces did. **End here** drops the same without playing. Either way, a chord that was still held when the first dropped tap began ends then.
- **Undo** is offered if more than one tap was dropped, and the browser's Back returns to the old take. Dropping one gives neither. Old links can be revised too, and their pinned picks stay pinned.

## Choices that the brief left open

- **The deck can't be raised or lowered once either hand has dealt a card of the pass.** The buttons are greyed until the next pass is laid out, and their keys do nothing, so a pick stays. Moving the cards that are left would always repeat a note and leave one out, and the brief says that every pass has each note once. To move a pass that has begun, go back to its start with [.
- A deck that's raised or lowered marks no tile, even one that shows the same deck. Before the first pass there's no "Keep the same deck", since nothing is offered. "Show me" and Arrange still begin from the original.
- Offers open at the main hand's ninth card, and close at the next pass's first. They're renewed at each tap, so they always begin with notes that were really just heard, from either hand.
- A pick chooses a kind of deck. Its tile stays marked as its notes are renewed, and the next deck is the one that it shows after the pass's last card, from either hand. A pick is good for one change of deck. With none, no tile is marked and the same deck comes round again, unless it's then raised or lowered.
- A link from before picks followed their tiles keeps its music. A pick in it is pinned to the deck that its tile showed then, until it's replaced or taken back, and the tile is marked only while it shows that deck.
- "Begin with the notes just heard" means that a deck's first one, two or three notes are the last one, two or three heard, in any order. The new pass still plays all twelve. An offer can be the original, or the deck that's in play, if that fits best.
- A handful never runs on into the next pass, so the last may be short. With two hands, it doesn't run on past the sixth card either.
- Two hands finish each half of their decks together, which keeps the twelve-note rule true of all that's heard. The keys of a hand that gets there first play the other's cards until they're level.
- A partner joins at once in the first half of a pass, and otherwise at the next pass. Once it has played a card, it finishes its deck. When the main deck changes, the partner changes to match.
- A partner's tile shows the partner of the main deck that's laid out now. If a deck is picked while a partner is waiting to join, or to take another's place, the page says that its notes will change to fit.
- A partner's tile is named from the main deck, in one line, such as "Main deck, reversed". Its row of cards is named from the original, as the main hand's is.
- A chord stays inside the chosen octave, unless **Spread chords** stacks it upward from there. A note that would be off the top of the piano goes back to that octave.
- A link names only the kind of deck that was picked, so which deck wins a tie must never change.
- A piece is kept in the address and the tab's history, and isn't stored anywhere else.
- "End here" keeps any choices that were being tried, since they're on show, and the wait before the next tap is counted from when it's pressed. It can't be pressed during Listen.
- During Listen, the place on show follows the music. A step during "Show me" just stops it.
- The strip has the pass that's laid out at the piece's end, even if none of it is dealt. It shows the piece's own decks, and not one that's being tried. It scrolls when the passes don't fit.
- The second press of a double click doesn't work another button that has come under it either. A click that closes a dialog from outside counts as one on a button.
- With two hands, the arrows, [ and ] work with Shift held too, so a bass note doesn't spoil them. Shift+Backspace is always a step forward. A card that a pointer deals counts for Shift as a key's does, and Listen's don't. If the second hand leaves after one is dealt, the keys still deal until Shift is let go.
- A step key steps once however long it's held, and an arrow key moves the deck once, as the other shortcuts do. The up and down arrows don't scroll the page, except in a dialog.
- A phone shows the cards, every key, the four offers and the two tap buttons together, from 320×640 upright and 640×360 on its side, with each key at least 28 pixels each way. An offer there shows just its first three notes. The partners, the strip and its other buttons are further down, and so is the dial, which an upright phone leaves out.
- A notice covers no button, switch, key or tile, and moves none. It lies on the cards, or beside the title in a wide window, and scrolls with them. Only the newest three show, and none while a dialog is open.
- On a phone, the buttons that raise and lower the deck are further down, since notices lie on the deck's name: above the strip when upright, and beside the dial when on its side.
- On a phone, the tap buttons are on the roll: at its left when upright, and along its top when on its side.
- A chord's names may overlap on a phone's roll.
- The recording goes by when each key was pressed and let go, and not by when the page heard of it. However long you play, a note begins and ends within 20 milliseconds of that, counted from the first tap, apart from the waits that are cut.
- The recording cuts a silence to two seconds, and a wait with a key held to eight. Stepping, listening, saving, copying a link, starting a new piece, Undo and the ? key let go of any held keys.
- A MIDI file has a channel for each hand, which never has one pitch on twice. If a hand strikes a pitch that it's still holding, the file ends that note and strikes it again, and then holds it until the last key that holds it is let go.
- The address changes at most every 0.4 seconds while someone plays, since browsers limit that. So leaving at once can lose that much.
- As with any page, going Back and then starting a new piece or a new take drops the ones that Forward led to. A damaged link is replaced by the address of the piece on show.

## What's proved

These rules hold for every deck, however it's played. They're proved of the code that decides the music. **That a finger or a key reaches that code, and that the page shows and sounds its answer, is only tested.** The claims are in site/src/rules, apart from those on sound.

The twelve notes:

- A deck has each note exactly once, whether it was shuffled, arranged, transformed or read from a link.
- Every completed pass, by either hand, has each note exactly once, in its deck's order.
- Count off a whole piece's notes in twelves, from both hands together, and no twelve has a note twice.

Dealing:

- A tap deals from the hand that was asked, or from the other if that hand has to wait. It deals as many cards as were asked for, or fewer if it reaches the end of the deck or, with two hands, the sixth card. It always deals at least one.
- Each tap records one chord, of just the notes that it dealt, in the octave that was pressed or spread upward from there. The chord ends when its own key is let go or pressed again. Its notes and its start never change, unless a revision drops it.

Changing decks:

- Every offered deck and partner is a true transformation of the original. It has the same intervals, upright or flipped, forward or backward.
- Four decks are offered, one of each kind, from the main hand's ninth card until the next pass begins.
- Each offer begins with the last one, two or three notes heard, **in any order**. It begins with the last three if any deck of its kind does, or else with the last two if any does.
- A picked tile stays marked until the pick is replaced or taken back, or its pass begins. The next deck is the one that this tile has after the pass's last card, so it too begins with the notes just heard.
- With no pick, no tile is marked and the same deck comes round again, unless it's then raised or lowered.
- A pinned pick, which only old links have, keeps the deck that its tile had when it was picked. That an old link's picks are read as pinned is only tested.
- Before a pass's first card, raising or lowering moves every card of the main deck by exactly a semitone, so the tune is kept. The deck keeps its kind, no tile is marked, and a partner gets the deck that's now on its tile. The original, the offers and all that was played stay as they were.
- Once either hand has dealt a card of the pass, raising or lowering changes nothing.

The second hand:

- A partner is offered only if its first six notes share none with the main deck's first six. Every kind that has such a deck is offered once, and there's always at least one.
- The second hand joins, changes or leaves at once if it hasn't played in this pass and the main hand isn't past its sixth card. Otherwise it does so at the next pass.
- It gets the deck that's on the picked tile **when its pass is laid out or it joins**. If the main deck changes, that tile is still offered, but its notes change to fit.

Revising:

- Dropping the taps after a place leaves a piece that could have been played straight through, so all of the above holds across the join.
- The earlier taps keep their notes, octaves and starts. The decks, pick, partner and Spread chords are as they were just before the first dropped tap.
- A chord that was still held ends when the first dropped tap began, and that's the time worked out for a new tap. That the other chords keep their lengths is only tested.
- Back a tap and Forward a tap go exactly one tap, and no step goes past either end of the piece. Where a step of a pass lands is only tested.

MIDI files:

- The notes that are worked out for a file keep each pitch sounding for as long as any key holds it. That they stop then, that each tap is struck, and that the file's bytes hold those notes are only tested.

Sound and crashes:

- Each tap sends its own chord to the synthesizer, once. Nothing sends it notes but a tap, Listen or Show me. That those last two send the right notes is only tested. These claims are in session, audio/speaker and app, and rest on Stet's experimental model of a page.
- The rules for shuffling, dealing, placing a chord in its octave, and finding offers and partners never crash. That isn't proved of the rest of the page, such as recording, revising, links, MIDI files and drawing.

## What's only tested

- That a pointer, a finger or the keyboard makes the move that it should, and that the cards, tiles, dial and roll show what the rules give them, with the right words beside them. So are timing, playback, Undo, Back and keeping the piece in the address.
- That stepping, listening and trying choices leave the piece alone, that stepping is silent, and that the page plays on from the cut, with its wait. So are the strip, the faint notes and where Listen begins.
- That raising and lowering are greyed and do nothing during Listen, that the page gives them no time, and that a partner moves by the same semitone.
- That a second finger does what a mouse does, and that a press on a button never deals. test/second_finger.mjs tries the controls of the page and both dialogs, at one size. test/stray_deals.mjs tries a grid of points on each control as the cards turn, at five sizes, and double clicks at two. Touch is emulated.
- What Shift does with one hand and with two, on a US keyboard.
- That the recording keeps time. test/timing.mjs plays the built page while it's kept busy, and slow/metronome.mjs plays it to a click for two minutes.
- That a piece of 10,000 taps stays quick. test/long_piece.mjs times its steps, its keys and raising its deck in Chromium, at four taps a second. The roll takes longer to draw if there are many more than that.
- The sound. test/sound.mjs plays the built page in Chromium and renders its audio into memory. It finds the dealt pitches there and no others, for all 60 pitches and each size of handful, and checks the damping, the level, the echo and the order in which a chord is rolled. It can't tell a note from an overtone of a lower one. Nobody has judged the tone by ear.
- That no text runs out of its place, at nine window sizes from 320 pixels wide, in the test machine's fonts. The dialogs, the dial and the roll's notes are tried at three, and nothing checks whether one note covers another.
- That the cards, keys, offers and tap buttons fit a phone, at seven sizes, that the step buttons stay still, at seven, that the deck's buttons do, at nine, that How to play fits a laptop, at two, and that notices cover no control, at eleven. A browser without CSS anchor positioning gets its notices at a fixed place, which isn't tested.
- That a link reads back as the same piece, and that an old link keeps its meaning. Sixty long ones are checked against what they played before picks followed their tiles.
- That a MIDI file strikes every note when it was played, sounds a pitch just while a key holds it, and never has one on twice in a channel.

Sums of times, and a few indexes and conversions in the views, cuts, links and MIDI files, are checked as the page runs.

## The code

| In site/src | |
|-|-|
| rules/ | Plain values and functions. Read deck, pass, round, game, piece and revision, in that order |
| audio/ | The piano's samples, and the Web Audio that plays them |
| session, playback, keyboard, presses, input_clock, address | The page's state |
| views/ | What's drawn, each with its own styles |

It uses Stet's look, icons, dialog, toasts, tooltips, shortcuts and extra/sortable. The keys that play notes don't go through widgets/shortcuts, which reports no release and goes by a key's letter instead of its place. The strip draws only the passes near those in view by itself, since a loop's `row_height` is for lists that run down the page. Undo doesn't use extra/undo, since old takes are kept in the browser's history.
