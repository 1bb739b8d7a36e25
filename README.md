# Twelve Card Piano

An instrument made of twelve note cards, which must all be played before any returns. The deck chooses the notes, and you choose the rhythm, the register and the chords. The page synthesizes its own piano.

    stet run --watch    # serves it at http://127.0.0.1:8080
    stet test           # needs Node 22.15 or later, and Chromium
    stet prove
    stet release        # writes the site to site/dist

It's written in Stet, whose pages are experimental. It has only been tried in Chromium.

## Playing

- **Deal** by tapping the keys. Higher is a higher octave, and further right is a bigger handful: 1, 2, 3, 4 or 6 cards. Hold a key to let it ring, or slide for a run. The paper roll and the cards deal single cards, and the computer's keyboard works too. **Show me** plays a short study on your deck.
- **Change decks** near the end of a pass, when four are offered: the original shifted, flipped, reversed, and both flipped and reversed.
- **Add a second hand** by picking a partner deck.
- **Shuffle** for a new deck, or **Arrange** one by hand or from a composer's row. Either starts a new piece, with an Undo.
- **Listen** to what you've played, or save it as MIDI. The page's address holds the whole piece, so a reload keeps it and a link shares it.

## Choices that the brief left open

- Offers open at the main hand's ninth card, and close at the next pass's first. They're renewed at each tap, so they always begin with notes that were really just heard, from either hand. A deck that's picked early stays picked. If none is, the same deck comes round again.
- "Begin with the notes just heard" means that a deck's first one, two or three notes are the last one, two or three heard, in any order. The new pass still plays all twelve. An offer can be the original, or the deck that's in play, if that fits best.
- A handful never runs on into the next pass, so the last may be short.
- Two hands finish each half of their decks together, which keeps the twelve-note rule true of all that's heard. The keys of a hand that gets there first play the other's cards until they're level.
- A partner joins at once in the first half of a pass, and otherwise at the next pass. Once it has played a card, it finishes its deck. When the main deck changes, the partner changes to match.
- A chord stays inside the chosen octave, unless **Spread chords** stacks it upward from there.
- The recording cuts a silence to two seconds, and a wait with a key held to eight.

## What's proved

These hold for every deck and every sequence of moves. The claims are in site/src/rules.

- A deck has each of the twelve notes exactly once, however it was shuffled, arranged, transformed or read from a link.
- Every completed pass, by either hand, has each note exactly once, in its deck's order.
- With two hands, no note returns within a round's first twelve notes, or within its second twelve.
- Every offered deck is a true transformation of the original: it has the original's intervals, upright or inverted, forward or backward. So is every partner that's offered.
- Four decks are offered from the ninth card until the next pass begins. Each starts with a note or notes just heard, and the one that's picked is the one that's laid out next.
- A partner is offered only if its first six notes share none with the main deck's first six. There's always at least one.
- The recorded chords hold just the notes that each hand dealt, in order. Placing a handful in an octave never changes its notes.

## What's only tested

- That each offer has the longest link that its kind allows, that no kind of partner is missed, and when a partner joins or leaves.
- All that the page shows and does: the cards, dial and roll, the pointer, touch and keyboard, timing, playback, Undo and the layout at four sizes.
- That a link reads back as the same piece, and the bytes of a MIDI file.
- The sound. Tests check which pitches are sent to the speaker, the tuning of four synthesized notes, and that the browser's audio runs without a fault. The pitch and level of its real output were measured once by hand. Nobody has judged the tone by ear.

## The code

| In site/src | |
|-|-|
| rules/ | Plain values and functions. Read deck, pass, round, game and piece, in that order |
| audio/ | The piano's samples, and the Web Audio that plays them |
| session, playback, keyboard, address | The page's state |
| views/ | What's drawn, each with its own styles |

It uses Stet's look, icons, dialog, toasts, tooltips, shortcuts and extra/sortable. The keys that play notes don't go through widgets/shortcuts, which reports no release and goes by a key's letter instead of its place.
