# Two Languages, One Keyboard

A terminal program for designing a Hebrew and English keyboard layout. You fill in a table of keys
against layers. After each edit it retypes your team's writing by the cheapest key sequence, and
shows finger load, awkward reaches, language switches and whatever can't be typed.

    stet build
    tmp/main layout.txt example/team.txt

The first file is the layout. If it doesn't exist, you start from QWERTY and the usual Israeli
layout. The second is the sample: UTF-8 text with a message on each line. An edit takes about 0.2 s
for each megabyte of it.

| Key | What it does |
|-|-|
| 1, 2, 3, 4 | Shows the layout, each message's key sequence, what's impossible, or suggested swaps |
| Arrows, Page Up, Page Down | Move. Left and Right scroll a long key sequence |
| Enter | Assigns the cell, or takes the suggested swap |
| Delete, Backspace | Clear the cell |
| x | Marks a cell, and then exchanges it with another |
| p | Pins or unpins the key. No suggestion moves a pinned key |
| u, s, q | Undo, save, quit |

## The table
The layout is saved as a plain table, which you can also edit by hand:

    key     pin  en      en+shift  en+altgr    en+both  he      he+shift  he+altgr     he+both
    Caps    yes  Switch  --        --          --       Switch  --        --           --
    S       no   s       S         dead-acute  --       dalet   S         dead-dagesh  --
    RShift  yes  Shift   --        Shift       --       Shift   --        Shift        --
    RAlt    yes  AltGr   AltGr     --          --       AltGr   AltGr     --           --

- A character is written as itself, by [name](src/names.txt) (`alef`, `space`) or by code (`U+2014`).
- `Shift` and `AltGr` are held. To reach `both`, one has to be on the other's layer. `Switch` is
  tapped, and changes language. A cell that no keys lead to is struck out in red.
- `dead-` before a combining mark makes an accent key, which modifies the very next press.
  `dead-acute` `e` types é, and `dead-dagesh` `bet` types bet and then dagesh. Before `space` it
  types the accent alone.
- A table may leave keys out. The Layout page then says so, until a save writes them all.

## How the sample is typed
The sample is one text, typed from top to bottom. The first message starts in English, and each
later one in the language in which the last one ended. Each has its own key sequence, which types
just that message and leaves no accent key waiting. The sequences are the cheapest over the whole
sample, so a message may take a dearer one if that saves more later.

Earlier messages come first. A message is impossible only if no way of typing the possible ones
before it lets it be typed. It's then left out, and the language carries past it. If all its
characters are available, it "needs a switch back to English".

## Effort
A *stroke* is one tap, with whatever is held for it. Each of its keys costs 1, plus 2 for each key
that the finger has to reach, plus 1 for a ring finger or 2 for a little one. Needing one finger
twice costs 6 more. That, or a reach of two keys or more, makes the stroke *awkward*.
[src/board.stet](src/board.stet) has each key's finger and reach.

## Limits
- The effort numbers are an estimate for a touch typist on a US keyboard, and weren't measured.
- A swap moves all four layers of two keys in one language, so `a` stays with `A`.
- A swap that helps only through different sequences, such as with the other Shift, isn't found.
- An impossible message is left out whole, so one emoji keeps its line out of the totals and swaps.
- Text isn't normalized, so a layout that types é doesn't thereby type e and a combining acute.
- Only a save looks at the file again, so until then a change that's made elsewhere goes unnoticed.
- Closing the terminal loses unsaved edits.

## What's proved, and what's tested
These are proved for every layout and sample, of the keyboard that src/typing.stet describes. They
cover calls that return: overflow and indexes are checked at run time.

| Proved | Where the proof stops, and tests take over |
|-|-|
| The messages are the lines of the sample's file, less a byte-order mark and the CR of each CR LF. Nothing that you do on a page changes them. | Reading the file, and refusing one that isn't UTF-8. |
| Pressed in order from English, the key sequences type exactly the possible messages, and each starts in the language that it says. No other sequences for those messages, one each and in order, take less effort than the total. A message is left without one only if no way of typing the possible ones before it lets it be typed. | Which letter and accent make one character comes from Stet's Unicode library. Tests take the results apart again with that library, and check a few by hand. |
| The strokes that are laid out for the screen are an unbroken part of the sequence, in reading order and not overlapping, each with what it does at that point. | How keys, characters and the heading are spelled, choosing the message, scrolling and drawing. A model typist follows the keys on the screen. |
| A cell counts as available exactly when some keys lead to it from English, and a character in such a cell can be typed. Every other cell that isn't empty gets the red, struck-out style. | Drawing the table with those styles. |
| A character that's blamed for an impossible message is in that message, and no keys type it by itself. | That nothing else is to blame, the counts and line numbers, and "needs a switch back". |
| A stroke's effort and awkwardness follow the rules above. The totals of effort, strokes, awkward strokes, switches and each key's presses are those of the present layout's sequences. | Each key's finger and reach, the fingers' shares, the count of messages, the change since the last edit, and putting each number by its label. |
| Nothing that's suggested or taken on the Swaps page changes a pinned key, on any layer. There are at most ten suggestions. | That swaps are found at all, their order, that they save what they say, and that Enter takes the selected one. |
| After a save that fails or is refused, the layout counts as unsaved. A save clears the list of keys that the table left out just if it works. After a signal, no time limit cuts the program short. | Finding those keys and showing them, asking before you quit, and printing an unsaved layout after Ctrl-C or a signal. |

The rest is only tested: editing and undo, Hebrew appearing by name, and that a saved layout comes
back as it was, even with a failing disk or two designers who save at once. The search, the available
cells, the suggestions and editing are also compared with slow models, and the Hebrew names with
Unicode's.
