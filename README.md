# Two Languages, One Keyboard

A terminal program for designing a Hebrew and English keyboard layout. You fill in a table of keys
against layers. After each edit it retypes your team's writing by the cheapest key sequence, and
shows finger load, awkward reaches, language switches and whatever can't be typed.

    stet build
    tmp/main layout.txt example/team.txt

The first file is the layout. If it doesn't exist, you start from QWERTY and the usual Israeli
layout. The second is the sample: UTF-8 text with a message on each line. An edit takes about 0.2 s
for each megabyte of it.

| Key | What it does |
|-|-|
| 1, 2, 3, 4 | Shows the layout, each message's key sequence, what's impossible, or suggested swaps |
| Arrows, Page Up, Page Down | Move |
| Enter | Assigns the cell, or takes the suggested swap |
| Delete, Backspace | Clear the cell |
| x | Marks a cell, and then exchanges it with another |
| p | Pins or unpins the key. No suggestion moves a pinned key |
| u, s, q | Undo, save, quit |

## The table
The layout is saved as a plain table, which you can also edit by hand:

    key     pin  en      en+shift  en+altgr    en+both  he      he+shift  he+altgr     he+both
    Caps    yes  Switch  --        --          --       Switch  --        --           --
    S       no   s       S         dead-acute  --       dalet   S         dead-dagesh  --
    RShift  yes  Shift   --        Shift       --       Shift   --        Shift        --
    RAlt    yes  AltGr   AltGr     --          --       AltGr   AltGr     --           --

- A character is written as itself, by [name](src/names.txt) (`alef`, `space`) or by code (`U+2014`).
- `Shift` and `AltGr` are held. To reach `both`, one has to be on the other's layer. `Switch` is
  tapped, and changes language. A cell that no keys lead to is struck out in red.
- `dead-` before a combining mark makes an accent key, which modifies the very next press.
  `dead-acute` `e` types é, and `dead-dagesh` `bet` types bet and then dagesh. Before `space` it
  types the accent alone.

## Effort
Each message starts in English. A *stroke* is one tap, with whatever is held for it. Each of its keys
costs 1, plus 2 for each key that the finger has to reach, plus 1 for a ring finger or 2 for a little
one. Needing one finger twice costs 6 more. That, or a reach of two keys or more, makes the stroke
*awkward*. [src/board.stet](src/board.stet) has each key's finger and reach.

## What's proved, and what's tested
These are proved for every layout and message, of the keyboard that src/typing.stet describes:
- A message's key sequence types exactly that message.
- No sequence takes less effort, and a message is left without one only if none exists.
- A character that counts as available can be typed from English, with every Shift, AltGr, switch
  and accent key that's needed on the way.
- A suggested swap leaves each pinned key as it was, on every layer.

The rest is only tested: the effort numbers, what each accent makes of a letter, splitting the sample
into messages, the totals, which characters and cells get the blame for an impossible message, that
swaps are found and save what they say, editing, the screen, and saving and loading, including a
failing disk and two designers who save at once. The search is also compared with a slow model.
