# Two Languages, One Keyboard

This terminal program helps a team that types Hebrew, English and code in the same messages to design a
better keyboard layout. You edit a table that says what each key types on each layer, such as English
with Shift. After each edit, the program retypes a sample of the team's writing by the cheapest key
sequence. It shows the effort that took, each finger's load, the awkward reaches, the language switches
and whatever can't be typed. It can also suggest which keys to swap.

## Improve a layout
Build the program, and start it on the example, in a terminal of at least 80 columns and 24 rows:

    stet build
    tmp/main layout.txt example/team.txt

Since layout.txt doesn't exist yet, you start from QWERTY and the usual Israeli layout. These totals
are below the table:

    Effort   3,101
    Strokes  892
    Awkward  81
    Switches 27
    in 17 of 19 messages

Less [effort](#effort) is better. The other two messages need characters that no key types, which `3`
lists. Now ask for a *plan*, which lowers the effort and limits what the team has to relearn.

1. Press `4` for the Swaps page, and then `a`. Type `12`, the most cells of the table that may be
   changed, and press Enter. The page says `Making a plan…`, and then the effort is `2,931 (-170)`.
2. Press `5` to read the changes:

       12 cells changed, on 4 keys
                       Known          Now
       Effort          3,101        2,931
       …
       E in en (e to k)
       E in en+shift (E to K)
       E in he+shift (E to K)
       …

   The figures are what the team gains, and the list is what it must relearn. The E key typed `e` in
   English, and now types `k`.
3. Press `s` to save the layout in layout.txt, or `u` to undo the whole plan and try another limit.
   Press `q` to quit.

## Use your own files
    tmp/main LAYOUT SAMPLE [KNOWN]

- LAYOUT is the [table](#the-table) that you edit. If it doesn't exist, you start from a copy of the
  known layout.
- SAMPLE is your team's writing, as UTF-8 text with a message on each line. A line may end in CR LF, and
  a byte-order mark is skipped. An edit takes about 0.2 s for each megabyte.
- KNOWN is the table of the layout that the team *knows*. Without it, that's QWERTY and the usual
  Israeli layout. It's read once, at the start, has to have a line for every key, and may be the same
  file as LAYOUT.

Once the team has learned the layout that you saved above, you can plan the next step from there:

    tmp/main next.txt example/team.txt layout.txt

## Keys
| Key | What it does |
|-|-|
| 1 to 5 | These show the layout, each message's key sequence, what's impossible, the suggested swaps, and what has changed. |
| Arrows, Page Up, Page Down | These move the cursor or scroll a list. Left and Right scroll a long key sequence. |
| Enter | It assigns the cell, or takes the selected swap. |
| Delete, Backspace | Either one clears the cell. |
| x | It marks a cell, and then exchanges it with another. |
| p | It pins or unpins the key. No suggestion or plan moves a pinned key. |
| a | On the Swaps page, it makes a plan. |
| l | On the Swaps page, it locks English, then Hebrew instead, and then neither. |
| u, s, q | These undo, save and quit. |

The same keys work while your computer's keyboard is in the usual Israeli layout, so dalet saves and `/`
quits, whichever layout is open. No other Hebrew layout is recognized. In a box that takes text, they're
still text.

## Plans and changes
A cell is *changed* if it differs from the known layout's, so your earlier edits count toward a plan's
limit, and pins don't. The plan takes the swap that saves most of all those that would leave no more
changed cells than that, and does so again until none fits. After a plan, Enter takes no swap until
you've pressed some other key.

The Changes page compares the two layouts on a sample of just the messages that both can type. Those
that only the known layout can type are counted as `Lost`, and those that only yours can as `Gained`.

## Plan for Hebrew alone
While a language is *locked*, suggestions and plans are for the other one, and leave its four layers
as they are. To keep QWERTY, start from a layout file that doesn't exist yet:

    tmp/main hebrew.txt example/team.txt

1. Press `4`, and `l`. The page says `English is locked.`, and lists only Hebrew swaps.
2. Press `a`, type `6`, and press Enter. The effort is `3,013 (-88)`.
3. Press `5`. It says `6 cells changed, on 4 keys`, and each of them is on a Hebrew layer.

On the Swaps page, a second `l` locks Hebrew instead, and a third lifts the lock. A lock isn't an edit,
so `u` doesn't lift it and `s` doesn't save it. You can still edit a locked language by hand, and its
changed cells count toward a plan's limit.

## Swaps
The Swaps page suggests up to ten swaps. Each language has four *levels*: plain, Shift, AltGr and both.
A cell is *shared* if it isn't empty, and its key has the same thing on that level in the other
language, as digits and capitals do. Swaps keep those together, though you can separate them by hand.

- An English swap trades two keys' English cells. On a level where either key's cell is shared, their
  Hebrew cells trade too.
- A Hebrew swap trades their Hebrew cells, except on such a level.
- While Hebrew is locked, an English swap is left out if it would change a Hebrew cell. The standard
  layout shares every capital and digit, so that leaves only a few punctuation keys to swap.
- A suggestion lists what would move. None makes anything in the table available or unavailable.

## The table
The layout is saved as a plain table, which you can also edit by hand:

    key     pin  en      en+shift  en+altgr    en+both  he      he+shift  he+altgr     he+both
    Caps    yes  Switch  --        --          --       Switch  --        --           --
    S       no   s       S         dead-acute  --       dalet   S         dead-dagesh  --
    RShift  yes  Shift   --        Shift       --       Shift   --        Shift        --
    RAlt    yes  AltGr   AltGr     --          --       AltGr   AltGr     --           --

- A character is written as itself, by [name](src/names.txt) (`alef`, `space`) or by code (`U+2014`).
- `Shift` and `AltGr` are held. To reach `both`, one has to be on the other's layer. `Switch` is
  tapped, and changes language. A cell is *available* if some keys lead to it. Any other cell that
  isn't empty is struck out in red.
- `dead-` before a combining mark makes an accent key, which modifies the very next press.
  `dead-acute` `e` types é, and `dead-dagesh` `bet` types bet and then dagesh. Before `space` it
  types the accent alone.
- A table may leave keys out. The Layout page then says so, until a save writes them all.

## How the sample is typed
The sample is one text, typed from top to bottom. The first message starts in English, and each
later one in the language in which the last one ended. Each has its own key sequence, which types
just that message and leaves no accent key waiting. The sequences are the cheapest over the whole
sample, so a message may take a dearer one if that saves more later.

Earlier messages come first. A message is impossible only if no way of typing the possible ones
before it lets it be typed. It's then left out, and the language carries past it. If all its
characters are available, it "needs a switch back to English".

## Effort
A *stroke* is one tap, with whatever is held for it. Each of its keys costs 1, plus 2 for each key
that the finger has to reach, plus 1 for a ring finger or 2 for a little one. Needing one finger
twice costs 6 more. That, or a reach of two keys or more, makes the stroke *awkward*.
[src/board.stet](src/board.stet) has each key's finger and reach.

## Limits
- The effort numbers are an estimate for a touch typist on a US keyboard, and weren't measured.
- A plan takes one best swap at a time, so a better layout may exist within the same limit.
- A plan takes an edit's time for each swap, and can't be canceled. Keys that you press meanwhile wait
  for it. The Changes page takes an edit's time when it's first shown, and after each edit up to two
  more if messages are lost or gained.
- A swap that helps only through different sequences, such as with the other Shift, isn't found.
- An impossible message is left out whole, so one emoji keeps its line out of the totals and swaps.
- Text isn't normalized, so a layout that types é doesn't thereby type e and a combining acute.
- The file is looked at again only when you save, or stop after having saved. Until then a change that's
  made elsewhere goes unnoticed, and the top line may still say `all saved`.
- A terminal sends an arrow or the like as Escape and then `[` or `O`, and a reply of its own as Escape
  and then `P`, `]` or `_`. So if you press Escape and one of those five while the program is busy, or
  within 50 ms, both may be lost, along with the keys right behind them. None of the five is a command.
- Until the files have been read, at the very start, the terminal still edits what you press as a line.
- Closing the terminal loses unsaved edits.

## What's proved, and what's tested
What's called proved below holds for every layout and sample, on the keyboard that src/typing.stet
describes. Two gaps apply to all of it:
- The proofs cover what the program works out. Reading the files, acting on the keys that you press,
  and spelling and drawing the results are only tested, unless a rule says otherwise.
- Overflow and indexes are checked at run time, so it isn't proved that an answer always comes.

### Typing the sample
These rules are proved:
- The messages are the sample's lines, less a byte-order mark and the CR of each CR LF. Nothing that
  you do on a page changes them.
- Pressed in order from English, the key sequences type exactly the possible messages, and each starts
  in the language that it says. No way of typing those messages one by one, in order, takes less
  effort than the total.
- A message is impossible only if no way of typing the possible ones before it lets it be typed. A
  character that's blamed for it is in that message, and no keys type that character by itself.
- A cell is available exactly when some keys lead to it from English, and then its character can be
  typed. Any other cell that isn't empty is styled red and struck out.
- The part of a key sequence that's in view has its strokes in order, each with what it does. None is
  skipped or overlaps another.
- A stroke's effort and awkwardness follow the rules under Effort. The totals, and each key's presses,
  are those of the present layout's sequences.

These things are only tested:
- Stet's Unicode library says which letter and accent make one character, and a table gives each key's
  finger and reach. The proofs take both as given.
- An impossible message gets the right reason, such as "needs a switch back to English", and no
  character that's to blame is left out. Their counts and line numbers are right.
- Scrolling through a long key sequence brings every stroke into view.
- The fingers' shares, the count of messages and the change since the last edit are right.

### Swaps, plans and locks
These rules are proved:
- No swap that you take, and no plan, changes a pinned key or a cell of the locked language.
- After a suggested swap or a plan, the same messages are possible, and whatever was shared is still
  shared on some key.
- There are at most ten suggestions. They're for the present layout, and none is for the locked
  language. Each saves at least what it says, and makes nothing in the table available or unavailable.
- A plan that changes anything lowers the effort, and leaves no more changed cells than its limit.
- Changing the lock leaves the layout, its totals and the edits to undo as they were.

These things are only tested:
- Swaps that would help are found, the best come first, and they trade the cells that Swaps describes.
  A thing that was shared on two keys is still shared on two.
- Enter makes the selected swap and no other change, and does nothing right after a plan.
- A plan takes the best swap that fits until none does, and one `u` undoes it.
- `l` locks the languages in turn, and a lock lasts through edits, undo and saves.

### Changes, saving and stopping
These rules are proved:
- The changed cells are exactly those that differ from the known layout, once each and in the table's
  order. No edit changes the known layout.
- The lost messages are those that only the known layout can type, and the gained ones are those that
  only the present layout can. Neither layout's totals on the Changes page count such a message.
- After a save that fails or is refused, the layout counts as unsaved. The list of keys that the table
  left out is cleared by a save that works, and not by one that fails.
- Once you've saved, looking at the file leaves the layout counted as saved only if it reads back
  exactly the table that was last saved. Looking changes no file.
- After a signal, no time limit cuts the program short.

These things are only tested:
- The Changes page gives the right count of keys, and the right counts and first lines of lost and
  gained messages. Its totals are just what a sample of all the messages that both can type would give.
- The program finds the keys that a table left out.
- A saved layout comes back as it was, even with a failing disk or two designers who save at once.
- `q`, Ctrl-C and a signal each look at the file, and a file that's as you saved it stays counted as
  saved. If the layout is unsaved, `q` asks first, and the other two print it.

### Everything else
It's only tested that editing and undo work, that Hebrew appears by name, and that keys do the same
however fast they come. The tests also compare the search, the available cells, the suggestions, plans,
the comparison and editing with slow models, and the Hebrew names with Unicode's. In one of them, a
model typist follows the keys on the screen.
