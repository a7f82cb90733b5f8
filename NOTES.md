# Notes

## Rules that must always hold
1. Every key sequence that I'm shown types its message exactly, character for character. If I start in
   English and press them all in order, I get exactly the messages that are shown as possible.
2. A character counts as available only if I can also press the keys that reach its layer.
3. After any suggested swap or plan, whatever was shared is still shared, the same messages are
   possible, no key that I pinned has moved, and no cell of the locked language has changed.
4. No way of typing the possible messages in order takes less effort than the total shown. A message is
   called impossible only if I couldn't type it after the possible ones before it.
5. The figures on the screen are for the layout on the screen.
6. A layout that I save comes back as it was. A failed save leaves the old table or the new one, whole.
7. Hebrew characters appear by name, so that the terminal can't reorder the table.
8. A swap saves at least what it says. A plan that changes anything lowers the effort, and leaves no
   more changed cells than I allowed.
9. The Changes page lists exactly the cells that differ now, and compares the two layouts on the same
   messages.
10. Keys that I press while the program is busy do just what they'd do if I had waited. That includes
    its first typing of the sample. README.md's Limits give the exceptions.
11. If the file no longer holds what I saved, I'm asked before I quit, and Ctrl-C prints my layout.

## Other rules

### Keys and the screen
- The Hebrew letter commands are shin for `a`, gimel for `d`, final-kaf for `l`, pe for `p`, resh for
  `r`, dalet for `s`, vav for `u` and samekh for `x`. Help lines give only the English letters.
- Alt with a letter counts as Escape and then that letter.
- The screen is meant for 80 columns. A narrower one cuts off the swaps' savings, then the fingers'
  shares, and at last a stroke's keys or name.
- A key sequence scrolls by eight strokes, or by fewer if the screen is so small that one would be
  skipped.
- A count has commas, as does the stroke that a scrolled sequence starts from. A line number has none.
- A character with no name is shown by its code if it's invisible, wide, or of a script other than
  Latin, Greek or Cyrillic.

### Typing the sample
- A message's line break is typed as `enter`. An accent key never reaches from one message into the
  next, so a line that starts with a bare combining mark isn't typed by putting an accent on that Enter.
- Before a space, dead grave, acute, circumflex, tilde and diaeresis type `` ` ´ ^ ~ ¨ ``. Any other
  accent key types its bare combining mark.
- A switch between two messages goes at the start of the second one's sequence.
- Between equally cheap ways, the one that's shown needn't have the fewest switches.
- Finger load is a share of presses. A held key counts, and costs, again for each stroke.
- The change in a total is shown only if the edit left the same messages possible.
- A message is lost or gained by whether each layout can type it in the whole sample.

### Swaps, plans and locks
- A pinned key can be edited by hand. The standard layout pins Tab, Caps, Enter, Space and the modifiers.
- Among the suggestions, no two English swaps, or two Hebrew ones, share a key. They're ranked by what
  the present sequences would save, in both languages. A plan goes by that figure too, and takes no
  swap that saves nothing.
- A swap isn't suggested if a present stroke would then need one key twice, even if another Shift
  would do. Whether it changes a cell's availability is judged where the cell's content goes, and an
  empty cell doesn't count.
- A plan's limit is written in digits alone, and may be 0 or of any size. Its dialog goes as soon as
  the limit is accepted. After any plan, even one where no swap fits, Enter does nothing and isn't in
  the help line until another key is pressed, and a click or a paste doesn't count as one. "No swap
  fits." stays until such a key, or a paste.
- A lock lasts until the next `l`, which also selects the first row, or until the program ends. It
  doesn't bind an undo, or rule out a swap that trades two locked cells which hold the same thing. An
  empty list of swaps names the locked language, whether or not the lock is why.

### Saving and stopping
- A key that a table leaves out is empty and unpinned. The Layout page counts such keys, and names the
  first in the table's usual order. A table with a mistake isn't opened.
- Only `s` saves, and it asks before it saves over someone else's change.
- The layout counts as unsaved while it differs from the one that was last opened or saved. It also
  does after a save that failed or stopped for someone else's change, and after `q`, Ctrl-C or a signal
  has found that a file saved in this run is missing, can't be read within 2 s, or differs by a byte.
  Those last until a save works, even if an edit is undone or the file is put back.
- If the layout is unsaved, `q` asks first, and Ctrl-C or a signal prints it. The program first
  finishes the edits that it has read, however long that takes. A second SIGINT ends it at once, and
  prints nothing.
