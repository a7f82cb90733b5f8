# Notes

## Open questions
None.

## Rules that must always hold
1. Every key sequence that I'm shown types its message exactly, character for character. If I start in
   English and press them all in order, I get exactly the messages that are shown as possible.
2. A character counts as available only if I can also press the keys that reach its layer.
3. A suggested swap never moves a key that I pinned.
4. No way of typing the possible messages in order takes less effort than the total shown. A message is
   called impossible only if I couldn't type it after the possible ones before it.
5. The figures on the screen are for the layout on the screen.
6. A layout that I save comes back as it was, and a failed save doesn't spoil the one before.
7. Hebrew characters appear by name, so that the terminal can't reorder the table.

## Other rules
- A message's line break is typed as `enter`. CR LF is one line break, and a byte-order mark is skipped.
- The change in a total is shown only if the edit left the same messages possible.
- A switch between two messages goes at the start of the second one's sequence.
- Between equally cheap ways, the one that's shown needn't have the fewest switches.
- An accent key never reaches from one message into the next. So a line that starts with a bare
  combining mark isn't typed by putting an accent on the Enter before it.
- A key sequence scrolls by eight strokes, or by fewer if the screen is so small that one would be
  skipped.
- A count has commas, as does the stroke that a scrolled sequence starts from. A line number has none.
- The screen is meant for 80 columns. A narrower one cuts off the swaps' savings, then the fingers'
  shares, and at last a stroke's keys or name.
- Finger load is a share of presses. A held key counts, and costs, again for each stroke.
- Before a space, dead grave, acute, circumflex, tilde and diaeresis type `` ` ´ ^ ~ ¨ ``. Any other
  accent key types its bare combining mark.
- A character with no name is shown by its code if it's invisible, wide, or of a script other than
  Latin, Greek or Cyrillic.
- A pin only binds suggestions, so a pinned key can still be edited by hand. The standard layout
  pins Tab, Caps, Enter, Space and the modifiers.
- Up to ten swaps are suggested, and no two share a key in one language. They're ranked by what the
  present sequences would save.
- A key that a table leaves out is empty and unpinned. The Layout page counts such keys, and names the
  first in the table's usual order, until a save works. A table with a mistake isn't opened.
- Only `s` saves. Quitting with unsaved edits asks first, as does saving over someone else's change.
  After Ctrl-C or a signal, an unsaved layout is printed. The program first finishes the edits that
  it has read, however long that takes. A second SIGINT ends it at once, and prints nothing.
- A save that fails leaves the old table or the new one, whole. After that, or a save that stopped
  for someone else's change, the layout counts as unsaved until a save works, even after an undo.
