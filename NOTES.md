# Notes

## Open questions
None.

## Rules that must always hold
1. Every key sequence that I'm shown types its message exactly, character for character. If I start in
   English and press them all in order, I get exactly the messages that are shown as possible.
2. A character counts as available only if I can also press the keys that reach its layer.
3. After any suggested swap or plan, whatever was shared is still shared, the same messages are
   possible, and no key that I pinned has moved.
4. No way of typing the possible messages in order takes less effort than the total shown. A message is
   called impossible only if I couldn't type it after the possible ones before it.
5. The figures on the screen are for the layout on the screen.
6. A layout that I save comes back as it was, and a failed save doesn't spoil the one before.
7. Hebrew characters appear by name, so that the terminal can't reorder the table.
8. A swap saves at least what it says. A plan that changes anything lowers the effort, and leaves no
   more changed cells than I allowed.
9. The Changes page lists exactly the cells that differ now, and compares the two layouts on the same
   messages.
10. No suggested swap or plan changes a cell of the language that's locked.
11. Keys that I press while the program is busy do just what they'd do if I had waited. That includes
    its first typing of the sample. README.md's Limits give the exceptions.
12. If the file no longer holds what I saved, I'm asked before I quit, and Ctrl-C prints my layout.

## Other rules
- Outside a text box, each letter command is also what its key types in the usual Israeli layout: shin
  for `a`, gimel for `d`, final-kaf for `l`, pe for `p`, `/` for `q`, resh for `r`, dalet for `s`, vav
  for `u` and samekh for `x`. Help lines give only the English letters.
- Alt with a letter counts as Escape and then that letter.
- A message's line break is typed as `enter`. CR LF is one line break, and a byte-order mark is skipped.
- The change in a total is shown only if the edit left the same messages possible.
- A switch between two messages goes at the start of the second one's sequence.
- Between equally cheap ways, the one that's shown needn't have the fewest switches.
- An accent key never reaches from one message into the next. So a line that starts with a bare
  combining mark isn't typed by putting an accent on the Enter before it.
- A key sequence scrolls by eight strokes, or by fewer if the screen is so small that one would be
  skipped.
- A count has commas, as does the stroke that a scrolled sequence starts from. A line number has none.
- The screen is meant for 80 columns. A narrower one cuts off the swaps' savings, then the fingers'
  shares, and at last a stroke's keys or name.
- Finger load is a share of presses. A held key counts, and costs, again for each stroke.
- Before a space, dead grave, acute, circumflex, tilde and diaeresis type `` ` ´ ^ ~ ¨ ``. Any other
  accent key types its bare combining mark.
- A character with no name is shown by its code if it's invisible, wide, or of a script other than
  Latin, Greek or Cyrillic.
- A pin only binds suggestions and plans, so a pinned key can be edited by hand. The standard layout
  pins Tab, Caps, Enter, Space and the modifiers.
- Up to ten swaps are suggested, and no two English ones, or two Hebrew ones, share a key. They're
  ranked by what the present sequences would save, in both languages. A plan goes by that figure too,
  and takes no swap that saves nothing.
- A swap isn't suggested if a present stroke would then need one key twice, even if another Shift
  would do. Nor is it if it changes whether a cell is available. That's judged where the cell's
  content goes, and an empty cell doesn't count.
- While a language is locked, the suggestions and a plan's swaps are chosen from the other language's
  alone, less any that would change a locked cell. Trading two cells that hold the same thing changes
  neither. Changed cells in the locked language still count toward a plan's limit.
- While Hebrew is locked, the standard layout's English letters and digits don't move, since their
  capitals and the digits are shared.
- `l` on the Swaps page locks English, then Hebrew instead, then neither, and selects the first row. A
  lock isn't an edit, binds no edit by hand and no undo, and lasts until the next `l` or the program's end.
- Under a lock, an empty list of swaps names the locked language, whether or not the lock is why.
- A plan's limit is written in digits alone, and may be 0 or of any size. "No swap fits." stays until
  the next key other than Enter.
- Once a plan's limit is accepted, the dialog goes, and the page says "Making a plan…" until the plan is
  done. It can't be canceled. After any plan, even one where no swap fits, Enter does nothing and isn't
  in the help line until another key is pressed. A click or a paste isn't a key.
- A message is lost or gained by whether each layout can type it in the whole sample.
- A key that a table leaves out is empty and unpinned. The Layout page counts such keys, and names the
  first in the table's usual order, until a save works. A table with a mistake isn't opened.
- Only `s` saves. Quitting with unsaved edits asks first, as does saving over someone else's change.
  After Ctrl-C or a signal, an unsaved layout is printed. The program first finishes the edits that
  it has read, however long that takes. A second SIGINT ends it at once, and prints nothing.
- A save that fails leaves the old table or the new one, whole. After that, or a save that stopped
  for someone else's change, the layout counts as unsaved until a save works, even after an undo.
- Once a save has worked in this run, `q`, Ctrl-C and a signal each look at the file, and never change
  it. If it's missing, can't be read within 2 s, or differs by a byte from what was last saved, the
  layout counts as unsaved until a save works, even if the file is put back.
