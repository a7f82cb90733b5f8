# Notes

## Open questions
- **Is the sample one text, or many?** Each line is taken as one message, which starts in English.
  So a run of Hebrew lines counts a switch for each, where a real keyboard would stay in Hebrew.
- **What is "cheapest", and what is "awkward"?** The spec gives no numbers. Those in README.md are
  a guess for a touch typist on a US keyboard, and weren't measured.
- **What does a swap move?** All four layers of two keys in one language, so that `a` stays with `A`.

## Rules that must always hold
1. Every key sequence that I'm shown types its message exactly, character for character.
2. A character counts as available only if I can also press the keys that reach its layer.
3. A suggested swap never moves a key that I pinned.
4. No key sequence is cheaper than the one shown, and nothing that I could type is called impossible.
5. The figures on the screen are for the layout on the screen.
6. A layout that I save comes back as it was, and a failed save doesn't spoil the one before.
7. Hebrew characters appear by name, so that the terminal can't reorder the table.
