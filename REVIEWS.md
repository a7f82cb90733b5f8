# Reviews

## 2027-01-08, of commit 8029494: no bug found

### What I tried
All of it was in the built program, on a terminal.
- **Against a model of my own:** 150 layouts, most of them scrambled, with moved and extra modifiers,
  accent keys, one-way switches and various pins. On each I locked, swapped, planned, saved and undid
  at random, for 525 swaps and plans in all. Effort, possible messages, savings, pins, locks, shared
  cells, limits, the Changes page and the saved table were right each time.
- **The keys on the screen:** following them types the example's 17 possible messages exactly, after
  an unlimited plan with each lock and with none.
- **Files:** links, a missing folder, pipes, one file given twice, and a table that was empty, doubled,
  cut short, or changed or deleted while in use. Two designers saving one file.
- **Text:** control and direction characters, Arabic, doubled and bare points, and no last line break.
- **Screen:** sizes from 1 by 1 to 300 by 100, the longest names, bursts of keys, keys pressed behind a
  dialog, and a mark that's kept through a swap.
- **Size:** 8.7 MB of messages (1.9 s for an edit), one line of 3.4 MB, and two million blank lines.

### Gaps for the owner to decide
I saw each of these. None breaks a stated rule, and all but the second are in README.md or NOTES.md.
1. **Locking Hebrew leaves almost nothing to plan.** On the example, an unlimited plan swaps only `,`
   and `.`, and saves 2 of 3,101. With English locked it saves 201. The ticket's team that "may want
   the opposite" gets next to nothing. This is NOTES.md's open question.
2. **An empty list doesn't say that the lock is why.** With just the example's five ASCII lines and
   English locked, the page says "No swap of unpinned keys was found to save effort.", under the lock's
   notice. Without the lock it lists ten.
3. **Closing the terminal loses unsaved edits.** Clear a cell and close it: no copy is kept.
4. **"all saved" can be out of date.** A saves, and B saves over that with `r`. A's screen still says
   "all saved", `q` doesn't ask, and A's work is gone. It's the same if the file is deleted.
5. **A long plan looks like a hang.** An unlimited one on 8.7 MB took a minute. The dialog stayed up
   with "escape cancel", and two presses of Ctrl-C did nothing until the plan was done.
6. **One character drops a whole message** from the totals and plans. An emoji does, and so does an é
   that's stored as e and a combining acute. The pages do say which messages are left out.
7. **A swap that needs the other Shift isn't found.** With the sample `PPPP` and only P and A unpinned,
   nothing is suggested, though swapping them would take the effort from 40 to 32.
