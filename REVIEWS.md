# Reviews

## 2027-01-08, of commit 8029494: no bug found

### What I tried
All of it was in the built program, on a terminal.
- **Against a model of my own:** 150 layouts, most of them scrambled, with moved and extra modifiers,
  accent keys, one-way switches and various pins. On each I locked, swapped, planned, saved and undid
  at random, for 525 swaps and plans in all. Effort, possible messages, savings, pins, locks, shared
  cells, limits, the Changes page and the saved table were right each time.
- **The keys on the screen:** following them types the example's 17 possible messages exactly, after
  an unlimited plan with each lock and with none.
- **Files:** links, a missing folder, pipes, one file given twice, and a table that was empty, doubled,
  cut short, or changed or deleted while in use. Two designers saving one file.
- **Text:** control and direction characters, Arabic, doubled and bare points, and no last line break.
- **Screen:** sizes from 1 by 1 to 300 by 100, the longest names, bursts of keys, keys pressed behind a
  dialog, and a mark that's kept through a swap.
- **Size:** 8.7 MB of messages (1.9 s for an edit), one line of 3.4 MB, and two million blank lines.

### Gaps for the owner to decide
I saw each of these. None breaks a stated rule, and all but the second are in README.md or NOTES.md.
1. **Locking Hebrew leaves almost nothing to plan.** On the example, an unlimited plan swaps only `,`
   and `.`, and saves 2 of 3,101. With English locked it saves 201. The ticket's team that "may want
   the opposite" gets next to nothing. This is NOTES.md's open question.
2. **An empty list doesn't say that the lock is why.** With just the example's five ASCII lines and
   English locked, the page says "No swap of unpinned keys was found to save effort.", under the lock's
   notice. Without the lock it lists ten.
3. **Closing the terminal loses unsaved edits.** Clear a cell and close it: no copy is kept.
4. **"all saved" can be out of date.** A saves, and B saves over that with `r`. A's screen still says
   "all saved", `q` doesn't ask, and A's work is gone. It's the same if the file is deleted.
5. **A long plan looks like a hang.** An unlimited one on 8.7 MB took a minute. The dialog stayed up
   with "escape cancel", and two presses of Ctrl-C did nothing until the plan was done.
6. **One character drops a whole message** from the totals and plans. An emoji does, and so does an é
   that's stored as e and a combining acute. The pages do say which messages are left out.
7. **A swap that needs the other Shift isn't found.** With the sample `PPPP` and only P and A unpinned,
   nothing is suggested, though swapping them would take the effort from 40 to 32.

## 2027-01-08, of commit d6d8e0b: one bug

### Bug: while the program is busy, Escape is lost, and so is the key after it
The program then makes or keeps an edit that I took back, and `s` saves it. Each case starts with no
layout file, and its sample is example/team.txt, repeated.

| Sample | Keys | Right answer | What it did |
|-|-|-|-|
| 800 times (1 MB) | `4`, `a`, `440`. Then Enter, Escape, `u` and `s`, a second apart, while the plan takes 6 s | The plan is undone, and the standard layout is saved | It saved the whole plan. Effort is 2,018,405, not 2,476,805 |
| The same | The same plan. Then Enter, Escape and Ctrl-C, a second apart | It ends after the plan, and prints the layout | It ignored Ctrl-C, and went on running |
| 6,500 times (7.8 MB) | `p`, Enter, `z`, Escape, Down, Enter, `s`, 0.3 s apart, while the pin takes 1.5 s | Q still types `q`, and the dialog is open for W | It assigned the canceled `z` to Q, and saved that |
| The same | `p`, `x`, Escape, Down, Down, `x`, `s`, 0.3 s apart | No cell changes, and E is marked | It exchanged `q` and `w`, and saved that |

The screen says "escape cancel" or "Esc cancels.", and README.md says that `u` undoes a whole plan. The
same keys at the same pace give the right answer on example/team.txt itself. Other keys that are typed
ahead do work: without the Escape, the first two cases come out right. The first is an easy one to run
into, since "escape cancel" stays on the screen for as long as the plan runs.

### What else I tried
I looked where the last review didn't. All of it was in the built program, on a terminal, and I found
no other bug.
- **Against a model of my own:** 200 samples with points and accents, each with a random layout and a
  random known one. Effort, the Impossible page's characters, counts and lines, messages that need a
  switch back, and the Changes page's efforts and lost and gained messages all agreed. On 60 of them,
  so did the strokes, the awkward ones and the fingers' shares, counted from the keys on the screen.
- **Dialogs:** about 60 typed or pasted entries, with Hebrew, points, invisible characters and odd
  numbers. A paste outside a dialog, clicks, the wheel, and 10,000 random keys, clicks and resizes.
- **Stopping:** Ctrl-C and four signals, on three pages, in three dialogs and with a cell marked. Each
  printed the unsaved table. Ctrl-Z, and then `fg`, `bg` or `kill`.
- **Files:** the longest names, one that isn't UTF-8, a hard link, and a save that runs out of room.
  Samples in UTF-16 and Windows-1255, with CR alone, cut inside a character, and joined end to end.
- **Size:** a plan with all 440 cells filled and nothing pinned (0.2 s), about 20,000 different
  impossible characters, paging through 123,500 messages, and memory over 150 edits.

### More gaps for the owner to decide
The seven above still stand. I saw these too, and neither breaks a stated rule.
1. **A second Enter during a plan takes a swap.** The dialog stays up while the plan runs, so it looks
   as if Enter was missed. On 1 MB, a limit of 12 and two presses left 18 cells changed. `u` is the remedy.
2. **With the computer's own keyboard in Hebrew, the letter commands do nothing.** After I typed alef
   into a cell, the S and Q keys neither saved nor quit, and nothing said why.
