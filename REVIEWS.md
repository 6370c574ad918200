# Reviews

## 2027-01-06, at c6a5b49
**No bug found.** All of this was tried in the built program, on a real terminal and disk:

- **Times:** `--print` on 5,000 random days, in fives and not, with ties, nesting, parking and fixed items back to back. Every time matched a separate model of the rules, which tries every way to round.
- **Keys:** 120 runs of up to 25 random edits, with the board checked against that model after each. They took 278 lines from `t`'s list, and `T` moved topics 88 times. Each run ended with `w`, undoing everything, and redoing it.
- **Text and screens:** pasted emoji, Chinese, Persian, line breaks, invisible characters and escape codes; refused forms; retiming a fixed item; and screens down to 1×1.
- **Files:** empty, cut short, doubled, with unknown or repeated fields, piped in, behind links, in a missing folder, changed while open, and open in two copies. `--out` on the agenda itself, another agenda, a pipe, a folder and a full device.
- **Stopping** just after an edit, by Ctrl-C, four signals, or closing the terminal. The edit was saved each time.
- **Size:** 100,000 topics, and 5,000 topics inside 5,000 nested sessions. Each printed in 0.3 s.

Not tried: a disk that ignores case, and files that permissions forbid.

### For the owner to decide
Each of these follows what NOTES.md says, but could hurt a user. Each was seen, and the worst is first.

1. **Should quitting look at the file again?** Add a topic, and let it save. Delete agenda.json from outside, or copy an older version over it, as a sync tool might. Press `q`. The program exits with 0 and says nothing, and the work that was on the screen is in no file.
2. **Should `w` spare a damaged agenda?** Copy the sample day to may.json, and cut off its last brace, or give an item a `"note"` field. Open another agenda with `--out may.json`, and press `w`. It says “Wrote the timed agenda to may.json.”, and a meeting that was easy to mend is gone.
3. **Should round entries always give round times?** This is the open question in NOTES.md. In a meeting of 09:00–10:00, add A P1 30–60, and then B with an ideal of 25 and the rest blank. B starts at 09:47, though everything typed was in fives. If B is P3 5–20 instead, `[` and then `]` leave its shortest at 6, not 5, and it starts at 09:54.
4. **Should `w` ask before it replaces text that was touched up?** Press `w`, add a room number to timed-agenda.txt by hand, and press `w` again. The addition is lost without a warning.
5. **Should `T` say when a high priority could take a lower one's place?** The meeting is 09:00–11:00: A P1 40, Call fixed 09:30–10:00, B P5 30. `T` moves nothing, so A is still proposed for parking while B keeps its time. A would fit at 10:00 in place of B.

## 2027-01-06, at c45a0d2
**One bug found.** This review looked where the one above didn't, in the built program under tmux.

### Bug: an Alt key in a form throws away what was typed, and can delete the item
Alt-D, Alt-Backspace, Alt-B and Alt-F are a terminal's usual keys for editing by the word. Start each case on a fresh copy of examples/offsite.json.

| Input | The right answer | What the program did |
|-|-|-|
| On Hiring plan, press Enter and Alt-Backspace, type `budget`, and press Enter. | Only that topic's title changes. With Ctrl-W in place of Alt-Backspace, it becomes “Hiring budget”. | It deleted Hiring plan and renamed Lunch to “Luncht”. The notice of the deletion was gone by the next letter. |
| On Welcome, press Enter, Home and Alt-D. | The form stays open, and the agenda doesn't change. | It closed the form, and said “Deleted “Welcome”. Press u to undo.” |
| Press `a`, type `Budget review`, and press Alt-B, Alt-F or Alt-Backspace. | The form stays open, with its text, less a word for Alt-Backspace. | It closed the form, and the text was lost, with nothing to undo. Alt-F also opened “New fixed item”. |

Such a key could fairly edit the text or do nothing. But she pressed neither Esc nor the board's `d`, and rule 6 in NOTES.md is that nothing she entered goes missing. The deletions are saved to her file. `u` brings them back only if she notices before she quits.

### Also tried, with no bug
- **Failing disks,** by injecting errors into system calls: write permission denied, a full disk, three failed renames and then success, and slow syncs with more edits or a signal during them. Each failure was shown, and the work was saved, rescued or printed. SIGKILL during a save left the old file whole.
- **Files:** a 255-byte name, names that aren't UTF-8 or look like patterns, each spelling of `--out`, the default names as links, a byte-order mark, a folder renamed while in use, and an agenda called timed-agenda.txt. A save kept the file's mode and owner.
- **Keys:** a whole agenda typed ahead in one burst, a held key, pasting on the board and in `t`'s list, function keys, and the board's keys on other pages. Saving went on while a form was open. An edit just before Ctrl-Z was saved on `fg`, on `kill`, and on closing the terminal.
- **Screens:** a list of 30 stretches, an offer and a report from `T` that are taller than the screen, and a 3,000-character title under `v`.
- **A long run:** 5,000 edits to 200 topics took 3 s and 100 MB, and undoing them all gave back the first agenda.

Still not tried: a disk that ignores case, and real permissions, since the review ran as root.

### For the owner to decide
The five questions above still stand.

6. **Should “12am” as a meeting's end mean 24:00?** Press `m`, and enter `6pm` and `12am`. It says “It has to end after it starts.” `24:00` is accepted, but the form doesn't say so.
