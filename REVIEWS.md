# Reviews

## 2027-01-06, at c6a5b49
**No bug found.** All of this was tried in the built program, on a real terminal and disk:

- **Times:** `--print` on 5,000 random days, in fives and not, with ties, nesting, parking and fixed items back to back. Every time matched a separate model of the rules, which tries every way to round.
- **Keys:** 120 runs of up to 25 random edits, with the board checked against that model after each. They took 278 lines from `t`'s list, and `T` moved topics 88 times. Each run ended with `w`, undoing everything, and redoing it.
- **Text and screens:** pasted emoji, Chinese, Persian, line breaks, invisible characters and escape codes; refused forms; retiming a fixed item; and screens down to 1×1.
- **Files:** empty, cut short, doubled, with unknown or repeated fields, piped in, behind links, in a missing folder, changed while open, and open in two copies. `--out` on the agenda itself, another agenda, a pipe, a folder and a full device.
- **Stopping** just after an edit, by Ctrl-C, four signals, or closing the terminal. The edit was saved each time.
- **Size:** 100,000 topics, and 5,000 topics inside 5,000 nested sessions. Each printed in 0.3 s.

Not tried: a disk that ignores case, and files that permissions forbid.

### For the owner to decide
Each of these follows what NOTES.md says, but could hurt a user. Each was seen, and the worst is first.

1. **Should quitting look at the file again?** Add a topic, and let it save. Delete agenda.json from outside, or copy an older version over it, as a sync tool might. Press `q`. The program exits with 0 and says nothing, and the work that was on the screen is in no file.
2. **Should `w` spare a damaged agenda?** Copy the sample day to may.json, and cut off its last brace, or give an item a `"note"` field. Open another agenda with `--out may.json`, and press `w`. It says “Wrote the timed agenda to may.json.”, and a meeting that was easy to mend is gone.
3. **Should round entries always give round times?** This is the open question in NOTES.md. In a meeting of 09:00–10:00, add A P1 30–60, and then B with an ideal of 25 and the rest blank. B starts at 09:47, though everything typed was in fives. If B is P3 5–20 instead, `[` and then `]` leave its shortest at 6, not 5, and it starts at 09:54.
4. **Should `w` ask before it replaces text that was touched up?** Press `w`, add a room number to timed-agenda.txt by hand, and press `w` again. The addition is lost without a warning.
5. **Should `T` say when a high priority could take a lower one's place?** The meeting is 09:00–11:00: A P1 40, Call fixed 09:30–10:00, B P5 30. `T` moves nothing, so A is still proposed for parking while B keeps its time. A would fit at 10:00 in place of B.
