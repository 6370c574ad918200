# Notes

## Open questions about the spec
- **May a topic stretch past its ideal length?** Here it may not. It stretches from its shortest length up to its ideal one, and what's left over is free time.
- **Has a session a length or a priority of its own?** Here it hasn't. It's a heading that lasts as long as what's in it, and its topics compete with all the others in their stretch.
- **What becomes of a topic that doesn't fit, until the organizer parks it?** Here it gets no time at all, rather than less than its minimum, and it comes back by itself if room appears.
- **What if something else deletes or replaces the file after the last change was saved?** Here that's noticed only at the next change. If she quits first there's no warning, and her version is gone. The program could look again on exit and keep a copy, but would then leave one after every deliberate edit or rename.
- **Should `w` ask before it replaces a file?** Here it doesn't. So it replaces a timed agenda that she has touched up by hand, or another meeting's agenda if `--out` names one by mistake.
- **Where should unsaved work go if the working folder can't be written either?** Here it's printed, so it's lost if the terminal has closed. The program could try her home folder, which its limits don't allow today.

## Rules that must always hold
1. Lunch and my other fixed items start when I said, and last as long as I said.
2. A topic that's on the agenda never gets less than its shortest length, or more than its ideal one.
3. Topics and free time fill each stretch exactly, in whole minutes. Nothing overlaps or runs past the end of the day.
4. A topic is shortened only after the lower priorities in its stretch have reached their minimums.
5. I'm never asked to park a topic that would fit, or to park one for the sake of a lower priority.
6. Nothing that I entered goes missing: not when I reorder, not from the agenda that I send around, and not from my file.

## Other rules
- A meeting lies within one day, from 00:00 to 24:00, so a length is 1 to 1,440 minutes. There are no dates or time zones.
- Equal priorities give up the same share of what they can spare, and an odd minute goes to the earlier topic.
- When minimums don't fit, the highest priorities are kept first, and the earlier of two equals. A lower priority may stay in the room that a longer, higher one couldn't use.
- A topic never moves to another stretch by itself, and is never split around a fixed item.
- Free time comes at the end of its stretch.
- A title can't hold control characters, or the invisible marks that change the direction of text.
- Sessions nest to any depth, and may hold fixed items.
- A topic or a fixed item that's moved steps through the sessions that it meets. A session hops over its neighbors, with all that it holds.
- A move that would put fixed items out of time order is refused. A fixed item that's given a time out of order moves to just before or after the fixed item that it has to pass, and joins that one's session.
- A new topic goes below the selection, in its session. A new session or fixed item goes after the outermost session that the selection is in.
- Editing an item doesn't change where it's nested, or whether it's parked, unless it's a fixed item that has to move.
- Deleting a session keeps what it held. On a session, the keys for priority, lengths and parking apply to every topic in it, at any depth.
- The agenda to send around lists the topics that are parked or don't fit at its end. It leaves out the heading of a session that has no time.
- The `w` key refuses to write to the agenda's own file, even through a link, or one that doesn't exist yet. But on a disk that ignores case, it can't tell that new.json is NEW.json until that file exists.
- Undo goes back to the start of this run, and isn't saved.
- A file that isn't a valid agenda is refused and left alone. Nor is a file overwritten if something else has changed it since it was opened.
- A save that fails is shown and tried again. If it still fails on exit, the agenda goes to agenda-unsaved.json in the working folder, or to agenda-unsaved-2.json and so on if that exists. It's printed only if no such file can be written. The exit code is 1, unless a signal ended the program.
