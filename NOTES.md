# Notes

## Open questions
None.

## Rules that must always hold
1. Lunch and my other fixed items start when I said, and last as long as I said.
2. A topic that's on the agenda never gets less than its shortest length, or more than its ideal one.
3. Topics and free time fill each stretch exactly, in whole minutes. Nothing overlaps or runs past the end of the day.
4. A topic is shortened only after the lower priorities in its stretch have reached their minimums.
5. I'm never asked to park a topic that would fit, or to park one for the sake of a lower priority.
6. Nothing that I entered goes missing: not when I reorder, not from the agenda that I send around, and not from my file. When I quit after making changes, the agenda that was on my screen is in my file, or I'm told where it is.
7. `w` never replaces an agenda, mine or another meeting's.
8. What I enter in a form gives the same result with direction marks as without them.
9. `T` never costs a topic its place. Whatever had time still has time in the same stretch, and whatever it moves gets time.
10. Straight after `T`, I'm never asked to park a topic that has room in another stretch.
11. What the list of `t` says of a stretch is what I get when I choose it.
12. On a day that's wholly in fives, everything starts and ends on the five minutes. It stays so as long as I type only fives, whatever I leave blank and whichever keys I press.
13. Rounding moves no start by more than two minutes, and never changes which topics get time, or their order.
14. A key held with Alt never closes a form or changes my agenda.

## Other rules
These are the ones that neither SPEC.md nor README.md gives.

### Times and lengths
- A meeting lies within one day, from 00:00 to 24:00, so a length is 1 to 1,440 minutes. There are no dates or time zones. Typed as a meeting's end, midnight means 24:00, however it's written. As a start, “12am” is 00:00.
- A blank Shortest is half the ideal, rounded up to a multiple of five, but never more than the ideal. `[` stops at 5, and leaves a shortest length of 5 or less alone.

### Sharing a stretch
- A topic never moves to another stretch by itself, and is never split around a fixed item. Free time comes at the end of its stretch.
- When minimums don't fit, the highest priorities are kept first, and the earlier of two equals. A lower priority may stay in the room that a longer, higher one couldn't use.
- Before rounding, equal priorities give up the same share of what they can spare, and an odd minute goes to the earlier topic.
- Where rounding all of a stretch's handovers would break rule 2 or 4, as many are rounded as can be. Of two ways that round as many, it takes the one that rounds the earlier handover. Every time and length that's shown or written is the rounded one.

### Editing
- Sessions nest to any depth, and may hold fixed items. A session has no length or priority of its own, and its topics compete with all the others in their stretch.
- A topic or a fixed item that's moved steps through the sessions that it meets. A session hops over its neighbors.
- A new topic goes below the selection, in its session. A new session or fixed item goes after the outermost session that the selection is in.
- A title can't hold control characters or direction marks, and a file whose titles hold them is refused. The marks are U+061C, U+200E, U+200F, U+202A to U+202E, and U+2066 to U+2069.
- Esc itself can be the key that follows an Esc at once, and so can a direction mark. Both count as Alt keys, and do nothing. No Alt key clears the notice that's on the screen.

### Finding room
- The *best* stretch is the one with room that leaves the day's priority 1 topics the most minutes in all, then priority 2, and so on, counting the moved topic. Of equals, it's the one that's the fewest fixed items away, and then the later.
- The list of `t` opens on the best stretch, or on the first if none has room, and the board's keys do nothing while it's open. A line says “doesn't fit” if the topic would get no time, and can still be chosen. A parked topic is weighed as if it weren't parked. The minutes are those after rounding, and any that another topic would gain by it count against what the others lose.
- In its new stretch, a topic takes a place that puts it in the fewest sessions that it wasn't in before. Of those it takes the nearest, and there it stays in as many of its own sessions as it can. Every other item keeps its session, and a session that's left empty stays.
- `T` takes the topics proposed for parking one at a time, highest priority first and the earlier of equals first, each to its best stretch as things then stand. Topics that land in the same stretch and session keep their order.
- `T` then names the moved topics in running order, with their new starts, and counts the rest. While the screen can't show all of that, below any warning, it counts the moved topics too: “Moved 40 topics. No room for 1 topic.”
- Whenever `T` would move something, the line that proposes parking begins with how many. `P` parks those too, since a proposal only means that a topic doesn't fit in its own stretch.
- One `u` undoes a whole `t` or `T`. If nothing moved, there's nothing to undo.

### Files
- The agenda to send around lists the topics that are parked or don't fit at its end. It leaves out the heading of a session that has no time.
- `w` never asks before it replaces a file, even one that was touched up by hand, and says why when it doesn't: “Not written: may.json holds an agenda.” It goes by what the file holds when it's pressed, whatever its name, and leaves one that changes while it's writing. It refuses the agenda's own file even if that doesn't exist yet. To compare the two paths it follows links, except one into a folder that doesn't exist.
- A file that isn't a valid agenda is refused and left alone. A save that fails is tried again, and one to a pipe or a terminal always fails. The last look at the file follows any change, even one that was undone before it was saved, whether I leave by `q`, Ctrl-C or a signal. A file that still holds the agenda isn't written then, so it needn't be writable. If that last save fails, the rescue goes in the working folder, as agenda-unsaved-2.json and so on if the first name is taken, and the exit code is 1, unless a signal ended the program.
