# Notes

## Open questions
None.

## Rules that must always hold
1. Lunch and my other fixed items start when I said, and last as long as I said.
2. A topic that's on the agenda never gets less than its shortest length, or more than its ideal one.
3. Topics and free time fill each stretch exactly, in whole minutes. Nothing overlaps or runs past the end of the day.
4. A topic is shortened only after the lower priorities in its stretch have reached their minimums.
5. I'm never asked to park a topic that would fit, or to park one for the sake of a lower priority.
6. Nothing that I entered goes missing: not when I reorder, not from the agenda that I send around, and not from my file.
7. `w` never replaces an agenda, mine or another meeting's.
8. What I enter in a form gives the same result with direction marks as without them.
9. `T` never costs a topic its place. Whatever had time still has time in the same stretch, and whatever it moves gets time.
10. Straight after `T`, I'm never asked to park a topic that has room in another stretch.
11. What the list of `t` says of a stretch is what I get when I choose it.
12. On a day that I've entered wholly in fives, everything starts and ends on the five minutes.
13. Rounding moves no start by more than two minutes.
14. Rounding never changes which topics get time, or their order.
15. A key held with Alt never closes a form or changes my agenda.
16. When I quit after making changes, the agenda that was on my screen is in my file, or I'm told where it is.
17. A day in fives stays on the five minutes so long as I type only fives, whatever I leave blank and whichever keys I press.

## Other rules
- A meeting lies within one day, from 00:00 to 24:00, so a length is 1 to 1,440 minutes. There are no dates or time zones. Typed as a meeting's end, midnight means 24:00, however it's written. As a start, “12am” is 00:00.
- A blank Shortest is half the ideal, rounded up to a multiple of five, but never more than the ideal. `[` stops at 5, and leaves a shortest length of 5 or less alone. Lengths that are typed, or read from the file, aren't rounded.
- No topic grows past its ideal length. What's left over is free time.
- A session has no length or priority of its own. It lasts as long as what's in it, and its topics compete with all the others in their stretch.
- A topic that doesn't fit gets no time, and comes back when there's room.
- Before rounding, equal priorities give up the same share of what they can spare, and an odd minute goes to the earlier topic.
- A *handover* is where a topic ends and the next one that has time in its stretch starts. Once a stretch is shared out, each moves to the nearest five minutes on the clock. The first topic's start and the last one's end never move. Every time and length that's shown or written is the rounded one, and the file keeps the lengths that were entered.
- Rules 2 and 4 outrank rounding. Where rounding all of a stretch's handovers would break one, as many are rounded as can be, and the rest keep their exact minute. Of two ways that round as many, it takes the one that rounds the earlier handover.
- When minimums don't fit, the highest priorities are kept first, and the earlier of two equals. A lower priority may stay in the room that a longer, higher one couldn't use.
- A topic never moves to another stretch by itself, and is never split around a fixed item.
- A stretch *has room* for a topic if the topic would get time there, and every topic that has time there would keep some.
- The *best* stretch is the one with room that leaves the day's priority 1 topics the most minutes in all, then priority 2, and so on, counting the moved topic. Of equals, it's the one that's the fewest fixed items away, and then the later.
- `t` lists the other stretches that last a minute or more, in time order, and opens on the best, or on the first if none has room. A line says what the topic would get, and either the minutes that the others would lose or the topics that would lose all of theirs. Otherwise it says “doesn't fit”. The minutes are those after rounding, and any that another topic would gain by it count against what the others lose.
- Any line of that list can be chosen, even one that says “doesn't fit”. A parked topic is weighed as if it weren't parked, and choosing a line brings it back. While the list is open, the board's keys do nothing.
- In its new stretch, a topic takes a place that puts it in the fewest sessions that it wasn't in before. Of those it takes the nearest, and there it stays in as many of its own sessions as it can. Every other item keeps its order and its session, and a session that's left empty stays.
- `T` takes the topics proposed for parking one at a time, highest priority first and the earlier of equals first, each to its best stretch as things then stand. One with no room anywhere stays, and so do parked topics. Topics that land in the same stretch and session keep their order, and the selection stays on its item.
- `T` then names the moved topics in running order, with their new starts, and counts the rest. While the screen can't show all of that, below any warning, it counts the moved topics too: “Moved 40 topics. No room for 1 topic.” Whenever it would move something, the line that proposes parking begins with how many. `P` still parks those too, since a proposal only means that a topic doesn't fit in its own stretch.
- One `u` undoes a whole `t` or `T`. If nothing moved, there's nothing to undo.
- Free time comes at the end of its stretch.
- A title can't hold control characters, or the invisible marks that change the direction of text: U+061C, U+200E, U+200F, U+202A to U+202E, and U+2066 to U+2069. Whatever is typed or pasted is read as if those marks weren't there, but a file whose titles hold them is refused.
- Esc itself can be the key that follows an Esc at once, and so can a direction mark. Both count as Alt keys, and do nothing. No Alt key clears the notice that's on the screen.
- Sessions nest to any depth, and may hold fixed items.
- A topic or a fixed item that's moved steps through the sessions that it meets. A session hops over its neighbors, with all that it holds.
- A move that would put fixed items out of time order is refused. A fixed item that's given a time out of order moves to just before or after the fixed item that it has to pass, and joins that one's session.
- A new topic goes below the selection, in its session. A new session or fixed item goes after the outermost session that the selection is in.
- Editing an item doesn't change where it's nested, or whether it's parked, unless it's a fixed item that has to move.
- Deleting a session keeps what it held. On a session, the keys for priority, lengths and parking apply to every topic in it, at any depth.
- The agenda to send around lists the topics that are parked or don't fit at its end. It leaves out the heading of a session that has no time.
- The `w` key refuses to write to the agenda's own file, even through a link, or one that doesn't exist yet. On every disk, it takes two paths for one file if, once links are followed, they differ only in whether the letters A to Z are capitals. A link into a folder that doesn't exist isn't followed.
- `w` leaves a file that would open as an agenda when it's pressed, whatever its name, and says “Not written: may.json holds an agenda.” It also leaves a file that it can't read, or that changes while it's writing, and says why.
- `w` asks nothing before it replaces a file that isn't an agenda, even one that was touched up by hand.
- Undo goes back to the start of this run, and isn't saved.
- A file that isn't a valid agenda is refused and left alone. Nor is a file overwritten if something else has changed it since it was opened. A save to a pipe or a terminal fails.
- After any change, even one that was undone before it was saved, the file is looked at once more on the way out, by `q`, Ctrl-C or a signal. If it's missing, it's written again. If its bytes have changed, or it can't be read, or that write fails, it counts as a save that fails on exit. A file that still holds the agenda isn't written, so it needn't be writable. A run with no changes writes nothing.
- A save that fails is shown and tried again. If it still fails on exit, the agenda goes to agenda-unsaved.json in the working folder, or to agenda-unsaved-2.json and so on if that exists. It's printed only if no such file can be written. The exit code is 1, unless a signal ended the program.
- Unsaved work never goes to the home folder.
