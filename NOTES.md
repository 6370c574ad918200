# Notes

## Open questions about the spec
- **May a topic stretch past its ideal length?** Here it may not. It stretches from its shortest length up to its ideal one, and what's left over is free time.
- **Has a session a length or a priority of its own?** Here it hasn't. It's a heading that lasts as long as what's in it, and its topics compete with all the others in their stretch.
- **What becomes of a topic that doesn't fit, until the organizer parks it?** Here it gets no time at all, rather than less than its minimum, and it comes back by itself if room appears.

## Rules that must always hold
1. Lunch and my other fixed items start when I said, and last as long as I said.
2. A topic that's on the agenda never gets less than its shortest length, or more than its ideal one.
3. Topics and free time fill each stretch exactly, in whole minutes. Nothing overlaps or runs past the end of the day.
4. A topic is shortened only after the lower priorities in its stretch have reached their minimums.
5. I'm never asked to park a topic that would fit, or to park one for the sake of a lower priority.
6. Nothing that I entered goes missing: not when I reorder, not from the agenda that I send around, and not from my file.
