# Elastic Meeting Agenda

A running order for an all-day meeting, in the terminal. Give each topic a shortest length, an ideal length and a priority, and pin what can't move, such as lunch. As you reorder the topics, the program shares out each *stretch* between fixed points, and proposes topics to park when they can't all fit. Before you park one, it can find room for it in another stretch. You end with a timed agenda to send around.

```
 Time         Min   Item                       Pri  Length
 12:05–12:30   25   Hiring plan                P4   20 ━●───── 45    cut by 20
 12:30–13:30   60   ◆ Lunch                                          fixed
─────────────────── 13:30–15:00: 90 min, but needs at least 95 ─────────────────
 13:30–15:00   90   ▾ Product
 13:30–14:30   60     Roadmap                  P1   40 ━━━━━━● 60    ideal
 14:30–15:00   30     Demos                    P3   30 ●────── 45    shortest
                      Support backlog          P5   25 ······· 30    doesn't fit
 15:00–15:30   30   ◆ Guest call: Dr. Okafor                         fixed
```

Where one topic hands over to the next, the time is rounded to the nearest five minutes on the clock. If you've entered a time or a length that isn't in fives, a handover may keep its exact minute: rounding never takes a topic past its shortest or ideal length, or shortens it for a lower priority. Your file keeps the lengths that you entered.

## Running it
`stet build` writes the program to tmp/main.

    cp examples/offsite.json tmp/offsite.json
    tmp/main tmp/offsite.json                      # try the sample day
    tmp/main tmp/offsite.json --print              # print its timed agenda
    tmp/main tmp/new.json --out tmp/to-send.txt    # start a blank one

Changes are saved to the file as you go. With no file, it uses agenda.json. If you've changed anything, quitting looks at the file once more. If it has been deleted, it's written again. If something else has changed it, or it can't be read or written again, it's left alone: your agenda goes in agenda-unsaved.json, or the next free name like it, and a message says where.

The `w` key writes the timed agenda to the `--out` file, or else to timed-agenda.txt. It replaces what's there, unless that would open as an agenda, or the disk won't let it be read. So it does replace an agenda that's too damaged to open. It refuses the agenda's own file, and on every disk it takes NEW.json for new.json. Only the letters A to Z are compared that way. So on a disk that ignores case, it can't tell that Été.json is été.json until that file exists.

| Keys | |
|-|-|
| `↑` `↓` | select an item |
| `K` `J` | move it up or down |
| `→` `←` | nest it in the session above, or take it out |
| `t` | take a topic to another stretch, from a list that says what would happen in each |
| `T` | find room in other stretches for every topic that doesn't fit |
| `a` `s` `f` | add a topic, a session or a fixed item |
| `Enter` `d` | edit or delete it |
| `m` | change the meeting's title and hours |
| `1` to `5` | set the priority, where 1 is highest |
| `+` `-` and `]` `[` | change the ideal and the shortest length by 5 minutes |
| `p` `P` | park it or bring it back, or park everything that doesn't fit |
| `u` `r` | undo, redo |
| `v` `w` | view the agenda to send around, or write it |
| `?` `q` | help, quit |

In a form, Alt-B and Alt-F move by a word, and Alt-D and Alt-Backspace delete one. Outside a form, a key held with Alt does nothing. A terminal sends Alt as Esc and then the key, so an Esc that another key follows within 50 ms counts as Alt. That goes by when the program reads them. If a slow connection or disk brings an Esc and your next key together, they count as Alt, and if a connection parts an Alt key by more than 50 ms, it counts as Esc and then that key.

## What's proved
**The schedule.** For every agenda, the scheduler (src/schedule.stet) finishes with a schedule in which, after rounding:

- Fixed items have the start and the length that they were given.
- A topic gets from its shortest length to its ideal one, or else no time at all. A parked topic gets none.
- Topics run back to back in whole minutes, and with the free time they fill each stretch exactly. Stretches and fixed items fill the day. Time is free only in a stretch where nothing is shortened.
- A topic is shortened only when every lower priority in its stretch is at its minimum or left out.
- A topic that isn't parked is left out only if it wouldn't fit in its own stretch, even with every lower priority gone and the rest at their shortest.

Only the scheduler is proved to finish without a panic. The proofs below are about the calls that return.

**The times that you read** (src/timetable.stet), from which both the screen and the text are made:

- Each topic and fixed item has its scheduled time. A session runs from the start of the first thing in it to the end of the last, however deeply they're nested.
- The rows list every item once, in order. With the free time they fill the day, and each starts when those above it are over.
- The topics proposed for parking are exactly those that have no time and aren't parked.
- A stretch's heading counts it as too full exactly when one of its topics is left out. Otherwise its number is the minutes that its topics lost, or the minutes that are free.
- The text to send around has a line with the time and the title of each item that has a time, and the title of every other topic. The proof doesn't tell two like titles apart, or rule out extra lines. The order of the lines, their headings, the minutes in brackets and how a time is written are only tested. So is that `v`, `w` and `--print` give you this text.

**Rounding** (src/rounding.stet and src/timetable.stet):

- If the meeting's hours, the fixed items and the topics' shortest and ideal lengths are all in fives, every topic, session and fixed item starts and ends on the five minutes.
- A blank Ideal is in fives, and so is a blank Shortest if the ideal is. Changing lengths by five minutes keeps such a day in fives. That every other key does too is only tested.
- Rounding moves a topic's start by two minutes at most, and only onto the five minutes. A stretch's first start and its last topic's end don't move.
- The same topics get time as without rounding, in the same order.
- If all of a stretch's handovers can be rounded within the rules above about lengths and priorities, they all are.

**Editing** (src/outline.stet and src/app.stet):

- A move loses and alters nothing. The item takes along just what it holds, and the rest keep their order and nesting. It goes the way that it was sent, unless it's at the edge or the fixed items would be out of order.
- Deleting removes one item. What a session held comes out by one level.
- When you save a form, its answers either go in the agenda or stay in the form, and no other item changes. An edited item keeps its place, its nesting and its parking. But if a fixed item's new time takes it past other fixed items, it goes beside the last that it passes, in that one's session. Reading what you typed is only tested.
- The actions for priority, lengths and parking change the selected topic, or every topic in the selected session at any depth, and nothing else. Parking the proposals parks only the topics that have no time.
- Every change can be undone until you quit, and every undo can be redone until the next change.

**Finding room** (src/room.stet and src/app.stet). A stretch *has room* for a topic if the topic would get time there, and every topic that has time there would keep some.

- `t` offers every other stretch that lasts a minute or more, in time order. What it works out for one is what comes of taking the topic there: the minutes that it gets, and the minutes that the others lose or the topics that lose all of theirs. That the list opens, its wording, and that Enter takes the chosen line are only tested.
- `T` never costs a topic its place. Whatever had time still has time in the same stretch, and whatever it moves gets time. It moves only topics that were proposed for parking.
- Straight after `T`, no topic that's proposed for parking has room in another stretch.
- Neither key loses or alters an item, except that `t` brings a parked topic back. The items that don't move keep their order and their depth, and the same item stays selected.

**Saving** (src/storage.stet and src/main.stet):

- What's written for an agenda reads back as exactly that agenda.
- A save is refused if it finds that something else has changed the file. If the file is missing, or holds what this run last read, saved or tried to save, it goes ahead unless the agenda is there already. A change counts as saved only after its write has succeeded.
- If you've changed anything, then when the screen closes the program either finds the agenda in your file or writes it there. A missing file counts as a blank agenda. If that fails, the whole agenda goes in a new file, and is printed only if the disk refuses that too. If you've changed nothing, quitting writes nothing. The message that names the new file, and the exit code, are only tested.
- `w` writes only after checking that its file isn't the agenda's. That the check sees through links, capitals and other spellings is only tested.
- `w` replaces a file only if it has just read it, and what it read wouldn't open as an agenda. A device such as /dev/tty isn't read first. That `w` does replace other files is only tested.
- Nothing else writes a file.

A save and `w` both look at the file again as they write, but can miss what another program puts there in the last instant. That they use the files you named is only tested.

## What's checked at run time
Each change and each file is checked before it's accepted: fixed items are in order, inside the meeting and clear of each other, and only sessions hold other items. That check is proved to refuse exactly the agendas that break those rules. The limits on titles, lengths, priorities and times are checked as they're typed or read.

## What's only tested
- Drawing the screen, that each stretch has its heading, and the layout of the text to send around.
- Which key calls which action, where the selection goes, and how far a session hops or an item moves as it's unnested.
- Which stretch is the best, where in it a topic lands, the order in which `T` takes topics, and that those it moves keep their order. These are compared with a plain version.
- How many of a stretch's handovers are rounded when they can't all be, and which. This is compared with a plain version that tries every way.
- What the status line says before and after `T`, and that a report too long for the screen is counted instead.
- Filling in a form, reading what's typed, accepting a valid form, and putting a new item at the selection.
- That a key held with Alt never closes a form or changes the agenda.
- That the invisible marks that change the direction of text are dropped from what's typed or pasted, and that nothing else is.
- How equal priorities share their minutes, and which of two equals is left out. These are compared with a plain version.
- That changes are saved as you go, and that a failed save is shown. Power cuts, failing disks and two copies of the program on one file.
