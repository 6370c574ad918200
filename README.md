# Elastic Meeting Agenda

This terminal program plans the running order of an all-day meeting that has more topics than time. You give each topic a shortest length, an ideal length and a priority, and you fix what can't move, such as lunch. The program shares out the minutes, and shows you which topics don't fit. You end with a timed agenda to send around.

## Planning a meeting
Build the program, and open a file that doesn't exist yet. That gives you a blank agenda, from 09:00 to 17:00.

    stet build
    tmp/main tmp/planning.json

Then press these keys. Tab goes to a form's next field, Ctrl-U clears what's in a field, and Enter saves the form.

1. To name the meeting and end it at 14:30, press `m` and Ctrl-U, and type `Planning day`. Press Tab twice and Ctrl-U, type `14:30`, and press Enter.
2. To add a topic, press `a`. Type `Goals`, Tab, `2h`, Tab, `90`, Tab, `1`, and press Enter. Its ideal length is two hours, its shortest is 90 minutes, and it has the highest priority.
3. Press `a` again. Type `Budget`, Tab, `90`, Tab, `60`, Tab, `2`, and press Enter.
4. Press `a` once more. Type `Hiring`, Tab, `60`, Tab, `45`, and press Enter. A priority that's left blank is 3.
5. To add a fixed item, press `f`. Type `Lunch`, Tab, `12:00`, Tab, `1h`, and press Enter.

Lunch cuts the day into two *stretches*. The morning is too short for all three topics, so the one with the lowest priority gets no time:

```
 Planning day                                                       09:00–14:30
 Time         Min   Item                       Pri  Length
─────────────────── 09:00–12:00: 180 min, but needs at least 195 ───────────────
 09:00–11:00  120   Goals                      P1   90 ━━━━━━● 120   ideal
 11:00–12:00   60   Budget                     P2   60 ●────── 90    shortest
                    Hiring                     P3   45 ······· 60    doesn't fit
 12:00–13:00   60   ◆ Lunch                                          fixed
─────────────────── 13:00–14:30: 90 min, 90 to spare ───────────────────────────
 13:00–14:30   90   Free time

 T finds room for 1. P parks 1 topic that doesn't fit: Hiring
```

You could *park* Hiring, which keeps it in your file but gives it no time. The afternoon is free, though, so press `T` (Shift-T) to find room for it. The screen says “Moved Hiring to 13:00.”

Your changes are saved as you go. Press `q` to quit, and print the timed agenda:

    tmp/main tmp/planning.json --print

```
Planning day
09:00–14:30

09:00–11:00  Goals (120 min)
11:00–12:00  Budget (60 min)
12:00–13:00  Lunch (60 min)
13:00–14:00  Hiring (60 min)
14:00–14:30  Free time (30 min)
```

There's also a sample of a whole day, whose topics are grouped in *sessions*. Open a copy of it:

    cp examples/offsite.json tmp/offsite.json
    tmp/main tmp/offsite.json

## The keys
| Keys | What they do |
|-|-|
| `↑` `↓` | select an item |
| `K` `J` | move it up or down |
| `→` `←` | nest it in the session above, or take it out |
| `t` | take a topic to another stretch, from a list that says what would happen in each |
| `T` | find room in other stretches for every topic that doesn't fit |
| `a` `s` `f` | add a topic, a session or a fixed item |
| `Enter` `d` | edit or delete it |
| `m` | change the meeting's title and hours |
| `1` to `5` | set the priority, where 1 is highest |
| `+` `-` and `]` `[` | change the ideal and the shortest length by 5 minutes |
| `p` `P` | park it or bring it back, or park everything that doesn't fit |
| `u` `r` | undo, redo |
| `v` `w` | view the agenda to send around, or write it |
| `?` `q` | help, quit |

In a form, Alt-B and Alt-F move by a word, and Alt-D and Alt-Backspace delete one. Outside a form, a key held with Alt does nothing.

## How the time is shared
Each stretch is shared among the topics that are listed in it, and the lowest priorities are shortened first. A topic that doesn't fit gets no time and is proposed for parking, but it comes back when there's room.

The keys `t` and `T` look for room in the other stretches. A stretch *has room* for a topic if the topic would get time there, and every topic that has time there would keep some.

A *handover* is where a topic ends and the next one that has time in its stretch starts. It's rounded to the nearest five minutes on the clock. If you've entered a time or a length that isn't in fives, a handover may keep its exact minute, since rounding never takes a topic past its shortest or ideal length, or shortens it for a lower priority. Your file keeps the lengths that you entered.

## Your files
Changes are saved to the file that you name, or to agenda.json if you name none. If you've changed anything, quitting looks at the file once more. If it has been deleted, it's written again. If something else has changed it, or it can't be read or written again, it's left alone. Your agenda then goes in agenda-unsaved.json, or the next free name like it, and a message says where.

The `w` key writes the timed agenda to timed-agenda.txt, or to the file that you name with `--out`, as in `tmp/main tmp/planning.json --out tmp/to-send.txt`. It replaces what's there, unless that would open as an agenda, or the disk won't let it be read. It refuses the agenda's own file, and on every disk it takes NEW.json for new.json.

## Limits
- `w` does replace an agenda that's too damaged to open.
- `w` ignores case only for the letters A to Z. So on a disk that ignores case, it can't tell that Été.json is été.json until that file exists.
- A save and `w` both look at the file again as they write, but they can miss what another program puts there in the last instant.
- A terminal sends Alt as Esc and then the key, so an Esc that another key follows within 50 ms counts as Alt. That goes by when the program reads them. If a slow connection or disk brings an Esc and your next key together, they count as Alt. If a connection parts an Alt key by more than 50 ms, it counts as Esc and then that key.

## What's proved
Stet's prover has checked these statements for every input, and not just for examples. Only the scheduler is proved to finish without crashing. The other proofs are about the calls that return.

**The schedule.** For every agenda, the scheduler (src/schedule.stet) finishes with a schedule in which, after rounding:

- Fixed items have the start and the length that they were given.
- A topic gets from its shortest length to its ideal one, or else no time at all. A parked topic gets none.
- Topics run back to back in whole minutes, and with the free time they fill each stretch exactly. Stretches and fixed items fill the day. Time is free only in a stretch where nothing is shortened.
- A topic is shortened only when every lower priority in its stretch is at its minimum or left out.
- A topic that isn't parked is left out only if it wouldn't fit in its own stretch, even with every lower priority gone and the rest at their shortest.

**The times that you read.** Both the screen and the text are made from one timetable (src/timetable.stet and src/handout.stet).

- Each topic and fixed item has its scheduled time. A session runs from the start of the first thing in it to the end of the last, however deeply they're nested.
- The rows list every item once, in order. With the free time they fill the day, and each starts when those above it are over.
- The topics proposed for parking are exactly those that have no time and aren't parked.
- A stretch's heading counts it as too full exactly when one of its topics is left out. Otherwise its number is the minutes that its topics lost, or the minutes that are free.
- The text to send around has a line with the time and the title of each item that has a time, and the title of every other topic. The proof doesn't tell two like titles apart, or rule out extra lines.

**Rounding.** These are proved in src/rounding.stet, src/timetable.stet, src/form.stet and src/app.stet.

- If the meeting's hours, the fixed items and the topics' shortest and ideal lengths are all in fives, every topic, session and fixed item starts and ends on the five minutes.
- A blank Ideal is in fives, and so is a blank Shortest if the ideal is. Changing lengths by five minutes keeps such a day in fives.
- Rounding moves a topic's start by two minutes at most, and only onto the five minutes. A stretch's first start and its last topic's end don't move.
- The same topics get time as without rounding, in the same order.
- If all of a stretch's handovers can be rounded within the rules above about lengths and priorities, they all are.

**Editing.** These are proved in src/outline.stet and src/app.stet.

- A move loses and alters nothing. The item takes along just what it holds, and the rest keep their order and nesting. It goes the way that it was sent, unless it's at the edge or the fixed items would be out of order.
- Deleting removes one item. What a session held comes out by one level.
- When you save a form, its answers either go in the agenda or stay in the form, and no other item changes. An edited item keeps its place, its nesting and its parking. But if a fixed item's new time takes it past other fixed items, it goes beside the last that it passes, in that one's session.
- The actions for priority, lengths and parking change the selected topic, or every topic in the selected session at any depth, and nothing else. Parking the proposals parks only the topics that have no time.
- Every change can be undone until you quit, and every undo can be redone until the next change.

**Finding room.** These are proved in src/room.stet and src/app.stet.

- `t` offers every other stretch that lasts a minute or more, in time order. What it works out for one is what comes of taking the topic there: the minutes that it gets, and the minutes that the others lose or the topics that lose all of theirs.
- `T` never costs a topic its place. Whatever had time still has time in the same stretch, and whatever it moves gets time. It moves only topics that were proposed for parking.
- Straight after `T`, no topic that's proposed for parking has room in another stretch.
- Neither key loses or alters an item, except that `t` brings a parked topic back. The items that don't move keep their order and their depth, and the same item stays selected.

**Saving and writing.** These are proved in src/storage.stet, src/handout.stet, src/file_paths.stet and src/main.stet.

- What's written for an agenda reads back as exactly that agenda.
- A save is refused if it finds that something else has changed the file. If the file is missing, or holds what this run last read, saved or tried to save, it goes ahead unless the agenda is there already. A change counts as saved only after its write has succeeded.
- If you've changed anything, then when the screen closes the program either finds the agenda in your file or writes it there. A missing file counts as a blank agenda. If that fails, the whole agenda goes in a new file, and is printed only if the disk refuses that too. If you've changed nothing, quitting writes nothing.
- `w` writes only after checking that its file isn't the agenda's.
- `w` replaces a file only if it has just read it, and what it read wouldn't open as an agenda. A device such as /dev/tty isn't read first.
- Nothing else writes a file.

## What's checked at run time
Each change and each file is checked before it's accepted: fixed items are in order, inside the meeting and clear of each other, and only sessions hold other items. That check is proved to refuse exactly the agendas that break those rules. The limits on titles, lengths, priorities and times are checked as they're typed or read.

## What's only tested
Tests try these on examples and on generated inputs, but nothing proves them. A *plain version* is a slow and simple one that's written from the rules, for the tests to compare with.

- **Sharing and rounding.** A plain version checks how equal priorities share their minutes, and which of two equals is left out. Another tries every way to round, to check how many of a stretch's handovers are rounded when they can't all be, and which. Tests check that the keys which don't change a length also keep a day in fives.
- **The screen.** Tests check how it's drawn, and that each stretch has its heading.
- **The text to send around.** Tests check its layout: the order of the lines, their headings, the minutes in brackets and how a time is written. They also check that `v`, `w` and `--print` give you this text.
- **The keys.** Tests check which key calls which action, where the selection goes, and how far a session hops or an item moves as it's unnested. They also check that a key held with Alt never closes a form or changes the agenda.
- **The forms.** Tests cover filling in a form, reading what you typed, accepting a valid form, and putting a new item at the selection. They check that the invisible marks that change the direction of text are dropped from what's typed or pasted, and that nothing else is.
- **Finding room.** A plain version checks which stretch is the best, where in it a topic lands, the order in which `T` takes topics, and that those it moves keep their order. Tests check that the list of `t` opens, how it's worded, and that Enter takes the chosen line. They also check what the status line says before and after `T`, and that a report too long for the screen is counted instead.
- **Saving.** Tests check that changes are saved as you go to the file that you named, and that a failed save is shown. They check the message that names a rescued agenda's new file, and the exit code. They also try power cuts, failing disks and two copies of the program on one file.
- **Writing with `w`.** Tests check that it uses the file that you named, and that it does replace a file that isn't an agenda. They also check that it knows the agenda's own file through links, capitals and other spellings.
