# Elastic Meeting Agenda

A running order for an all-day meeting, in the terminal. Give each topic a shortest length, an ideal length and a priority, and pin what can't move, such as lunch. As you reorder the topics, the program shares out each *stretch* between fixed points, and proposes topics to park when they can't all fit. You end with a timed agenda to send around.

```
 Time         Min   Item                       Pri  Length
 12:05–12:30   25   Hiring plan                P4   20 ━●───── 45    cut by 20
 12:30–13:30   60   ◆ Lunch                                          fixed
─────────────────── 13:30–15:00: 90 min, but needs at least 95 ─────────────────
 13:30–15:00   90   ▾ Product
 13:30–14:30   60     Roadmap                  P1   40 ━━━━━━● 60    ideal
 14:30–15:00   30     Demos                    P3   30 ●────── 45    shortest
                      Support backlog          P5   25 ······· 30    doesn't fit
 15:00–15:30   30   ◆ Guest call: Dr. Okafor                         fixed
```

## Running it
`stet build` writes the program to tmp/main.

    cp examples/offsite.json tmp/offsite.json
    tmp/main tmp/offsite.json                      # try the sample day
    tmp/main tmp/offsite.json --print              # print its timed agenda
    tmp/main tmp/new.json --out tmp/to-send.txt    # start a blank one

Changes are saved to the file as you go. With no file, it uses agenda.json. The `w` key writes the timed agenda to the `--out` file, or else to timed-agenda.txt, and replaces what's there.

| Keys | |
|-|-|
| `↑` `↓` | select an item |
| `K` `J` | move it up or down |
| `→` `←` | nest it in the session above, or take it out |
| `a` `s` `f` | add a topic, a session or a fixed item |
| `Enter` `d` | edit or delete it |
| `m` | change the meeting's title and hours |
| `1` to `5` | set the priority, where 1 is highest |
| `+` `-` and `]` `[` | change the ideal and the shortest length by 5 minutes |
| `p` `P` | park it or bring it back, or park everything that doesn't fit |
| `u` `r` | undo, redo |
| `v` `w` | view the agenda to send around, or write it |
| `?` `q` | help, quit |

## What's proved
For every agenda, the scheduler (src/schedule.stet) finishes with a schedule in which:

- Fixed items have the start and the length that they were given.
- A topic gets from its shortest length to its ideal one, or else no time at all. A parked topic gets none.
- Topics run back to back in whole minutes, and with the free time they fill each stretch exactly. Stretches and fixed items fill the day. Time is free only in a stretch where nothing is shortened.
- A topic is shortened only when every lower priority in its stretch is at its minimum or left out.
- A topic is left out only if it wouldn't fit even with every lower priority gone, and the other remaining topics at their shortest.

## What's checked at run time
Each change and each file is checked before it's accepted: fixed items are in order, inside the meeting and clear of each other, and only sessions hold other items. The check on fixed items is proved to refuse exactly the agendas that break it.

## What's only tested
Turning the schedule into the screen and the text to send around, including the times of sessions. How equal priorities share their minutes. Reading what's typed, reordering and undo. Saving, including power cuts, failing disks and two copies of the program on one file.
