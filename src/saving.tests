// Saving as I go, and the last save on the way out. storage.tests has the file's format.
import sim
import server/scenarios { HostProcess, read_file, set_disk_fault, wait, write_file }
import ./agenda { Agenda }
import ./keystrokes { ctrl_c }
import ./machine {
  first_title, make_unreadable, on_machine, open, press, quit, remove, rename, saved, screen,
  screen_after,
}
import ./samples { offsite, sample_day, topic }
import ./storage

fn has_budget(path: Str) -> Bool { saved(path).items.any(item => item.title == "Budget") }

fn open_and_save_budget(path: Str) -> HostProcess {
  process = open(path)
  _ = screen_after(process, "aBudget\r")
  expect has_budget(path)
  process
}

// Saving as I go.

test "looking at an agenda writes nothing" with scenarios {
  on_machine(() => {
    expect quit(open("day.json")) == 0 and scenarios.read_file_bytes("day.json") == copy offsite
    expect quit(open("")) == 0 and read_file("agenda.json") is none
  })
}

test "a change is saved in a moment, or as the program ends" with scenarios {
  on_machine(() => {
    process = open("day.json")
    process.type_text("J")
    match each("power cut", "quit", "Ctrl-C", "hangup") {
      "power cut" => {
        wait(1s)
        scenarios.power_loss()
      }
      "quit" => process.type_text("q")
      "Ctrl-C" => process.type_text(ctrl_c)
      else => {
        wait(50ms)
        process.signal(:hup)
      }
    }

    _ = process.wait_for_exit(10s)
    expect first_title("day.json") == "Strategy"
  })
}

test "an undo is saved like any other change, even back to a blank agenda" with scenarios {
  on_machine(() => {
    process = open("new.json")
    _ = screen_after(process, "aFirst\r")
    expect first_title("new.json") == "First"
    process.type_text("u")
    expect quit(process) == 0
    expect saved("new.json") == Agenda.blank()
  })
}

test "a power cut during a save leaves the old agenda or the new one" with scenarios {
  on_machine(() => {
    process = open("day.json")
    operation = each(1..=30)
    (_, cut) = sim.pause_at_file_operation(
      operation,
      1m,
      () => {
        process.type_text("Jq")
        _ = process.wait_for_exit(10s)
      },
      _ => scenarios.power_loss(),
    )

    if operation == 1 { expect cut is not none }
    if operation == 30 { expect cut is none }  // So no operation was left out.
    expect first_title("day.json") is "Welcome" | "Strategy"
  })
}

test "a save that fails at any point is shown, and tried again" with scenarios {
  on_machine(() => {
    process = open("day.json")
    set_disk_fault(:error_after(each(0..8)), optional: true, checks_next_run: false)
    expect screen_after(process, "J").contains("Not saved") or first_title("day.json") == "Strategy"
    set_disk_fault(:ok)
    wait(1s)
    expect not screen(process).contains("Not saved") and first_title("day.json") == "Strategy"
  })
}

test "a file that's out of reach for a while is saved when it's back" with scenarios {
  on_machine(() => {
    write_file("drive/day.json", offsite)
    process = open("drive/day.json")
    rename("drive", "unplugged")
    press(process, "J", "Not saved")
    rename("unplugged", "drive")
    wait(1s)
    expect first_title("drive/day.json") == "Strategy"
    expect not screen(process).contains("Not saved") and quit(process) == 0
  })
}

// Someone else changes the file.

test "of two copies that change one file, neither loses its work" with scenarios {
  on_machine(() => {
    first = open("day.json")
    second = open("day.json")
    first.type_text("J")
    second.type_text("jjjKKK")
    wait(1s)
    expect [first, second].count(process => screen(process).contains("Not saved")) == 1
    expect [quit(first), quit(second)].count(code => code == 1) == 1
    titles = [first_title("day.json"), first_title("agenda-unsaved.json")]
    expect titles.sorted() == ["Next year's goals", "Strategy"]
  })
}

test "someone else's edit is never overwritten, and nor is an earlier rescue" with scenarios {
  on_machine(() => {
    file = each("day.json", "new.json")
    process = open(file)
    write_file(file, "theirs")
    write_file("agenda-unsaved.json", "earlier")
    press(process, "aMine\r", "Not saved")
    wait(2s)  // The save is tried again several times.
    expect quit(process) == 1 and process.stderr().contains("it's in ./agenda-unsaved-2.json")
    expect (read_file("agenda-unsaved-2.json") else "").contains(`"title": "Mine"`)
    expect read_file(file) == "theirs" and read_file("agenda-unsaved.json") == "earlier"
  })
}

test "undoing an unsaved change ends the warning, but quitting rescues the agenda" with scenarios {
  on_machine(() => {
    process = open("day.json")
    write_file("day.json", "theirs")
    expect screen_after(process, "1").contains("Not saved")
    expect not screen_after(process, "u").contains("Not saved")
    expect quit(process) == 1 and read_file("day.json") == "theirs"
    expect saved("agenda-unsaved.json") == sample_day()
  })
}

// Quitting, and rescuing work that can't go in its own file.

test "quitting writes a deleted file again, but only if I changed something" with scenarios {
  on_machine(() => {
    editor = open_and_save_budget("day.json")
    remove("day.json")
    expect quit(editor) == 0 and has_budget("day.json")

    reader = open("day.json")
    remove("day.json")
    expect quit(reader) == 0 and read_file("day.json") is none
    expect read_file("agenda-unsaved.json") is none
  })
}

test "Ctrl-C in a form saves the changes before it, and not what's in the form" with scenarios {
  on_machine(() => {
    process = open("day.json")
    process.type_text("1aBudget{ctrl_c}")
    expect process.wait_for_exit(10s) == 130
    expect first_title("day.json") == "Welcome" and not has_budget("day.json")
    expect saved("day.json").items[0].topic()?.priority == 1
  })
}

test "quitting rescues my work from under an older copy" with scenarios {
  on_machine(() => {
    process = open_and_save_budget("day.json")
    write_file("day.json", offsite)
    expect quit(process) == 1 and process.stderr().contains("it's in agenda-unsaved.json")
    expect scenarios.read_file_bytes("day.json") == copy offsite
      and has_budget("agenda-unsaved.json")
  })
}

test "unsaved work outlasts the terminal, however many rescues came before" with scenarios {
  on_machine(() => {
    rescues = ["agenda-unsaved.json", "agenda-unsaved-2.json", "agenda-unsaved-3.json"]
    for number, _ in rescues {
      process = open("nowhere/day.json")
      press(process, "aSitting {number}\r", "Not saved")
      process.signal(:hup)
      expect process.wait_for_exit(10s) == 129
    }

    for number, rescue in rescues { expect first_title(rescue) == "Sitting {number}" }
  })
}

test "an agenda that can't be saved anywhere is printed" with scenarios {
  on_machine(() => {
    process = open("day.json")
    set_disk_fault(:full)
    press(process, "J", "Not saved")
    expect quit(process) == 1 and process.terminal_output().contains(`"title": "Welcome"`)
    expect first_title("day.json") == "Welcome"
  })
}

test "quitting on a full disk prints my work only if its file is gone" with scenarios {
  on_machine(() => {
    process = open_and_save_budget("day.json")
    is_gone = each(false, true)
    if is_gone { remove("day.json") }
    set_disk_fault(:full, optional: true)
    expect quit(process) == if is_gone { 1 } else { 0 }
    expect process.terminal_output().contains(`"title": "Budget"`) == is_gone
  })
}

// What she has done by the time that she leaves.
type Work = nothing | saved | saved_and_undone | undone_before_saving | last_moment

// What has become of her file by then.
type Fate = untouched | deleted | replaced | emptied | unreadable | out_of_reach

type Exit = q | ctrl_c | term | hangup

test "however I leave, my changed agenda is in my file or I'm told where it is" with scenarios {
  set_time_limit(120s)
  on_machine(() => {
    (work, fate, exit) = (each(Work.all), each(Fate.all), each(Exit.all))
    before = samples.morning([topic("A"), topic("B")])
    after = samples.morning([topic("B"), topic("A")])
    write_file("drive/day.json", storage.encode(before))
    process = open("drive/day.json")
    _ = screen_after(process, match work {
      :nothing | :last_moment => "jk"
      :saved | :saved_and_undone => "J"
      :undone_before_saving => "Ju"
    })

    if work is :saved_and_undone { _ = screen_after(process, "u") }
    match fate {
      :untouched => {}
      :deleted => remove("drive/day.json")
      :replaced => write_file("drive/day.json", offsite)
      :emptied => write_file("drive/day.json", "")
      :unreadable => make_unreadable("drive/day.json")
      :out_of_reach => rename("drive", "unplugged")
    }

    left_behind = read_file("drive/day.json")
    if work is :last_moment { process.type_text("J") }
    wait(50ms)
    match exit {
      :q => process.type_text("q")
      :ctrl_c => process.type_text(ctrl_c)
      :term => process.signal(:term)
      :hangup => process.signal(:hup)
    }

    is_rescued = work is not :nothing and fate is not :untouched | :deleted
    expect process.wait_for_exit(10s) == match exit {
      :q | :ctrl_c if is_rescued => 1
      :q => 0
      :ctrl_c => 130
      :term => 143
      :hangup => 129
    }

    on_screen = if work is :saved | :last_moment { after } else { before }
    expect process.stderr().contains("can't save the agenda, so it's in agenda-unsaved.json")
      == is_rescued
    if is_rescued {
      expect saved("agenda-unsaved.json") == on_screen
    } else {
      expect read_file("agenda-unsaved.json") is none
    }

    if is_rescued or work is :nothing {
      expect read_file("drive/day.json") == left_behind
    } else {
      expect saved("drive/day.json") == on_screen
    }
  })
}
