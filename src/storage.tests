import system { FakeDisk }
import ./samples { Sketch, at, fixed, morning, sketched, topic }

test "any agenda reads back as it was written" (sketches: List<Sketch>) {
  expect decode(encode(sketched(sketches))) == sketched(sketches)
}

// Returns why a valid file is refused after this edit.
fn refusal(before: Str, after: Str) -> Text {
  valid = encode(morning([topic("A", 10, 20), fixed("Call", at(10), 30)]))
  _ = decode(valid.replace(before, after)) catch e { return e.reason }
  "it was accepted"
}

test "a file that breaks a rule is refused, with the reason" {
  expect refusal(`"ideal": 20`, `"ideal": 9`).contains("shortest length can't be more")
  expect refusal(`"shortest": 10`, `"shortest": 0`).contains("shortest")
  expect refusal(`"priority": 3`, `"priority": 6`).contains("priority")
  expect refusal(`"A"`, `"\u001b[2J"`).contains("one line of text")
  expect refusal(`"end": 720`, `"end": 540`).contains("end after it starts")
  expect refusal(`"start": 600`, `"start": 700`) == "“Call” would be outside the meeting's hours."
  expect refusal(`"depth": 0`, `"depth": 1`) == "There's no session above “A” to put it in."
}

test "an unknown field is refused, because the next save would drop it" {
  expect refusal(`"ideal": 20`, `"ideal": 20, "owner": "Ann"`).contains("isn't known")
}

test "a save that failed at any point is still known after the file has been out of reach"
    with Fs, Disk, FileInfo, FileControl = FakeDisk.new() {
  Fs.write_file("drive/day.json", encode(morning([topic("First")])))
  var record = load("drive/day.json")
  Fs.failing_changes = [each(0..8)]
  record.save("drive/day.json", morning([topic("Second")])) catch _ {}
  Fs.failing_changes = []

  last = morning([topic("Third")])
  io.rename("drive", "unplugged")
  expect record.save("drive/day.json", last) fails io.Error { reason: :missing, .. }
  io.rename("unplugged", "drive")
  record.save("drive/day.json", last)
  expect load("drive/day.json").agenda == last
}
