// Tells whether two paths name one file, however they're spelled.
import file_details
import io
import system { Disk }
import unix { FileInfo }

// Whether saving to either path would replace the same file, on this disk or one that ignores case.
// That file may not exist yet, so the paths are also compared, once their links have been resolved.
pub fn lead_to_one_file(first: Path, second: Path) -> Bool {
  claim if succeeds and not result {
    io.is_same_file(first, second) returned false
      and any io.is_within(left, right) returned is_within {
        not is_within and destination(first) returned left and destination(second) returned right
      }
  }

  if io.is_same_file(first, second) { return true }
  (one, other) = (destination(first), destination(second))
  io.is_within(one, other) or full_path(one).equals_no_case_ascii(full_path(other))
}

// Returns the file that a save would replace. A link that's denied is one that it wouldn't follow.
fn destination(path: Path) -> Path {
  file_details.resolve_link(path) catch io.Error { reason: :denied, .. } { path }
}

// Returns the absolute path, with its folders' links resolved as far down as they can be opened.
// `io.real_path` won't do, since the file may be missing and the limits don't list its folder.
fn full_path(path: Path) -> Text {
  written = path.display()
  for end in reverse 0..written.size {
    if end > 0 and written[end] != '/' { continue }
    folder = match Disk.open_above(:path(path), end) {
      :ok(opened) => opened
      :failed(:missing | :not_folder | :denied | :invalid) => continue
      :failed(reason) => fail io.error(path, reason)
    }

    return match FileInfo.real_path_of(folder) {
      :ok(real) => without_dots("{real}/{written[end..]}")
      :failed(reason) => fail io.error(path, reason)
    }
  }

  without_dots(written)
}

// Spells /a//b and /a/./b as /a/b.
fn without_dots(path: Str) -> Text {
  "/" + path.split('/').filter(name => name is not "" | ".").join("/")
}
