// Saves the plan, but never over the report or over a file that isn't a drawing.
import io

// A Text is the reason that the system gave.
pub type Error = not_a_drawing | shared_with_report | unreadable(Text) | not_saved(Text)

pub Error is Shown {
  fn text(self) -> Text {
    match self {
      :not_a_drawing => "--plan would overwrite a file that isn't a drawing"
      :shared_with_report => "the plan and the report can't share a file"
      :unreadable(reason) => "can't tell what --plan would overwrite: {reason}"
      :not_saved(reason) => "the plan wasn't saved: {reason}"
    }
  }
}

// This looks at the file even if the caller has, since a search can take minutes, and something
// else may have been saved there in the meantime.
pub fn save(path: Path, drawing: Str) {
  if refusal(path) is some(error) { fail error }
  io.save_or_print(path, add => add(drawing)) catch e { fail Error.not_saved("{e}") }
}

// Why the plan may not be saved at this path.
pub fn refusal(path: Path) -> Error? {
  {
    // A pipe or a terminal keeps nothing, and reading it would wait.
    is_file = io.stat(path)?.kind == :file
    if not is_file or is_link_to_output(path) { return none }
    if not is_empty_or_drawing(path) { return Error.not_a_drawing }
    if io.is_same_file(path, "/dev/stdout") { Error.shared_with_report } else { none }
  } catch e {
    Error.unreadable("{e}")
  }
}

// Saving to such a link, as to /dev/stdout itself, adds to the stream and replaces nothing.
fn is_link_to_output(path: Path) -> Bool {
  io.stat_no_follow(path)?.kind == :link
    and (io.is_same_file(path, "/dev/stdout") or io.is_same_file(path, "/dev/stderr"))
}

fn is_empty_or_drawing(path: Path) -> Bool {
  io.stat(path)?.size == 0 or io.open(path).read_exact(0, 4) == "<svg".bytes
}
