// storyboard [FILE] --out FOLDER [--fold [--keep ID]...]
//
// Reads debugger snapshots, saves a picture of each step, and prints a line about each.
import cli
import io
import json
import ./pictures
import ./snapshots
import ./storyboards { Detail, Storyboard }
import ./summary

// Draws debugger snapshots as boxes and pointers, in one SVG file for each step.
data Options {
  file: cli.File?,   // the snapshots, as JSON (default: standard input)
  out: cli.File,     // where to save step-001.svg and the rest
  fold: Bool,        // fold away the objects and array items that never change
  keep: List<Text>,  // with --fold, give this object a box of its own
} where fold or keep.is_empty(), "--keep needs --fold"

Options is cli.Cli {
  file as "FILE", out as "-o --out FOLDER", keep as "--keep ID"
}

fn read_story(file: cli.File?) -> snapshots.Story {
  snapshots.parse(io.reader_or_stdin(file?.path()).read_all())
}

// The names all have as many digits, so that they sort in order.
fn file_name(step: Int, step_count: Int) -> Text {
  "step-{(step + 1).zero_pad(max("{step_count}".size, 3))}.svg"
}

fn save_pictures(board: Storyboard, folder: Path) {
  io.make_folders(folder)
  pictures.draw_each(board, (step, svg) => {
    name = file_name(step, board.frames.size)
    io.save("{folder}/{name}", svg, durable: false)
    frame = board.frames[step]
    Console.print(
      "{name}: {summary.describe(frame, board.structures[step])}{summary.ending(board.folding, frame)}"
    )
  })

  // They could end up in a bug report with the new ones. But they're the user's, so they're only
  // named.
  saved = Set.of(List.filled_by(board.frames.size, step => file_name(step, board.frames.size)))
  leftovers = io.list_names(folder).filter(name => is_picture_name(name) and not saved.has(name))
  if leftovers.first() is some(first) {
    io.print_error(
      "storyboard: the folder still has {leftovers.size.with_noun("picture", "pictures")} from an earlier run, starting with {first}"
    )
  }
}

fn is_picture_name(name: Str) -> Bool {
  name.strip_prefix("step-")?.strip_suffix(".svg")?.to_u64() is not none
}

// The error's own message is meant for logs, and hides the names that came from the input.
fn report_mistake(mistake: json.Error) -> u8 {
  if mistake.path.is_empty() {
    return io.report(1, "storyboard: the input {mistake.reason}")
  }

  io.report(1, "storyboard: {mistake.path}: {mistake.reason}")
}

fn main() -> u8 {
  options = cli.read<Options>("storyboard") catch e { return cli.report(e) }
  story = read_story(options.file) catch e {
    return match e {
      json.Error(mistake) => report_mistake(mistake)
      io.Error(reason) => io.report(2, "storyboard: {reason}")
    }
  }

  if options.keep.first_where(id => not story.lists(id)) is some(id) {
    return io.report(2, "storyboard: --keep: no snapshot lists an object with the id {id}")
  }

  detail: Detail = if options.fold { :folded(options.keep) } else { :whole }
  save_pictures(Storyboard(story, detail), options.out.path()) catch e {
    return io.report(3, "storyboard: {e}")
  }

  0
}
