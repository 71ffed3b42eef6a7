// storyboard [FILE]
//
// Reads debugger snapshots, and prints a line about each step.
import cli
import io
import json
import ./families
import ./frames
import ./shapes
import ./snapshots
import ./summary

// Draws debugger snapshots as boxes and pointers, in one SVG file for each step.
data Options {
  file: cli.File?,  // the snapshots, as JSON (default: standard input)
}

Options is cli.Cli { file as "FILE" }

fn read_story(file: cli.File?) -> snapshots.Story {
  snapshots.parse(io.reader_or_stdin(file?.path()).read_all())
}

fn main() -> u8 {
  options = cli.read<Options>("storyboard") catch e { return cli.report(e) }
  story = read_story(options.file) catch e {
    return match e {
      json.Error(mistake) => io.report(1, "storyboard: {mistake}")
      io.Error(reason) => io.report(2, "storyboard: {reason}")
    }
  }

  steps = frames.of_story(story)
  related = families.of_frames(steps)
  for step, frame in steps {
    Console.print("step {step + 1}: {summary.describe(frame, shapes.recognize(frame, related))}")
  }

  0
}
