// concord FILE...
//
// Reads a course from its files, and reports what's wrong with its exercises.
import cli
import io
import printf
import system
import ./course { Course }
import ./outline { Mistake, Outline }

// Checks that a course's sentence exercises agree, and use only what has been taught.
data Options {
  files: Files,  // the files that make up the course, in any order
}

type Files = List<cli.File> where it.size > 0

Options is cli.Cli { files as "FILE" }

fn read_course(files: [cli.File]) -> Course {
  var parsed = Outline.new()
  for file in files {
    parsed.add_file(printf.replace_control_chars(file.text()), io.read_text(file.path()))
  }

  Course.read(parsed)
}

fn main() -> u8 {
  options = cli.read<Options>("concord") catch e { return cli.report(e) }
  _ = read_course(options.files) catch e {
    return match e {
      Mistake(mistake) => io.report(2, system.unquoted_line("{mistake.place}: {mistake.message}"))
      io.Error(error) => io.report(2, "concord: {error}")
    }
  }

  0
}
