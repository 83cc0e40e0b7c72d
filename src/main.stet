// concord [--samples N] FILE...
//
// Reads a course from its files, and reports what's wrong with its exercises. It exits with
// 0 if nothing is, 1 if something is, 2 if the course can't be read, and 3 if output was lost.
import cli
import io
import printf
import system
import ./blocks { each_block }
import ./course { Course }
import ./findings
import ./outline { Mistake, Outline }
import ./report
import ./selection { SampleCount }

// Checks that a course's sentence exercises agree, and use only what has been taught.
data Options {
  files: Files,  // the files that make up the course, in any order
  // before the report, show up to N sentences of each exercise, to proofread
  samples: SampleCount?,
}

type Files = List<cli.File> where it.size > 0

Options is cli.Cli { files as "FILE", samples as "--samples N" }

fn read_course(files: [cli.File]) -> Course {
  var parsed = Outline.new()
  for file in files {
    parsed.add_file(printf.replace_control_chars(file.text()), io.read_text(file.path()))
  }

  Course.read(parsed)
}

fn main() -> u8 {
  options = cli.read<Options>("concord") catch e { return cli.report(e) }
  course = read_course(options.files) catch e {
    return match e {
      Mistake(mistake) => io.report(2, system.unquoted_line("{mistake.place}: {mistake.message}"))
      io.Error(error) => io.report(2, "concord: {error}")
    }
  }

  found = findings.check(course)
  io.with_stdout(print => {
    if options.samples is some(count) { each_block(course, count, text => print(text)) }
    print(report.render(course, found))
  }) catch e {
    return io.report(3, "concord: the report is incomplete: {e}")
  }

  if found.by_fault.is_empty() { 0 } else { 1 }
}
