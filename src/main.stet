import cli
import io
import system
import ./checking { Source }
import ./hiding
import ./placeholders
import ./report
import ./value_set { ValueSet }

// Looks for passwords and tokens in files, without showing them.
// To exempt a line, end it with a comment that says stray:allow and then why.
// Exits with 0 if there are none, 1 if there's something to mend, and 2 if the check is incomplete.
data Options {
  paths: List<cli.File>,           // the files to check
  placeholder: List<cli.AnyText>,  // never flag this value
  placeholders: List<cli.File>,    // never flag the values in this file, one on each line
}

Options is cli.Cli {
  paths as "PATH"
  placeholder as "--placeholder VALUE"
  placeholders as "--placeholders FILE"
}

const exit_clean: u8 = 0
const exit_findings: u8 = 1
const exit_incomplete: u8 = 2

// Once files have been read, everything is printed through here.
fn publish(suspects: ValueSet, output: Str, errors: Str) {
  claim before io.write_stdout(bytes) {
    every value in suspects.values { not bytes.contains(value) }
  }

  claim before Stderr.write(bytes) {
    every value in suspects.values { not bytes.contains(value) }
  }

  _ = Stderr.write(hiding.without(suspects, errors))
  io.write_stdout(hiding.without(suspects, output))
}

fn declared_placeholders(options: Options) -> List<List<u8>> {
  var declared = options.placeholder.map(value => system.raw_name_bytes(value.text()))
  for file in options.placeholders { declared.append(placeholders.parse(io.read(file.path()))) }
  declared
}

fn main() -> u8 {
  options = cli.read<Options>("stray") catch e { return cli.report(e) }
  declared = declared_placeholders(options) catch e {
    // This leaves out the file's name, since it isn't known yet what has to be hidden.
    return io.report(exit_incomplete, "stray: can't read the file of placeholders: {e.reason}")
  }

  var sources = List<Source>(), problems = List<io.Error>()
  for file in options.paths {
    text = io.read(file.path()) catch e {
      problems.push(e)
      continue
    }

    sources.push(Source { name: file.text(), text })
  }

  outcome = checking.check(sources, declared)
  errors = problems.map(
    e => "stray: can't read {report.file_label(outcome.suspects, e.path)}: {e.reason}\n"
  )
  publish(
    outcome.suspects,
    report.write(outcome, sources.size, problems.size),
    errors.join(""),
  ) catch _ {
    return exit_incomplete
  }

  if problems.size > 0 {
    exit_incomplete
  } else if not outcome.is_clean() {
    exit_findings
  } else {
    exit_clean
  }
}
