import cli
import io
import system
import ./checking { Outcome }
import ./decoding
import ./hiding
import ./placeholders
import ./reading { Files }
import ./report
import ./value_set { ValueSet }

// Looks for passwords and tokens in files, without showing them.
// To exempt a line, end it with a comment that says stray:allow and then why.
// Exits with 0 if there are none, 1 if there's something to mend, and 2 if the check is incomplete.
data Options {
  paths: List<cli.File>,           // the files and folders to check, or else the current folder
  placeholder: List<cli.AnyText>,  // never flag this value
  placeholders: List<cli.File>,    // never flag the values in this file, one on each line
  exclude: List<Text>,             // leave out what matches this pattern, as in a .gitignore file
}

Options is cli.Cli {
  paths as "PATH"
  placeholder as "--placeholder VALUE"
  placeholders as "--placeholders FILE"
  exclude as "--exclude PATTERN"
}

// Nothing but `publish` prints once the files have been read, so its claims cover all of that.
claim never uses Console except [publish, cli.read, cli.report]
claim never uses Log except [publish, cli.report, refuse_placeholders]

const exit_clean: u8 = 0
const exit_findings: u8 = 1
const exit_incomplete: u8 = 2

fn declared_placeholders(options: Options) -> List<List<u8>> {
  var declared = options.placeholder.map(value => system.raw_name_bytes(value.text()))
  for file in options.placeholders {
    declared.append(placeholders.parse(decoding.decode(io.read(file.path()))))
  }

  declared
}

// This leaves out the file's name, since it isn't known yet what has to be hidden.
fn refuse_placeholders(reason: system.FsError) -> u8 {
  io.report(exit_incomplete, "stray: can't read the file of placeholders: {reason}")
}

fn read_files(options: Options) -> Files {
  claim reading.accounts_for_calls(result)
  claim every file in options.paths { io.stat(file.path()) called }

  var reader = reading.Reader.new(options.exclude)
  if options.paths.is_empty() { reader.add(".", ".") }
  for at, file in options.paths {
    invariant reading.accounts_for_calls(reader.files)
    invariant every done in options.paths[..at] { io.stat(done.path()) called }

    reader.add(file.path(), file.text())
  }

  reader.finish()
}

// Prints the report and the errors, and returns false if the report was lost.
fn publish(suspects: ValueSet, output: Str, errors: Str) -> Bool {
  claim before io.write_stdout(bytes) {
    every value in suspects.values { not bytes.contains(value) }
  }

  claim before Stderr.write(bytes) {
    every value in suspects.values { not bytes.contains(value) }
  }

  _ = Stderr.write(hiding.without(suspects, errors))
  io.write_stdout(hiding.without(suspects, output)) catch e {
    _ = Stderr.write(hiding.without(suspects, "stray: the report was lost: {e.reason}\n"))
    return false
  }

  true
}

// Having checked nothing counts as incomplete, since it's usually a wrong path or pattern.
fn exit_code(files: Files, outcome: Outcome) -> u8 {
  claim (result == 0)
    == (files.unreadable.is_empty()
      and not files.sources.is_empty()
      and outcome.missing_reasons.is_empty()
      and every place in outcome.places { place.exemption is not none })

  if not files.unreadable.is_empty() or files.sources.is_empty() { return exit_incomplete }
  if outcome.is_clean() { exit_clean } else { exit_findings }
}

fn main() -> u8 {
  claim before publish(hidden, _, _) {
    any checking.check(_, _) returned checked { hidden.values == checked.suspects.values }
  }

  options = cli.read<Options>("stray") catch e { return cli.report(e) }
  declared = declared_placeholders(options) catch e { return refuse_placeholders(e.reason) }
  files = read_files(options)
  outcome = checking.check(files.sources, declared)
  is_printed = publish(
    outcome.suspects,
    report.write(files, outcome).join(""),
    report.errors(files, outcome).join(""),
  )
  if not is_printed { return exit_incomplete }
  exit_code(files, outcome)
}
