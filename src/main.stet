import cli
import file_details
import io
import system
import ./checking { Entries, Outcome }
import ./decoding
import ./entries
import ./hiding
import ./hints { Hints }
import ./placeholders
import ./reading { Files }
import ./report
import ./value_set { ValueSet }

// Looks for passwords and tokens in files, without showing them.
// To exempt a line, end it with a comment that says stray:allow and then why.
// Exits with 0 if there are none, 1 if there's something to mend, and 2 if the check is incomplete.
data Options {
  paths: List<cli.File>,           // files and folders to check, or else the current folder
  placeholder: List<cli.AnyText>,  // never flag this value
  placeholders: List<cli.File>,    // never flag the values in this file, one on each line
  exclude: List<Text>,             // leave out what matches this pattern, as in a .gitignore file
  patch: cli.FileOrDash?,          // check a patch from git, in place of the current folder
  exemptions: cli.File?,           // exempt what this file lists, as COMMIT:FILE:LINE: REASON
  hints: Bool,                     // show up to four characters from each end of a finding's value
}

Options is cli.Cli {
  paths as "PATH"
  placeholder as "--placeholder VALUE"
  placeholders as "--placeholders FILE"
  exclude as "--exclude PATTERN"
  patch as "--patch FILE"
  exemptions as "--exemptions FILE"
}

// Nothing but `publish` prints once the files have been read, so its claims cover all of that.
claim never uses Stdout except [publish, cli.read, cli.report]
claim never uses Log except [publish, cli.report, refuse_placeholders, refuse_exemptions]
claim before cli.report(_) { read_files never called }
claim before refuse_placeholders(_) { read_files never called }
claim before refuse_exemptions(_) { read_files never called }
claim before cli.read(_) { read_files never called }

// Checking changes no file, and sends nothing anywhere.
claim never uses files except [files.read]
claim never uses network
claim never uses programs

const exit_clean: u8 = 0
const exit_findings: u8 = 1
const exit_incomplete: u8 = 2

fn declared_placeholders(options: Options) -> List<List<u8>> {
  claim fails == io.read failed _
  claim if succeeds {
    (every value in options.placeholder { result.has(system.raw_name_bytes(value.text())) })
      and (every file in options.placeholders { io.read(file.path()) returned _ })
      and every io.read(_) returned bytes {
        every value in placeholders.parse(decoding.decode(bytes)) { result.has(value) }
      }
  }

  // Nothing else is taken for a placeholder.
  claim if succeeds {
    every value in result {
      (any given in options.placeholder { value == system.raw_name_bytes(given.text()) })
        or any io.read(_) returned bytes { placeholders.parse(decoding.decode(bytes)).has(value) }
    }
  }

  claim before io.read(path) {
    any file in options.placeholders { path == file.path() }
  }

  var declared = options.placeholder.map(value => system.raw_name_bytes(value.text()))
  for file in options.placeholders {
    declared.append(placeholders.parse(decoding.decode(io.read(file.path()))))
  }

  declared
}

// This leaves out the file's name, since it isn't known yet what has to be hidden.
fn refuse_placeholders(reason: system.FsError) -> u8 {
  io.report(exit_incomplete, "stray: can't read the file of placeholders: {reason}")
}

type ExemptionsError = unreadable(system.FsError) | wrong_line(Int)

fn read_entries(options: Options) -> Entries {
  claim fails == (io.read failed _ or entries.parse failed _)
  claim before io.read(path) { options.exemptions is some(file) and path == file.path() }
  claim before entries.parse(text) {
    any io.read(_) returned bytes { text == decoding.decode(bytes) }
  }

  claim if succeeds {
    if options.exemptions is none {
      result.is_empty()
    } else {
      any entries.parse(_) returned parsed { identical(result, parsed) }
    }
  }

  file = options.exemptions else return Map()
  bytes = io.read(file.path()) catch e { fail ExemptionsError.unreadable(e.reason) }
  entries.parse(decoding.decode(bytes)) catch e { fail ExemptionsError.wrong_line(e.line_number) }
}

// This leaves out the file's name and the line, since it isn't known yet what has to be hidden.
fn refuse_exemptions(error: ExemptionsError) -> u8 {
  match error {
    :unreadable(reason) =>
      io.report(exit_incomplete, "stray: can't read the file of exemptions: {reason}")
    :wrong_line(number) => io.report(
      exit_incomplete,
      "stray: line {number} of the exemptions isn't like COMMIT:FILE:LINE: REASON",
    )
  }
}

// This is for the claim below, since a claim can't write out a Path.
fn current_folder() -> Path { "." }

fn read_files(options: Options) -> Files {
  claim reading.accounts_for_calls(result)
  claim every file in result.unreadable { reading.could_not_read(file.path) }
  claim every file in options.paths { io.stat(file.path()) called }
  claim if options.paths.is_empty() and options.patch is none { io.stat(current_folder()) called }
  claim (result.patch is none) == (options.patch is none)
  claim if options.patch is some(file) { reading.read_patch(file.path(), options.exclude) called }
  claim every reading.read_patch(_, _) returned patch {
    result.patch is some(record)
      and record.fault == patch.fault
      and every source in patch.sources { result.sources.has(source) }
  }

  var reader = reading.Reader.new(options.exclude)
  if options.paths.is_empty() and options.patch is none { reader.add(".", ".") }
  for file in options.paths { reader.add(file.path(), file.text()) }
  if options.patch is some(file) {
    name = if file.file() is none { "standard input" } else { file.text() }
    reader.add_patch(reading.read_patch(file.path(), options.exclude), name)
  }

  reader.finish()
}

fn wanted_hints(options: Options, files: Files, outcome: Outcome) -> Hints {
  claim if not options.hints { result.is_empty() }
  claim if options.hints {
    identical(result, hints.for_suspects(outcome.suspects, files.sources))
  }

  claim every value, hint in result { hints.is_safe(hint, value, outcome.suspects) }

  if options.hints { hints.for_suspects(outcome.suspects, files.sources) } else { Map() }
}

// Prints the report and the errors, and returns false if the report was lost.
fn publish(suspects: ValueSet, output: Str, errors: Str) -> Bool {
  claim never uses Stdout except [io.write_stdout]
  claim never uses Log except [Stderr.write]
  claim before io.write_stdout(bytes) { bytes == hiding.without(suspects, output) }
  claim io.write_stdout.calls.size == 1
  claim result == io.write_stdout returned _
  claim Stderr.write(hiding.without(suspects, errors)) called
  claim before io.write_stdout(bytes) {
    every value in suspects.values { not bytes.contains(value) }
  }

  claim before Stderr.write(bytes) {
    every value in suspects.values { not bytes.contains(value) }
  }

  _ = Stderr.write(hiding.without(suspects, errors))
  io.write_stdout(hiding.without(suspects, output)) catch e {
    _ = Stderr.write(hiding.without(suspects, "stray: the report was lost: {e.reason}\n"))
    return false
  }

  true
}

spec fn is_incomplete(files: Files) -> Bool {
  not files.unreadable.is_empty()
    or if files.patch is some(patch) { patch.fault is not none } else { files.sources.is_empty() }
}

fn exit_code(files: Files, outcome: Outcome) -> u8 {
  claim (result == 0)
    == (not is_incomplete(files)
      and outcome.missing_reasons.is_empty()
      and every place in outcome.places { place.exemption is not none })

  claim (result == 2) == is_incomplete(files)
  claim result <= 2

  if files.unread_count() > 0 or files.has_nothing_to_check() { return exit_incomplete }
  if outcome.is_clean() { exit_clean } else { exit_findings }
}

fn main() -> u8 {
  claim before read_files(used) {
    any cli.read<Options>(_) returned given { identical(used, given) }
  }

  claim before declared_placeholders(used) {
    any cli.read<Options>(_) returned given { identical(used, given) }
  }

  claim before read_entries(used) {
    any cli.read<Options>(_) returned given { identical(used, given) }
  }

  // What's printed is the report on the files that were read, with the check's suspects hidden.
  claim before checking.check(sources, placeholders, exempted) {
    (any read_files(_) returned read { sources == read.sources })
      and (any declared_placeholders(_) returned given { placeholders == given })
      and any read_entries(_) returned given { identical(exempted, given) }
  }

  claim before publish(hidden, output, errors) {
    any read_files(_) returned read {
      any checking.check(_, _, _) returned checked {
        hidden.values == checked.suspects.values
          and (any cli.read<Options>(_) returned given {
            output == report.write(read, checked, wanted_hints(given, read, checked)).join("")
          })
          and errors == report.errors(read, checked).join("")
      }
    }
  }

  claim read_files.calls.size <= 1 and checking.check.calls.size <= 1 and publish.calls.size <= 1

  // It only gives up early on a wrong command line, or a file of placeholders or exemptions that
  // it can't read.
  claim cli.read failed _
    or declared_placeholders failed _
    or read_entries failed _
    or publish called

  // Once the command line is accepted, the exit code is 2 unless the report was printed.
  claim cli.read failed _ or publish returned true or result == 2
  claim if publish returned true {
    every read_files(_) returned read {
      every checking.check(_, _, _) returned checked { result == exit_code(read, checked) }
    }
  }

  // The check doesn't pass if a file or a folder couldn't be read.
  claim if result == 0 {
    io.stat never failed
      and io.list_names never failed
      and file_details.metadata never failed
      and reading.read_text never failed
  }

  // Nor does it if the patch couldn't be.
  claim if result == 0 {
    every reading.read_patch(_, _) returned patch { patch.fault is none }
  }

  options = cli.read<Options>("stray", reject_repeats: true) catch e { return cli.report(e) }
  declared = declared_placeholders(options) catch e { return refuse_placeholders(e.reason) }
  exempted = read_entries(options) catch e { return refuse_exemptions(e) }
  files = read_files(options)
  outcome = checking.check(files.sources, declared, exempted)
  is_printed = publish(
    outcome.suspects,
    report.write(files, outcome, wanted_hints(options, files, outcome)).join(""),
    report.errors(files, outcome).join(""),
  )
  if not is_printed { return exit_incomplete }
  exit_code(files, outcome)
}
