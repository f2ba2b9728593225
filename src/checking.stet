// Checks a set of files in two passes. The first decides which values are suspected, and the second
// finds every place where one of them appears, whether or not it looks suspicious there.
part checking_terms

import cores
import ./assessing { Assessment, Suspect }
import ./context
import ./exemptions
import ./hiding
import ./lead_ins
import ./lines { Line }
import ./names
import ./pem
import ./placeholders
import ./reasons { Reason }
import ./sources { Source }
import ./spans { Span }
import ./syntaxes
import ./value_set { ValueSet }

pub data Place {
  value: [u8],
  file: Text,
  line_number: Int,
  column: Int,  // This counts bytes, from 1.
  excerpt: List<u8>,
  reasons: List<Reason>,  // There are none where the value is only repeated.
  exemption: List<u8>?,   // This is the reason that its line's entry or comment gives.
}

pub data Location { file: Text, line_number: Int }

// These are the reasons that a file of exemptions gives for lines of old commits.
pub type Entries = Map<Location, List<u8>>

// A file on disk has no entries, even if it's named like a commit's.
fn entry_for(source: Source, index: Int, entries: Entries) -> List<u8>? {
  if source.portion is none or entries.is_empty() { return none }
  copy try entries.get(Location { file: source.name, line_number: source.line_number(index) })
}

pub data Outcome {
  suspects: ValueSet,
  places: List<Place>,
  missing_reasons: List<Location>,  // These lines have an exemption's marker, but give no reason.

  // These are from where each value scored most on a removed or unchanged line.
  old_reasons: Map<List<u8>, List<Reason>>,
}

pub fn Outcome.is_clean(self) -> Bool {
  @missing_reasons.is_empty() and @places.all(place => place.exemption is not none)
}

// These are bad passwords, but nearly everywhere else they're just words.
const everyday_values = names.vocabulary(
  "123456 12345678 administrator default docker elastic grafana oracle postgres rabbitmq ubuntu"
)

// Returns whether a value is unusual enough that wherever it appears, it's probably the same thing.
fn is_distinctive(value: [u8]) -> Bool { value.size >= 6 and not everyday_values.has(value) }

fn worth_reporting(scored: [Suspect], line: [u8], declared: [List<u8>]) -> List<Suspect> {
  claim stands_for(result, scored, line, declared)

  // Placeholders go first, or a value could give way to one and never be flagged.
  assessing.without_wrappers(scored.filter(suspect => {
    not placeholders.covers(declared, line, suspect.span)
      and not lead_ins.is_cleared(suspect, line, declared)
  }))
}

// Returns what was found on each line, by its index. Most lines have nothing, and are left out.
fn assess(source: Source, declared: [List<u8>]) -> Map<Int, Assessment> {
  claim every index, line in source.text.lines() {
    stands_for(kept_on(result, index), scored_on(source, index), line, declared)
  }

  syntax = source.syntax()
  lines = source.text.lines()
  whole_of = source.whole_of()
  pem_parts = pem.find(lines)
  var assessments = Map<Int, Assessment>()
  for index, text in lines {
    invariant every done, _ in assessments { 0 <= done < index }
    invariant every done in 0..index {
      stands_for(kept_on(assessments, done), scored_on(source, done), lines[done], declared)
    }

    if source.is_shared(index, lines.size) { continue }
    previous = lines.get(index - 1) else []
    line = Line { text, previous, next: lines.get(index + 1) else [], syntax, whole_of }
    var assessment = assessing.assess(line, pem_parts.get(index) else [])
    if assessment.doubtful.is_empty() { continue }
    assessment.suspects = worth_reporting(assessment.suspects, text, declared)
    assessments[index] = assessment
  }

  assessments
}

fn places_on_line(
  file: Str,
  line_number: Int,
  line: [u8],
  take entry: List<u8>?,
  assessment: Assessment,
  suspects: ValueSet,
  declared: [List<u8>],
) -> List<Place> {
  from line
  claim every place in result { not declared.has(place.value) }
  claim every place in result { suspects.values.has(place.value) }
  claim every place in result {
    place.file == file
      and place.line_number == line_number
      and fits_line(place, line, entry is not none, declared)
  }

  claim has_all_repeats(result, file, line_number, line, suspects, declared)
  claim every kept in assessment.suspects {
    if holds_suspect(kept.span, line, suspects, declared) {
      is_listed(result, file, line_number, line, kept.span)
    }
  }

  found = suspects.find_all(line)
  prove every kept in assessment.suspects {
    if holds_suspect(kept.span, line, suspects, declared) { found.has(kept.span) }
  }

  if found.is_empty() { return [] }

  hidden = spans.merged(found + assessment.doubtful + context.long_runs(line))
  reasons_at = Map.of(assessment.suspects, suspect => (suspect.span, suspect.reasons))
  given = entry else exemptions.reason_on(line)
  exemption = given.map(reason => context.shortened(hiding.without(suspects, reason)))
  var places = List<Place>()
  for at, span in found {
    invariant every done in found[..at] {
      if (is_distinctive(line[done.start..done.end]) or reasons_at.has(done))
          and not placeholders.is_covered(declared, line, done) {
        any place in places {
          place.column == done.start + 1 and place.value == line[done.start..done.end]
        }
      }
    }

    value = span.of(line)
    if not is_distinctive(value) and not reasons_at.has(span) { continue }
    if placeholders.covers(declared, line, span) { continue }
    places.push(Place {
      value,
      file,
      line_number,
      column: span.start + 1,
      excerpt: context.excerpt(line, hidden, span),
      reasons: reasons_at.get(span) else [],
      exemption,
    })
  }

  places
}

fn places_in(
  source: Source,
  assessments: Map<Int, Assessment>,
  suspects: ValueSet,
  declared: [List<u8>],
  entries: Entries,
) -> List<Place> {
  from source
  claim every place in result { not declared.has(place.value) }
  claim every place in result { suspects.values.has(place.value) }
  claim every place in result { follows_its_line(place, source, declared, entries) }
  claim lists_all_repeats(result, source, suspects, declared)
  claim every index, line in source.text.lines() {
    every kept in kept_on(assessments, index) {
      if not source.is_old(index) and holds_suspect(kept.span, line, suspects, declared) {
        is_listed(result, source.name, source.line_number(index), line, kept.span)
      }
    }
  }

  nothing = Assessment {}
  var places = List<Place>()
  lines = source.text.lines()
  for index, line in lines {
    invariant every done in 0..index {
      source.is_old(done)
        or has_all_repeats(
          places,
          source.name,
          source.line_number(done),
          lines[done],
          suspects,
          declared,
        )
    }

    invariant every done in 0..index {
      every kept in kept_on(assessments, done) {
        if not source.is_old(done) and holds_suspect(kept.span, lines[done], suspects, declared) {
          is_listed(places, source.name, source.line_number(done), lines[done], kept.span)
        }
      }
    }

    if source.is_old(index) { continue }
    assessment = assessments.get(index) else nothing
    line_number = source.line_number(index)
    entry = entry_for(source, index, entries)
    places.append(
      places_on_line(source.name, line_number, line, entry, assessment, suspects, declared)
    )
  }

  places
}

fn missing_reasons_in(source: Source, entries: Entries) -> List<Location> {
  claim lists_missing_reasons(result, source, entries)
  claim every location in result { lacks_reason(location, source, entries) }

  var found = List<Location>()
  for index, line in source.text.lines() {
    if source.is_old(index) { continue }
    if exemptions.mark_on(line) is :no_reason and entry_for(source, index, entries) is none {
      found.push(Location { file: source.name, line_number: source.line_number(index) })
    }
  }

  found
}

// An exempt value is still suspected, so it's still hidden, and still flagged on other lines.
fn suspects_in(sources: [Source], assessments: [Map<Int, Assessment>]) -> ValueSet {
  require assessments.size == sources.size

  claim every at, source in sources { has_all_kept(result, source, assessments[at]) }
  claim every value in result.values {
    any at, source in sources { was_kept(value, source, assessments[at]) }
  }

  var suspects = ValueSet.new()
  for at, source in sources {
    invariant every done in 0..at { has_all_kept(suspects, sources[done], assessments[done]) }

    add_suspects(edit suspects, source, assessments[at])
  }

  suspects
}

fn add_suspects(edit suspects: ValueSet, source: Source, assessments: Map<Int, Assessment>) {
  claim has_all_kept(suspects, source, assessments)
  claim every value in (old suspects).values { suspects.values.has(value) }
  claim every value in suspects.values {
    (old suspects).values.has(value) or was_kept(value, source, assessments)
  }

  lines = source.text.lines()
  for index, assessment in assessments {
    invariant every done, line in lines {
      _rest.has(done) or has_all(suspects, kept_on(assessments, done), line)
    }

    add_from_line(edit suspects, assessment.suspects, lines[index])
  }
}

fn add_from_line(edit suspects: ValueSet, kept: [Suspect], line: [u8]) {
  claim has_all(suspects, kept, line)
  claim every value in (old suspects).values { suspects.values.has(value) }
  claim every value in suspects.values {
    (old suspects).values.has(value) or any suspect in kept { is_at(value, line, suspect.span) }
  }

  // allow(slow-guard): it nearly always stops at the value's first byte.
  for suspect in kept { suspects.add(suspect.span.of(line)) }
}

fn old_reasons_in(
  sources: [Source],
  assessments: [Map<Int, Assessment>],
) -> Map<List<u8>, List<Reason>> {
  var best = Map<List<u8>, List<Reason>>()
  for at, source in sources {
    if source.portion is none { continue }
    lines = source.text.lines()
    for index, assessment in assessments[at] {
      if not source.is_old(index) { continue }
      for suspect in assessment.suspects {
        edit kept = best.get_or_insert(suspect.span.of(lines[index]), [])
        if reasons.score(suspect.reasons) > reasons.score(kept) { kept = suspect.reasons }
      }
    }
  }

  best
}

// `declared` has the user's placeholders.
pub fn check(sources: [Source], declared: [List<u8>] = [], entries: Entries = Map()) -> Outcome {
  from sources
  claim every place in result.places { not declared.has(place.value) }
  claim every place in result.places { result.suspects.values.has(place.value) }
  claim every place in result.places {
    any source in sources { follows_its_line(place, source, declared, entries) }
  }

  claim every source in sources {
    lists_all_repeats(result.places, source, result.suspects, declared)
  }

  claim every source in sources { lists_all_scored(result.places, source, declared) }
  claim every source in sources { suspects_all_scored(result.suspects, source, declared) }
  claim every value in result.suspects.values {
    any source in sources { has_scored(value, source, declared) }
  }

  claim every source in sources {
    lists_missing_reasons(result.missing_reasons, source, entries)
  }

  claim every location in result.missing_reasons {
    any source in sources { lacks_reason(location, source, entries) }
  }

  assessments = cores.map(sources, source => assess(source, declared))
  suspects = suspects_in(sources, assessments)
  prove every source in sources { suspects_all_scored(suspects, source, declared) }
  prove every value in suspects.values {
    any source in sources { has_scored(value, source, declared) }
  }

  var places = List<Place>()
  for at, source in sources {
    invariant every done in sources[..at] { lists_all_scored(places, done, declared) }
    invariant every done in sources[..at] { lists_all_repeats(places, done, suspects, declared) }

    found = places_in(source, assessments[at], suspects, declared, entries)

    // The proof needs a long search without this step.
    prove lists_all_scored(found, source, declared)
    places.append(found)
  }

  Outcome {
    suspects,
    places,
    missing_reasons: sources.flat_map(source => missing_reasons_in(source, entries)),
    old_reasons: old_reasons_in(sources, assessments),
  }
}
