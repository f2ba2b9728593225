// Checks a set of files in two passes. The first decides which values are suspected, and the second
// finds every place where one of them appears, whether or not it looks suspicious there.
import cores
import ./candidates { Line }
import ./context
import ./exemptions
import ./hiding
import ./names
import ./pem
import ./placeholders
import ./reasons { Reason }
import ./scoring { Assessment, Suspect }
import ./spans { Span }
import ./value_set { ValueSet }

pub data Source { name: Text, text: List<u8> }

pub data Place {
  value: [u8],
  file: Text,
  line_number: Int,
  column: Int,  // This counts bytes, from 1.
  excerpt: List<u8>,
  reasons: List<Reason>,  // There are none where the value is only repeated.
  exemption: List<u8>?,   // This is the reason that its line gives.
}

pub data Location { file: Text, line_number: Int }

pub data Outcome {
  suspects: ValueSet,
  places: List<Place>,
  missing_reasons: List<Location>,  // These lines have an exemption's marker, but give no reason.
}

pub fn Outcome.is_clean(self) -> Bool {
  @missing_reasons.is_empty() and @places.all(place => place.exemption is not none)
}

// These are bad passwords, but nearly everywhere else they're just words.
const everyday_values = names.vocabulary(
  "123456 12345678 administrator default docker elastic grafana oracle postgres rabbitmq ubuntu"
)

// Returns whether a value is unusual enough that wherever it appears, it's probably the same thing.
fn is_distinctive(value: [u8]) -> Bool { value.size >= 6 and not everyday_values.has(value) }

// Returns the values that score 50 on one line of a file. Only claims use this.
fn scored_on(source: Source, index: Int) -> List<Suspect> {
  lines = source.text.lines()
  line = Line {
    text: lines[index],
    previous: lines.get(index - 1) else [],
    syntax: candidates.syntax_of(source.name, source.text),
    whole_of: if source.text.trim().has('\n') { none } else { source.name },
  }

  scoring.assess(line, pem.find(lines).get(index) else []).suspects
}

// True if what's kept scored and is no placeholder, and each other such value has a kept one
// inside.
spec fn stands_for(kept: [Suspect], scored: [Suspect], line: [u8], declared: [List<u8>]) -> Bool {
  (every suspect in kept {
    scored.has(suspect)
      and suspect.span.end <= line.size
      and not placeholders.is_covered(declared, line, suspect.span)
  })
    and every suspect in scored {
      placeholders.is_covered(declared, line, suspect.span)
        or any inner in kept { suspect.span.covers(inner.span) }
    }
}

fn worth_reporting(scored: [Suspect], line: [u8], declared: [List<u8>]) -> List<Suspect> {
  claim stands_for(result, scored, line, declared)

  // Placeholders go first, or a value could give way to one and never be flagged.
  scoring.without_wrappers(
    scored.filter(suspect => not placeholders.covers(declared, line, suspect.span))
  )
}

spec fn kept_on(assessments: Map<Int, Assessment>, index: Int) -> [Suspect] {
  if assessments.get(index) is some(assessment) { assessment.suspects } else { [] }
}

// Returns what was found on each line, by its index. Most lines have nothing, and are left out.
fn assess(source: Source, declared: [List<u8>]) -> Map<Int, Assessment> {
  claim every index, line in source.text.lines() {
    stands_for(kept_on(result, index), scored_on(source, index), line, declared)
  }

  syntax = candidates.syntax_of(source.name, source.text)
  lines = source.text.lines()
  whole_of: Str? = if source.text.trim().has('\n') { none } else { source.name }
  pem_parts = pem.find(lines)
  var assessments = Map<Int, Assessment>()
  for index, text in lines {
    invariant every done, _ in assessments { 0 <= done < index }
    invariant every done in 0..index {
      stands_for(kept_on(assessments, done), scored_on(source, done), lines[done], declared)
    }

    line = Line { text, previous: lines.get(index - 1) else [], syntax, whole_of }
    var assessment = scoring.assess(line, pem_parts.get(index) else [])
    if assessment.doubtful.is_empty() { continue }
    assessment.suspects = worth_reporting(assessment.suspects, text, declared)
    assessments[index] = assessment
  }

  assessments
}

// True if a place's value is at its column, outside any placeholder, and is exempt if the line is.
spec fn fits_line(place: Place, line: [u8], declared: [List<u8>]) -> Bool {
  start = place.column - 1
  end = start + place.value.size
  0 <= start
    and end <= line.size
    and line[start..end] == place.value
    and not placeholders.is_covered(declared, line, Span { start, end })
    and (place.exemption is not none) == exemptions.is_exempt(line)
}

spec fn follows_its_line(place: Place, source: Source, declared: [List<u8>]) -> Bool {
  place.file == source.name
    and 1 <= place.line_number <= source.text.lines().size
    and fits_line(place, source.text.lines()[place.line_number - 1], declared)
}

spec fn is_listed(places: [Place], file: Str, line_number: Int, line: [u8], span: Span) -> Bool {
  span.end <= line.size and any place in places {
    place.file == file
      and place.line_number == line_number
      and place.column == span.start + 1
      and place.value == line[span.start..span.end]
  }
}

// True if the places have each distinctive suspect that's on this line and isn't a placeholder.
spec fn has_all_repeats(
  places: [Place],
  file: Str,
  line_number: Int,
  line: [u8],
  suspects: ValueSet,
  declared: [List<u8>],
) -> Bool {
  every start in 0..line.size {
    every end in start..=line.size {
      if suspects.values.has(line[start..end])
          and is_distinctive(line[start..end])
          and not placeholders.is_covered(declared, line, Span { start, end }) {
        any place in places {
          place.file == file
            and place.line_number == line_number
            and place.column == start + 1
            and place.value == line[start..end]
        }
      }
    }
  }
}

// True if each value that scored 50, and is no placeholder, has a place or has one inside it that
// does.
spec fn lists_all_scored(places: [Place], source: Source, declared: [List<u8>]) -> Bool {
  every index, line in source.text.lines() {
    every suspect in scored_on(source, index) {
      placeholders.is_covered(declared, line, suspect.span)
        or any inner in scored_on(source, index) {
          suspect.span.covers(inner.span)
            and is_listed(places, source.name, index + 1, line, inner.span)
        }
    }
  }
}

// True if each of the spans that were kept on a line is among the suspects, and is no placeholder.
spec fn holds_suspect(span: Span, line: [u8], suspects: ValueSet, declared: [List<u8>]) -> Bool {
  span.end <= line.size
    and suspects.values.has(line[span.start..span.end])
    and not placeholders.is_covered(declared, line, span)
}

spec fn lists_all_repeats(
  places: [Place],
  source: Source,
  suspects: ValueSet,
  declared: [List<u8>],
) -> Bool {
  every index, line in source.text.lines() {
    has_all_repeats(places, source.name, index + 1, line, suspects, declared)
  }
}

fn places_on_line(
  file: Str,
  line_number: Int,
  line: [u8],
  assessment: Assessment,
  suspects: ValueSet,
  declared: [List<u8>],
) -> List<Place> {
  from line
  claim every place in result { not declared.has(place.value) }
  claim every place in result { suspects.values.has(place.value) }
  claim every place in result {
    place.file == file and place.line_number == line_number and fits_line(place, line, declared)
  }

  claim has_all_repeats(result, file, line_number, line, suspects, declared)
  claim every kept in assessment.suspects {
    if holds_suspect(kept.span, line, suspects, declared) {
      is_listed(result, file, line_number, line, kept.span)
    }
  }

  found = suspects.find_all(line)
  prove every kept in assessment.suspects {
    if holds_suspect(kept.span, line, suspects, declared) { found.has(kept.span) }
  }

  if found.is_empty() { return [] }

  hidden = spans.merged(found + assessment.doubtful)
  reasons_at = Map.of(assessment.suspects, suspect => (suspect.span, suspect.reasons))
  prove every kept in assessment.suspects { reasons_at.has(kept.span) }
  exemption =
    exemptions.reason_on(line).map(reason => context.shortened(hiding.without(suspects, reason)))
  var places = List<Place>()
  for at, span in found {
    invariant every done in found[..at] {
      if (is_distinctive(line[done.start..done.end]) or reasons_at.has(done))
          and not placeholders.is_covered(declared, line, done) {
        any place in places {
          place.column == done.start + 1 and place.value == line[done.start..done.end]
        }
      }
    }

    value = span.of(line)
    if not is_distinctive(value) and not reasons_at.has(span) { continue }
    if placeholders.covers(declared, line, span) { continue }
    places.push(Place {
      value,
      file,
      line_number,
      column: span.start + 1,
      excerpt: context.excerpt(line, hidden, span),
      reasons: reasons_at.get(span) else [],
      exemption,
    })
  }

  places
}

fn places_in(
  source: Source,
  assessments: Map<Int, Assessment>,
  suspects: ValueSet,
  declared: [List<u8>],
) -> List<Place> {
  from source
  claim every place in result { not declared.has(place.value) }
  claim every place in result { suspects.values.has(place.value) }
  claim every place in result { follows_its_line(place, source, declared) }
  claim lists_all_repeats(result, source, suspects, declared)
  claim every index, line in source.text.lines() {
    every kept in kept_on(assessments, index) {
      if holds_suspect(kept.span, line, suspects, declared) {
        is_listed(result, source.name, index + 1, line, kept.span)
      }
    }
  }

  nothing = Assessment {}
  var places = List<Place>()
  lines = source.text.lines()
  for index, line in lines {
    invariant every done in 0..index {
      has_all_repeats(places, source.name, done + 1, lines[done], suspects, declared)
    }

    invariant every done in 0..index {
      every kept in kept_on(assessments, done) {
        if holds_suspect(kept.span, lines[done], suspects, declared) {
          is_listed(places, source.name, done + 1, lines[done], kept.span)
        }
      }
    }

    assessment = assessments.get(index) else nothing
    places.append(places_on_line(source.name, index + 1, line, assessment, suspects, declared))
  }

  places
}

fn missing_reasons_in(source: Source) -> List<Location> {
  var found = List<Location>()
  for index, line in source.text.lines() {
    if exemptions.mark_on(line) is :no_reason {
      found.push(Location { file: source.name, line_number: index + 1 })
    }
  }

  found
}

// An exempt value is still suspected, so it's still hidden, and still flagged on other lines.
fn suspects_in(sources: [Source], assessments: [Map<Int, Assessment>]) -> ValueSet {
  require assessments.size == sources.size

  claim every at, source in sources { has_all_kept(result, source, assessments[at]) }

  var suspects = ValueSet.new()
  for at, source in sources {
    invariant every done in 0..at { has_all_kept(suspects, sources[done], assessments[done]) }

    add_suspects(edit suspects, source, assessments[at])
  }

  suspects
}

spec fn has_all_kept(
  suspects: ValueSet,
  source: Source,
  assessments: Map<Int, Assessment>,
) -> Bool {
  every index, line in source.text.lines() { has_all(suspects, kept_on(assessments, index), line) }
}

fn add_suspects(edit suspects: ValueSet, source: Source, assessments: Map<Int, Assessment>) {
  claim has_all_kept(suspects, source, assessments)
  claim every value in (old suspects).values { suspects.values.has(value) }

  lines = source.text.lines()
  for index, assessment in assessments {
    invariant every value in (old suspects).values { suspects.values.has(value) }
    invariant every done, line in lines {
      _rest.has(done) or has_all(suspects, kept_on(assessments, done), line)
    }

    add_from_line(edit suspects, assessment.suspects, lines[index])
  }
}

fn add_from_line(edit suspects: ValueSet, kept: [Suspect], line: [u8]) {
  claim has_all(suspects, kept, line)
  claim every value in (old suspects).values { suspects.values.has(value) }

  // allow(slow-guard): it nearly always stops at the value's first byte.
  for suspect in kept { suspects.add(suspect.span.of(line)) }
}

spec fn has_all(suspects: ValueSet, kept: [Suspect], line: [u8]) -> Bool {
  every suspect in kept {
    suspect.span.end <= line.size
      and suspects.values.has(line[suspect.span.start..suspect.span.end])
  }
}

// `declared` has the user's placeholders.
pub fn check(sources: [Source], declared: [List<u8>] = []) -> Outcome {
  from sources
  claim every place in result.places { not declared.has(place.value) }
  claim every place in result.places { result.suspects.values.has(place.value) }
  claim every place in result.places {
    any source in sources { follows_its_line(place, source, declared) }
  }

  claim every source in sources {
    lists_all_repeats(result.places, source, result.suspects, declared)
  }

  claim every source in sources { lists_all_scored(result.places, source, declared) }

  assessments = cores.map(sources, source => assess(source, declared))
  suspects = suspects_in(sources, assessments)
  var places = List<Place>()
  for at, source in sources {
    invariant every done in sources[..at] { lists_all_repeats(places, done, suspects, declared) }
    invariant every done in sources[..at] { lists_all_scored(places, done, declared) }

    places.append(places_in(source, assessments[at], suspects, declared))
  }

  Outcome {
    suspects,
    places,
    missing_reasons: sources.flat_map(source => missing_reasons_in(source)),
  }
}
