// The terms that the claims in checking.stet are written in. None of this runs.
part of checking

// Returns the values that score 50 on one line of a file. This checks `assess`, so the two have to
// stay apart.
fn scored_on(source: Source, index: Int) -> List<Suspect> {
  lines = source.text.lines()
  if source.is_shared(index, lines.size) { return [] }
  has_other_lines = source.text.trim().has('\n') or source.portion?.is_whole is some(false)
  line = Line {
    text: lines[index],
    previous: lines.get(index - 1) else [],
    next: lines.get(index + 1) else [],
    syntax: source.portion?.syntax else syntaxes.syntax_of(source.name, source.text),
    whole_of: if has_other_lines { none } else { source.portion?.path else source.name },
  }

  assessing.assess(line, pem.find(lines).get(index) else []).suspects
}

// True if the suspect is a placeholder, a part of one, or one with the text that leads up to it.
spec fn is_declared(suspect: Suspect, line: [u8], declared: [List<u8>]) -> Bool {
  placeholders.is_covered(declared, line, suspect.span)
    or lead_ins.is_cleared(suspect, line, declared)
}

// True if each value that scored 50 and isn't declared has a place, or if another that scored 50 is
// inside it and has one. Removed and unchanged lines are left out.
spec fn lists_all_scored(places: [Place], source: Source, declared: [List<u8>]) -> Bool {
  every index, line in source.text.lines() {
    every suspect in scored_on(source, index) {
      source.is_old(index)
        or is_declared(suspect, line, declared)
        or any inner in scored_on(source, index) {
          suspect.span.covers(inner.span)
            and is_listed(places, source.name, source.line_number(index), line, inner.span)
        }
    }
  }
}

// True if each such value, or one inside it, is suspected, even on a removed or unchanged line.
spec fn suspects_all_scored(suspects: ValueSet, source: Source, declared: [List<u8>]) -> Bool {
  every index, line in source.text.lines() {
    every suspect in scored_on(source, index) {
      is_declared(suspect, line, declared) or any inner in scored_on(source, index) {
        suspect.span.covers(inner.span) and holds_suspect(inner.span, line, suspects, declared)
      }
    }
  }
}

// True if the value scored 50 somewhere in the file, where it isn't declared.
spec fn has_scored(value: [u8], source: Source, declared: [List<u8>]) -> Bool {
  any index, line in source.text.lines() {
    any suspect in scored_on(source, index) {
      is_at(value, line, suspect.span) and not is_declared(suspect, line, declared)
    }
  }
}

spec fn is_at(value: [u8], line: [u8], span: Span) -> Bool {
  span.end <= line.size and line[span.start..span.end] == value
}

spec fn is_listed(places: [Place], file: Str, line_number: Int, line: [u8], span: Span) -> Bool {
  span.end <= line.size and any place in places {
    place.file == file
      and place.line_number == line_number
      and place.column == span.start + 1
      and place.value == line[span.start..span.end]
  }
}

spec fn lists_all_repeats(
  places: [Place],
  source: Source,
  suspects: ValueSet,
  declared: [List<u8>],
) -> Bool {
  every index, line in source.text.lines() {
    source.is_old(index)
      or has_all_repeats(places, source.name, source.line_number(index), line, suspects, declared)
  }
}

// True if the places have each distinctive suspect that's on this line and isn't a placeholder.
spec fn has_all_repeats(
  places: [Place],
  file: Str,
  line_number: Int,
  line: [u8],
  suspects: ValueSet,
  declared: [List<u8>],
) -> Bool {
  every start in 0..line.size {
    every end in start..=line.size {
      if suspects.values.has(line[start..end])
          and end - start >= 6
          and not everyday_values.has(line[start..end])
          and not placeholders.is_covered(declared, line, Span { start, end }) {
        any place in places {
          place.file == file
            and place.line_number == line_number
            and place.column == start + 1
            and place.value == line[start..end]
        }
      }
    }
  }
}

// True if the source is from a patch, and an entry names its commit, its file and this line.
spec fn has_entry(source: Source, line_number: Int, entries: Entries) -> Bool {
  source.portion is not none and any location, _ in entries {
    location.file == source.name and location.line_number == line_number
  }
}

spec fn follows_its_line(
  place: Place,
  source: Source,
  declared: [List<u8>],
  entries: Entries,
) -> Bool {
  index = place.line_number - source.line_number(0)
  place.file == source.name
    and 0 <= index < source.text.lines().size
    and not source.is_old(index)
    and fits_line(
      place,
      source.text.lines()[index],
      has_entry(source, place.line_number, entries),
      declared,
    )
}

// True if a place's value is at its column, outside any placeholder, and is exempt if the line is.
spec fn fits_line(place: Place, line: [u8], is_entered: Bool, declared: [List<u8>]) -> Bool {
  start = place.column - 1
  end = start + place.value.size
  0 <= start
    and end <= line.size
    and line[start..end] == place.value
    and not placeholders.is_covered(declared, line, Span { start, end })
    and (place.exemption is not none) == (is_entered or exemptions.is_exempt(line))
}

spec fn lists_missing_reasons(locations: [Location], source: Source, entries: Entries) -> Bool {
  every index, line in source.text.lines() {
    if not source.is_old(index)
        and exemptions.mark_on(line) is :no_reason
        and not has_entry(source, source.line_number(index), entries) {
      any location in locations {
        location.file == source.name and location.line_number == source.line_number(index)
      }
    }
  }
}

spec fn lacks_reason(location: Location, source: Source, entries: Entries) -> Bool {
  index = location.line_number - source.line_number(0)
  location.file == source.name
    and source.text.lines().get(index) is some(line)
    and not source.is_old(index)
    and exemptions.mark_on(line) is :no_reason
    and not has_entry(source, location.line_number, entries)
}

// The rest are only for the helpers' claims.

// True if only values that scored and aren't declared are kept, and each of those is either
// kept or has a kept one inside it.
spec fn stands_for(kept: [Suspect], scored: [Suspect], line: [u8], declared: [List<u8>]) -> Bool {
  (every suspect in kept {
    scored.has(suspect)
      and suspect.span.end <= line.size
      and not is_declared(suspect, line, declared)
  })
    and every suspect in scored {
      is_declared(suspect, line, declared) or any inner in kept { suspect.span.covers(inner.span) }
    }
}

spec fn kept_on(assessments: Map<Int, Assessment>, index: Int) -> [Suspect] {
  if assessments.get(index) is some(assessment) { assessment.suspects } else { [] }
}

// True if the span holds one of the suspects, and isn't part of a placeholder.
spec fn holds_suspect(span: Span, line: [u8], suspects: ValueSet, declared: [List<u8>]) -> Bool {
  span.end <= line.size
    and suspects.values.has(line[span.start..span.end])
    and not placeholders.is_covered(declared, line, span)
}

spec fn was_kept(value: [u8], source: Source, assessments: Map<Int, Assessment>) -> Bool {
  any index, line in source.text.lines() {
    any suspect in kept_on(assessments, index) { is_at(value, line, suspect.span) }
  }
}

spec fn has_all_kept(
  suspects: ValueSet,
  source: Source,
  assessments: Map<Int, Assessment>,
) -> Bool {
  every index, line in source.text.lines() { has_all(suspects, kept_on(assessments, index), line) }
}

spec fn has_all(suspects: ValueSet, kept: [Suspect], line: [u8]) -> Bool {
  every suspect in kept {
    suspect.span.end <= line.size
      and suspects.values.has(line[suspect.span.start..suspect.span.end])
  }
}
