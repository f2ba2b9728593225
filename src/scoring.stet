// Scores the values on a line, and decides which of them are suspected.
import ./bindings
import ./candidates { Candidate }
import ./discounts
import ./escapes
import ./extraction
import ./lines { Line }
import ./names
import ./pem
import ./randomness
import ./reasons { Reason }
import ./spans { Span }
import ./value_set

pub data Suspect { span: Span, reasons: List<Reason> }

pub data Assessment {
  suspects: List<Suspect> = [],  // These may overlap.
  doubtful: List<Span> = [],     // A report hides these, even where they fell short of suspicion.
}

// A value with this many points in its favor is doubtful, whatever counts against it.
const doubt_threshold = 30

// How many bytes before a value count as near it.
const nearby_reach = 50

const pattern_bytes = ascii_set("\\([\{")
const symbols = ascii_set("!@#$%^&*?")

fn name_reason(line: [u8], candidate: Candidate) -> Reason? {
  match names.meaning(candidate.name) {
    :secret => :secret_name
    :credential => :credential_name
    :hint => :hinting_name
    :checksum | :public => none
    :plain => {
      nearby = line[candidate.context_start..candidate.value.start].last_items(nearby_reach)
      is_pattern = candidate.value.of(line).find_in(pattern_bytes) is not none
      if not is_pattern and is_near_credential(nearby, candidate.name) {
        :nearby_name
      } else {
        none
      }
    }
  }
}

// An escape's letter may have run into the value's name, or into the word that's in a name's place.
fn is_near_credential(nearby: [u8], name: [u8]) -> Bool {
  if names.mentions_credential(nearby) { return true }
  if not nearby.has('\\') { return false }
  word = if name.is_empty() { bindings.last_word(nearby) } else { name }
  escapes.has_name_after(nearby, word) and names.mentions_credential(word)
}

fn makeup_reason(value: [u8]) -> Reason? {
  is_mixed = value.size >= 6 and not value.has(' ') and randomness.has_letter_and_digit(value)
  has_all_kinds = is_mixed and randomness.has_both_cases(value)
  if randomness.is_random(value) {
    return if randomness.is_like_a_key(value) { :long_and_random } else { :random }
  }

  if has_all_kinds and value.find_in(symbols) is not none and value.size <= 40 { return :complex }
  if is_mixed { :mixed } else { none }
}

fn evidence_for(line: [u8], candidate: Candidate) -> List<Reason> {
  found = [candidate.shape, name_reason(line, candidate), makeup_reason(candidate.value.of(line))]
  found.filter_map(reason => reason)
}

fn discount_for(line: [u8], candidate: Candidate) -> Reason? {
  claim if result is some(discount) { reasons.points(discount) < 0 }

  value = candidate.value.of(line)
  meaning = names.meaning(candidate.name)
  if discounts.is_reference(value) { return :reference }
  if discounts.is_placeholder(candidate.name, value) { return :placeholder }
  if candidate.shape is not none { return none }  // A token is a token, whatever it's called.
  if meaning is :checksum or discounts.is_labeled_digest(value) { return :checksum }

  // Many real keys are hex too, so that shape only counts where the name suggests nothing.
  if meaning is :plain and discounts.has_digest_shape(value) { return :checksum }
  if meaning is :public { return :public_name }
  if discounts.is_location(value) { return :location }
  if discounts.is_sentence(value) { :sentence } else { none }
}

// Returns all that counts for and against a candidate.
pub fn reasons_for(line: [u8], parts: [pem.Part], candidate: Candidate) -> List<Reason> {
  with_discounts(evidence_for(line, candidate), line, parts, candidate)
}

// Returns what a candidate scores where it's no piece of a key or a certificate.
pub fn score_of(line: [u8], candidate: Candidate) -> Int {
  reasons.score(reasons_for(line, [], candidate))
}

fn with_discounts(
  take evidence: List<Reason>,
  line: [u8],
  parts: [pem.Part],
  candidate: Candidate,
) -> List<Reason> {
  claim reasons.score(result) <= reasons.score(old evidence)

  if is_in_block(parts, candidate.value) { evidence.push(:in_block) }
  if discount_for(line, candidate) is some(discount) { evidence.push(discount) }
  evidence
}

// Leaves out each suspect that has another inside it which scores as much. Giving way to any other
// wouldn't be safe, since only a value's own bytes are sure to be hidden wherever it appears.
pub fn without_wrappers(suspects: [Suspect]) -> List<Suspect> {
  claim every suspect in result { suspects.has(suspect) }
  claim every suspect in suspects {
    any inner in result {
      suspect.span.covers(inner.span) and inner.score() >= suspect.score()
    }
  }

  var kept = List<Suspect>()
  for suspect in suspects.sorted_by(each => (each.span.end, each.span.size(), -each.score())) {
    nearby = kept[kept.partition_point(each => each.span.end <= suspect.span.start)..]
    if not nearby.any(inner => suspect.gives_way_to(inner)) { kept.push(suspect) }
  }

  kept
}

fn Suspect.score(self) -> Int { reasons.score(@reasons) }

fn Suspect.gives_way_to(self, inner: Suspect) -> Bool {
  @span.covers(inner.span) and inner.score() >= @score()
}

// `parts` are the pieces of keys and certificates on this line, in order.
pub fn assess(line: Line, parts: [pem.Part] = []) -> Assessment {
  claim every part in parts {
    if part.role is :key {
      any suspect in result.suspects { suspect.span == part.span }
    }
  }

  claim every candidate in extraction.find(line).chosen {
    if value_set.can_hold(candidate.value.of(line.text))
        and reasons.score(reasons_for(line.text, parts, candidate)) >= 50 {
      any suspect in result.suspects { suspect.span == candidate.value }
    }
  }

  claim every suspect in result.suspects { suspect.score() >= 50 }
  claim if result.doubtful.is_empty() { result.suspects.is_empty() }

  var suspects = List<Suspect>(), doubtful = List<Span>()
  for part in parts {
    if part.role is not :public { doubtful.push(part.extent) }
    if part.role is :key {
      suspects.push(Suspect { span: part.span, reasons: [:private_key] })
    }
  }

  found = extraction.find(line)
  for candidate in found.overruled {
    is_doubtful = value_set.can_hold(candidate.value.of(line.text))
      and reasons.score(evidence_for(line.text, candidate)) >= doubt_threshold
    if is_doubtful { doubtful.push(candidate.extent) }
  }

  for at, candidate in found.chosen {
    invariant every done in found.chosen[..at] {
      if value_set.can_hold(done.value.of(line.text))
          and reasons.score(reasons_for(line.text, parts, done)) >= 50 {
        any suspect in suspects { suspect.span == done.value }
      }
    }

    if not value_set.can_hold(candidate.value.of(line.text)) { continue }
    evidence = evidence_for(line.text, candidate)
    if reasons.score(evidence) < doubt_threshold { continue }

    doubtful.push(candidate.extent)
    weighed = with_discounts(evidence, line.text, parts, candidate)
    if reasons.score(weighed) >= reasons.threshold {
      suspects.push(Suspect { span: candidate.value, reasons: weighed })
    }
  }

  Assessment { suspects, doubtful }
}

fn is_in_block(parts: [pem.Part], span: Span) -> Bool {
  next = parts.partition_point(each => each.span.end <= span.start)
  parts.get(next) is some(part) and part.span.overlaps(span)
}
