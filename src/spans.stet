// A stretch of a text, as offsets in bytes. `end` is just past its last byte.
pub data Span { start: Size, end: Size } where start <= end

pub fn Span.size(self) -> Int { @end - @start }

pub fn Span.of(self, text: [u8]) -> [u8] {
  from text

  text[@start..@end]
}

pub fn Span.trimmed(self, text: [u8]) -> Span {
  rest = @of(text).trim_start()
  start = @end - rest.size
  Span { start, end: start + rest.trim_end().size }
}

pub fn Span.covers(self, other: Span) -> Bool { @start <= other.start and other.end <= @end }

pub fn Span.overlaps(self, other: Span) -> Bool { @start < other.end and other.start < @end }

pub spec fn any_has(spans: [Span], at: Int) -> Bool {
  any span in spans { span.start <= at < span.end }
}

pub spec fn are_merged(spans: [Span]) -> Bool {
  every j in 0..spans.size {
    every i in 0..j { spans[i].end < spans[j].start }
  }
}

// Returns spans that cover the same bytes, in order, of which no two overlap or touch.
pub fn merged(spans: [Span]) -> List<Span> {
  claim are_merged(result)
  claim every at: Int { any_has(result, at) == any_has(spans, at) }

  sorted = spans.sorted_by(each => each.start)
  var joined = List<Span>()
  for index, span in sorted {
    invariant every at: Int { any_has(joined, at) == any_has(sorted[..index], at) }
    invariant every done in joined {
      every later in sorted[index..] { done.start <= later.start }
    }

    if joined.last() is some(last) and span.start <= last.end {
      joined[joined.size - 1] = Span { start: last.start, end: max(last.end, span.end) }
    } else {
      joined.push(span)
    }
  }

  joined
}

// Returns whether a position is in one of the spans, which have to be merged.
pub fn is_inside(sorted: [Span], at: Size) -> Bool {
  claim if are_merged(sorted) { result == any_has(sorted, at) }

  sorted.get(sorted.partition_point(span => span.end <= at)) is some(next) and next.start <= at
}

test "spans that overlap, touch or nest are joined" {
  spans = [(8, 9), (0, 3), (2, 5), (5, 6), (1, 2)].map(((start, end)) => Span { start, end })
  expect merged(spans) == [Span { start: 0, end: 6 }, Span { start: 8, end: 9 }]
}
