// Searches a text for many values at once.
import ./spans { Span }

// Values are looked up by their first four bytes, so none is shorter than that.
const min_value_size = 4

// A row of asterisks is left out too, because it looks the same once it's masked.
pub fn can_hold(value: [u8]) -> Bool {
  claim result == (value.size >= 4 and any byte in value { byte != '*' })

  value.size >= min_value_size and value.any(byte => byte != '*')
}

pub type ValueSet {
  pub readonly values: Set<List<u8>>,
  sizes_by_head: Map<u32, List<Size>>,
  is_first_pair: List<Bool>,  // This rules out most positions without a lookup in the Map.
} where is_first_pair.size == 1 << 16
  claim every value in @values {
    value.size >= min_value_size
      and @is_first_pair[value.load_le16(0)]
      and @sizes_by_head.get(value.load_le32(0)) is some(sizes)
      and sizes.has(value.size)
  }

pub fn ValueSet.new() -> ValueSet {
  claim result.values.is_empty()

  ValueSet { values: Set(), sizes_by_head: Map(), is_first_pair: List.filled(1 << 16, false) }
}

pub fn ValueSet.add(edit self, value: [u8]) {
  require can_hold(value)

  claim every other: List<u8> {
    @values.has(other) == (other == value or (old @values).has(other))
  }

  @is_first_pair[value.load_le16(0)] = true
  @sizes_by_head.get_or_insert(value.load_le32(0), []).push_unique(value.size)
  @values.add(value)
}

// Returns every place where one of the values appears, even inside or across another.
pub fn ValueSet.find_all(self, text: [u8]) -> List<Span> {
  claim every span in result {
    span.end <= text.size and @values.has(text[span.start..span.end])
  }

  claim every start in 0..text.size {
    every end in start..=text.size {
      if @values.has(text[start..end]) { result.has(Span { start, end }) }
    }
  }

  var found = List<Span>()
  for start in 0..text.size - (min_value_size - 1) {
    if @is_first_pair[text.load_le16(start)] { found.append(@find_at(text, start)) }
  }

  found
}

fn ValueSet.find_at(self, text: [u8], start: Size) -> List<Span> {
  require start + min_value_size <= text.size

  claim every span in result {
    span.end <= text.size and @values.has(text[span.start..span.end])
  }

  claim every end in start..=text.size {
    if @values.has(text[start..end]) { result.has(Span { start, end }) }
  }

  sizes = @sizes_by_head.get(text.load_le32(start)) else return []
  var found = List<Span>()
  for at, size in sizes {
    invariant every end in start..=text.size {
      if sizes[..at].has(end - start) and @values.has(text[start..end]) {
        found.has(Span { start, end })
      }
    }

    end = start + size
    if end <= text.size and @values.has(text[start..end]) { found.push(Span { start, end }) }
  }

  found
}
