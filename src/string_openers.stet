// Knows the prefixes that may come before a string's opening quote, as in `b'abc'` and `L"abc"`.
import ./names
import ./spans { Span }

// Python's go with either quote.
const python_prefixes = names.vocabulary("b r u f br rb")

// Each of the others goes with just one.
const sql_opener = "N'"
const other_openers = names.vocabulary(`$' L" u8"`)

// Rust's may have any number of `#` between them and the quote.
const raw_prefixes = names.vocabulary("r br")

const python_letters = ascii_set_where(c => python_prefixes.any(each => each.has(c.lower_ascii())))

// Returns whether the text is one of Python's prefixes, and the byte after it a quote.
pub fn is_python(prefix: [u8], next: u8?) -> Bool {
  next is some('"' | '\'') and python_prefixes.has(prefix)
}

// Returns whether the text is a prefix and its quote. Such a string takes the place of any guess at
// its value, so this has to be exact.
pub fn is_known(opener: [u8]) -> Bool {
  is_python(opener[..opener.size - 1], opener.last()) or is_sql(opener) or other_openers.has(opener)
}

pub fn is_raw(prefix: [u8]) -> Bool { raw_prefixes.has(prefix) }

// This only tells a quote from an apostrophe, where missing a string is the worse mistake. So it
// allows Python's letters in any case and order.
pub fn may_be_python(prefix: [u8]) -> Bool { prefix.all(letter => python_letters.has(letter)) }

// SQL's opener is set apart because it also begins French words, such as `N'oubliez`.
pub fn is_sql(opener: [u8]) -> Bool { opener == sql_opener.bytes }

pub fn follows_sql(line: [u8], string: Span) -> Bool { line[..string.start].ends_with(sql_opener) }
