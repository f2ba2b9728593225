// The sets of bytes that several modules use.

pub const blanks = ascii_set(" \t")
pub const quote_marks = ascii_set("\"'`")

// These leave out the `=` that may pad the end of base64.
pub const base64_digits = ascii_set_where(c => c.is_letter() or c.is_digit() or c is '+' | '/')
