// The kinds of text that callers send.

// Names a brand, a segment, a partner or a category. It has no capitals or spaces, so that another
// spelling can't get past an opt-out, or put two competitors on one page.
pub type Name = Text where is_name(it), "must be 1 to 64 lower-case letters, digits, - or _"

fn is_name(text: Str) -> Bool {
  1 <= text.size <= 64 and text.bytes.all(byte => byte is 'a'..='z' | '0'..='9' | '-' | '_')
}

pub type Names = List<Name> where it.size <= 200, "must have at most 200 names"

// The brand's own id for a reader, which a route's path has to be able to hold.
pub type ReaderId = Text
  where is_reader_id(it), "must be 1 to 128 bytes with no control character, or . or .. segment"

// The server refuses a path that has . or .. between any of these.
const separators = ascii_set(`/\;`)

fn is_reader_id(text: Str) -> Bool {
  1 <= text.size <= 128
    and text.bytes.all(byte => byte >= ' ' and byte != 0x7f)
    and not text.split_in(separators).any(segment => segment == "." or segment == "..")
}

pub type Title = Text
  where not it.is_blank() and it.char_count() <= 200, "must be 1 to 200 characters"

pub type Body = Text where it.char_count() <= 5_000, "must be at most 5,000 characters"

expect is_name("credit-cards_2")
expect not is_name("") and not is_name("Cards") and not is_name("cards ")
