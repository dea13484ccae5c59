// The names and ids that come from outside.

const name_bytes = ascii_set_where(c => c.is_letter() or c.is_digit() or c is '.' | '_' | '-' | '+')

// Each of these has to work as one segment of a path, so ".." won't do.
fn is_name(text: Str) -> Bool {
  1 <= text.size <= 64 and not text.starts_with(".") and text.bytes.all(c => name_bytes.has(c))
}

pub type Name = Text
  where is_name(it), "must be 1 to 64 letters, digits or . _ - +, and not start with a dot"

// The server refuses a path that has "." or ".." between any of these, as a proxy might.
const path_breaks = ascii_set(`\;`)

fn is_job_id(text: Str) -> Bool {
  1 <= text.size <= 128
    and not text.starts_with(".")
    and text.bytes.all(c => c is '!'..='~' and c != '/')
    and not text.split_in(path_breaks).any(part => part == "." or part == "..")
}

// Schedulers have many forms of id, such as "812_4" and "812[4].head".
pub type JobId = Text
  where is_job_id(it),
    "must be 1 to 128 ASCII characters, with no space, slash, leading dot, or . or .. as a part"

// The form in which a user's name is stored and compared, since accounts ignore case.
pub fn user_key(name: Str) -> Text { name.lower_ascii() }
