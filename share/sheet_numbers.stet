// What can be a sheet's number.
const max_number_size = 12

// Asking for a digit keeps the first word of a title from being taken for its number.
pub fn is_sheet_number(word: Str) -> Bool {
  word.size <= max_number_size
    and word.bytes.any(c => c.is_digit())
    and word.bytes.all(c => c is 'A'..='Z' | '0'..='9' | '-' | '.')
}
