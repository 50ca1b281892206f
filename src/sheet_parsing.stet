// Reads a list of sheets as it's pasted from a drawing set's index, such as "A-101 Ground floor"
// or "A-101 Ground floor Rev C".
import calls
import unicode
import ../share/marks { Mark }
import ../share/sheet_numbers { is_sheet_number }

pub const max_sheets = 500

const max_title_size = 100

// A sheet as it's pasted. `M` is `Mark` where every line needs a mark, and otherwise `Mark?`.
pub data Listed<M> { title: Text, mark: M }

// Returns each sheet by its number. A mistake is reported at the form's field `field`.
pub fn parse(index: Str, field: Str) -> Map<Text, Listed<Mark?>> {
  claim if succeeds { result.size <= max_sheets }

  parse_lines(index, field, (ending, _) => copy ending)
}

// The same, for an index in which every line needs a mark.
pub fn parse_marked(index: Str, field: Str) -> Map<Text, Listed<Mark>> {
  parse_lines(index, field, (ending, line_number) => {
    copy (ending else fail calls.invalid(
      "Line {line_number} needs to end with a mark, as in “A-101 Ground floor Rev B”.",
      field: field,
    ))
  })
}

// `read_mark` gets each line's mark and number as it comes, so the first mistake is the one
// reported.
fn parse_lines<M: Owned + Copy>(
  index: Str,
  field: Str,
  read_mark: fn(Mark?, Int) -> M fails calls.CallError,
) -> Map<Text, Listed<M>> {
  claim if succeeds { result.size <= max_sheets }

  var sheets = Map<Text, Listed<M>>()
  for i, line in lines_of(index) {
    if line.is_blank() { continue }
    if has_row_number(line) {
      fail calls.invalid(
        "Line {i + 1} begins with a row number. Leave out the row numbers.",
        field: field,
      )
    }

    (unmarked, ending) = split_mark(unicode.trim(line))
    (number, title) = parse_line(unmarked) else fail calls.invalid(
      "Line {i + 1} needs a sheet number and then a short title, as in “A-101 Ground floor”.",
      field: field,
    )

    mark = read_mark(ending, i + 1)
    if sheets.has(number) {
      fail calls.invalid("{number} is listed twice.", field: field)
    }

    if sheets.size == max_sheets { fail too_many_sheets(field) }
    sheets[number] = Listed { title, mark }
  }

  sheets
}

pub fn too_many_sheets(field: Str) -> calls.CallError {
  calls.invalid("A drawing set can have up to {max_sheets} sheets.", field: field)
}

// A word processor or a PDF may end a line in any of these ways.
fn lines_of(index: Str) -> List<Text> {
  plain = index.replace("\r\n", "\n")
  unicode
    .split_where(plain, c => c is '\n'..='\r' | '\u{85}' | '\u{2028}' | '\u{2029}')
    .map(line => Text(line))
}

// Some sets really are numbered 1, 2, 3, so it's the second word that gives a row number away.
fn has_row_number(line: Str) -> Bool {
  [first, second, ..] = unicode.words(line) else return false
  (digits, number) = (first.strip_suffix(".") else first, second.upper_ascii())
  not digits.is_empty()
    and digits.bytes.all(c => c.is_digit())
    and is_sheet_number(number)
    and number[0] is 'A'..='Z'
}

// Takes the mark off the end of a line, if it follows the word "Rev" or the line's second tab.
fn split_mark(line: Str) -> (Str, Mark?) {
  (before, ending) = unicode.split_suffix_where(line, c => c is 'A'..='Z' | 'a'..='z' | '0'..='9')
  mark = Mark.of(ending.upper_ascii()) else return (line, none)
  rest = unicode.trim(before)
  if unicode.words(rest).last() is some(word) and word.lower_ascii() is "rev" | "rev." {
    return (rest[..rest.size - word.size], mark)
  }

  is_third_column = before.bytes.count(c => c == '\t') == 2 and before[rest.size..].has('\t')
  if is_third_column { (rest, mark) } else { (line, none) }
}

fn parse_line(line: Str) -> (Text, Text)? {
  // A spreadsheet puts a tab after the number, and a PDF may have a no-break space.
  spaced = line.replace("\t", " ").replace("\u{a0}", " ")
  (first_word, rest) = unicode.trim(spaced).cut(' ')
  (number, title) = (first_word.upper_ascii(), unicode.trim(try rest))
  if not is_sheet_number(number) or title.is_blank() or title.char_count() > max_title_size {
    return none
  }

  (number, Text(title))
}
