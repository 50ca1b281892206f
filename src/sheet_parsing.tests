// Each sheet's title, by its number.
fn titles_in(index: Str) -> Map<Text, Text> {
  Map.of(parse(index, "sheets").map((number, listed) => (number, listed.title)), it => it)
}

test "an index is read as people paste it" {
  titles = titles_in("a-101  Ground floor \r\n\n L1.02\tPlanting\nC-1\u{a0}Café terrace")
  expect titles.keys() == ["A-101", "L1.02", "C-1"]
  expect titles.values() == ["Ground floor", "Planting", "Café terrace"]
}

test "a line that isn't a sheet is pointed out" {
  line = each(
    "Ground floor",
    "A-102",
    "A-102  ",
    "A-1,A-2 Plans",
    "A-12345678901 Plan",
    "A-2 {"x".repeat(101)}",
  )
  expect parse("A-101 Plan\n\n{line}", "sheets") fails e
    and e.message.starts_with("Line 3 needs")
    and e.field == "sheets"
}

test "what can't be seen counts as blank, whether it's a title or a line" {
  unseen = each("\u{200d}", "\u{200b} \u{200b}")
  expect parse("A-1 {unseen}", "sheets") fails e and e.message.starts_with("Line 1 needs")
  expect titles_in("A-1 Plan\n{unseen}\nA-2 Roof").keys() == ["A-1", "A-2"]
}

test "a sheet can't be listed twice, even in another case" {
  expect parse("A-101 Plan\na-101 Roof", "sheets") fails e and e.message == "A-101 is listed twice."
}

test "a set has up to 500 sheets" {
  index = List.filled_by(500, i => "A-{i} Plan").join("\n")
  expect titles_in(index).size == 500
  expect parse("{index}\nB-1 Plan", "sheets") fails e and e.message.contains("up to 500")
}

test "whatever is pasted, each sheet that's read has a number and a title" (index: Text) {
  titles = titles_in("A-1 {index}") catch _ { return }
  expect titles.all((number, title) => not number.is_blank() and not title.is_blank())
}

// These are all that Unicode counts as the end of a line.
table LineEnd     | text: Str {
  line_feed       | "\n"
  windows         | "\r\n"
  carriage_return | "\r"
  vertical_tab    | "\u{b}"
  form_feed       | "\u{c}"
  next_line       | "\u{85}"
  line            | "\u{2028}"
  paragraph       | "\u{2029}"
}

test "however its lines end, an index gives each of its sheets, and a mistake's line" (
  ends: List<LineEnd>,
) {
  var index = "", titles = Map<Text, Text>()
  for i, end in ends {
    index.add("A-{i} Floor {i}{end.text}")
    titles["A-{i}"] = "Floor {i}"
  }

  if ends.size > 500 {
    expect parse(index, "sheets") fails e and e.message.contains("up to 500")
    return
  }

  expect titles_in(index) == titles
  expect parse("{index}Roof", "sheets") fails e and e.message.starts_with("Line {ends.size + 1} ")
}

// What may come between the columns of an index.
table Gap        | text: Str {
  space          | " "
  spaces         | "   "
  tab            | "\t"
  no_break_space | "\u{a0}"
  mixed          | " \u{2003}\t"
}

table Prefix | text: Str {
  capital    | "A-"
  small      | "l"
  dotted     | "Sk1."
}

type Lines = Int where 0 <= it <= 5

test "a lettered sheet is read under its own number, or else its row number is pointed out" (
  lines_before: Lines,
  row: u64,
  has_dot: Bool,
  prefix: Prefix,
  serial: u16,
  gap: Gap,
) {
  earlier = List.filled_by(lines_before, i => "G-{i} Notes\n").join("")
  sheet = "{prefix.text}{serial}"
  expect titles_in("{earlier}{sheet}{gap.text}Plan").get(sheet.upper_ascii()) == "Plan"

  row_number = "{row}{if has_dot { "." } else { "" }}"
  title = each("", "Plan", "x".repeat(100))
  expect parse("{earlier}{row_number}{gap.text}{sheet}{gap.text}{title}", "sheets") fails e
    and e.message == "Line {lines_before + 1} begins with a row number. Leave out the row numbers."
}

test "a set that's really numbered 1, 2, 3 keeps its numbers" (serial: u32, gap: Gap) {
  number = "{serial}{each("", ".")}"
  title = each("Cover", "Site plan", "2nd floor", "101 Plan", "Plan A-101", "A-101, enlarged")
  expect titles_in("{number}{gap.text}{title}").get(number) == title
}

test "only digits, with or without a final dot, are taken for a row number" {
  number = each("1.2", "1A", "1-", "1..", "A-1")
  expect titles_in("{number} L2 plan").get(number) == "L2 plan"
  expect parse("4 L2 plan", "sheets") fails e and e.message.ends_with("Leave out the row numbers.")
}

// ## Marks

// The title and the mark, which is "" if there's none.
fn read_line(line: Str) -> (Text, Text) {
  listed = parse(line, "sheets").values()[0]
  (listed.title, listed.mark else "")
}

test "a mark follows the word Rev or the second tab, and anything else is part of the title" {
  (line, title, mark) = each(
    ("a-101 Site plan rev. b", "Site plan", "B"),
    ("A-101 Site plan REV.p1", "Site plan", "P1"),
    ("A-201\tHomes\t02", "Homes", "02"),
    ("\tA-201\tHomes\t 2\t", "Homes", "2"),
    ("A-201\tHomes\tRev B", "Homes", "B"),
    ("A-201\tHomes Rev A\tB", "Homes Rev A", "B"),
    ("A-201 Rev A notes Rev B", "Rev A notes", "B"),
    ("L-101 Planting", "Planting", ""),
    ("C-101 Block B", "Block B", ""),
    ("C-101\tBlock B", "Block B", ""),
    ("C-101 Block\tB", "Block B", ""),
    ("\tC-101\tPlan", "Plan", ""),
    ("C-101\tDrains\tBlock B", "Drains Block B", ""),
    ("C-101\tDrains\tB\t2027", "Drains B 2027", ""),
    ("C-101 Model in Revit", "Model in Revit", ""),
    ("C-101 Plan prev B", "Plan prev B", ""),
    ("C-101 Plan Rev", "Plan Rev", ""),
    ("C-101 Plan Rev ABCDE", "Plan Rev ABCDE", ""),
    ("C-101 Plan Rev A.1", "Plan Rev A.1", ""),
    ("C-101 Plan Rev É1", "Plan Rev É1", ""),
  )
  expect read_line(line) == (title, mark)
}

test "a marked line still needs a title, and its mark isn't counted in the title's length" {
  line = each("A-101 Rev C", "A-101\t\tC", "A-101\t \tRev. C", "A-101 {"x".repeat(101)} Rev C")
  expect parse(line, "sheets") fails e and e.message.starts_with("Line 1 needs a sheet number and")
  expect read_line("A-101 {"x".repeat(100)} Rev C") == ("x".repeat(100), "C")
}

type MarkNumber = Int where 0 <= it <= 0xffff

test "however it's spaced, any mark is read back in capitals" (serial: MarkNumber, gap: Gap) {
  mark = serial.hex(each(1, 4))
  word = each("Rev", "rev.", "REV")
  for line in ["A-1{gap.text}Plan{gap.text}{word}{gap.text}{mark}{gap.text}", "A-1\tPlan\t{mark}"] {
    expect read_line(line) == ("Plan", mark.upper_ascii())
  }
}

test "in a marked index, a line with no mark is pointed out" {
  expect parse_marked("A-1 Plan Rev B\n\nA-2 Roof{each("", " B", " Rev ABCDE")}", "index") fails e
    and e.message.starts_with("Line 3 needs to end with a mark")
    and e.field == "index"
}
