// A proposal's drawing set.

// `revision` is the number of the submission that last changed the sheet.
pub data Sheet { title: Text, revision: Int }

// The current sheets, by number. `submission` counts from 1.
pub data Drawings { submission: Int, sheets: Map<Text, Sheet> }

pub fn Drawings.new(titles: Map<Text, Text>) -> Drawings {
  var sheets = Map<Text, Sheet>()
  for number, title in titles { sheets[number] = Sheet { title, revision: 1 } }
  Drawings { submission: 1, sheets }
}
