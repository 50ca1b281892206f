// A field for choosing several of a proposal's sheets. A number that's typed or pasted counts
// without being picked, so none is left out unnoticed, and the server refuses one that's wrong.
import text_search
import widgets/combobox { Option }
import ../../share/sheet_numbers { is_sheet_number }
import ../../src/case_file { SheetRow }

// `chosen` and `on.change` have sheet numbers, and `tag` draws one that's been chosen. `on.type`
// has the number that leaving the field would add to those, if there is one.
pub view SheetPicker(
  id: HtmlName,
  label: Str,
  sheets: List<SheetRow>,
  chosen: List<Text>,
  on.change: List<Text>,
  on.type: Text?,
  tag: view(Text) = view(number) { {number} },
) {
  var search = ""
  live options = with_safe_first_row(sheets_matching(@search, sheets), @search)

  <div class="sheet-picker">
    <label for={id}>{label}</label>
    <combobox.MultiSelect
      id={id}
      placeholder="Find a sheet, or paste numbers"
      allows_custom={true}
      no_options="No sheet matches."
      options={@options}
      chosen={chosen.map(number => Option { value: number, label: number })}
      on.search={
        @search = value
        on.type(number_on_leaving(value, @options))
      }
      on.change={on.change(Set.of(value.filter_map(number_named_by)).into_list())}
    >
      view chip(option) { tag(option.value) }
    </combobox.MultiSelect>
  </div>
}

// ## The list

fn sheets_matching(search: Str, sheets: [SheetRow]) -> List<Option> {
  sheets
    .map(sheet => Option { value: sheet.number, label: "{sheet.number} {sheet.title}" })
    .filter(option => text_search.contains(option.label, search))
}

// Enter takes the list's first row, so that mustn't be a sheet that only resembles a typed number.
// With no list, MultiSelect takes the text as it is.
fn with_safe_first_row(take found: List<Option>, search: Str) -> List<Option> {
  if found.is_empty() { return found }
  first = first_row(found, as_number(search)) else return found
  number = number_named_by(first)
  [first] + found.filter(it => it.value != number)
}

// Returns none if the search is for a title's words, where the first match will do.
fn first_row(found: [Option], typed: Str) -> Option? {
  if typed.is_empty() { return prompt }
  first_word = typed.cut(' ').0
  if found.first_where(it => it.value == first_word) is some(own) {
    return always_listed(own.value, own.label)
  }

  // This number isn't on offer, but it may be a withdrawn sheet's.
  if is_sheet_number(typed) { always_listed(typed, "“{typed}”, as typed") } else { none }
}

// MultiSelect hides a row whose value is already chosen, and Enter would then take the next. No
// chosen number ends in a space, so this row stays.
fn always_listed(number: Str, label: Str) -> Option { Option { value: "{number} ", label } }

// ## What's named

// This heads the list while nothing is typed, so that Enter has a row that names no sheet.
const prompt = Option { value: " ", label: "Choose a sheet" }

fn number_named_by(option: Option) -> Text? {
  if option == prompt { none } else { as_number(option.value) }
}

// This predicts MultiSelect, which doesn't say what it will do with text that's left in the field.
// It takes the row whose whole label that is, or else the text itself. resubmission.tests checks
// the prediction against what's then saved.
fn number_on_leaving(search: Str, options: [Option]) -> Text? {
  text = search.trim()
  if text.is_empty() { return none }
  match options.first_where(it => text_search.equals_no_case(it.label, text)) {
    some(row) => number_named_by(row)
    none => as_number(text)
  }
}

fn as_number(typed: Str) -> Text { typed.trim().upper_ascii() }
