// A field for choosing several of a proposal's sheets. A number that's typed or pasted counts
// without being picked, so none is left out unnoticed, and the server refuses one that's wrong.
import text_search
import widgets/combobox { Option }
import ../../share/sheet_numbers { is_sheet_number }
import ../../src/case_file { SheetRow }

// `chosen` and `on.change` have sheet numbers, and `tag` draws one that's been chosen. `on.type`
// has the number that's still typed, which leaving the field will add to those.
pub view SheetPicker(
  id: HtmlName,
  label: Str,
  sheets: List<SheetRow>,
  chosen: List<Text>,
  on.change: List<Text>,
  on.type: Text,
  tag: view(Text) = view(number) { {number} },
) {
  var search = ""
  live options = options_for(@search, sheets)

  <div class="sheet-picker">
    <label for={id}>{label}</label>
    <combobox.MultiSelect
      id={id}
      placeholder="Find a sheet, or paste numbers"
      allows_custom={true}
      no_options="No sheet matches."
      options={@options}
      chosen={chosen.map(number => Option { value: number, label: number })}
      on.search={
        @search = value
        on.type(number_left(value, @options))
      }
      on.change={on.change(numbers_of(value))}
    >
      view chip(option) { tag(option.value) }
    </combobox.MultiSelect>
  </div>
}

// Enter takes the first option, so that's only a guess if the search is for words. Even a number
// that isn't in the set comes first, since it may be a withdrawn sheet's.
fn options_for(search: Str, sheets: [SheetRow]) -> List<Option> {
  found = sheets
    .map(sheet => Option { value: sheet.number, label: "{sheet.number} {sheet.title}" })
    .filter(option => text_search.contains(option.label, search))
  if found.is_empty() { return found }

  typed = as_number(search)
  first_word = typed.cut(' ').0
  label = match found.first_where(it => it.value == first_word) {
    some(own) => copy own.label
    none if typed.is_empty() => "Choose a sheet"
    none if is_sheet_number(typed) => "“{typed}”, as typed"
    none => return found
  }

  // MultiSelect leaves out an option whose value is chosen, and the space keeps this one in.
  [Option { value: "{first_word} ", label }] + found.filter(it => it.value != first_word)
}

// An option's whole label stands for that option.
fn number_left(search: Str, options: [Option]) -> Text {
  spelled_out = options.first_where(it => text_search.equals_no_case(it.label, search.trim()))
  as_number(spelled_out?.value else search)
}

fn numbers_of(options: [Option]) -> List<Text> {
  Set.of(options.map(it => as_number(it.value)).filter(it => not it.is_empty())).into_list()
}

fn as_number(typed: Str) -> Text { typed.trim().upper_ascii() }
