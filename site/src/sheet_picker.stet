// A field for choosing several of a proposal's sheets. A number that's typed or pasted counts
// without being picked, so none is left out unnoticed, and the server refuses one that's wrong.
import text_search
import widgets/combobox { Option }
import ../../src/case_file { SheetRow }

// `chosen` and `on.change` have sheet numbers, and `tag` draws one that's been chosen.
pub view SheetPicker(
  id: HtmlName,
  label: Str,
  sheets: List<SheetRow>,
  chosen: List<Text>,
  on.change: List<Text>,
  tag: view(Text) = view(number) { {number} },
) {
  var search = ""
  live options = sheets
    .map(sheet => Option { value: sheet.number, label: "{sheet.number} {sheet.title}" })
    .filter(option => text_search.contains(option.label, @search))

  <div class="sheet-picker">
    <label for={id}>{label}</label>
    <combobox.MultiSelect
      id={id}
      placeholder="Find a sheet, or paste numbers"
      allows_custom={true}
      no_options="No sheet matches."
      options={@options}
      chosen={chosen.map(number => Option { value: number, label: number })}
      on.search={@search = value}
      on.change={on.change(sheet_numbers(value))}
    >
      view chip(option) { tag(option.value) }
    </combobox.MultiSelect>
  </div>
}

fn sheet_numbers(options: [Option]) -> List<Text> {
  Set.of(options.map(option => option.value.trim().upper_ascii())).into_list()
}
