import text_search
import widgets/combobox { MultiSelect, Option }
import ../desk

// Takes new labels, and offers those that are already in use.
pub view LabelField(edit labels: List<Text>) {
  var typed = ""
  live offered = desk.labels.filter(label => text_search.contains(label, @typed))

  <MultiSelect
    aria-label="Labels"
    placeholder="Add a label…"
    allows_custom={true}
    chosen={@labels.map(as_option)}
    options={@offered.map(as_option)}
    on.search={@typed = value}
    on.change={@labels = value.map(option => option.value)}
  />
}

fn as_option(label: Text) -> Option { Option { value: label, label } }
