import text_search
import widgets/combobox { MultiSelect, Option }
import ../desk

// Takes new labels, and offers those that are already in use. `on.draft` is given the text that
// isn't a label yet.
pub view LabelField(edit labels: List<Text>, on.draft: Text) {
  var typed = ""
  live offered = desk.labels.filter(label => text_search.contains(label, @typed))

  <MultiSelect
    aria-label="Labels"
    placeholder="Add a label…"
    allows_custom={true}
    chosen={@labels.map(as_option)}
    options={@offered.map(as_option)}
    on.search={
      @typed = value
      on.draft(value)
    }
    on.change={@labels = value.map(option => option.value)}
  />
}

fn as_option(label: Text) -> Option { Option { value: label, label } }
