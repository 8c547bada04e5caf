// A field for a list of elements, which can be typed or picked from the periodic table.
import icons { Icon }
import widgets/combobox { MultiSelect, Option }
import widgets/menus
import ../../share/elements { Element }
import ./element_views

fn as_option(element: Element) -> Option { Option { value: element.name, label: element.symbol } }

pub view ElementField(id: HtmlName, label: Str, hint: Str, edit list: List<Element>) {
  var typed = ""
  var unknown = List<Text>()

  // Text that's left in the field counts too, so that nobody loses an element by forgetting Enter.
  fn choose(options: [Option]) {
    words = options.flat_map(option => option.value.words().list().map(word => Text(word)))
    @list = elements.tidy(words.filter_map(word => elements.matching(word).first().map(it => it)))
    @unknown = words.filter(word => elements.matching(word).is_empty())
  }

  fn toggle(element: Element) {
    @list = if @list.has(element) {
      elements.without(@list, [element])
    } else {
      elements.tidy(@list + [element])
    }
  }

  <div class="element-field">
    <div class="row">
      <label for={id}>{label}</label>
      <menus.Popover
        class="ghost small end"
        aria-label="{label}: periodic table"
        popup_label={label}
        popup_class="picker"
      >
        view label() { <Icon name={icons.grid_3x3}/>"Table" }
        <PeriodicPicker chosen={@list} on.toggle={toggle(value)}/>
      </menus.Popover>
    </div>
    <MultiSelect
      id={id}
      allows_custom={true}
      placeholder={if @list.is_empty() { "Type a symbol or a name" }}
      no_options="No such element"
      chosen={@list.map(element => as_option(element))}
      options={elements.matching(@typed).map(element => as_option(element))}
      on.search={@typed = value}
      on.change={choose(value)}
    >
      view row(option) {
        <b class="option-symbol">{option.label}</b> " {option.value}"
      }
    </MultiSelect>
    if @unknown.is_empty() {
      <small class="muted">{hint}</small>
    } else {
      <small class="danger" role="alert">"There's no element called “{@unknown.join(" ")}”."</small>
    }
  </div>
}

view PeriodicPicker(chosen: [Element], on.toggle: Element) {
  <div class="periodic">
    for element in Element.all key element {
      <button
        type="button"
        class="plain cell {element.family.name}"
        class.set-apart={element.row == 7}
        class.lit={chosen.has(element)}
        style.grid-row="{element.row}"
        style.grid-column="{element.column}"
        aria-label={element_views.title(element)}
        aria-pressed={chosen.has(element)}
        on.click={on.toggle(element)}
      >
        {element.symbol}
      </button>
    }
  </div>
}
