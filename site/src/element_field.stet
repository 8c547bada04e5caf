// A field for a list of elements, which can be typed or picked from the periodic table.
import icons { Icon }
import widgets/combobox { MultiSelect, Option }
import widgets/menus
import ../../share/elements { Element }
import ./element_views

// What's in the field. A word that isn't an element stays until it's corrected or removed.
pub type Picked { known: List<Element> = [], unknown: List<Text> = [] }

pub fn Picked.new(list: [Element] = []) -> Picked { Picked { known: elements.tidy(list) } }

// Returns none while there's an unknown word, so that no form can save a list that's one short.
pub fn Picked.list(self) -> List<Element>? {
  if @unknown.is_empty() { @known } else { none }
}

pub fn Picked.has(self, element: Element) -> Bool { @known.has(element) }
pub fn Picked.add(edit self, more: [Element]) { @known = elements.tidy(@known + more) }

fn Picked.toggle(edit self, element: Element) {
  if @has(element) { @known = elements.without(@known, [element]) } else { @add([element]) }
}

// Text that's left in the field counts too, so that nobody loses an element by forgetting Enter.
fn Picked.from_options(options: [Option]) -> Picked {
  var picked = Picked()
  for option in options {
    for word in option.value.words() {
      if elements.meant_by(word) is some(element) {
        picked.add([element])
      } else if not picked.unknown.has(word) {
        picked.unknown.push(word)
      }
    }
  }

  picked
}

fn Picked.options(self) -> List<Option> {
  @known.map(as_option) + @unknown.map(word => Option { value: word, label: word })
}

fn as_option(element: Element) -> Option { Option { value: element.name, label: element.symbol } }

pub view ElementField(id: HtmlName, label: Str, hint: Str, edit picked: Picked) {
  var typed = ""

  // MultiSelect gives Enter its first option, so that's the typed word itself. It also hides an
  // option that's chosen already, and the space keeps this one from ever being so.
  live as_typed = Option { value: " {@typed}", label: @typed.trim() }
  live suggested = elements.matching(@typed).map(element => as_option(element))

  <div class="element-field">
    <div class="row">
      <label for={id}>{label}</label>
      <menus.Popover
        class="ghost small end"
        aria-label="{label}: periodic table"
        popup_label={label}
        popup_class="picker"
      >
        view label() { <Icon name={icons.grid_3x3}/>"Table" }
        <PeriodicPicker chosen={@picked.known} on.toggle={@picked.toggle(value)}/>
      </menus.Popover>
    </div>
    <MultiSelect
      id={id}
      allows_custom={true}
      placeholder={if @picked.options().is_empty() { "Type a symbol or a name" }}
      no_options="No such element"
      chosen={@picked.options()}
      options={if @suggested.is_empty() { [] } else { [@as_typed] + @suggested }}
      on.search={@typed = value}
      on.change={@picked = Picked.from_options(value)}
    >
      view row(option) {
        if option != @as_typed {
          <b class="option-symbol">{option.label}</b> " {option.value}"
        } else if option.label.is_empty() {
          <span class="muted">"Type an element, or pick one"</span>
        } else {
          <span class="muted">"“{option.label}”, as typed"</span>
        }
      }
      view chip(option) {
        <span class.danger={@picked.unknown.has(option.value)}>{option.label}</span>
      }
    </MultiSelect>
    if @picked.unknown.is_empty() {
      <small class="muted">{hint}</small>
    } else {
      <small class="danger" role="alert">
        "There's no element called “{@picked.unknown.join(" ")}”."
      </small>
    }
  </div>
}

view PeriodicPicker(chosen: [Element], on.toggle: Element) {
  <div class="periodic">
    for element in Element.all key element {
      <button
        type="button"
        class="plain cell {element.family.name}"
        class.set-apart={element.row == 7}
        class.lit={chosen.has(element)}
        style.grid-row="{element.row}"
        style.grid-column="{element.column}"
        aria-label={element_views.title(element)}
        aria-pressed={chosen.has(element)}
        on.click={on.toggle(element)}
      >
        {element.symbol}
      </button>
    }
  </div>
}
