// Draws elements, each in its family's color.
import ../../share/elements { Element }

pub fn title(element: Element) -> Text { "{element.name[..1].upper_ascii()}{element.name[1..]}" }

// A row of symbols. `if_none` is shown in place of an empty one.
pub view Symbols(list: [Element], if_none: Str = "", ...span) {
  <span class="symbols" ...>
    if list.is_empty() { <span class="muted">{if_none}</span> }
    for element in elements.tidy(list) key element {
      <span class="symbol {element.family.name}" data-tip={title(element)}>{element.symbol}</span>
    }
  </span>
}

// The periodic table, with these elements lit. When it's small, it shows just their pattern.
pub view PeriodicTable(lit: [Element]) {
  <div
    class="periodic"
    role="img"
    aria-label="A periodic table with {elements.in_words(lit)} marked"
  >
    for element in Element.all key element {
      <span
        class="cell {element.family.name}"
        class.set-apart={element.row == 7}
        class.lit={lit.has(element)}
        style.grid-row="{element.row}"
        style.grid-column="{element.column}"
        data-tip={title(element)}
      >
        {element.symbol}
      </span>
    }
  </div>
}
