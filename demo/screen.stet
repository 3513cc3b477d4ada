// Lays the menus out in pixels, and paints them as text, with 8 by 16 pixels to a character.
import menus { Menus, Panel, Point, Rect, Row }

const cell_width = 8
const cell_height = 16

pub type Screen { lines: List<List<Char>> = [] }

pub fn Screen.new() -> Screen { Screen {} }

// Paints each open panel, and tells the menus where it went.
pub fn draw(edit menus: Menus) -> Screen {
  var screen = Screen {}, x = 0, y = 0
  for depth, panel in menus.panels() {
    is_bar = depth == 0
    texts = if is_bar { title_texts(panel) } else { row_texts(panel) }
    var rows = List<Rect>(), bounds = Rect { x, y, width: 0, height: 0 }
    for text in texts {
      rect = Rect { x, y, width: text.char_count() * cell_width, height: cell_height }
      screen.put(Point { x, y }, text)
      rows.push(rect)
      bounds.width = rect.x + rect.width - bounds.x
      bounds.height = rect.y + rect.height - bounds.y
      if is_bar { x += rect.width } else { y += rect.height }
    }

    menus.set_layout(panel.id, bounds, rows)

    // The next panel goes below its title, or beside its row.
    parent = rows[panel.highlight else break]
    x = if is_bar { parent.x } else { parent.x + parent.width }
    y = if is_bar { parent.y + parent.height } else { parent.y }
  }

  screen
}

fn title_texts(bar: Panel) -> List<Text> {
  List.filled_by(bar.rows.size, i => bracketed(bar.rows[i].label, bar.highlight == i))
}

fn row_texts(panel: Panel) -> List<Text> {
  width =
    3 + (panel.rows.map(row => "{row.label} {row.shortcut}".trim_end().char_count()).max() else 0)
  List.filled_by(
    panel.rows.size,
    i => "|{bracketed(row_text(panel.rows[i], width), panel.highlight == i)}|",
  )
}

fn row_text(row: Row, width: Int) -> Text {
  if row.kind is :separator { return "-".repeat(width + 2) }
  label: Text = if row.is_enabled { row.label } else { "({row.label})" }
  mark = if row.is_checked { "x" } else { " " }
  arrow = if row.kind is :submenu(_) { ">" } else { " " }
  "{mark} {label.pad_end(width - 1 - row.shortcut.char_count())}{row.shortcut}{arrow}"
}

fn bracketed(text: Str, is_highlighted: Bool) -> Text {
  if is_highlighted { "[{text}]" } else { " {text} " }
}

fn Screen.put(edit self, at: Point, text: Str) {
  @lines.grow_to(at.y / cell_height + 1, [])
  edit line = @lines[at.y / cell_height]
  for offset, char in text.char_list() {
    column = at.x / cell_width + offset
    line.grow_to(column + 1, ' ')
    line[column] = char
  }
}

// The picture, with a * for the pointer.
pub fn Screen.text(self, pointer: Point?) -> Text {
  var shown = copy self, text = ""
  if pointer is some(at) { shown.put(at, "*") }
  for line in shown.lines {
    text.add("    {line.map(char => "{char}").join("").trim_end()}\n")
  }

  text
}
