import ./change { Change }
import ./items { Item }

fn tree_of(take bar: List<Item>) -> Tree { Change.new(Tree.new(), 0, bar).branch }

fn outline(tree: Tree, panel: PanelId) -> Text {
  parts: List<Text> = tree.panels[panel].entries.map(entry => match entry.kind {
    :submenu(child) => "{entry.label}({outline(tree, child)})"
    :separator => "-"
    else => entry.label
  })

  parts.join(" ")
}

test "each submenu leads to its own items, in order" {
  tree = tree_of([
    Item.submenu("a", "A", [
      Item.submenu("b", "B", [Item.command("c", "C")]),
      Item.separator(),
      Item.submenu("d", "D", []),
      Item.separator(),
    ]),
    Item.submenu("e", "E", [Item.command("f", "F")]),
  ])

  expect outline(tree, 0) == "A(B(C) - D() -) E(F)"
}

test "an id can't be used twice, even in different panels" {
  items: List<Item> = [Item.command("a", "One"), Item.submenu("b", "B", [Item.command("a", "Two")])]
  expect tree_of(items) fails :duplicate_id("a")
}
