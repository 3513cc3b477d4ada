import ./items { Item }

// Has File, Recent and Older open, each with its first row highlighted.
fn open_chain() -> Chain {
  older = Item.submenu("older", "Older", [Item.command("draft", "Draft")])
  var chain = Chain.new()
  chain.apply(Change.new(chain.tree, 0, [
    Item.submenu("file", "File", [
      Item.submenu("recent", "Recent", [older]),
      Item.command("quit", "Quit"),
    ]),
  ]))

  for depth in 0..4 {
    chain.highlight(depth, 0)
    chain.open_submenu()
  }

  chain
}

fn highlights(chain: Chain) -> List<Size?> { chain.levels.map(level => level.highlight) }

test "highlighting another row closes every panel beyond it" {
  var chain = open_chain()
  expect highlights(chain) == [0, 0, 0, 0]
  chain.highlight(1, 1)
  expect highlights(chain) == [0, 1]
}

test "disabling an open submenu closes it, and all that hangs from it" {
  var chain = open_chain()
  chain.set_enabled("quit", false)
  expect highlights(chain) == [0, 0, 0, 0]
  chain.set_enabled("recent", false)
  expect highlights(chain) == [0, none]
  chain.set_enabled("file", false)
  expect not chain.is_active()
}
