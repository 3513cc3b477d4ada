// Runs a menu bar and its nested submenus.

pub module

import ./src/items
import ./src/tree

pub type Item = items.Item
pub type ItemKind = items.ItemKind
pub type DuplicateId = tree.DuplicateId
