// What a key or the pointer makes of an event. Neither fires a command itself. They can ask for the
// deepest highlighted row to be chosen, and the chain never highlights a disabled one. Only a
// shortcut names its item, and never one that's disabled or inside a disabled submenu.
pub type Request = ignore | handle | choose | choose_and_stay | choose_item(Text)
