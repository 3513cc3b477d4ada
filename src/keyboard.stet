// What each key does to the chain.
import ./chain { Chain, Cursor }
import ./marks
import ./options { Options }
import ./request { Request }
import ./ring
import ./typeahead { Search }

// `menu` is the key that moves to the bar and back again, which is often F10 or Alt. The space bar
// is `:char(' ')`.
pub type Key = menu | up | down | left | right | home | end | enter | escape | char(Char)

type Direction = forward | backward

// A search, and when and where its last letter left the highlight.
type Typing { search: Search, at: Duration, cursor: Cursor }

pub type Keyboard { typing: Typing? = none }

pub fn Keyboard.new() -> Keyboard { Keyboard {} }

// Whether no other letter is part of the search so far.
pub spec fn Keyboard.has_only_typed(self, letter: Str) -> Bool {
  if @typing is some(typing) {
    typing.search.repeated is some(repeated) and repeated == letter
  }
}

pub spec fn Keyboard.is_searching(self, chain: Chain, now: Duration, options: Options) -> Bool {
  @live_search(chain, now, options) is not none
}

// Whether there's no search to go on with, however soon the next key comes.
pub spec fn Keyboard.is_idle(self) -> Bool { @typing is none }

// Whether an enabled label in the panel starts with the search so far, and then a space.
pub spec fn Keyboard.expects_space(self, chain: Chain) -> Bool {
  @typing is some(typing) and any entry in chain.entries(focus(chain)) {
    chain.is_enabled(entry)
      and entry.search_key.starts_with(typing.search.prefix)
      and entry.search_key.get(typing.search.prefix.size) == ' '
  }
}

pub spec fn is_match(chain: Chain, depth: Int, row: Int, letter: Str) -> Bool {
  chain.levels.get(depth) is some(level)
    and chain.tree.panels.get(level.panel) is some(sheet)
    and sheet.entries.get(row) is some(entry)
    and entry.search_key.starts_with(letter)
    and entry.kind is not :separator
    and not chain.disabled.has(entry.id)
}

// Whether the highlight has moved on to a match in the same panel, without passing over this row.
pub spec fn has_cycled(before: Chain, after: Chain, letter: Str, row: Int) -> Bool {
  depth = focus(before)
  from = before.levels[depth].highlight
  size = before.entries(depth).size
  after.levels.size == depth + 1
    and after.levels[depth].panel == before.levels[depth].panel
    and after.levels[depth].highlight is some(found)
    and is_match(before, depth, found, letter)
    and ring.place(found, from, size) <= ring.place(row, from, size)
}

// `shown` is the tip of the chain as the user saw it, which an overdue rest may since have moved.
pub fn Keyboard.press(
  edit self,
  edit chain: Chain,
  key: Key,
  shown: Cursor,
  now: Duration,
  options: Options,
) -> Request {
  claim if key is :char(typed) and typed != ' ' and (old chain).is_active() {
    letter = typeahead.letter_of(typed)
    if not letter.is_empty() and (old self).has_only_typed(letter) {
      @has_only_typed(letter) and result is :handle and every row: Int {
        if is_match(old chain, focus(old chain), row, letter) {
          has_cycled(old chain, chain, letter, row)
        }
      }
    }
  }

  claim if key == :char(' ')
      and (old chain).is_active()
      and (old self).is_searching(old chain, now, options) {
    result is :handle
      and @is_idle() != (old self).expects_space(old chain)
      and if @is_idle() { identical(chain, old chain) }
  }

  claim if (old chain).highlighted((old chain).deepest()) is some(entry)
      and entry.kind is not :submenu(_)
      and (old chain).tip() == shown
      and (key is :enter
        or (key == :char(' ') and not (old self).is_searching(old chain, now, options))) {
    result is :choose | :choose_and_stay
  }

  claim result is not :choose_item(_)
  claim if result is :choose | :choose_and_stay {
    identical(chain, old chain) and chain.tip() == shown
  }

  // A submenu that a key has entered has the keys, whatever it holds.
  claim if key is :right | :enter { focus(chain) == chain.deepest() }

  search = @live_search(chain, now, options)
  @typing = none
  if not chain.is_active() { return enter_bar(edit chain, key) }

  depth = focus(chain)
  match key {
    :menu => chain.clear(0)
    :down => go_vertically(edit chain, depth, :forward)
    :up => go_vertically(edit chain, depth, :backward)
    :home => go_to_end(edit chain, depth, :forward)
    :end => go_to_end(edit chain, depth, :backward)
    :left => if chain.deepest() >= 2 {
      close_one(edit chain)
    } else {
      go_along_bar(edit chain, :backward)
    }
    :right => if depth > 0 and is_on_submenu(chain, depth) {
      enter_submenu(edit chain, depth, :forward)
    } else {
      go_along_bar(edit chain, :forward)
    }
    :escape => close_one(edit chain)
    :enter => return activate(edit chain, depth, shown, :choose)
    :char(' ') => if search is some(so_far) {
      // A space that continues no label only ends the search, so that typing can't fire a command.
      if typeahead.takes_space(so_far, search_keys(chain, depth)) {
        @typing = type_letter(edit chain, search, " ", now)
      }
    } else {
      is_on_checkable = chain.highlighted(depth) is some(entry) and marks.is_checkable(entry.kind)
      return activate(
        edit chain,
        depth,
        shown,
        if is_on_checkable { :choose_and_stay } else { :choose },
      )
    }
    :char(typed) => @typing = type_letter(edit chain, search, typeahead.letter_of(typed), now)
  }

  :handle
}

// A shortcut ends a search, as other keys do, but leaves the chain alone.
pub fn Keyboard.press_shortcut(edit self, chain: Chain, shortcut: Str) -> Request {
  @typing = none
  if chain.tree.shortcuts.get(shortcut) is some(id) and chain.tree.can_reach(id, chain.disabled) {
    return :choose_item(id)
  }

  if chain.is_active() { :handle } else { :ignore }
}

fn enter_bar(edit chain: Chain, key: Key) -> Request {
  if key is :menu { go_to_end(edit chain, 0, :forward) }
  if chain.is_active() { :handle } else { :ignore }
}

// Call this before each event. Otherwise a search would come back to life if the pointer left its
// row and returned.
pub fn Keyboard.forget_ended_search(edit self, chain: Chain, now: Duration, options: Options) {
  if @live_search(chain, now, options) is none { @typing = none }
}

// The cursor of the panel that keys act on.
pub fn focused_cursor(chain: Chain) -> Cursor { chain.cursor(focus(chain)) }

// Lets a search follow its highlight through a change to the items. `before` is what
// `focused_cursor` was. A search that had ended is forgotten, or a row that moved could bring it
// back to life.
pub fn Keyboard.follow_change(edit self, before: Cursor, chain: Chain) {
  after = focused_cursor(chain)
  if can_follow(before, after) and edit @typing is some(typing) and typing.cursor == before {
    typing.cursor = after
  } else {
    @typing = none
  }
}

// Whether a change has left the keys with the same panel, and hasn't taken its highlight.
fn can_follow(before: Cursor, after: Cursor) -> Bool {
  after.panel == before.panel and (after.highlight is none) == (before.highlight is none)
}

// A search ends after a pause, or when something else has moved the highlight.
fn Keyboard.live_search(self, chain: Chain, now: Duration, options: Options) -> Search? {
  typing = try @typing
  is_in_place = typing.cursor == focused_cursor(chain)
  if is_in_place and now - typing.at < options.typing_pause { typing.search } else { none }
}

// A letter only moves the highlight. If it opened a submenu, the next letter would search that one.
fn type_letter(edit chain: Chain, search: Search?, letter: Str, now: Duration) -> Typing? {
  depth = focus(chain)
  var next = copy search
  if not letter.is_empty() {
    (longer, found) =
      typeahead.advance(search, letter, chain.levels[depth].highlight, search_keys(chain, depth))
    if found is some(row) { chain.highlight(depth, row) }
    next = longer
  }

  Typing { search: try next, at: now, cursor: chain.cursor(depth) }
}

fn search_keys(chain: Chain, depth: Size) -> List<Str?> {
  require depth < chain.levels.size

  chain.entries(depth)
    .map(entry => if chain.is_enabled(entry) { some(entry.search_key[..]) } else { none })
}

// Enters the highlighted row's submenu, or else asks for that row to be chosen.
fn activate(edit chain: Chain, depth: Size, shown: Cursor, take choice: Request) -> Request {
  require depth < chain.levels.size

  if is_on_submenu(chain, depth) {
    enter_submenu(edit chain, depth, :forward)
    return :handle
  }

  // The key wasn't meant for a row that an overdue rest has only just highlighted.
  if chain.tip() == shown { choice } else { :handle }
}

// The depth of the panel that keys act on. That's the deepest, except that a nested submenu with no
// highlight leaves them with its parent, as when it has only opened under the pointer. It does have
// them if its focus is pinned, because a key entered it, or because it lost its highlight to a new
// list or to `set_enabled`.
pub fn focus(chain: Chain) -> Size {
  claim result < chain.levels.size
  claim result == chain.deepest()
    or (1 <= result == chain.deepest() - 1 and chain.levels[chain.deepest()].highlight is none)

  deepest = chain.deepest()
  level = chain.levels[deepest]
  if deepest >= 2 and level.highlight is none and not level.is_focus_pinned {
    deepest - 1
  } else {
    deepest
  }
}

// Whether the panel that keys acted on is still open, and hasn't lost its highlight.
pub spec fn keeps_focus(before: Chain, after: Chain) -> Bool {
  depth = focus(before)
  after.levels.get(depth) is some(level)
    and (level.highlight is none) == (before.levels[depth].highlight is none)
}

// A change leaves the keys with the same panel, unless it takes that panel's highlight away.
pub proof fn focus_follows(before: Chain, after: Chain) {
  require chain.has_followed(before, after)

  claim keeps_focus(before, after) == can_follow(focused_cursor(before), focused_cursor(after))

  chain.panels_differ(before)
  prove if keeps_focus(before, after) { focus(after) == focus(before) }
}

fn is_on_submenu(chain: Chain, depth: Size) -> Bool {
  require depth < chain.levels.size

  chain.highlighted(depth)?.kind is some(:submenu(_))
}

fn close_one(edit chain: Chain) {
  if chain.deepest() == 0 { chain.clear(0) } else { chain.close_beyond(chain.deepest() - 1) }
}

fn go_vertically(edit chain: Chain, depth: Size, direction: Direction) {
  require depth < chain.levels.size

  if depth > 0 {
    step(edit chain, depth, chain.levels[depth].highlight, direction)
  } else if is_on_submenu(chain, 0) {
    enter_submenu(edit chain, 0, direction)
  }
}

// If a drop-down was open, the next title's opens in its place.
fn go_along_bar(edit chain: Chain, direction: Direction) {
  was_open = chain.deepest() > 0
  step(edit chain, 0, chain.levels[0].highlight, direction)
  if was_open and is_on_submenu(chain, 0) { enter_submenu(edit chain, 0, :forward) }
}

fn enter_submenu(edit chain: Chain, depth: Size, direction: Direction) {
  if depth == chain.deepest() { chain.open_submenu() }
  chain.pin_focus()
  go_to_end(edit chain, chain.deepest(), direction)
}

// Highlights the first enabled row, or going backward, the last.
fn go_to_end(edit chain: Chain, depth: Size, direction: Direction) {
  require depth < chain.levels.size

  step(edit chain, depth, none, direction)
}

// Highlights the next enabled row after `from`, going around at the end.
fn step(edit chain: Chain, depth: Size, from: Size?, direction: Direction) {
  require depth < chain.levels.size

  enabled = chain.entries(depth).map(entry => chain.is_enabled(entry))
  found = match direction {
    :forward => ring.next(enabled, from)
    :backward => ring.previous(enabled, from)
  }

  if found is some(row) { chain.highlight(depth, row) }
}
