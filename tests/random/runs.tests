// Works random menus with random input, and checks each step. Some runs change the items as they
// go, and some give them shortcuts.
import menus { Event, InvalidTree, Item, Menus, Outcome, Point }
import random { Rng }
import ../helpers { User, draw }
import ./checks { check_highlights, check_item, check_panels, check_without_tick }
import ./inputs { ItemMaker, any_event, any_label, any_shortcut }
import ./model { Model, flatten }

// How often a run has met each thing that it's meant to try.
data Tally {
  choices: Int = 0,
  rests: Int = 0,
  refusals: Int = 0,
  moved_highlights: Int = 0,
  shortcut_choices: Int = 0,
  shut_in_shortcuts: Int = 0,
  shortcut_refusals: Int = 0,
}

type Run {
  rng: Rng,
  maker: ItemMaker,
  model: Model,
  user: User,
  pointer: Point = Point { x: 0, y: 0 },
  // Whether the menus took the last press, and haven't had its release.
  is_held: Bool = false,
  tally: Tally = Tally {},
}

fn play(seed: u32, has_changes: Bool = false, has_shortcuts: Bool = false) -> Tally {
  var rng = random.new(seed), maker = ItemMaker { has_shortcuts }
  bar = maker.grow(edit rng)
  var run = Run { rng, maker, model: Model.new(bar), user: User.new(bar) }
  for _ in 0..150 {
    if has_changes and run.one_in(8) { run.replace_list() }
    if has_changes and run.one_in(12) { run.relabel() }
    if run.one_in(12) { run.set_enabled() }
    if run.one_in(6) { run.set_checked() }
    if run.one_in(60) { run.close() }
    if run.one_in(4) { run.rest() }
    if has_shortcuts and run.one_in(4) { run.press_shortcut() }

    // Most input would be ignored otherwise.
    if not run.user.menus.is_active() and not run.one_in(4) { run.press_bar() }
    run.send_any_event()
  }

  run.tally
}

fn Run.one_in(edit self, count: Int) -> Bool { @rng.below(count) == 0 }

fn Run.any_id(edit self) -> Text? { @rng.choice(@model.known.keys()) }

// Replaces the items of a panel, which is usually an open one.
fn Run.replace_list(edit self) {
  before = copy @model
  menus = copy @user.menus
  were = menus.panels()
  open = were.filter_map(panel => panel.highlight.map(row => panel.rows[row].id))
  id = @rng.choice(if @one_in(4) { @model.known.keys() } else { open })
  top: Text? = if id is some(one) and @model.item(one).shape is :submenu and not @one_in(6) {
    one
  } else {
    none
  }

  items = @maker.vary(edit @rng, @model, top)
  given = flatten(items, top)
  objections = @model.objections(top, given)
  if give(edit @user.menus, top, items) is some(reason) {
    expect objections.has(reason) and @user.menus == menus
    @tally.refusals += 1
    if reason is :duplicate_shortcut(_) { @tally.shortcut_refusals += 1 }
    return
  }

  expect objections.is_empty() and @user.menus.deadline() == menus.deadline()
  @model.note_items(top, given)
  panels = @user.menus.panels()
  check_highlights(before, were, @model, panels)
  for known_id in before.known.keys() + @model.known.keys() {
    check_item(@model, @user.menus, known_id)
  }

  for depth, panel in panels {
    if panel.highlight is some(row) and were[depth].highlight != row {
      @tally.moved_highlights += 1
    }
  }

  draw(edit @user.menus)
  var again = copy @user.menus
  expect give(edit again, top, items) is none and again == @user.menus
}

fn give(edit menus: Menus, top: Text?, items: [Item]) -> InvalidTree? {
  if top is some(id) {
    menus.set_items(id, copy items) catch InvalidTree(reason) { return reason }
  } else {
    menus.set_bar(copy items) catch reason { return reason }
  }

  none
}

fn Run.relabel(edit self) {
  id = @any_id() else return
  @model.item(id).label = any_label(edit @rng)
  @user.menus.set_label(id, @model.item(id).label)
}

fn Run.set_enabled(edit self) {
  id = @any_id() else return
  is_enabled = not @one_in(3)
  @model.item(id).is_enabled = is_enabled
  @user.menus.set_enabled(id, is_enabled)
}

fn Run.set_checked(edit self) {
  id = @any_id() else return
  if not @model.item(id).is_checkable() { return }
  is_checked = @one_in(2)
  @model.note_mark(id, is_checked)
  @user.menus.set_checked(id, is_checked)
}

fn Run.close(edit self) {
  @user.menus.close()
  @is_held = false
}

fn Run.rest(edit self) {
  if @user.menus.deadline() is not none { @tally.rests += 1 }
  @user.wait(300ms)
  expect @user.menus.deadline() is none
}

// Presses a shortcut, and looks for its item among them all.
fn Run.press_shortcut(edit self) {
  shortcut = any_shortcut(edit @rng, @model)
  owners = @model.known.keys().filter(id => shortcut != "" and @model.item(id).shortcut == shortcut)
  expect owners.size <= 1

  check_without_tick(@user.menus, :shortcut(shortcut))
  var settled = copy @user.menus
  _ = settled.handle(:tick, @user.now + 10ms)
  outcome = @send(:shortcut(shortcut))
  if owners is [id] and @model.can_reach(id) {
    expect outcome == :chosen(id) and @user.sees() == "_" and @user.menus.deadline() is none
    @accept_choice(id)
    @tally.shortcut_choices += 1
  } else {
    expect outcome == if settled.is_active() { :handled } else { :ignored }
    expect @user.menus.panels() == settled.panels() and @user.menus.deadline() == settled.deadline()
    if owners is [id] and @model.item(id).is_enabled { @tally.shut_in_shortcuts += 1 }
  }

  for id in @model.known.keys() { check_item(@model, @user.menus, id) }
  check_panels(@model, @user.menus.panels())
}

fn Run.press_bar(edit self) {
  @pointer = Point { x: @rng.below(240), y: 10 }
  _ = @send(:press(@pointer))
}

fn Run.send_any_event(edit self) {
  event = any_event(edit @rng, edit @pointer)
  check_without_tick(@user.menus, event)
  if @send(event) is :chosen(id) {
    @accept_choice(id)
    @tally.choices += 1
  }

  check_panels(@model, @user.menus.panels())
}

fn Run.accept_choice(edit self, id: Str) {
  expect @model.can_reach(id) and @model.item(id).shape is not :submenu
  @model.note_choice(id)
}

// Sends an event, and checks what it does to the deadline and to the press that's held.
fn Run.send(edit self, event: Event) -> Outcome {
  panels = @user.menus.panels()
  deadline = @user.menus.deadline()
  outcome = @user.send(event)
  if event is :press(_) { @is_held = outcome == :handled }
  if event is :release(_) {
    expect (outcome != :ignored) == replace(edit @is_held, false)
  }

  if deadline is some(due) and due <= @user.now { return outcome }

  is_idle = outcome is not :chosen(_) and @user.menus.panels() == panels
  if event is :key(_) | :shortcut(_) {
    expect @user.menus.deadline() == if is_idle { deadline } else { none }
  }

  if event is :release(_) and outcome == :ignored {
    expect is_idle and @user.menus.deadline() == deadline
  }

  outcome
}

test "the chain, the marks and the choices follow the rules, whatever happens" (seed: u32) {
  _ = play(seed)
}

test "the chain, the marks and the choices follow the rules, whatever changes come between events" (
  seed: u32,
) {
  _ = play(seed, has_changes: true)
}

test "a shortcut chooses just the item that has it now, if that can be reached" (seed: u32) {
  _ = play(seed, has_changes: true, has_shortcuts: true)
}

test "the random runs do choose items and come to rest" {
  counts = List.filled_by(100, seed => play(u32(seed)))
  expect counts.sum(count => count.choices) > 200 and counts.sum(count => count.rests) > 20
}

test "the random runs with changes do refuse some, and move highlights" {
  counts = List.filled_by(50, seed => play(u32(seed), has_changes: true))
  expect counts.sum(count => count.choices) > 100 and counts.sum(count => count.refusals) > 50
  expect counts.sum(count => count.moved_highlights) > 50
}

test "the random runs with shortcuts choose by them, meet disabled submenus and refuse shared ones" {
  counts = List.filled_by(50, seed => play(u32(seed), has_changes: true, has_shortcuts: true))
  expect counts.sum(count => count.shortcut_choices) > 100
  expect counts.sum(count => count.shut_in_shortcuts) > 30
  expect counts.sum(count => count.shortcut_refusals) > 30
}
