// Plays a short recording of input to a menu bar, and prints what a user would see. To use it in a
// real program, pass your window's events to `App.feed`, and paint in `draw`.
import menus { Event, Item, Menus, Point }
import ./screen { Screen }

fn recent_files(names: [Str]) -> List<Item> { names.map(name => Item.command(name, "{name}.txt")) }

fn menu_bar() -> List<Item> {
  [
    Item.submenu("file", "File", [
      Item.command("new", "New").with_shortcut("Ctrl+N"),
      Item.submenu("recent", "Open Recent", recent_files(["notes", "plan", "taxes"])),
      Item.command("save", "Save"),
      Item.command("revert", "Revert").disabled(),
      Item.separator(),
      Item.command("quit", "Quit"),
    ]),
    Item.submenu("view", "View", [
      Item.checkbox("ruler", "Ruler", is_checked: true),
      Item.separator(),
      Item.radio("light", "Light", "theme", is_checked: true),
      Item.radio("dark", "Dark", "theme"),
      Item.radio("dusk", "Dusk", "theme"),
    ]),
  ]
}

type App { menus: Menus, now: Duration = 0s, screen: Screen = Screen.new(), pointer: Point? = none }

// This is all that an event loop has to do: pass the event on, act on a choice, and redraw.
fn App.feed(edit self, event: Event) {
  match @menus.handle(event, @now) {
    :chosen(id) => Console.print("Chose \"{id}\".\n")
    :handled => {}
    :ignored => {}  // The rest of your program would get the event here.
  }

  @redraw()
}

// Call this after each event, and after each change to the items.
fn App.redraw(edit self) { @screen = screen.draw(edit @menus) }

// A real program would wait for its next event or the deadline, whichever came first.
fn App.wait(edit self, time: Duration) {
  @now += time
  if @menus.deadline() is some(deadline) and deadline <= @now { @feed(:tick) }
}

fn App.play(edit self, caption: Str, events: [Event]) {
  Console.print(caption)
  for event in events {
    @wait(20ms)
    @pointer = if event is :move(at) | :press(at) { at } else { none }
    @feed(event)
  }

  @show()
}

fn App.show(self) {
  if @menus.is_active() { Console.print(@screen.text(@pointer)) }
}

fn main() {
  var app = App { menus: Menus.new(menu_bar()) }
  app.redraw()

  to_recent: List<Event> = [:press(Point { x: 20, y: 8 }), :move(Point { x: 60, y: 40 })]
  app.play("Press File, and drag down to Open Recent:", to_recent)
  app.play("Cut across Save. The submenu stays open:", [:move(Point { x: 110, y: 56 })])
  app.play("Let go on taxes.txt:", [
    :move(Point { x: 200, y: 72 }),
    :release(Point { x: 200, y: 72 }),
  ])

  app.play("Start the same way:", to_recent + [Event.move(Point { x: 110, y: 56 })])
  Console.print("But this time, rest on Save:")
  app.wait(500ms)
  app.show()

  app.play("Press Right, and type D twice:", [:key(:right), :key(:char('d')), :key(:char('d'))])
  app.wait(1s)
  app.play("Press Space:", [:key(:char(' '))])

  app.play("Press Left, type O, and press Right:", [:key(:left), :key(:char('o')), :key(:right)])
  Console.print("The program adds a recent file. The highlight follows notes.txt:")
  app.menus.set_items("recent", recent_files(["budget", "notes", "plan", "taxes"]))
  app.redraw()
  app.show()

  Console.print("It changes the label of Save:")
  app.menus.set_label("save", "Save budget.txt")
  app.redraw()
  app.show()
  app.play("Press Enter:", [:key(:enter)])
  app.play("With the menus closed, press Ctrl+N:", [:shortcut("Ctrl+N")])
}
