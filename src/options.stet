// The timings and distances that decide how the menus feel.
import ./geometry { Length }

pub type Delay = Duration where it > 0s

pub data Options {
  // A letter that's typed this long after the last one starts a new search.
  typing_pause: Delay = 1s,
  // A pointer that hasn't advanced toward the open submenu for this long is resting.
  rest_delay: Delay = 300ms,
  // How far an unsteady hand may move the pointer without meaning to.
  wobble: Length = 2,
  // How far the pointer may travel on its way to a submenu without coming any closer. Less makes a
  // sweep along the rows more prompt, and more forgives a crooked approach. A straight one may go
  // as far as it needs to.
  drift: Length = 12,
}
