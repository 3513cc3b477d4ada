// The timings and distances that decide how the menus feel.
import ./geometry { Length }

pub type Delay = Duration where it > 0s

pub data Options {
  // A letter that's typed this long after the last one starts a new search.
  typing_pause: Delay = 1s,
  // How far an unsteady hand may move the pointer without meaning to.
  wobble: Length = 2,
}
