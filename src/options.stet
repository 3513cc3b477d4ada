// The timings and distances that decide how the menus feel.

pub type Delay = Duration where it > 0s

pub data Options {
  // A letter that's typed this long after the last one starts a new search.
  typing_pause: Delay = 1s,
}
