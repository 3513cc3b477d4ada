// Judges whether the pointer is only crossing a row on its way to an open submenu.
//
// One move says little, since a slow mouse reports even a diagonal as steps of one pixel across or
// down. So a trip is judged as a whole, from the point at which it began.
import ./geometry { Point, Rect }
import ./heading { heads_for, is_on_way }
import ./options { Options }

// The pointer's progress toward one panel. `nearest` is where it last made progress, and `drifted`
// is how far it has gone from there without making more.
data Course { target: Rect, origin: Point, nearest: Point, drifted: Int = 0 }

type Verdict = advanced(Course) | lingered | turned_away

// A run of moves over rows that haven't been given the highlight. `deadline` is when the pointer
// will count as resting, unless it advances first.
pub type Trip { courses: List<Course>, pub readonly deadline: Duration, has_changed: Bool = false }

// A change to the items may move or resize the targets. The next move has to carry its progress
// over to them, or a run of changes would make each tremble look like a new advance.
pub fn Trip.note_change(edit self) { @has_changed = true }

// Whether the trip, if there is one, hasn't yet come nearer to the target than this.
pub spec fn has_kept_back(trip: Trip?, target: Rect, distance: Int) -> Bool {
  if trip is some(so_far) {
    every course in so_far.courses {
      if course.target == target or so_far.has_changed {
        target.distance(course.nearest) >= distance
      }
    }
  }
}

// Whether a move points straight at the target, and ends nearer to it than the trip has yet been.
pub spec fn gains_ground(trip: Trip?, from: Point, to: Point, target: Rect) -> Bool {
  heads_for(from, to, target)
    and target.distance(to) < target.distance(from)
    and has_kept_back(trip, target, target.distance(to) + 1)
}

// Continues a trip or begins one. Returns none if this move isn't heading for any of the targets.
pub fn follow(
  trip: Trip?,
  from: Point,
  to: Point,
  targets: [Rect],
  now: Duration,
  options: Options,
) -> Trip? {
  claim if targets.any(target => heads_for(from, to, target)) { result is not none }
  claim if result is some(next) {
    next.deadline == now + options.rest_delay or next.deadline == trip?.deadline
  }

  // A trip never records more progress than the pointer has made.
  claim every target: Rect, distance: Int {
    if has_kept_back(trip, target, distance)
        and distance <= min(target.distance(from), target.distance(to)) {
      has_kept_back(result, target, distance)
    }
  }

  // An advance puts the deadline off, and leaves the next one free to do the same.
  claim every target: Rect {
    if gains_ground(trip, from, to, target) {
      has_kept_back(result, target, target.distance(to))
        and if targets.has(target) { result?.deadline == now + options.rest_delay }
    }
  }

  var courses = List<Course>(), has_advanced = false, is_on_course = false
  for index, target in targets {
    invariant has_advanced
      or every earlier in targets[..index] { not gains_ground(trip, from, to, earlier) }

    course = if trip is some(so_far)
        and so_far.courses.get(index) is some(known)
        and (known.target == target or so_far.has_changed) {
      if known.target == target { known } else { Course { ..known, target, origin: from } }
    } else {
      Course { target, origin: from, nearest: from }
    }

    verdict = course.judge(from, to, options)
    courses.push(if verdict is :advanced(next) { next } else { course })
    if verdict is :advanced(_) { has_advanced = true }
    if verdict is not :turned_away { is_on_course = true }
  }

  if not is_on_course { return none }
  deadline = if trip is some(so_far) and not has_advanced {
    so_far.deadline
  } else {
    now + options.rest_delay
  }

  Trip { courses, deadline }
}

// Only new ground counts as an advance, or a trembling hand would never be at rest. That includes
// ground that's no farther off, since a steep approach takes many steps down for each one across.
fn Course.judge(self, from: Point, to: Point, options: Options) -> Verdict {
  claim if heads_for(from, to, @target) { result is not :turned_away }
  claim if result is :advanced(next) { next.target == @target }
  claim if heads_for(from, to, @target) and @target.distance(to) < @target.distance(@nearest) {
    result is :advanced(next) and next.nearest == to
  }

  // A hand that trembles in one place runs out of advances, since each has to set a record.
  claim if result is :advanced(next) and to.distance(@nearest) <= 2 * options.wobble {
    @target.distance(next.nearest) < @target.distance(@nearest)
      or (next.nearest == @nearest and @drifted < next.drifted <= 2 * options.wobble)
  }

  tremble = 2 * options.wobble  // A wobble can go either way, and on both axes.
  gain = @target.distance(@nearest) - @target.distance(to)
  step_gain = @target.distance(from) - @target.distance(to)
  drifted = to.distance(@nearest)

  // Ground that was lost in a slip is written off once the pointer has left that place behind.
  is_progress = gain > 0 or (step_gain > 0 and drifted > tremble)

  if is_on_way(@origin, to, @target, options.wobble) {
    if is_progress { return :advanced(Course { ..self, nearest: to, drifted: 0 }) }

    // Rounding to pixels makes a steep line look like a sweep along the rows, until it has run on
    // for longer than any line to the target could.
    is_sweeping = drifted > options.drift and not is_on_way(@nearest, to, @target, 1)
    has_backed_off = -gain > tremble
    if not is_sweeping and not has_backed_off {
      return if step_gain >= 0 and drifted > @drifted {
        :advanced(Course { ..self, drifted })
      } else {
        :lingered
      }
    }
  }

  // Wherever the pointer has been, a move that points at the target hasn't turned away.
  if not is_on_way(from, to, @target, 0) { return :turned_away }
  if is_progress {
    :advanced(Course { target: @target, origin: from, nearest: to })
  } else {
    :lingered
  }
}
