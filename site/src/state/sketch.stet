// The line that the player is drawing.
import extra/undo
import ../rules/carousel { Tick }
import ../rules/route { Route }
import ../rules/spot { Spot }
import ./lookout
import ./playback
import ./progress

// A press this near the line takes hold of it.
const press_reach = 500

// A drag back along the last few steps, within this distance of them, rubs them out.
const retrace_reach = 250
const retrace_steps = 15

const wait_ticks = 6
const steps_per_key = 3

// A stroke lasts from a press until its release, and is one step to undo.
data Stroke { pointer: Int, before: Route, first_step: Tick }

pub var route = Route(progress.round.start)
var history = undo.History<Route>.new()
var stroke: Stroke? = none

pub live is_blank = @route.ticks() == 0
pub live can_draw = playback.showing == :plan
pub live can_extend = @can_draw and @route.ticks() < progress.round.music
pub live can_undo = @can_draw and @history.can_undo()

// The rules are proved of any line in any round. These check that the page gives them the right
// ones.
tested claim @route.start() == progress.round.start
tested claim @route.ticks() <= progress.round.music

tested claim every step in 1..=@route.ticks() {
  if @route.waits[step] {
    @route.spots[step] == progress.round.carousel.carry(@route.spots[step - 1])
  }
}

// A press on the line cuts it there, and a press anywhere else extends it.
pub fn press(pointer: Int, spot: Spot) {
  if not @can_draw { return }
  if @stroke is some(stroke) and stroke.pointer != pointer { return }
  finish_stroke()
  before = copy @route
  if @route.step_near(spot, press_reach) is some(step) {
    if @route.tip().distance_to(spot) > press_reach { @route.cut_to(step) }
  } else {
    @route.head_for(spot, progress.round.music)
  }

  @stroke = Stroke { pointer, before, first_step: @route.ticks() }
  show_tip()
}

pub fn drag(pointer: Int, spot: Spot) {
  held = @stroke else return
  if held.pointer != pointer { return }

  // A hand seldom lands exactly on the tip. If the line followed it at once, it would get a kink.
  if @route.ticks() == held.first_step and @route.tip().distance_to(spot) <= press_reach { return }
  recent = max(held.first_step, @route.ticks() - retrace_steps)
  if @route.step_near(spot, retrace_reach, from: recent) is some(step) and step < @route.ticks() {
    @route.cut_to(step)
  } else {
    @route.head_for(spot, progress.round.music)
  }

  show_tip()
}

pub fn release(pointer: Int) {
  if @stroke?.pointer == pointer { finish_stroke() }
}

// A stroke that the browser interrupts leaves no mark.
pub fn cancel(pointer: Int) {
  if @stroke is some(stroke) and stroke.pointer == pointer {
    @route = stroke.before
    @stroke = none
  }
}

pub fn finish_stroke() {
  finished = @stroke.take() else return
  if finished.before != @route { @history.record(finished.before) }
}

// Makes a change that's one step to undo.
fn change(make_change: fn(edit Route)) {
  if not @can_draw { return }
  finish_stroke()
  var changed = @route
  make_change(edit changed)
  if changed != @route { @history.record(@route) }
  @route = changed
  show_tip()
}

pub fn wait() {
  change(line => line.wait(wait_ticks, progress.round.carousel, progress.round.music))
}

pub fn steer(degrees: F64) {
  change(line => line.steer(degrees, steps_per_key, progress.round.music))
}

pub fn back_up() {
  change(line => line.cut_to(max(line.ticks() - steps_per_key, 0)))
}

pub fn clear() { change(line => line.cut_to(0)) }

// Begins a new round's line.
pub fn start_over() {
  @route = Route(progress.round.start)
  @stroke = none
  @history.clear()
}

pub fn undo_last() {
  if not @can_draw { return }
  finish_stroke()
  @history.undo(edit @route)
  show_tip()
}

// Drawing is always done on the still picture.
fn show_tip() {
  playback.seek(0)
  lookout.follow(@route.tip())
}
