// The moves that someone can make, each of which keeps the other state in step.
import ../rules/analysis { Subset }
import ../rules/hitches { Hitch }
import ../rules/limit { Limit }
import ../rules/rate { Rate }
import ../rules/samples { Sample }
import ../rules/span { Span }
import ./camera
import ./saved { Own }
import ./selection
import ./session

// With no stutter chosen, the steps go to those on either side of the close-up's middle.
live upcoming: Int =
  session.analysis.stutters.partition_point(it => it.start < camera.shown.middle())

live before = selection.stutter_at else @upcoming
live onward = selection.stutter_at.map(at => at + 1) else @upcoming
pub live previous: Int? = selection.left.last_where(at => at < @before)
pub live next: Int? = selection.left.first_where(at => at >= @onward)

// Opens a sample, or with none, the person's own timings.
pub fn open(sample: Sample?) {
  session.open(sample)
  selection.set_subset(:all)
  selection.choose(selection.worst_hitch())
  camera.jump_to(camera.framing(selection.worst_hitch()))
}

pub fn open_own(own: Own) {
  session.keep_own(own)
  open(none)
}

// The close-up stays put, so that the same frames can be compared from one rate to the next.
pub fn set_rate(rate: Rate) {
  session.set_rate(rate)
  selection.set_subset(:all)
}

// Like a new rate, a new limit leaves the close-up where it is.
pub fn set_limit(limit: Limit?) {
  if limit == session.limit { return }

  // If either limit hides the stutter that was chosen, it mustn't come back by itself.
  selection.forget_if_hidden()
  session.set_limit(limit)
  selection.forget_if_hidden()
  selection.set_subset(:all)
}

pub fn toggle_subset(subset: Subset) {
  if selection.subset == subset {
    selection.set_subset(:all)
  } else {
    selection.set_subset(subset)
    go_to(session.analysis.worst(subset, limit: session.limit))
  }
}

pub fn go_to_hitch(hitch: Hitch) {
  selection.choose(hitch)
  camera.fly_to(camera.framing(hitch))
}

pub fn go_to(stutter: Int?) {
  if stutter is some(at) { go_to_hitch(session.analysis.stutters[at].worst_hitch()) }
}

// Goes to the hitch of judder that's nearest to the close-up's middle, if there's any.
pub fn go_to_judder() {
  middle = session.display.rate.tick_by(camera.shown.middle())
  nearest = session.analysis.judder.min_by(hitch => (hitch.to_tick - middle).abs())
  if nearest is some(hitch) { go_to_hitch(hitch) }
}

// Goes to the hitch that was clicked in a drawing of `span`. Returns false if none is near.
pub fn pick(subset: Subset, limit: Limit?, span: Span, click: PointerEvent) -> Bool {
  pixels = if click.touch { 14.0 } else { 5.0 }
  time = span.time_at(click.x / click.width)
  reach = span.time_at(pixels / click.width) - span.from
  hitch = session.analysis.hitch_near(subset, session.display.rate, time, reach, limit: limit)
    else return false
  go_to_hitch(hitch)
  true
}
