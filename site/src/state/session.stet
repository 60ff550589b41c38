// The recording that's open, the refresh rate, and what follows from the two.
import ../rules/analysis { analyze }
import ../rules/display { Display }
import ../rules/pace { Pace }
import ../rules/rate { Rate, hertz }
import ../rules/samples { Sample, generate }
import ../rules/span { Span }
import ../rules/recording { Recording }

pub data Own { name: Text, recording: Recording }

// Someone's own timings are kept while they look at a sample. `sample` is none while they're open.
pub var own: Own? = none
pub var sample: Sample? = Sample.open_world
pub var display = Display { recording: generate(:open_world), rate: hertz(60) }

pub live pace = Pace.of(@display.recording)
pub live analysis = analyze(@display, @pace)
pub live whole = Span { from: 0, to: @display.duration() }

// About how long a frame usually stays on screen.
pub live usual_hold = max(@pace.overall_interval(), @display.rate.interval())

pub fn open(sample: Sample?) {
  @display.recording = if sample is some(chosen) {
    generate(chosen)
  } else {
    @own?.recording else return
  }

  @sample = sample
}

pub fn keep_own(name: Str, recording: Recording) { @own = Own { name, recording } }

pub fn set_rate(rate: Rate) { @display.set_rate(rate) }
