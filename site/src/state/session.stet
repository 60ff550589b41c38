// The recording that's open, the refresh rate, and what follows from the two.
import ../rules/analysis { analyze }
import ../rules/display { Display }
import ../rules/pace { Pace }
import ../rules/rate { Rate, hertz }
import ../rules/samples { Sample, generate }
import ../rules/span { Span }

pub var sample = Sample.open_world
pub var display = Display { recording: generate(:open_world), rate: hertz(60) }

pub live pace = Pace.of(@display.recording)
pub live analysis = analyze(@display, @pace)
pub live whole = Span { from: 0, to: @display.duration() }

// About how long a frame usually stays on screen.
pub live usual_hold = max(@pace.overall_interval(), @display.rate.interval())

pub fn open(sample: Sample) {
  @sample = sample
  @display.recording = generate(sample)
}

pub fn set_rate(rate: Rate) { @display.set_rate(rate) }
