// The recording that's open, the refresh rate, the limit on freezes, and what follows from them.
import widgets/toasts
import ../rules/analysis { Subset, analyze }
import ../rules/display { Display }
import ../rules/gaps { Gaps }
import ../rules/limit { Limit }
import ../rules/pace { Pace }
import ../rules/rate { Rate, hertz }
import ../rules/samples { Sample, generate }
import ../rules/span { Span }
import ../rules/recording { Recording }
import ./saved { Own }

// Someone's own timings are kept while they look at a sample. `sample` is none while they're open.
pub var own = saved.own()
pub var sample = if @own is none { some(saved.sample() else :open_world) } else { saved.sample() }
pub var display = Display { recording: load(), rate: saved.rate() else hertz(60) }
pub var limit = saved.limit()

// Someone's own timings are shown just as they were kept.
tested claim if @sample is none { @own?.recording == @display.recording }

// A generated session has no times that were filled in.
pub live gaps: Gaps = if (@sample, @own) is (none, some(own)) { own.gaps } else { Gaps {} }

pub live pace = Pace.of(@display.recording)
pub live analysis = analyze(@display, @pace)
pub live left = left_in(:all)
pub live hidden_count = @analysis.hidden_count(@limit)
pub live verdict = @analysis.verdict(limit: @limit)
pub live whole = Span { from: 0, to: @display.duration() }

// About how long a frame usually stays on screen.
pub live usual_hold = max(@pace.overall_interval(), @display.rate.interval())

// The positions of a subset's stutters that the limit doesn't hide.
pub fn left_in(subset: Subset) -> List<Int> { @analysis.left(subset, @limit) }

fn load() -> Recording {
  if @sample is some(sample) { return generate(sample) }
  @own?.recording else panic("own timings are only offered once there are some")
}

pub fn open(sample: Sample?) {
  @sample = sample
  @display.recording = load()
  saved.keep_sample(sample)
}

pub fn keep_own(kept: Own) {
  @own = kept
  if not saved.keep_own(kept) {
    toasts.show("There's no room to keep these timings, so a reload will lose them.")
  }
}

pub fn set_rate(rate: Rate) {
  claim @display.rate == rate and identical(@display.recording, old @display.recording)
  claim identical(@own, old @own) and @sample == old @sample

  @display.set_rate(rate)
  saved.keep_rate(rate)
}

pub fn set_limit(limit: Limit?) {
  // The totals, the judder, the slowdowns and a download all follow from these.
  claim @limit == limit and identical(@display, old @display)
  claim identical(@own, old @own) and @sample == old @sample

  @limit = limit
  saved.keep_limit(limit)
}
