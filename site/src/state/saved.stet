// What a tab keeps across a reload. It's gone once the tab is closed.
import ../rules/gaps { Gaps }
import ../rules/limit as limits { Limit }
import ../rules/rate { Rate }
import ../rules/recording { Recording }
import ../rules/samples { Sample }
import ../rules/timings
import ../rules/wording { rate_number }

pub data Own { name: Text, recording: Recording, gaps: Gaps }

// No more frames than this could fit in the 5 MB or so that a browser allows.
const most_frames = 300_000

pub fn own() -> Own? {
  text = try Storage.get(:tab, "timings")
  parsed = timings.parse(text) catch _ { return none }
  Own { name: try Storage.get(:tab, "name"), recording: parsed.recording, gaps: parsed.gaps }
}

// Returns false if there's no room. Older timings go either way, so a reload can't bring them back.
pub fn keep_own(kept: Own) -> Bool {
  _ = Storage.set(:tab, "timings", none)
  kept.recording.frames.size <= most_frames
    and Storage.set(:tab, "name", kept.name)
    and Storage.set(:tab, "timings", timings.write(kept.recording, kept.gaps))
}

pub fn sample() -> Sample? { Sample.from_name(try Storage.get(:tab, "sample")) }
pub fn keep_sample(kept: Sample?) { _ = Storage.set(:tab, "sample", kept?.name) }

pub fn rate() -> Rate? { Rate.parse(try Storage.get(:tab, "rate")) }
pub fn keep_rate(kept: Rate) { _ = Storage.set(:tab, "rate", rate_number(kept)) }

pub fn limit() -> Limit? { limits.parse(try Storage.get(:tab, "limit")) }
pub fn keep_limit(kept: Limit?) { _ = Storage.set(:tab, "limit", limits.write(kept)) }
