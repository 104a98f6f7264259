// When a log gets no verdict, and which reason it's told.
part of diagnosis

pub proof fn thin_log_gets_no_verdict(log: CoolantLog, settings: Settings) {
  spec kept = kept_samples(log, settings)

  // A log with too few samples or a long gap gets no verdict, for the right reason.
  claim if kept.size < settings.min_samples {
    diagnose(log, settings) fails Refusal.too_few_samples(count) and count == kept.size
  } else if has_long_gap(log.samples, settings.max_gap) {
    diagnose(log, settings) fails Refusal.long_gap(from, to) and to - from > settings.max_gap
  } else {
    not diagnose(log, settings) fails Refusal.too_few_samples(_)
      and not diagnose(log, settings) fails Refusal.long_gap(_, _)
  }

  // A long gap's two times are those of neighboring samples, and it's the log's first such gap.
  claim if diagnose(log, settings) fails Refusal.long_gap(from, to) {
    any i in 1..log.samples.size {
      log.samples[i - 1].at == from
        and log.samples[i].at == to
        and not has_long_gap(log.samples[..i], settings.max_gap)
    }
  }
}

pub proof fn stopped_clock_gets_no_verdict(log: CoolantLog, settings: Settings) {
  // Nobody gets a verdict from a log whose clock stops, whatever `until` says.
  claim if has_stopped_clock(log, settings.max_gap) { diagnose(log, settings) fails _ }

  // Nobody is blamed for a clock that only repeats its last time once, or not at all.
  claim if diagnose(log, settings) fails Refusal.clock_stopped(_, readings) { readings >= 2 }

  // One repeat lasts as long as the pace, and a log with no long gap has a pace within the limit.
  if log.samples.size > 0 and not has_long_gap(log.samples, settings.max_gap) {
    time_is_within_gaps(log, settings.max_gap, log.samples.size - 1)
  }
}

// With no long gap, a log's pace is at most the limit.
proof fn time_is_within_gaps(log: CoolantLog, limit: Duration, index: Int) {
  require 0 <= index < log.samples.size, not has_long_gap(log.samples, limit)

  claim log.samples[index].at.micros() <= index * limit.micros()

  if index > 0 { time_is_within_gaps(log, limit, index - 1) }
}

pub proof fn fast_change_gets_no_verdict(log: CoolantLog, settings: Settings) {
  // Nobody gets a verdict from readings that no engine could give, however far apart they are in
  // the log.
  claim if changes_too_fast(log.samples) { diagnose(log, settings) fails _ }

  // The time that's named is that of the first sample that's too far from an earlier one.
  claim if diagnose(log, settings) fails Refusal.too_fast(time) {
    is_first_too_fast(log.samples, time)
  }
}

pub proof fn first_reason_is_given(log: CoolantLog, settings: Settings) {
  spec kept = kept_samples(log, settings)

  // A log that isn't thin gets a verdict, unless one of these reasons applies. It's told the first
  // that does.
  claim if kept.size >= settings.min_samples and not has_long_gap(log.samples, settings.max_gap) {
    start = kept[0].coolant
    end = kept[kept.size - 1].at
    ambient = ambient_of(log, settings)
    if has_stopped_clock(log, settings.max_gap) {
      diagnose(log, settings) fails Refusal.clock_stopped(time, readings)
        and time == log.samples[log.samples.size - 1].at
        and readings == log.repeats_after_last
    } else if changes_too_fast(log.samples) {
      diagnose(log, settings) fails Refusal.too_fast(_)
    } else if start > 50 {
      diagnose(log, settings) fails Refusal.warm_start(reading) and reading == start
    } else if not reaches(kept, start + 10) {
      diagnose(log, settings) fails Refusal.never_warmed(peak) and is_peak(peak, kept)
    } else if ambient > 60 {
      diagnose(log, settings) fails Refusal.impossible_ambient(reading) and reading == ambient
    } else if not reaches(kept, settings.opening)
        and end <= expected.warm_up_time(ambient, settings.opening) {
      diagnose(log, settings) fails Refusal.ended_early(ended, due)
        and ended == end
        and due == expected.warm_up_time(ambient, settings.opening)
    } else {
      diagnose(log, settings) returns _
    }
  }
}
