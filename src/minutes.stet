// Sets of minutes on the timeline. A minute is a number, counted from 1970-01-01 00:00 UTC.

// The minutes from `start` up to, but not including, `end`. Where a name or a comment says so,
// they're minutes as one clock reads them. A run of days is never a Span, but a `calendar.Days`.
pub data Span { start: Int, end: Int } where start < end

// Returns none if there are no minutes from `start` to `end`.
pub fn Span.between(start: Int, end: Int) -> Span? {
  if start < end { Span { start, end } } else { none }
}

pub fn Span.has(self, minute: Int) -> Bool { @start <= minute < @end }

pub fn Span.length(self) -> Int { @end - @start }

pub fn Span.moved_by(self, minutes: Int) -> Span {
  Span { start: @start + minutes, end: @end + minutes }
}

pub fn Span.overlap(self, other: Span) -> Span? {
  Span.between(max(@start, other.start), min(@end, other.end))
}

pub spec fn is_in(minute: Int, spans: [Span]) -> Bool {
  any span in spans { span.start <= minute < span.end }
}

// The spans are in order, and no two of them touch.
pub spec fn are_apart(spans: [Span]) -> Bool {
  every i in 0..spans.size {
    every j in 0..i { spans[j].end < spans[i].start }
  }
}

// A set of minutes, kept as its longest unbroken runs. So bars that touch become one run, and a
// minute that's added twice is there once.
pub type Minutes { pub readonly runs: List<Span> }
  claim are_apart(@runs)

pub spec fn Minutes.has(self, minute: Int) -> Bool { is_in(minute, @runs) }

pub proof fn runs_are_whole(set: Minutes) {
  claim every run in set.runs { set.has(run.start) and set.has(run.end - 1) }
  claim every run in set.runs { not set.has(run.start - 1) and not set.has(run.end) }
}

// The spans may overlap, and may be in any order.
pub fn Minutes.of(spans: [Span]) -> Minutes {
  claim every minute: Int { result.has(minute) == is_in(minute, spans) }

  var sorted = copy spans
  sorted.sort_by_int(span => span.start)
  var runs = List<Span>()
  for at, span in sorted {
    // The spans are in order, so only the last run can touch the next one.
    invariant are_apart(runs)
    invariant every minute: Int { is_in(minute, runs) == is_in(minute, sorted[..at]) }
    invariant every run in runs {
      every i in at..sorted.size { run.start <= sorted[i].start }
    }

    if runs.last() is some(last) and span.start <= last.end {
      runs[runs.size - 1] = Span { start: last.start, end: max(last.end, span.end) }
    } else {
      runs.push(span)
    }
  }

  Minutes { runs }
}

// Returns the minutes that are inside `window`, without visiting the runs that are outside it.
pub fn Minutes.within(self, window: Span) -> Minutes {
  claim every minute: Int {
    result.has(minute) == (@has(minute) and window.start <= minute < window.end)
  }

  Minutes.of(@touching(window).filter_map(run => run.overlap(window)))
}

// Returns the whole of each run that has a minute inside `window`.
pub fn Minutes.touching(self, window: Span) -> [Span] {
  claim every run: Span {
    result.has(run) == (@runs.has(run) and window.start < run.end and run.start < window.end)
  }

  claim are_apart(result)

  first = @runs.partition_point(run => run.end <= window.start)
  end = @runs.partition_point(run => run.start < window.end)
  @runs[first..end]
}

pub fn Minutes.without(self, other: Minutes) -> Minutes {
  claim every minute: Int {
    result.has(minute) == (@has(minute) and not other.has(minute))
  }

  var left = List<Span>()
  for at, run in @runs {
    invariant every minute: Int {
      is_in(minute, left) == (is_in(minute, @runs[..at]) and not other.has(minute))
    }

    left.append(other.missing_from(run))
  }

  Minutes.of(left)
}

pub fn Minutes.shared_with(self, other: Minutes) -> Minutes {
  claim every minute: Int { result.has(minute) == (@has(minute) and other.has(minute)) }

  @without(@without(other))
}

// Returns the parts of `window` that aren't in the set.
fn Minutes.missing_from(self, window: Span) -> List<Span> {
  claim every minute: Int {
    is_in(minute, result) == (window.start <= minute < window.end and not @has(minute))
  }

  runs = @touching(window)
  var missing = List<Span>(), start = window.start
  for at, run in runs {
    invariant start == if at == 0 { window.start } else { runs[at - 1].end }
    invariant every minute: Int {
      is_in(minute, missing) == (window.start <= minute < start and not is_in(minute, runs))
    }

    if Span.between(start, run.start) is some(hole) { missing.push(hole) }
    start = run.end
  }

  if Span.between(start, window.end) is some(hole) { missing.push(hole) }
  missing
}

pub fn Minutes.has_any_of(self, window: Span) -> Bool {
  claim result == any minute in window.start..window.end { @has(minute) }

  run = @touching(window).first() else return false
  prove @has(max(run.start, window.start))
  true
}

// Returns the longest first part of `window` that's all in the set, or all outside it.
pub fn Minutes.until_change(self, window: Span) -> Span {
  claim result.start == window.start and result.end <= window.end
  claim every minute in result.start..result.end { @has(minute) == @has(window.start) }
  claim result.end == window.end or @has(result.end) != @has(window.start)

  run = @touching(window).first() else return window
  end = if run.start > window.start { run.start } else { min(run.end, window.end) }
  Span { start: window.start, end }
}

// Returns the minutes of `span` that are `ahead` minutes before one of the set's.
pub fn Minutes.moved_back(self, span: Span, ahead: Int) -> List<Span> {
  claim every minute: Int {
    is_in(minute, result) == (span.has(minute) and @has(minute + ahead))
  }

  runs = @within(span.moved_by(ahead)).runs
  moved = runs.map(run => run.moved_by(-ahead))
  prove every minute: Int { is_in(minute, moved) == is_in(minute + ahead, runs) }
  moved
}

pub fn Minutes.is_empty(self) -> Bool { @runs.is_empty() }

// Returns how many minutes of `window` are in the set.
pub fn Minutes.count_in(self, window: Span) -> Int {
  claim result == range_list(window.start, window.end).count(minute => @has(minute))

  runs = @within(window).runs
  prove every run in runs { is_in(run.start, runs) and is_in(run.end - 1, runs) }
  proof lengths_add_up(runs, window.start, window.end)
  runs.sum(run => run.end - run.start)
}

proof fn lengths_add_up(runs: [Span], start: Int, end: Int) {
  require are_apart(runs), start <= end
  require every run in runs { start <= run.start and run.end <= end }
  claim runs.sum(run => run.end - run.start)
    == range_list(start, end).count(minute => is_in(minute, runs))

  if runs.last() is some(last) {
    earlier = runs[..runs.size - 1]
    lengths_add_up(earlier, start, last.start)
    range_list_join(start, last.start, end)
    range_list_join(last.start, last.end, end)
    count_same(
      range_list(start, last.start),
      minute => is_in(minute, earlier),
      minute => is_in(minute, runs),
    )
    prove range_list(last.end, end).count(minute => is_in(minute, runs)) == 0
  }
}
