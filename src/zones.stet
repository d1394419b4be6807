// What one place's clock shows at each minute of the timeline.
import ./calendar { Offset }
import ./minutes { Span }

// A time during which the clock doesn't change, and is `offset` minutes ahead of UTC.
pub data Stretch { span: Span, offset: Offset }

// A zone knows its clock only from the start of its first stretch to the end of its last.
pub type Zone { pub readonly name: Text, pub readonly stretches: List<Stretch> }
  claim @stretches.size > 0
  claim every i in 1..@stretches.size { @stretches[i - 1].span.end == @stretches[i].span.start }

// Returns a zone whose clock never changes.
pub fn Zone.new(name: Str, stretch: Stretch) -> Zone { Zone { name, stretches: [stretch] } }

// Changes the clock to `offset` as it reaches `reading`. The zone still ends at the same reading.
// Returns false unless the change is after the one before, and both clocks' readings are between
// the zone's first and last.
pub fn Zone.add_change(edit self, reading: Int, offset: Offset) -> Bool {
  last = @stretches[@stretches.size - 1]
  minute = reading - last.offset
  end = last.span.end + last.offset - offset
  before = Span.between(last.span.start, minute) else return false
  after = Span.between(minute, end) else return false
  if minute >= last.span.end or minute + offset < @first_reading() { return false }

  @stretches[@stretches.size - 1] = Stretch { span: before, offset: last.offset }
  @stretches.push(Stretch { span: after, offset })
  true
}

pub fn Zone.first_minute(self) -> Int { @stretches[0].span.start }

fn Zone.first_reading(self) -> Int { @stretches[0].span.start + @stretches[0].offset }

pub spec fn Zone.has_clock_at(self, minute: Int) -> Bool {
  any stretch in @stretches { stretch.span.start <= minute < stretch.span.end }
}

pub fn Zone.knows(self, window: Span) -> Bool {
  claim result == every minute in window.start..window.end { @has_clock_at(minute) }

  @stretches[0].span.start <= window.start
    and window.end <= @stretches[@stretches.size - 1].span.end
}

// Returns the stretches, cut to fit `window`.
pub fn Zone.stretches_in(self, window: Span) -> List<Stretch> {
  @stretches.filter_map(stretch => {
    Stretch { span: try stretch.span.overlap(window), offset: stretch.offset }
  })
}

// Returns stretches for all of `window`, even where it's outside the table.
pub fn Zone.stretches_over(self, window: Span) -> List<Stretch> {
  claim every minute: Int {
    window.has(minute) == any stretch in result { stretch.span.has(minute) }
  }

  claim every stretch in result { @keeps_to(stretch) }

  first = @stretches[0]
  last = @stretches[@stretches.size - 1]
  var stretches = @stretches_in(window)
  prove every minute: Int {
    (window.has(minute) and @has_clock_at(minute))
      == any stretch in stretches { stretch.span.has(minute) }
  }

  prove every minute in first.span.start..last.span.end { @has_clock_at(minute) }
  prove every stretch in stretches { @keeps_to(stretch) } by { keeps_its_offset(self, stretch) }
  if Span.between(window.start, min(window.end, first.span.start)) is some(span) {
    stretches.push(Stretch { span, offset: first.offset })
  }

  if Span.between(max(window.start, last.span.end), window.end) is some(span) {
    stretches.push(Stretch { span, offset: last.offset })
  }

  stretches
}

// The clock runs at the stretch's offset for all of it.
pub spec fn Zone.keeps_to(self, stretch: Stretch) -> Bool {
  every minute in stretch.span.start..stretch.span.end {
    @ahead_at(minute) == stretch.offset
      and @furthest_at(minute) == max(@furthest_at(stretch.span.start), minute + stretch.offset)
  }
}

proof fn keeps_its_offset(zone: Zone, stretch: Stretch) {
  require every minute in stretch.span.start..stretch.span.end {
    zone.ahead_at(minute) == stretch.offset
  }

  claim zone.keeps_to(stretch)

  furthest_never_falls(zone)
}

// How far the clock is ahead of UTC. Outside the table, it's taken to be as it is at the nearer
// end. A report's own minutes are never there, but the start of a shift may be.
pub spec fn Zone.ahead_at(self, minute: Int) -> Int {
  claim every stretch in @stretches {
    if stretch.span.start <= minute < stretch.span.end { result == stretch.offset }
  }

  claim if minute < @stretches[0].span.start { result == @stretches[0].offset }
  claim if minute >= @stretches[@stretches.size - 1].span.end {
    result == @stretches[@stretches.size - 1].offset
  }

  claim -1440 < result < 1440

  last = @stretches[@stretches.size - 1]
  found = @stretches.first_where(stretch => minute < stretch.span.end) else return last.offset
  found.offset
}

pub fn Zone.offset_at(self, minute: Int) -> Offset {
  claim any stretch in @stretches { stretch.span.has(minute) and stretch.offset == result }
  claim result == @ahead_at(minute)

  at = @stretches.partition_point(stretch => stretch.span.end <= minute)
  if at == @stretches.size or minute < @stretches[at].span.start {
    panic("only minutes that the zone knows are looked up")
  }

  @stretches[at].offset
}

// At this minute or an earlier one, the clock has shown `reading` or a later one.
pub spec fn Zone.has_got_to(self, reading: Int, minute: Int) -> Bool {
  any stretch in @stretches {
    any shown in stretch.span.start..stretch.span.end {
      shown <= minute and shown + stretch.offset >= reading
    }
  }
}

// The furthest that the clock has got by this minute. It's what the clock shows, unless it has gone
// back and hasn't yet caught up.
pub spec fn Zone.furthest_at(self, minute: Int) -> Int {
  claim if @has_clock_at(minute) {
    every reading: Int { @has_got_to(reading, minute) == (reading <= result) }
  }

  claim minute - 1440 < result < minute + 1440

  furthest_in(@stretches, minute, minute + @ahead_at(minute))
}

pub proof fn furthest_never_falls(zone: Zone) {
  claim every earlier: Int, later: Int {
    if earlier <= later { zone.furthest_at(earlier) <= zone.furthest_at(later) }
  }
}

// This is the first minute at which the clock shows `reading` or a later one.
pub spec fn Zone.gets_to(self, reading: Int, minute: Int) -> Bool {
  @furthest_at(minute - 1) < reading <= @furthest_at(minute)
}

// The greatest of `least` and the readings that `stretches` have shown by this minute.
spec fn furthest_in(stretches: [Stretch], minute: Int, least: Int) -> Int {
  claim result >= least
  claim every stretch in stretches {
    if stretch.span.start <= minute { result >= min(minute, stretch.span.end - 1) + stretch.offset }
  }

  claim result == least or any stretch in stretches {
    stretch.span.start <= minute and result == min(minute, stretch.span.end - 1) + stretch.offset
  }

  last = stretches.last() else return least
  earlier = furthest_in(stretches[..stretches.size - 1], minute, least)
  if minute < last.span.start { return earlier }
  max(earlier, min(minute, last.span.end - 1) + last.offset)
}

pub fn Zone.furthest(self, minute: Int) -> Int {
  claim result == @furthest_at(minute)

  later = @stretches.partition_point(stretch => stretch.span.end <= minute)
  var furthest = minute + @stretches[min(later, @stretches.size - 1)].offset
  spec shown = furthest
  prove shown == minute + @ahead_at(minute)
  for done, earlier in @stretches[..later] {
    invariant furthest >= shown
    invariant every i in 0..done {
      furthest >= @stretches[i].span.end - 1 + @stretches[i].offset
    }

    invariant furthest == shown or any i in 0..done {
      furthest == @stretches[i].span.end - 1 + @stretches[i].offset
    }

    furthest = max(furthest, earlier.span.end - 1 + earlier.offset)
  }

  furthest
}

// At this minute, the clock shows `day` or a later one.
pub spec fn Zone.has_reached(self, day: Int, minute: Int) -> Bool {
  any stretch in @stretches {
    stretch.span.start <= minute < stretch.span.end and minute + stretch.offset >= day * 1440
  }
}

// The table starts no later than `day` does, and `start` is the first minute that has reached it.
pub spec fn Zone.starts_day_at(self, day: Int, start: Int) -> Bool {
  @stretches[0].span.start + @stretches[0].offset <= day * 1440
    and @has_reached(day, start)
    and every minute in @stretches[0].span.start..start { not @has_reached(day, minute) }
}

// Returns the first minute at which the clock has reached `day`, even if it skips that midnight or
// shows it twice. Returns none if the zone doesn't know.
pub fn Zone.start_of_day(self, day: Int) -> Int? {
  claim every minute: Int { (result == minute) == @starts_day_at(day, minute) }

  midnight = calendar.midnight(day)
  if midnight < @first_reading() { return none }
  reached = try @stretches.first_where(stretch => midnight < stretch.span.end + stretch.offset)
  start = max(reached.span.start, midnight - reached.offset)
  prove @starts_day_at(day, start)
  start
}

pub fn Zone.changes_during(self, span: Span) -> Bool {
  @stretches[1..].any(stretch => span.start < stretch.span.start < span.end)
}

// Returns whether the clock also shows this minute's reading at some other minute.
pub fn Zone.is_repeated(self, minute: Int) -> Bool {
  reading = minute + @offset_at(minute)
  @stretches.count(stretch => stretch.span.has(reading - stretch.offset)) > 1
}
