// Some of 64 consecutive hours, by their offsets from the first. Two sets are compared in one step.
import ./shape { Index, Span }

pub const capacity = 64

pub type HourSet { bits: u64 }

pub fn HourSet.has(self, offset: Int) -> Bool {
  0 <= offset < capacity and ((@bits >> offset) & 1) == 1
}

pub fn HourSet.new() -> HourSet {
  claim every offset: Int { not result.has(offset) }

  HourSet { bits: 0 }
}

// The spans' hours that are among the 64 from `start`.
pub fn HourSet.of_spans(spans: [Span], start: Index) -> HourSet {
  claim result.has_just(spans, start)

  var hours = HourSet()
  for span in spans {
    spec earlier = hours
    for hour in max(span.first, start)..min(span.last + 1, start + capacity) {
      invariant every offset in 0..64 {
        hours.has(offset) == (earlier.has(offset) or span.first <= start + offset < hour)
      }

      hours.add(hour - start)
    }
  }

  hours
}

pub spec fn HourSet.has_just(self, spans: [Span], start: Int) -> Bool {
  every offset in 0..64 {
    @has(offset) == any span in spans { span.first <= start + offset <= span.last }
  }
}

pub fn HourSet.add(edit self, offset: Int) {
  require 0 <= offset < capacity

  claim every it: Int { @has(it) == ((old self).has(it) or it == offset) }

  @bits |= u64(1) << offset
}

pub fn HourSet.meets(self, other: HourSet) -> Bool {
  claim result == any offset in 0..64 { @has(offset) and other.has(offset) }

  (@bits & other.bits) != 0
}
