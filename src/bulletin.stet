// A bulletin is a district's forecast for several named periods, with figures and clock times.
import ./clock { HourOfDay }
import ./setup { Name }
import ./shape { Span }

pub const max_periods = 32
pub const max_period_hours = 24  // In a longer period, a clock time could mean either of two days.

pub data Period { name: Name, hours: Span } where hours.size() <= max_period_hours

pub type Periods = List<Period> where 1 <= it.size <= max_periods and are_in_order(it)

fn are_in_order(periods: [Period]) -> Bool {
  every at in 1..periods.size { periods[at - 1].hours.last < periods[at].hours.first }
}

// `clock` is when the grid's hour 0 begins.
pub data Bulletin { clock: HourOfDay, periods: Periods }
