// A bulletin is a district's forecast for several named periods, with figures and clock times.
import ./clock { HourOfDay }
import ./figures
import ./message { MaxLength, Section }
import ./paragraph { Paragraph }
import ./phrases { Links }
import ./report { Report }
import ./setup { Name }
import ./shape { Span }

pub const max_periods = 32
pub const max_period_hours = 24  // In a longer period, a clock time could mean either of two days.

pub data Period { name: Name, hours: Span } where hours.size() <= max_period_hours

pub type Periods = List<Period> where 1 <= it.size <= max_periods and are_in_order(it)

fn are_in_order(periods: [Period]) -> Bool {
  every at in 1..periods.size { periods[at - 1].hours.last < periods[at].hours.first }
}

// `clock` is when the grid's hour 0 begins.
pub data Bulletin { clock: HourOfDay, periods: Periods }

// There's a report for each period.
pub fn Bulletin.word(self, links: Links, reports: [Report], max_length: MaxLength?) -> Text {
  require reports.size == @periods.size

  claim every report in reports { result.contains(report.warning()) }
  claim if max_length is none {
    every report in reports { has_words_of(result, report) }
  }

  sections = List.filled_by(reports.size, at => {
    heading = "{@periods[at].name.replace("_", " ")}: "

    // An incomplete period's warning, shown alone, would read as if all else had been checked.
    is_indivisible = reports[at] is :incomplete(_)
    Section { heading, body: word_period(links, reports[at]), is_indivisible }
  })

  message.write(sections, max_length)
}

// Nothing that's said of the period is lost.
spec fn has_words_of(text: [u8], report: Report) -> Bool {
  match report {
    :paragraph(said, _) => text.contains(said.sentences().join(" "))
    :incomplete(some(words)) => text.contains(words)
    :incomplete(none) => true
  }
}

fn word_period(links: Links, report: Report) -> Paragraph {
  claim has_words_of(result.sentences().join(" "), report)
  claim (result.warning else "") == report.warning()

  match report {
    :paragraph(said, found) => {
      ending = figures.sentences(links, found else panic("a period's paragraph has figures"))
      Paragraph { ..said, others: said.others + ending }
    }
    :incomplete(warning) => Paragraph { warning, others: [paragraph.sentence(links.incomplete)] }
  }
}
