// Puts a finished call's reports together as the line that's sent. Each report becomes a section of
// the text, and src/message.stet joins those and shortens them.
import ./bulletin { Period }
import ./calls { Call }
import ./figures
import ./message { Section }
import ./paragraph { Paragraph }
import ./phrases { Links }
import ./report { Report }

// There's a report for each of the call's parts.
pub data Answer { call: Call, reports: List<Report> }

pub fn Answer.line(self, links: Links, version: Int) -> Text {
  // Whatever the length limit, the line has the warning of every period.
  claim every report in @reports { result.contains(report.said.warning else "") }

  opening = "{@first_word()} {@call.label(version)}"
  text = @text(links)

  // Only an incomplete forecast with nothing to warn of has no text.
  if text.is_empty() { "{opening}\n" } else { "{opening} {text}\n" }
}

fn Answer.first_word(self) -> Text {
  is_complete = @reports.all(report => report.is_complete)
  match @call.product {
    :forecast(_) => if is_complete { "paragraph" } else { "incomplete" }
    :bulletin(_) => if is_complete { "bulletin" } else { "partial" }
  }
}

// All that follows the version, within the call's length limit.
pub fn Answer.text(self, links: Links) -> Text {
  claim every report in @reports { result.contains(report.said.warning else "") }

  // With no limit, nothing that's said of a part is lost.
  claim if @call.max_length is none {
    every report in @reports { result.contains(report.said.sentences().join(" ")) }
  }

  sections = List.filled_by(@reports.size, at => match @call.product {
    :forecast(_) => Section { heading: "", body: @reports[at].said }
    :bulletin(bulletin) => period_section(links, bulletin.periods[at], @reports[at])
  })

  message.write(sections, @call.max_length)
}

// A period has its name, what a forecast would say, and then its figures or else that it's
// incomplete.
fn period_section(links: Links, period: Period, report: Report) -> Section {
  claim result.body.warning == report.said.warning
  claim result.body.sentences().join(" ").contains(report.said.sentences().join(" "))

  ending: List<Text> = if report.is_complete {
    figures.sentences(links, report.figures else panic("a complete period has figures"))
  } else {
    [paragraph.sentence(links.incomplete)]
  }

  Section {
    heading: "{period.name.replace("_", " ")}: ",
    body: Paragraph { ..report.said, others: report.said.others + ending },

    // An incomplete period's warning, shown alone, would read as if all else had been checked.
    is_indivisible: not report.is_complete,
  }
}
