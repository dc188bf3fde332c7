// Writes out an answer's text, and shortens it if its request has a length limit.
import ./paragraph { Paragraph }

// Lengths are counted in Unicode code points.
pub type MaxLength = Int where 1 <= it <= 10_000

// A forecast has one section, with an empty heading. A bulletin has one for each period.
pub data Section { heading: Text, body: Paragraph }

const divider = " | "

pub fn write(sections: [Section], max_length: MaxLength?) -> Text {
  limit = max_length else return text_of(sections)
  text_of(shortened(sections, limit))
}

// A section that has no sentences is left out, with its heading.
fn text_of(sections: [Section]) -> Text {
  var text = ""
  for section in sections {
    if section.is_empty() { continue }
    if not text.is_empty() { text.add(divider) }
    text.add(section.text())
  }

  text
}

// Drops sentences, last first, until the text fits. Its first sentence stays, and so does every
// warning, since no hazard may go unmentioned. So it may still be too long.
fn shortened(sections: [Section], limit: MaxLength) -> List<Section> {
  var kept = copy sections
  var length = sections.sum(section => section.width()) - divider.size
  for at in reverse 0..kept.size {
    while length > limit and kept[at].has_spare_sentence(is_first: at == 0) {
      length -= kept[at].width()
      _ = kept[at].body.others.pop()
      length += kept[at].width()
    }
  }

  kept
}

fn Section.has_spare_sentence(self, is_first: Bool) -> Bool {
  not @body.others.is_empty() and not (is_first and @body.sentence_count() == 1)
}

fn Section.is_empty(self) -> Bool { @body.sentence_count() == 0 }

fn Section.text(self) -> Text { @heading + @body.text() }

// The characters that it adds to a text, with the divider before it.
fn Section.width(self) -> Int {
  if @is_empty() { 0 } else { divider.size + @text().char_count() }
}
