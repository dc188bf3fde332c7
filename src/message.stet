// Joins the sections of an answer's text, and shortens it if its request has a length limit.
import ./paragraph { Paragraph }

// Lengths are counted in Unicode code points.
pub type MaxLength = Int where 1 <= it <= 10_000

// A forecast has one section, with an empty heading. A bulletin has one for each period.
pub data Section {
  heading: Text,
  body: Paragraph,
  is_indivisible: Bool = false,  // whether it's shown whole or not at all
}

const divider = " | "

pub fn write(sections: [Section], max_length: MaxLength?) -> Text {
  // A text that fits, as any does with no limit, is unchanged, and so has all that was said.
  claim if fits(sections, max_length) {
    result == written(sections) and every section in sections { has_all_of(result, section.body) }
  }

  // Any text is what's left after cutting whole sentences. It fits, unless nothing more may go, and
  // no warning in it can pass for another period's.
  claim any kept: List<Section> {
    is_cut_from(kept, sections)
      and result == written(kept)
      and (fits(kept, max_length) or is_bare_from(kept, sections, 0))
      and are_warnings_placed(kept, sections)
  }

  // The worst harm is a warning that's lost to the limit. This rules that out from the text alone,
  // so it doesn't rely on the terms above being right.
  claim every section in sections {
    if section.body.warning is some(warning) { result.contains(warning) }
  }

  limit = max_length else return text_of(sections)
  text_of(shortened(sections, limit))
}

// A section that has no sentences is left out, with its heading.
fn text_of(sections: [Section]) -> Text {
  claim result == written(sections)
  claim every section in sections { has_all_of(result, section.body) } by {
    section_is_written(sections, section)
  }

  sections.filter(section => not section.is_empty()).map(section => section.text()).join(divider)
}

// Drops sentences, last first, until the text fits. Each leading section keeps its first, and every
// warning stays, since no hazard may go unmentioned. So it may still be too long.
fn shortened(sections: [Section], limit: MaxLength) -> List<Section> {
  claim if fits(sections, limit) { result == sections }
  claim is_cut_from(result, sections)
  claim fits(result, limit) or is_bare_from(result, sections, 0)

  proof widths_add_up(sections)  // So `length` is the text's, though that isn't written out here.
  leading = leading_count(sections)
  var kept = copy sections
  var length = sections.sum(section => section.width()) - divider.size
  for at in reverse 0..kept.size {
    invariant is_cut_from(kept, sections) and length == kept.sum(width_of) - 3
    invariant length <= limit or is_bare_from(kept, sections, at)
    invariant if fits(sections, limit) { kept == sections and length <= limit }

    while length > limit and kept[at].has_spare_sentence(is_leading: at < leading) {
      invariant is_cut_from(kept, sections) and length == kept.sum(width_of) - 3
      invariant length <= limit or is_bare_from(kept, sections, at + 1)

      length -= kept[at].width()
      _ = kept[at].body.others.pop()
      length += kept[at].width()
    }
  }

  proof widths_add_up(kept)
  kept
}

// How many sections, from the first, are shown whatever the limit. If headings repeat, a reader
// has to count the sections before a warning to tell whose it is.
fn leading_count(sections: [Section]) -> Size {
  claim every at in 0..sections.size { (at < result) == must_show(sections, at) }

  has_repeat = any at in 0..sections.size, earlier in 0..at {
    sections[earlier].heading == sections[at].heading
  }

  if not has_repeat { return 1 }
  last_warned = sections.find_last_where(section => section.body.warning is not none) else return 1
  max(last_warned, 1)
}

fn Section.has_spare_sentence(self, is_leading: Bool) -> Bool {
  if @body.others.is_empty() { return false }
  if @body.sentence_count() == 1 { not is_leading } else { not @is_indivisible }
}

fn Section.is_empty(self) -> Bool { @body.sentence_count() == 0 }

fn Section.text(self) -> Text {
  claim result == spelling_of(self)

  @heading + @body.text()
}

// The characters that it adds to a text, with the divider before it.
fn Section.width(self) -> Int {
  claim result == width_of(self)

  if @is_empty() { 0 } else { divider.size + @text().char_count() }
}

// ## The terms of the claims

spec fn written(sections: [Section]) -> [u8] {
  sections.filter(has_sentences).map(spelling_of).join(" | ")
}

spec fn has_sentences(section: Section) -> Bool { not section.body.sentences().is_empty() }

spec fn spelling_of(section: Section) -> [u8] {
  section.heading.bytes + section.body.sentences().join(" ")
}

spec fn fits(sections: [Section], max_length: MaxLength?) -> Bool {
  if max_length is some(limit) { written(sections).char_count() <= limit }
}

// Each section still has its heading and its warning, and has only lost whole sentences from its
// end. Those that must be shown still have their first, and an indivisible one has all or none.
spec fn is_cut_from(kept: [Section], full: [Section]) -> Bool {
  kept.size == full.size and every at, section in kept {
    section.heading == full[at].heading
      and section.body.warning == full[at].body.warning
      and section.body.others == full[at].body.others.first_items(section.body.others.size)
      and (if must_show(full, at) { has_sentences(section) == has_sentences(full[at]) })
      and section.is_indivisible == full[at].is_indivisible
      and if section.is_indivisible and has_sentences(section) { section.body == full[at].body }
  }
}

// The first section is always shown. If any two have one heading, so is each before a warning.
spec fn must_show(full: [Section], at: Int) -> Bool {
  at == 0
    or (any one in 0..full.size, other in 0..full.size {
      one != other and full[one].heading == full[other].heading
    }) and any later, section in full { later > at and section.body.warning is not none }
}

// From this section on, there are only warnings, the first sentences that must be shown, and
// sentences that can't be parted.
spec fn is_bare_from(kept: [Section], full: [Section], first: Int) -> Bool {
  every at, section in kept {
    if at >= first {
      section.body.others.is_empty()
        or must_show(full, at) and section.body.sentences().size == 1
        or section.is_indivisible and section.body.sentences().size > 1
    }
  }
}

// A reader can tell whose a warning is, by a heading that no other section has, or else by counting
// the sections before it.
spec fn are_warnings_placed(kept: [Section], full: [Section]) -> Bool {
  kept.size == full.size and every at, section in full {
    section.body.warning is none
      or (every other in 0..full.size { other == at or full[other].heading != section.heading })
      or every earlier in 0..at { has_sentences(kept[earlier]) == has_sentences(full[earlier]) }
  }
}

spec fn has_all_of(text: [u8], body: Paragraph) -> Bool {
  text.contains(body.sentences().join(" ")) and text.contains(body.warning else "")
}

proof fn section_is_written(sections: [Section], section: Section) {
  require sections.has(section)

  claim has_all_of(written(sections), section.body)

  if has_sentences(section) {
    prove spelling_of(section).contains(section.body.sentences().join(" "))
    if section.body.warning is some(warning) {
      prove section.body.sentences()[0] == warning
      prove section.body.sentences().join(" ").contains(warning)
    }
  }
}

spec fn width_of(section: Section) -> Int {
  if has_sentences(section) { 3 + spelling_of(section).char_count() } else { 0 }
}

// A text's length can be found without writing it out.
proof fn widths_add_up(sections: [Section]) {
  claim sections.sum(width_of)
    == if sections.filter(has_sentences).is_empty() {
      0
    } else {
      written(sections).char_count() + 3
    }

  if sections.last() is some(last) {
    before = sections[..sections.size - 1]
    widths_add_up(before)
    prove sections == before + [last]
    filter_join(before, [last], has_sentences)
    sum_join(before, [last], width_of)
    lengths_add_up(written(before), " | ")
    lengths_add_up(written(before) + " | ", spelling_of(last))
  }
}

proof fn lengths_add_up(one: [u8], other: [u8]) {
  claim (one + other).char_count() == one.char_count() + other.char_count()

  if not other.is_empty() { lengths_add_up(one, other[..other.size - 1]) }
}
