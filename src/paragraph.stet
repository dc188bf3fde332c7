// Puts a district's hourly summaries into words.
import unicode
import ./elements { ByElement, Element, by_element }
import ./outline { Clause, Timing, Warning }
import ./phrases { Links, PhraseTable, Phrases, Words }
import ./summary { Place, Summary }

// The warnings come first, and then a sentence for each element.
pub fn compose(wording: PhraseTable, hours: [ByElement<Summary>]) -> Text {
  require not hours.is_empty()

  links = wording.links
  var warning_texts = List<Text>(), sentences = List<Text>()
  for element in Element.all {
    known = wording.phrases.of(element)
    summaries = hours.map(hour => hour.of(element))
    warnings = outline.warnings(summaries)
    clauses = outline.outline(summaries)
    for warning in warnings { warning_texts.push(word_warning(links, known, warning)) }

    // A sentence is left out if it would only repeat a warning.
    if not clauses.all(clause => warnings.any(warning => repeats(known, clause, warning))) {
      sentences.push(sentence(word_outline(links, known, clauses)))
    }
  }

  if not warning_texts.is_empty() {
    sentences.insert(0, sentence("{links.warning} {warning_texts.join("; ")}"))
  }

  if sentences.is_empty() { sentence(links.nothing) } else { sentences.join(" ") }
}

// Whether the clause would only say what the warning does. Their exact hours may differ.
fn repeats(known: Phrases, clause: Clause, warning: Warning) -> Bool {
  clause.mention == warning.extent.mention
    and clause.timing() == warning.extent.timing()
    and change_words(known, clause) is none
}

fn change_words(known: Phrases, clause: Clause) -> Words? {
  if clause.is_change { known[clause.mention.phrase].change } else { none }
}

fn word_warning(links: Links, known: Phrases, warning: Warning) -> Text {
  Warning { extent, peak } = warning
  text = qualified(links, known[extent.mention.phrase].words, extent.mention.place, extent.timing())
  worst = peak else return text
  "{text}, {qualified(links, links.widespread, :widespread, worst.timing())}"
}

fn word_outline(links: Links, known: Phrases, clauses: [Clause]) -> Text {
  var texts = List<Text>()
  for at, clause in clauses {
    words = change_words(known, clause) else known[clause.mention.phrase].words

    // A long opening spell needs no "at first", if the next clause says what becomes of it.
    is_understood = clause.timing() is :at_first
      and at + 1 < clauses.size
      and clause.hours.count(is_meant => is_meant) * 2 >= clause.hours.size
    timing: Timing = if is_understood { :throughout } else { clause.timing() }
    texts.push(qualified(links, words, clause.mention.place, timing))
  }

  texts.join(", ")
}

// Adds where and when to a phrase.
fn qualified(links: Links, words: Str, place: Place, timing: Timing) -> Text {
  place_words = match place {
    :widespread => ""
    :north => " {links.north}"
    :south => " {links.south}"
    :east => " {links.east}"
    :west => " {links.west}"
    :scattered => " {links.scattered}"
  }

  timing_words = match timing {
    :throughout => ""
    :at_first => " {links.at_first}"
    :later => " {links.later}"
    :for_a_time => " {links.for_a_time}"
    :at_times => " {links.at_times}"
  }

  "{words}{place_words}{timing_words}"
}

fn sentence(text: Str) -> Text {
  first = text.chars.first() else panic("a phrase isn't blank")
  "{unicode.title_char(first)}{text[first.utf8_size()..]}."
}
