fn period(name: Str, others: List<Text>, warning: Text? = none) -> Section {
  Section { heading: "{name}: ", body: Paragraph { warning, others } }
}

test "sentences go from the end, and a period's name goes with its last" {
  day = [period("A", ["Dry.", "Mild."]), period("B", ["Rain.", "Cold."])]
  expect write(day, each(none, 10_000, 30)) == "A: Dry. Mild. | B: Rain. Cold."
  expect write(day, each(29, 24)) == "A: Dry. Mild. | B: Rain."
  expect write(day, each(23, 13)) == "A: Dry. Mild."
  expect write(day, each(12, 7, 1)) == "A: Dry."
}

test "a warning stays, and the sentences before it make room" {
  day = [period("A", ["Dry.", "Mild."]), period("B", ["Rain."]), period("C", ["Cold."], "Gales!")]
  expect write(day, 36) == "A: Dry. Mild. | B: Rain. | C: Gales!"
  expect write(day, each(35, 25)) == "A: Dry. Mild. | C: Gales!"
  expect write(day, each(24, 1)) == "A: Dry. | C: Gales!"
}

test "an opening warning is the text's first sentence" {
  expect write([period("A", ["Dry."], "Gales!"), period("B", ["Rain."])], 1) == "A: Gales!"
}

// ## A slow model, from README.md's rules for length limits

data Sentence { period: Int, name: Text, words: Text, is_warning: Bool, admits_gap: Bool }

fn spelled_out(sentences: [Sentence]) -> Text {
  sentences
    .chunks_by(it => it.period)
    .map(run => "{run[0].name}: {run.map(it => it.words).join(" ")}")
    .join(" | ")
}

fn may_go(sentences: [Sentence], at: Int) -> Bool {
  has_twins = sentences.any(a => sentences.any(b => a.period != b.period and a.name == b.name))
  opens_period = sentences[at - 1].period != sentences[at].period
  places_warning = has_twins and opens_period and sentences[at..].any(it => it.is_warning)
  qualifies_warning = sentences[at].admits_gap and not opens_period
  not (sentences[at].is_warning or places_warning or qualifies_warning)
}

fn cut_by_hand(sentences: [Sentence], limit: Int) -> Text {
  var left = copy sentences
  for at in reverse 1..sentences.size {
    if spelled_out(left).char_list().size > limit and may_go(sentences, at) { left.remove(at) }
  }

  spelled_out(left)
}

// Some of these look like two sentences, a warning or the start of a period.
table Sample | words: Str {
  short      | "A."
  plain      | "Light winds."
  stops      | "Max. 15°C, min. 9°C."
  wide       | "雨 🌧."
  barred     | "Wet. | day: Windy."
  alarming   | "Warning: none."
}

type Label = dawn | day | dusk | night

data Draft { label: Label, has_warning: Bool, has_gap: Bool, samples: List<Sample> }
  where 1 <= samples.size <= 7

type Drafts = List<Draft> where 1 <= it.size <= 4

test "every limit gives what cutting by hand does" (drafts: Drafts) {
  var sections = List<Section>(), sentences = List<Sentence>()
  for at, draft in drafts {
    var texts: List<Text> = draft.samples.map(it => "{it.words}")
    if draft.has_gap {
      texts.truncate(Int(draft.has_warning))
      texts.push("Incomplete.")
    }

    for position, words in texts {
      sentences.push(Sentence {
        period: at,
        name: draft.label.name,
        words,
        is_warning: draft.has_warning and position == 0,
        admits_gap: draft.has_gap and position == texts.size - 1,
      })
    }

    warning: Text? = if draft.has_warning { texts.remove(0) } else { none }
    section = period(draft.label.name, texts, warning)
    sections.push(Section { ..section, is_indivisible: draft.has_gap })
  }

  full = spelled_out(sentences)
  expect write(sections, none) == full
  for limit in 1..=full.size {
    expect write(sections, limit) == cut_by_hand(sentences, limit)
  }
}
