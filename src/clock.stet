// Says when something happens in a bulletin's period, by the clock.
import ./phrases { Links }

pub type HourOfDay = Int where 0 <= it < 24

pub fn hours_after(start: HourOfDay, hours: Size) -> HourOfDay { (start + hours) % 24 }

// An unbroken run of a period's hours, from the start of hour `from` to the start of hour `to`.
data Spell { from: Size, to: Size }

// `hours` says which of a period's hours are meant, and the period begins at `start`. Returns none
// if they all are, since that needs no time.
pub fn word_times(links: Links, start: HourOfDay, hours: [Bool]) -> Text? {
  if not hours.has(false) { return none }
  texts = spells(hours).map(spell => {
    (from, to) = (word_time(start, spell.from), word_time(start, spell.to))
    if spell.from == 0 {
      "{links.time_until} {to}"
    } else if spell.to == hours.size {
      "{links.time_from} {from}"
    } else {
      "{links.time_from} {from} {links.time_to} {to}"
    }
  })

  texts.join(" {links.time_and} ")
}

fn word_time(start: HourOfDay, hours: Size) -> Text { "{hours_after(start, hours).zero_pad(2)}:00" }

fn spells(hours: [Bool]) -> List<Spell> {
  claim every at, is_meant in hours {
    is_meant == any spell in result { spell.from <= at < spell.to }
  }

  claim every spell in result { spell.from < spell.to <= hours.size }

  // They're in order, and each is as long as it can be.
  claim every at in 1..result.size { result[at - 1].to < result[at].from }

  var found = List<Spell>()
  for at, is_meant in hours {
    invariant every spell in found { spell.from < spell.to <= at }

    if not is_meant { continue }
    if found.last()?.to == at {
      found[found.size - 1].to = at + 1
    } else {
      found.push(Spell { from: at, to: at + 1 })
    }
  }

  found
}
