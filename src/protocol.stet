// Parses the lines that a client sends. README.md describes them.
import ./bulletin { Bulletin, Period, Periods }
import ./calls { Product }
import ./clock { HourOfDay }
import ./elements { Element, Value }
import ./grid { Patch }
import ./message { MaxLength }
import ./refusal { Refusal }
import ./setup { Name }
import ./shape { Block, Span, parse_span }

pub type Command =
  | edit_grid(List<Patch>)
  | get(element: Element, hour: Span, block: Block)
  | districts
  | ask(request: Name, product: Product, max_length: MaxLength?, districts: List<Name>)

// Returns none if the line doesn't even begin as a command does.
pub fn parse_command(line: [u8]) -> Command? {
  (verb, rest) = (try line.utf8()).cut(' ')
  arguments = rest else ""
  match verb {
    "edit" => :edit_grid(arguments.split(';').map(parse_patch))
    "get" => parse_get(arguments)
    "districts" => if arguments.is_blank() { :districts } else { fail Refusal.bad_syntax }
    "forecast" => parse_forecast(arguments)
    "bulletin" => parse_bulletin(arguments)
    else => none
  }
}

fn parse_patch(text: Str) -> Patch {
  var words = text.words()
  element = element_in(words.next())
  hours = span_in(words.next())
  block = Block { columns: span_in(words.next()), rows: span_in(words.next()) }
  Patch { element, hours, block, values: (copy words).map(word => parse_value(element, word)) }
}

fn parse_value(element: Element, word: Str) -> Value? {
  if word == "." { return none }
  if word.to_int() is some(number) and element.allows(number) { return Value.of(number) }
  fail Refusal.bad_value
}

fn parse_get(text: Str) -> Command {
  var words = text.words()
  element = element_in(words.next())
  hour = span_in(words.next())
  block = Block { columns: span_in(words.next()), rows: span_in(words.next()) }
  if hour.size() != 1 or words.next() is not none { fail Refusal.bad_syntax }
  :get(element, hour, block)
}

fn parse_forecast(text: Str) -> Command {
  var words = text.words()
  request = name_in(words.next())
  hours = span_in(words.next())
  (max_length, districts) = limit_and_districts_in(words)
  :ask(request, :forecast(hours), max_length, districts)
}

fn parse_bulletin(text: Str) -> Command {
  var words = text.words()
  request = name_in(words.next())
  clock = hour_of_day_in(words.next())
  product: Product = :bulletin(Frozen.of(Bulletin { clock, periods: periods_in(words.next()) }))
  (max_length, districts) = limit_and_districts_in(words)
  :ask(request, product, max_length, districts)
}

// Reads `[max=N] [DISTRICT…]`. A name can't have an `=`, so a later `max=N` is refused.
fn limit_and_districts_in(take words: WordParts) -> (MaxLength?, List<Name>) {
  var max_length: MaxLength? = none
  if (copy words).first()?.strip_prefix("max=") is some(digits) {
    max_length = max_length_in(digits)
    _ = words.next()
  }

  (max_length, (copy words).map(word => name_in(word)))
}

fn max_length_in(digits: Str) -> MaxLength {
  number = digits.parse_digits(10) else fail Refusal.bad_syntax
  MaxLength.of(number) else fail Refusal.bad_syntax
}

fn hour_of_day_in(word: Str?) -> HourOfDay {
  number = word?.parse_digits(10) else fail Refusal.bad_syntax
  HourOfDay.of(number) else fail Refusal.bad_syntax
}

fn periods_in(word: Str?) -> Periods {
  var periods = List<Period>()
  for entry in (word else "").split(',') {
    // A line has room for two million, which could use up the connection's memory.
    if periods.size == bulletin.max_periods { fail Refusal.bad_syntax }
    (name, span) = entry.cut('=')
    hours = span_in(span)
    if hours.size() > bulletin.max_period_hours { fail Refusal.bad_syntax }
    periods.push(Period { name: name_in(name), hours })
  }

  Periods.of(periods) else fail Refusal.bad_syntax
}

fn name_in(word: Str?) -> Name { Name.of(word else "") else fail Refusal.bad_syntax }

fn element_in(word: Str?) -> Element {
  Element.from_name(word else "") else fail Refusal.bad_syntax
}

fn span_in(word: Str?) -> Span { parse_span(word else "") else fail Refusal.bad_syntax }
