// The size of the grid, and the ways to name a part of it.
import json { Json }

pub const max_side = 1024
pub const max_hours = 384
pub const max_cell_hours = 50_000_000

pub type Index = Int where 0 <= it < max_side
pub type Side = Int where 1 <= it <= max_side
pub type HourCount = Int where 1 <= it <= max_hours

// Column 0 is the furthest west, and row 0 the furthest north.
pub data Shape is Json { columns: Side, rows: Side, hours: HourCount }
  where columns * rows * hours <= max_cell_hours, "has more than 50 million cell-hours"

// Columns, rows or hours in a row, including both ends.
pub data Span { first: Index, last: Index } where first <= last

pub fn Span.size(self) -> Side { @last - @first + 1 }

pub fn Span.has(self, index: Int) -> Bool { @first <= index <= @last }

// The smallest span that has both.
pub fn Span.joined(self, other: Span) -> Span {
  Span { first: min(@first, other.first), last: max(@last, other.last) }
}

// Reads "3-8", or "3" for a span of one.
pub fn parse_span(text: Str) -> Span? {
  (before, after) = text.cut('-')
  first = try Index.of(try before.parse_digits(10))
  last = try Index.of(try (after else before).parse_digits(10))
  if first > last { return none }
  Span { first, last }
}

// A rectangle of cells.
pub data Block { columns: Span, rows: Span }

pub fn Block.cell_count(self) -> Int { @columns.size() * @rows.size() }

pub spec fn Block.has(self, row: Int, column: Int) -> Bool {
  @rows.first <= row <= @rows.last and @columns.first <= column <= @columns.last
}

pub fn Shape.has_block(self, block: Block) -> Bool {
  block.columns.last < @columns and block.rows.last < @rows
}

pub fn Shape.has_hours(self, hours: Span) -> Bool { hours.last < @hours }

expect parse_span("3-8") == Span { first: 3, last: 8 }
expect parse_span("3") == Span { first: 3, last: 3 }

expect parse_span(each("", "-", "3-", "-3", "8-3", "1-2-3", "+1", "1024", "0-99999999999999999999"))
  is none
