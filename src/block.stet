// A rectangle of cores, written as COLUMNS,ROWS, such as 5,2 or 8-11,7-9.
import ./grid { Core, cores_across }

// Columns and rows count from the top left of the maps.
type Position = Int where 1 <= it <= cores_across

// A span includes both of its ends.
data Span { first: Position, last: Position } where first <= last

pub type Block { columns: Span, rows: Span }

pub Block is Shown, FromText {
  misfit =
    "must be COLUMNS,ROWS, each a number from 1 to 32 or a rising range, such as 5,2 or 8-11,7-9"

  fn text(self) -> Text {
    "{@columns.first}-{@columns.last},{@rows.first}-{@rows.last}"
  }

  fn read(text: Str) -> Block? { Block.parse(text) }
}

pub fn Block.parse(text: Str) -> Block? {
  claim never panics

  (columns, rows) = text.cut(',')
  Block { columns: try Span.parse(columns), rows: try Span.parse(try rows) }
}

fn Span.parse(text: Str) -> Span? {
  (start, end) = text.cut('-')
  first = try Position.of(try start.parse_digits(10))
  last = try Position.of(try (end else start).parse_digits(10))
  if first <= last { Span { first, last } } else { none }
}

pub fn Block.has(self, core: Core) -> Bool {
  @columns.has(core % cores_across + 1) and @rows.has(core / cores_across + 1)
}

fn Span.has(self, position: Position) -> Bool { @first <= position <= @last }
