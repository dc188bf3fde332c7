// What the operator supplies, in the file that --setup names.
import json { Json }
import ./district { District }
import ./phrases { PhraseTable }
import ./shape { Block, Index, Shape, Span }

pub const max_districts = 1000

// A district's name, or a client's name for a request. It's one word of the protocol.
pub type Name = Text where is_name(it), "must be 1 to 64 letters, digits, hyphens or underscores"

pub fn is_name(text: Str) -> Bool {
  1 <= text.size <= 64 and text.bytes.all(it => it.is_letter() or it.is_digit() or it is '-' | '_')
}

type Ends = (Index, Index) where it.0 <= it.1, "must be [first, last], in that order"

data BlockEntry { columns: Ends, rows: Ends }

data DistrictEntry { name: Name, blocks: List<BlockEntry> }
  where not blocks.is_empty(), "needs a block"

pub type SetupFile { grid: Shape, districts: List<DistrictEntry>, wording: PhraseTable }
  where 1 <= districts.size <= max_districts, "needs 1 to 1000 districts",
    Set.of(districts.map(it => it.name)).size == districts.size, "repeats a district's name",
    districts.all(it => it.blocks.all(entry => grid.has_block(entry.block()))),
    "has a district that's outside the grid"

pub SetupFile is Json

fn BlockEntry.block(self) -> Block {
  Block {
    columns: Span { first: @columns.0, last: @columns.1 },
    rows: Span { first: @rows.0, last: @rows.1 },
  }
}

fn DistrictEntry.district(self) -> District {
  District.new(@name, @blocks.map(entry => entry.block()))
}

pub data Setup {
  shape: Shape,
  districts: Map<Name, Frozen<District>>,  // by name, in the file's order
  wording: Frozen<PhraseTable>,
}

pub fn Setup.new(file: SetupFile) -> Setup {
  districts = Map.of(file.districts, entry => (entry.name, Frozen.of(entry.district())))
  Setup { shape: file.grid, districts, wording: Frozen.of(file.wording) }
}
