import ./helpers { span_of }

type Small = Int where 0 <= it <= 5

fn block(columns: (Index, Index), rows: (Index, Index)) -> Block {
  Block { columns: span_of(columns), rows: span_of(rows) }
}

test "a district has each cell of its blocks once, and no other" (ends: List<[Small; 4]>) {
  blocks = [block((2, 2), (3, 3))] + ends.map(it => block((it[0], it[1]), (it[2], it[3])))
  district = District.new("vale", blocks)
  for row in 0..7 {
    for column in 0..7 {
      is_inside = blocks.any(it => it.rows.has(row) and it.columns.has(column))
      times = district.runs.count(run => run.row == row and run.columns.has(column))
      expect times == if is_inside { 1 } else { 0 }
    }
  }
}

test "positions are measured in the district, and not in the grid" {
  district = District.new("ell", [block((10, 10), (20, 20)), block((10, 12), (21, 21))])
  expect district.readings([1, 2, 3, 4]) == [
    Reading { value: 1, north_to_south: :before, west_to_east: :before },
    Reading { value: 2, north_to_south: :after, west_to_east: :before },
    Reading { value: 3, north_to_south: :after, west_to_east: :middle },
    Reading { value: 4, north_to_south: :after, west_to_east: :after },
  ]
  expect district.readings([1, 2, 3, none]) is none
}
