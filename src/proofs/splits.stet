// Why an operation on splits gives each combination its own number.
part of splits

spec fn place_in_table(row: Int, column: Int, columns: Int) -> Int { row * columns + column }

proof fn is_in_table(row: Int, column: Int, rows: Int, columns: Int) {
  require 0 <= row < rows, 0 <= column < columns
  claim 0 <= place_in_table(row, column, columns) < rows * columns
}

// A combination's place in a table with a column for each part of one shape, and a row for the
// other's.
spec fn cell_of(columns: Shape, rows: Shape, c: Combination) -> Int {
  claim 0 <= result < rows.partition.part_count * columns.partition.part_count

  (row, column) = (rows.partition.part(c), columns.partition.part(c))
  proof is_in_table(row, column, rows.partition.part_count, columns.partition.part_count)
  place_in_table(row, column, columns.partition.part_count)
}

spec fn alternative_of(split: Split, c: Combination) -> Int {
  claim 0 <= result < split.numbers.size and split.at(c) == split.numbers[result]

  pending = split.pending else return split.shape.partition.part(c)
  pending.cells[cell_of(split.shape, pending.rows, c)]
}

spec fn holds_at(cells: [Pair], row: Int, column: Int, columns: Int) -> Bool {
  cells.get(place_in_table(row, column, columns)) is some(cell) and cell.is_of(column, row)
}

spec fn place_of(
  is_table: Bool,
  overlay: Overlay,
  major: Shape,
  minor: Shape,
  c: Combination,
) -> Int {
  if is_table { cell_of(major, minor, c) } else { overlay.partition.part(c) }
}

// Each combination has a cell, which has its part in both shapes.
spec fn are_cells(
  cells: [Pair],
  is_table: Bool,
  overlay: Overlay,
  major: Shape,
  minor: Shape,
) -> Bool {
  (if is_table {
    cells.size == minor.partition.part_count * major.partition.part_count
  } else {
    overlay.partition.is_sound() and cells.size == overlay.partition.part_count
  })
    and every c: Combination {
      cells.get(place_of(is_table, overlay, major, minor, c)) is some(cell)
        and cell.is_of(major.partition.part(c), minor.partition.part(c))
    }
}

// The operand has the split's number for each combination that's in a cell.
spec fn is_read(operand: [Int], split: Split, cells: [Pair], major: Shape, minor: Shape) -> Bool {
  operand.size == cells.size and every i, cell in cells {
    every c: Combination {
      if cell.is_of(major.partition.part(c), minor.partition.part(c)) { operand[i] == split.at(c) }
    }
  }
}

// The list tells a combination's part in one partition from its part in the whole.
spec fn leads_to(parts: [u32], whole: Partition, one: Partition) -> Bool {
  parts.size == whole.part_count and every c: Combination {
    parts.get(whole.part(c)) is some(part) and part == one.part(c)
  }
}

spec fn Stack.is_sound(self) -> Bool {
  @serials.size == @shapes.size and @parts.size == @shapes.size and every k, shape in @shapes {
    @serials[k] == shape.serial and leads_to(@parts[k], @shape.partition, shape.partition)
  }
}

spec fn Stack.knows(self, shape: Shape, left_out: Int) -> Bool {
  shape.serial == left_out or shape.serial == 0 or @serials.has(shape.serial)
}

spec fn Stack.covers(self, split: Split, left_out: Int) -> Bool {
  @knows(split.shape, left_out)
    and if split.pending is some(pending) { @knows(pending.rows, left_out) } else { true }
}

spec fn Stack.part_in(self, serial: Int, row: Int) -> Int {
  place = @serials.find(serial) else return 0
  parts = @parts.get(place) else return 0
  parts.get(row) else 0
}

proof fn finds_part(shape: Shape, major: Shape, minor: Stack, counted: [Shape]) {
  require minor.is_sound(), minor.knows(shape, major.serial), keeps(minor.shapes, counted)
  require counted.has(shape), counted.has(major)
  require any undivided in counted {
    undivided.serial == 0 and undivided.partition.node_count == 0
  }

  require every a in counted {
    every b in counted {
      if a.serial == b.serial { a == b }
    }
  }

  claim every c: Combination {
    shape.partition.part(c)
      == if shape.serial == major.serial {
        major.partition.part(c)
      } else {
        minor.part_in(shape.serial, minor.shape.partition.part(c))
      }
  }
}
