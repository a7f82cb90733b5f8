// How a layout differs from the one that the team knows.
import ./layout { Cell, Layout, all_cells }

// They come by key in the table's order, and then by layer.
pub fn changed_cells(known: Layout, layout: Layout) -> List<Cell> {
  claim every cell: Cell { result.has(cell) == (known.at(cell) != layout.at(cell)) }

  all_cells.filter(cell => known.at(cell) != layout.at(cell))
}
