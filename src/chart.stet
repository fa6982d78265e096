// The chart, and every edit of it. Other modules can read its tables, but can't write them.
import server/store
import ./feet { Depth, Position }
import ./mooring { Mooring, Number }

pub type Chart { pub readonly moorings: store.Table<Int, Mooring> = store.Table() }
pub Chart is store.Tables { may edit }

pub fn Chart.new() -> Chart { Chart {} }

// Returns false if the number is taken.
pub fn Chart.add_mooring(edit self, number: Number, anchor: Position, depth: Depth) -> Bool {
  if @moorings.has(number) { return false }
  @moorings.insert(number, Mooring { anchor, depth })
  true
}
