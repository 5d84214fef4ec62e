// Finds the start marker in a row that arrives a dot at a time, by Knuth, Morris and Pratt's
// method.
//
// A row's *overlap* is the size of the longest beginning of the marker that the row ends with. It's
// all that has to be remembered, and when it reaches the marker's size, the marker has appeared.
import ./dots { Dot }

part proofs/marker

pub type Marker = List<Dot> where it.size > 0

// The row ends with the first `size` dots of the marker.
pub spec fn ends_with_part(row: [Dot], marker: [Dot], size: Int) -> Bool {
  0 <= size <= min(row.size, marker.size) and row[row.size - size..] == marker[..size]
}

pub spec fn overlap_of(row: [Dot], marker: [Dot]) -> Int {
  claim ends_with_part(row, marker, result)
  claim every size in result + 1..marker.size + 1 { not ends_with_part(row, marker, size) }

  longest_part(row, marker, marker.size)
}

// What an overlap becomes after one more dot.
data Successors { light: Size, dark: Size }

fn Successors.after(self, dot: Dot) -> Size {
  if dot is :dark { @dark } else { @light }
}

pub type Finder { pub readonly marker: Marker, by_overlap: List<Successors> }
  claim @by_overlap.size == @marker.size
  claim every overlap, successors in @by_overlap { are_successors(@marker, overlap, successors) }

pub fn Finder.new(marker: Marker) -> Finder {
  claim result.marker == marker

  var by_overlap = List<Successors>()

  // The overlap of the marker's dots so far, without the first. A mismatch carries on from there.
  var fallback: Size = 0
  for at, dot in marker {
    invariant by_overlap.size == at
    invariant every overlap, successors in by_overlap {
      are_successors(marker, overlap, successors)
    }

    invariant fallback == if at == 0 { 0 } else { overlap_of(marker[1..at], marker) }

    proof successors_of_part(marker, at, :light)
    proof successors_of_part(marker, at, :dark)
    on_mismatch = if at == 0 { Successors { light: 0, dark: 0 } } else { by_overlap[fallback] }
    by_overlap.push(match dot {
      :light => Successors { ..on_mismatch, light: at + 1 }
      :dark => Successors { ..on_mismatch, dark: at + 1 }
    })

    fallback = on_mismatch.after(dot)
  }

  Finder { marker, by_overlap }
}

// Returns the overlap of a row that had this overlap, and has gained this dot.
pub fn Finder.advance(self, overlap: Size, dot: Dot) -> Size {
  require overlap < @marker.size
  claim result == overlap_of(@marker[..overlap] + [dot], @marker)

  @by_overlap[overlap].after(dot)
}
