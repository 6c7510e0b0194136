// Maps positions between a list and what's left of it once some items are dropped.

pub type Selection {
  // For each item that's left, the position that it had.
  pub readonly sources: List<Size>,
  // For each old position, and for the old end, how many of the items before it are left.
  pub readonly ranks: List<Size>,
}

pub fn Selection.new(is_kept: [Bool]) -> Selection {
  var sources = List<Size>(), ranks: List<Size> = [0]
  for at, stays in is_kept {
    if stays { sources.push(at) }
    ranks.push(sources.size)
  }

  Selection { sources, ranks }
}
