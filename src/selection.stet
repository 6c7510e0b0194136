// Maps positions between a list and what's left of it once some items are dropped.

pub type Selection {
  // For each item that's left, the position that it had.
  pub readonly sources: List<Size>,
  // For each old position, and for the old end, how many of the items before it are left.
  pub readonly ranks: List<Size>,
}

pub fn Selection.new(is_kept: [Bool]) -> Selection {
  claim result.selects(is_kept)

  var sources = List<Size>(), ranks: List<Size> = [0]
  for at, stays in is_kept {
    // An item lands before a position's rank exactly if it came from before that position.
    invariant every to, from in sources {
      every i, rank in ranks { (to < rank) == (from < i) }
    }

    if stays { sources.push(at) }
    ranks.push(sources.size)
  }

  Selection { sources, ranks }
}

// It has just the items that are kept, in their order.
pub spec fn Selection.selects(self, is_kept: [Bool]) -> Bool {
  @ranks.size == is_kept.size + 1
    and (every rank in @ranks { rank <= @sources.size })
    and (every to, from in @sources {
      from < is_kept.size and is_kept[from] and @ranks[from] == to
    })
    and (every from, stays in is_kept {
      if stays { @sources.get(@ranks[from]) == from }
    })
    and every to, from in @sources {
      every at, rank in @ranks { (to < rank) == (from < at) }
    }
}
