// Says what a frame returns, once the panes and the loads are up to date.

part of steady

fn Screen.view(self, at: Int) -> View {
  View {
    name: @layout.nodes[at].name,
    appearance: appearance_of(@panes[at].showing),
    is_loading: @meters[at].is_loading,
    percent: @meters[at].percent,
  }
}

table appearance_of(showing: Showing) -> Appearance {
  :hidden         => :hidden
  :placeholder    => :placeholder
  :old_content(_) => :old_content
  :spinner(_)     => :spinner
  :content        => :content
  :failure        => :failure
}

fn Screen.next_change(self, now: MonotonicTime) -> MonotonicTime? {
  claim @scene().is_next_deadline(result, now)

  var earliest: MonotonicTime? = none
  for at, node in @layout.nodes {
    // It's the deadline of one of the regions so far.
    invariant if earliest is some(time) {
      time > now and any i in 0..at { @panes[i].deadline(@layout.nodes[i].timing) == time }
    }

    invariant every i in 0..at {
      if @panes[i].deadline(@layout.nodes[i].timing) is some(time) and time > now {
        not rules.comes_before(time, earliest)
      }
    }

    deadline = @panes[at].deadline(node.timing) else continue
    if deadline > now { earliest = min(deadline, earliest else deadline) }
  }

  earliest
}
