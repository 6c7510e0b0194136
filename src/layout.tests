fn page() -> Region {
  Region {
    name: "page",
    children: [
      Region {
        name: "feed",
        needs: ["user", "posts", "user"],
        timing: Timing { delay: 1s },
        children: [Region { name: "replies", needs: ["replies"] }],
      },
      Region { name: "sidebar", needs: ["user"] },
    ],
  }
}

test "each region is followed by those inside it" {
  nodes = Layout(page()).nodes
  expect nodes.map(node => node.name) == ["page", "feed", "replies", "sidebar"]
  expect nodes.map(node => node.parent) == [none, 0, 1, 0]
  expect nodes.map(node => node.end) == [4, 3, 3, 4]
}

test "regions share a job by its name, and one that's listed twice counts once" {
  layout = Layout(page())
  expect layout.nodes.map(node => node.needs) == [[], [0, 1], [2], [0]]
  expect layout.needed_by == [[1, 3], [1], [2]]
}

test "timing is inherited" {
  expect Layout(page()).nodes.map(node => node.timing.delay) == [200ms, 1s, 1s, 200ms]
}

test "two regions can't have the same name" {
  root = Region { name: "page", children: [page()] }
  expect Layout(root) fails :duplicate_region("page")
}
