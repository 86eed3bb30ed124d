import ./catalog as catalogs

// The root holds 1 and 2. Entry 1 holds 3 and 5, and entry 2 holds 4.
fn six_entries() -> Catalog {
  var catalog = Catalog()
  for parent in [u32(0), 0, 1, 2, 1] { catalog.add(parent, 0) }
  catalog
}

test "the layouts that follow an order" {
  expect Layout.striped.place(six_entries(), 4) == [0, 1, 2, 3, 0, 1]
  expect Layout.blocked.place(six_entries(), 3) == [0, 0, 1, 1, 2, 2]
  expect Layout.subtrees.place(six_entries(), 6) == [0, 1, 4, 2, 5, 3]
}

test "the folders layout keeps a folder's entries together" {
  nodes = Layout.folders.place(six_entries(), 1000)
  expect nodes[1] == nodes[2] and nodes[3] == nodes[5] and nodes[3] != nodes[4]
}

test "every layout puts each entry on a node that exists" (
  layout: Layout,
  nodes: NodeCount,
  extra: u8,
) {
  catalog = catalogs.generate(Int(extra) + 1, 1)
  placed = layout.place(catalog, nodes)
  expect placed.size == catalog.count() and placed.all(node => node < nodes)
}

test "every layout gives each node a fair share of a large catalog" {
  placed = each(Layout.all).place(catalogs.generate(20_000, 1), 4)
  for node in 0..4 {
    expect 4_000 < placed.count(holder => holder == node) < 6_000
  }
}

test "the scattered layout follows no stride, so an entry shares a node with any other by chance" {
  placed = Layout.scattered.place(catalogs.generate(20_000, 1), 4)
  for stride in 1..=8 {
    var together = 0
    for entry in stride..placed.size {
      if placed[entry] == placed[entry - stride] { together += 1 }
    }

    expect 4_000 < together < 6_000
  }
}
