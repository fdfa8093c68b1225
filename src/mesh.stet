// The radio network as routing sees it: numbered sites, and links that work both ways.

// A site's position in the valley's list of sites.
pub type Site = Size

// The percentage of packets that cross a link at the first try.
pub type Quality = Int where 1 <= it <= 100

// How many transmissions it takes to get 1,000 packets across a link.
pub type Cost = Int where 1000 <= it <= 100_000

pub data Neighbor { site: Site, quality: Quality }

pub fn Neighbor.cost(self) -> Cost {
  // It's the whole number that's nearest to 100,000 divided by the quality.
  claim -@quality < 2 * (result * @quality - 100_000) <= @quality

  (100_000 + @quality / 2) / @quality
}

pub type Mesh { pub readonly neighbors: List<List<Neighbor>> }
  // Every link joins two sites that exist, and has the same quality from both ends.
  claim every site, list in @neighbors {
    every neighbor in list {
      neighbor.site < @neighbors.size
        and @neighbors[neighbor.site].has(Neighbor { site, quality: neighbor.quality })
    }
  }

pub fn Mesh.new(site_count: Size) -> Mesh {
  Mesh { neighbors: List.filled(site_count, List<Neighbor>()) }
}

pub fn Mesh.site_count(self) -> Size { @neighbors.size }

pub fn Mesh.are_linked(self, a: Site, b: Site) -> Bool {
  // Other claims rest on this, so it has one of its own.
  claim result == (@neighbors.get(a) is some(links) and any link in links { link.site == b })

  a < @neighbors.size and @neighbors[a].any(neighbor => neighbor.site == b)
}

pub fn Mesh.link(edit self, a: Site, b: Site, quality: Quality) {
  require a < @neighbors.size, b < @neighbors.size, a != b

  // Both ends get the new link, and nothing else changes.
  claim @neighbors
    == (old @neighbors)
      .with_item_at(a, (old @neighbors)[a] + [Neighbor { site: b, quality }])
      .with_item_at(b, (old @neighbors)[b] + [Neighbor { site: a, quality }])

  @neighbors[a].push(Neighbor { site: b, quality })
  @neighbors[b].push(Neighbor { site: a, quality })
}

test "a link that loses half its packets costs as much as two perfect ones" {
  expect Neighbor { site: 0, quality: 100 }.cost() == 1000
  expect Neighbor { site: 0, quality: 50 }.cost() == 2000
  expect Neighbor { site: 0, quality: 60 }.cost() == 1667
  expect Neighbor { site: 0, quality: 1 }.cost() == 100_000
}

test "a link works both ways" {
  var mesh = Mesh(3)
  mesh.link(0, 2, 80)
  expect mesh.are_linked(0, 2) and mesh.are_linked(2, 0) and not mesh.are_linked(0, 1)
}
