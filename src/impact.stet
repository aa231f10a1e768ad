// What each closure costs the fleet: a detour, or the addresses behind it.
import graph
import ./memory { Memory }
import ./reach { Reach }

pub type Impact =
  | cuts_off(addresses: Size)
  | no_way_around  // It separates one depot's sidewalks from another's.
  | detour(extra_meters: Size)
  | dead_end      // It leads to no address, and to no other way out.
  | out_of_reach  // No robot can get to either end.

// Divides the junctions into regions. Where robots can go, a region is what open stretches join.
// Elsewhere it's a pocket, which is joined by blocked stretches too, since those may clear. That
// way, the first of two closures in a row answers for what's behind the second.
pub type Survey {
  reach: read Reach,
  is_held: List<Bool>,  // for each stretch
  region: List<Size>,   // for each junction
  addresses_by_region: Map<Size, Int>,
  network: graph.Network,
  search: graph.Search,
}

pub fn Survey.new(reach: Reach, memory: Memory) -> Survey {
  area = reach.area
  is_held = area.stretches.map(stretch => memory.holds.has(stretch.id))
  var regions = graph.UnionFind.new()
  for i, stretch in area.stretches {
    is_inside_pocket = not is_held[i] and not reach.has(stretch.from) and not reach.has(stretch.to)
    if reach.is_open[i] or is_inside_pocket { _ = regions.union(stretch.from, stretch.to) }
  }

  region = regions.labels(area.junctions.size)
  var addresses_by_region = Map<Size, Int>()
  for address in area.addresses { addresses_by_region.increment(region[address.junction]) }

  edges = area.stretches.map(stretch => (Int(stretch.from), Int(stretch.to)))
  network =
    graph.Network.undirected(area.junctions.size, edges) else panic("a stretch ends at junctions")
  search = graph.Search.new(network.graph.node_count)
  Survey { reach, is_held, region, addresses_by_region, network, search }
}

pub fn Survey.impact_of(edit self, closed: Size) -> Impact {
  stretch = @reach.area.stretches[closed]
  near = if @reach.has(stretch.from) { stretch.from } else { stretch.to }
  far = stretch.other_end(near)
  if not @reach.has(near) { return :out_of_reach }

  if @reach.has(far) {
    if @region[near] != @region[far] { return :no_way_around }
  } else if @addresses_by_region.get(@region[far]) is some(addresses) {
    return :cuts_off(addresses)
  }

  @look_for_detour(closed, near, far)
}

// It searches from the far end, so that a dead end is found out without searching the whole town.
fn Survey.look_for_detour(edit self, closed: Size, near: Size, far: Size) -> Impact {
  var has_way_out = false

  // allow(slow-guard): the list has one item
  @search.start([graph.Step { to: far, cost: 0 }])
  while @search.next() is some((at, meters)) {
    if at == near {
      return :detour(max(meters - @reach.area.stretches[closed].meters, 0))
    }

    if @reach.has(at) { has_way_out = true }
    for i in @network.out_edges(at) {
      stretch = @reach.area.stretches[i]
      if i != closed and (@reach.is_open[i] or @is_blocked_in_pocket(i, far)) {
        _ = @search.relax(graph.Step { to: stretch.other_end(at), cost: stretch.meters })
      }
    }
  }

  if has_way_out { :no_way_around } else { :dead_end }
}

// Whether a closed stretch is one that robots may yet find clear, in or around `junction`'s pocket.
fn Survey.is_blocked_in_pocket(self, closed: Size, junction: Size) -> Bool {
  if @is_held[closed] or @reach.has(junction) { return false }
  stretch = @reach.area.stretches[closed]
  @region[stretch.from] == @region[junction] or @region[stretch.to] == @region[junction]
}
