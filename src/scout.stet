// Finds a robot's shortest way to a stop and on to a depot. A dispatch asks that of every robot for
// every recheck, so each robot keeps one search, which goes only as far as it has had to.
import graph
import ./reach { Reach, open_network }

// What all the searches share.
pub type Terrain {
  pub readonly reach: read Reach,
  network: graph.Network,
  lengths: List<u32>,
  estimates: List<u32>,  // for each junction, at most the meters from there to a depot
}

pub fn Terrain.new(reach: Reach) -> Terrain {
  area = reach.area

  // An estimate that's too low only makes a search slower.
  estimates = List.filled_by(area.junctions.size, junction => {
    u32(min(reach.meters_to(junction) else 0, u32.max_value()))
  })

  Terrain { reach, network: open_network(area, reach.is_open), lengths: area.lengths(), estimates }
}

// The stretches to drive in turn.
pub data Way { stretches: List<Size>, meters: Size }

// An A* search from one junction, which comes to the others in order of the trip home through them.
pub type Scout {
  search: graph.Search,
  searched: Int,  // no shorter trip is still to be found
}

pub fn Scout.new(terrain: Terrain, start: Size) -> Scout {
  var search = graph.Search.new(terrain.network.graph.node_count)

  // allow(slow-guard): the list has one item
  search.start([graph.Step { to: start, cost: 0 }])
  Scout { search, searched: 0 }
}

// The length of the shortest trip to `stop` and on to a depot, if that's no more than `limit`.
pub fn Scout.trip_by(edit self, terrain: Terrain, stop: Size, limit: Int) -> Size? {
  home = try terrain.reach.meters_to(stop)
  if home > limit { return none }
  loop {
    best = @search.paths.cost(stop).map(meters => meters + home)
    is_settled = @searched > limit or (best is some(meters) and meters <= @searched)
    if is_settled or not @search_further(terrain) {
      return if best is some(meters) and meters <= limit { meters } else { none }
    }
  }
}

// Returns false if there's nowhere left to search.
fn Scout.search_further(edit self, terrain: Terrain) -> Bool {
  (junction, meters) = @search.next() else return false
  @searched = meters + terrain.estimates[junction]
  @search.relax_out_edges(terrain.network, terrain.lengths, next => terrain.estimates[next])
  true
}

// For a stop that `trip_by` has found a trip for.
pub fn Scout.way_to(self, stop: Size) -> Way {
  path = @search.paths.path(stop) else panic("the search has come to the stop")
  Way { stretches: path.edges.map(edge => Size(edge)), meters: path.cost }
}
