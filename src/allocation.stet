// Shares out a forecast's pages among offers, as a maximum flow. A showing flows along this path,
// and each arrow has one of the limits as its capacity:
//
//   source        → an offer                              what the offer wants
//   the offer     → the offer, in a cohort                its limit per reader
//   that          → its category, on one of their days    its limit per reader per day
//   that          → the day                               one of a category on each page
//   the day       → sink                                  the places on each page
//
// Counts that meet the last two can always be laid out on pages, by dealing out one category after
// another like cards. So the flow neither promises too much nor too little.
import graph
import ./cut { Cut }
import ./forecast { Cohort }
import ./offer { Offer }
import ./placement { places_per_page }
import ./plan { Booking, Limit, Plan }

const source = 0
const sink = 1

// The edge whose flow is one of a cohort's bookings, and the node of the day that it leads to.
data BookingEdge { edge: Size, day_node: Size, cohort: Size, day: Size, offer: Size }

type Network {
  node_count: Size = 2,
  edges: List<(Int, Int)> = [],
  capacities: List<u32> = [],
  offer_nodes: List<Size> = [],
  booking_edges: List<BookingEdge> = [],
}

fn Network.new_node(edit self) -> Size {
  @node_count += 1
  @node_count - 1
}

// A capacity is cut to the most that the solver takes, which is more than any offer may be
// promised.
fn Network.add_edge(edit self, from: Size, to: Size, capacity: Size) {
  @edges.push((from, to))
  @capacities.push(u32(min(capacity, Int(u32.max_value()))))
}

fn Network.new_node_after(edit self, from: Size, capacity: Size) -> Size {
  node = @new_node()
  @add_edge(from, node, capacity)
  node
}

fn Network.new_node_before(edit self, to: Size, capacity: Size) -> Size {
  node = @new_node()
  @add_edge(node, to, capacity)
  node
}

fn Network.add_cohort(edit self, position: Size, cohort: Cohort, offers: [Offer]) {
  var nodes_by_offer = Map<Size, Size>(), nodes_by_category = Map<Text, Size>()
  for total in cohort.allowances {
    nodes_by_offer[total.offer] =
      @new_node_after(@offer_nodes[total.offer], cohort.readers * total.limit)
  }

  for day_position, day in cohort.days {
    pages = cohort.readers * day.pages
    day_node = @new_node_before(sink, pages * places_per_page)
    nodes_by_category.clear()
    for daily in day.allowances {
      offer = daily.offer
      category = offers[offer].terms.category
      to = nodes_by_category.get_or_insert_by(category, () => @new_node_before(day_node, pages))
      from = nodes_by_offer.get(offer) else panic("a day's offers are among its cohort's")
      @booking_edges.push(BookingEdge {
        edge: @edges.size,
        day_node,
        cohort: position,
        day: day_position,
        offer,
      })

      @add_edge(from, to, cohort.readers * daily.limit)
    }
  }
}

// The nodes that the source could still send more to are on one side of a minimum cut. Offers that
// are connected on that side are held back by the same pages.
fn Network.bottlenecks(self, is_source_side: [Bool]) -> List<List<Size>> {
  var connected = graph.UnionFind.new()
  for (from, to) in @edges {
    if from != source and is_source_side[from] and is_source_side[to] {
      _ = connected.union(from, to)
    }
  }

  var groups = Map<Size, List<Size>>()
  for offer, node in @offer_nodes {
    if is_source_side[node] { groups.get_or_insert(connected.find(node), []).push(offer) }
  }

  groups.values()
}

// Takes the limit at which each booking's path leaves the source's side.
fn Network.cut(self, is_source_side: [Bool], cohort_count: Size, offers: [Offer]) -> Cut {
  held_back = @offer_nodes.map(node => is_source_side[node])
  var limits = List.filled(cohort_count, Set<Limit>())
  for BookingEdge { edge, day_node, cohort, day, offer } in @booking_edges {
    if not held_back[offer] { continue }

    (from, to) = @edges[edge]
    limit: Limit = if not is_source_side[from] {
      :in_all(offer)
    } else if not is_source_side[to] {
      :in_day(day, offer)
    } else if not is_source_side[day_node] {
      :category(day, offers[offer].terms.category)
    } else {
      :places(day)
    }

    limits[cohort].add(limit)
  }

  Cut { held_back, limits }
}

fn Network.plan(self, flow: graph.Flow, cohort_count: Size) -> Plan {
  var bookings = List.filled(cohort_count, List<Booking>())
  for BookingEdge { edge, cohort, day, offer, .. } in @booking_edges {
    count = Int(flow.edge_flows[edge])
    if count > 0 { bookings[cohort].push(Booking { day, offer, count }) }
  }

  Plan { bookings, bottlenecks: @bottlenecks(flow.is_source_side) }
}

fn solve(cohorts: [Cohort], offers: [Offer], wanted: [Size]) -> (Network, graph.Flow) {
  require wanted.size == offers.size

  var network = Network {}
  for showings in wanted {
    node = network.new_node_after(source, showings)
    network.offer_nodes.push(node)
  }

  for position, cohort in cohorts { network.add_cohort(position, cohort, offers) }

  solver = graph.Network.from_edges(network.node_count, network.edges)
    else panic("each edge joins two of the nodes")
  flow = solver.max_flow(source, sink, network.capacities)
  (network, flow)
}

// Books as many showings as it can, up to `wanted` for each offer.
pub fn allocate(cohorts: [Cohort], offers: [Offer], wanted: [Size]) -> Plan {
  (network, flow) = solve(cohorts, offers, wanted)
  network.plan(flow, cohorts.size)
}

// The same, with a cut that shows that no plan has more.
pub fn allocate_with_cut(cohorts: [Cohort], offers: [Offer], wanted: [Size]) -> (Plan, Cut) {
  (network, flow) = solve(cohorts, offers, wanted)
  (network.plan(flow, cohorts.size), network.cut(flow.is_source_side, cohorts.size, offers))
}
