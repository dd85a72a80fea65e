// Shares out a forecast's pages among offers, as a maximum flow. A showing flows along this path,
// and each arrow has one of the limits as its capacity:
//
//   source        → an offer                              what the offer wants
//   the offer     → the offer, in a cohort                its limit per reader
//   that          → its category, on one of their days    its limit per reader per day
//   that          → the day                               one of a category on each page
//   the day       → sink                                  the places on each page
//
// Counts that meet the last two can always be laid out on pages, by dealing out one category after
// another like cards. So the flow neither promises too much nor too little.
import graph
import ./cut { Cut }
import ./forecast { Cohort }
import ./offer { Offer }
import ./placement { places_per_page }
import ./plan { Booking, Limit, Plan }

const source = 0
const sink = 1
const max_capacity = Int(u32.max_value())

// The edge whose flow is one of a cohort's bookings, and the node of the day that it leads to.
data BookingEdge { edge: Size, day_node: Size, cohort: Size, day: Size, offer: Size }

// The first edges lead from the source to the offers, in their order.
type Network {
  node_count: Size = 2,
  edges: List<(Int, Int)> = [],
  capacities: List<u32> = [],
  offer_nodes: List<Size> = [],
  booking_edges: List<BookingEdge> = [],
}

fn Network.new_node(edit self) -> Size {
  @node_count += 1
  @node_count - 1
}

// A capacity is cut to the most that the solver takes, which is more than any offer may be
// promised.
fn Network.add_edge(edit self, from: Size, to: Size, capacity: Size) {
  @edges.push((from, to))
  @capacities.push(u32(min(capacity, max_capacity)))
}

fn Network.new_node_after(edit self, from: Size, capacity: Size) -> Size {
  node = @new_node()
  @add_edge(from, node, capacity)
  node
}

// All of the offers may pass through this node, so it can take several edges to carry them.
fn Network.new_node_before(edit self, to: Size, capacity: Size) -> Size {
  node = @new_node()
  useful = min(capacity, @offer_nodes.size * max_capacity)
  for carried in 0..useful by max_capacity { @add_edge(node, to, useful - carried) }
  node
}

fn Network.add_cohort(edit self, position: Size, cohort: Cohort, offers: [Offer]) {
  var nodes_by_offer = Map<Size, Size>(), nodes_by_category = Map<Text, Size>()
  for total in cohort.allowances {
    nodes_by_offer[total.offer] =
      @new_node_after(@offer_nodes[total.offer], cohort.readers * total.limit)
  }

  for day_position, day in cohort.days {
    pages = cohort.readers * day.pages
    day_node = @new_node_before(sink, pages * places_per_page)
    nodes_by_category.clear()
    for daily in day.allowances {
      offer = daily.offer
      category = offers[offer].terms.category
      to = nodes_by_category.get_or_insert_by(category, () => @new_node_before(day_node, pages))
      from = nodes_by_offer.get(offer) else panic("a day's offers are among its cohort's")
      @booking_edges.push(BookingEdge {
        edge: @edges.size,
        day_node,
        cohort: position,
        day: day_position,
        offer,
      })

      @add_edge(from, to, cohort.readers * daily.limit)
    }
  }
}

// The nodes that the source could still send more to are on one side of a minimum cut. Offers that
// are connected on that side are held back by the same pages.
fn Network.bottlenecks(self, is_source_side: [Bool]) -> List<List<Size>> {
  var connected = graph.UnionFind.new()
  for (from, to) in @edges {
    if from != source and is_source_side[from] and is_source_side[to] {
      _ = connected.union(from, to)
    }
  }

  var groups = Map<Size, List<Size>>()
  for offer, node in @offer_nodes {
    if is_source_side[node] { groups.get_or_insert(connected.find(node), []).push(offer) }
  }

  groups.values()
}

// Takes the limit at which each booking's path leaves the source's side.
fn Network.cut(self, is_source_side: [Bool], cohort_count: Size, offers: [Offer]) -> Cut {
  held_back = @offer_nodes.map(node => is_source_side[node])
  var limits = List.filled(cohort_count, Set<Limit>())
  for BookingEdge { edge, day_node, cohort, day, offer } in @booking_edges {
    if not held_back[offer] { continue }

    (from, to) = @edges[edge]
    limit: Limit = if not is_source_side[from] {
      :in_all(offer)
    } else if not is_source_side[to] {
      :in_day(day, offer)
    } else if not is_source_side[day_node] {
      :category(day, offers[offer].terms.category)
    } else {
      :places(day)
    }

    limits[cohort].add(limit)
  }

  Cut { held_back, limits }
}

fn Network.plan(self, flow: graph.Flow, cohort_count: Size) -> Plan {
  var bookings = List.filled(cohort_count, List<Booking>())
  for BookingEdge { edge, cohort, day, offer, .. } in @booking_edges {
    count = Int(flow.edge_flows[edge])
    if count > 0 { bookings[cohort].push(Booking { day, offer, count }) }
  }

  Plan { bookings, bottlenecks: @bottlenecks(flow.is_source_side) }
}

fn Network.max_flow(self) -> graph.Flow {
  solver =
    graph.Network.from_edges(@node_count, @edges) else panic("each edge joins two of the nodes")
  solver.max_flow(source, sink, @capacities)
}

fn solve(cohorts: [Cohort], offers: [Offer], wanted: [Size]) -> (Network, graph.Flow) {
  require wanted.size == offers.size

  var network = Network {}
  for showings in wanted {
    node = network.new_node_after(source, showings)
    network.offer_nodes.push(node)
  }

  for position, cohort in cohorts { network.add_cohort(position, cohort, offers) }

  flow = network.max_flow()
  (network, flow)
}

// Books as many showings as it can, up to `wanted` for each offer.
pub fn allocate(cohorts: [Cohort], offers: [Offer], wanted: [Size]) -> Plan {
  (network, flow) = solve(cohorts, offers, wanted)
  network.plan(flow, cohorts.size)
}

// The same, with a cut that shows that no plan has more.
pub fn allocate_with_cut(cohorts: [Cohort], offers: [Offer], wanted: [Size]) -> (Plan, Cut) {
  (network, flow) = solve(cohorts, offers, wanted)
  (network.plan(flow, cohorts.size), network.cut(flow.is_source_side, cohorts.size, offers))
}

// What each offer can have of what it wants, so that one plan has all of it. Those that are short
// divide their pages by what each wants, as far as their readers and days allow.
pub fn share_out(cohorts: [Cohort], offers: [Offer], wanted: [Size]) -> List<Size> {
  (network, flow) = solve(cohorts, offers, wanted)
  held_back = network.bottlenecks(flow.is_source_side).flat_map(group => copy group)
  available = held_back.sum(offer => Size(flow.edge_flows[offer]))

  var shares = copy wanted
  network.side(flow.is_source_side, true).divide(held_back, available, wanted, edit shares)
  shares
}

// Tries giving each of the group the same part of what it wants. If some can't have that between
// them, the cut shows which. They divide all that they can have, and the rest what that leaves.
// allow(may-not-terminate): the cut has some of the group on each side, so each call has fewer
fn Network.divide(take self, group: [Size], available: Size, wanted: [Size], edit shares: [Size]) {
  total = group.sum(offer => wanted[offer])
  for offer in group {
    shares[offer] =
      available.mul_div(wanted[offer], total, :down) else panic("a share is at most the whole")
    @capacities[offer] = u32(shares[offer])
  }

  flow = @max_flow()
  missing = @supply() - flow.total
  if missing == 0 { return }

  short = group.filter(offer => flow.is_source_side[@offer_nodes[offer]])
  rest = group.filter(offer => not short.has(offer))
  theirs = short.sum(offer => shares[offer]) - missing
  @side(flow.is_source_side, true).divide(short, theirs, wanted, edit shares)
  @side(flow.is_source_side, false).divide(rest, available - theirs, wanted, edit shares)
}

// All that the source could send.
fn Network.supply(self) -> Int {
  var total = 0
  for edge, (from, _) in @edges {
    if from == source { total += @capacities[edge] }
  }

  total
}

// One side of a minimum cut, as a smaller network whose offers want nothing yet. The other side
// becomes part of the sink or the source, so that the edges across the cut stay full.
fn Network.side(self, is_source_side: [Bool], keeps_source_side: Bool) -> Network {
  var side = Network { node_count: @node_count, offer_nodes: @offer_nodes }
  for node in @offer_nodes { side.add_edge(source, node, 0) }

  for edge in @offer_nodes.size..@edges.size {
    (from, to) = @edges[edge]
    is_across = is_source_side[from] and not is_source_side[to]
    if is_across and keeps_source_side {
      if from != source { side.add_edge(from, sink, @capacities[edge]) }
    } else if is_across {
      if to != sink { side.add_edge(source, to, @capacities[edge]) }
    } else if is_source_side[from] == keeps_source_side
        and is_source_side[to] == keeps_source_side {
      side.add_edge(from, to, @capacities[edge])
    }
  }

  side
}
