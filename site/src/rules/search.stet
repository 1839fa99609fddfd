// Looks for small groups of exchanges that make a free profit. It tries every group of one, then of
// two and so on, so a loop that's found never has a shorter one inside it.
import ./balances { can_profit }
import ./economy { Economy }
import ./exchange { Exchange, ItemId }
import ./leak { Leak }

// These keep a search to a few seconds, and its answer to a list that someone could read.
pub data Effort {
  max_groups: Int = 200_000,
  max_trials: Int = 15_000,
  max_loops: Int = 60,
  max_sums: Int = 40_000_000,  // This is the Budget of the whole game's check.
}

pub data Findings {
  leaks: List<Leak> = [],  // The shortest come first.
  // Every loop of up to this many exchanges has been looked for.
  searched: Int = 0,
}

pub fn Findings.is_complete(self, longest: Int) -> Bool { @searched >= longest }

// Positions in the Graph's exchanges, in rising order.
type Group = List<Int>

data Node { exchange: Exchange, costs: List<ItemId>, products: List<ItemId> }

type Graph { nodes: List<Node>, makers: Map<ItemId, List<Int>>, spenders: Map<ItemId, List<Int>> }

// The exchanges that a loop may use. `helpers` relies on those with several products coming first.
pub fn candidates(economy: Economy) -> List<Exchange> {
  claim every it in result { economy.exchanges.has(it) and not it.is_gift() }

  economy.exchanges.filter(it => not it.is_gift()).sorted_by(it => it.products().size <= 1)
}

fn Graph.new(economy: Economy) -> Graph {
  claim every node in result.nodes { economy.exchanges.has(node.exchange) }

  nodes =
    candidates(economy).map(it => Node { exchange: it, costs: it.costs(), products: it.products() })
  var makers = Map<ItemId, List<Int>>(), spenders = Map<ItemId, List<Int>>()
  for at, node in nodes {
    for item in node.products { makers.get_or_insert(item, []).push(at) }
    for item in node.costs { spenders.get_or_insert(item, []).push(at) }
  }

  Graph { nodes, makers, spenders }
}

// A group only takes in exchanges that come after its first, so each loop grows from one seed.
fn outsiders(index: Map<ItemId, List<Int>>, items: [ItemId], group: Group) -> List<Int> {
  var found = List<Int>()
  for item in items {
    if index.get(item) is some(all) {
      found.append(all.filter(at => at > group[0] and not group.has(at)))
    }
  }

  found
}

// In a loop, each cost is made by some exchange, and each exchange feeds another. For every place
// where this group falls short of that, this lists the exchanges that would fill the gap.
fn Graph.gaps(self, group: Group) -> List<List<Int>> {
  made = group.flat_map(at => @nodes[at].products)
  spent = group.flat_map(at => @nodes[at].costs)
  var gaps = spent.filter(item => not made.has(item)).map(item => outsiders(@makers, [item], group))

  // An exchange that hands back all that it costs is a whole loop by itself.
  if spent.is_empty() { return gaps }
  for at in group {
    products = @nodes[at].products
    if not products.any(item => spent.has(item)) {
      gaps.push(outsiders(@spenders, products, group))
    }
  }

  gaps
}

// A group that has no gaps and no profit might be helped by a second maker of something. But if
// each exchange has one product, the better of two makers does as well alone as both do together.
fn Graph.helpers(self, group: Group) -> List<Int> {
  if @nodes[group[0]].products.size <= 1 { return [] }
  outsiders(@makers, group.flat_map(at => @nodes[at].costs), group)
}

// Whether this exchange could be a group's last, since together they'd make all that they spend.
fn Graph.could_finish(self, group: Group, last: Int) -> Bool {
  @nodes[last].costs.all(item => @makes(group, item))
    and group.all(
      at => @nodes[at].costs.all(item => @makes(group, item) or @nodes[last].products.has(item))
    )
}

fn Graph.makes(self, group: Group, item: ItemId) -> Bool {
  group.any(at => @nodes[at].products.has(item))
}

type Search {
  graph: Graph,
  ranking: List<ItemId>,
  effort: Effort,
  profitable: List<Group> = [],
  groups_made: Int = 0,
  trials: Int = 0,  // Trying a group for profit costs far more than making it.
  findings: Findings = Findings {},
}
  // A group that's been found to profit is never dropped, even if it can't be replayed.
  claim @findings.leaks.size == @profitable.size
  claim every it in @findings.leaks { it.is_made_of(@graph.nodes.map(node => node.exchange)) }

// Records the group if it's a loop, and otherwise returns the exchanges to try adding to it.
// Returns none if the group needs a trial, and the search has no effort left for one.
fn Search.examine(edit self, group: Group) -> List<Int>? {
  claim identical(@graph, old @graph)

  if @profitable.any(known => known.all(at => group.has(at))) { return [] }

  // Every gap has to be filled some time, so it's enough to try the one with the fewest choices.
  if @graph.gaps(group).min_by(choices => choices.size) is some(choices) { return choices }
  if @profitable.size >= @effort.max_loops or @trials >= @effort.max_trials { return none }
  exchanges = group.map(at => @graph.nodes[at].exchange)
  @trials += 1
  if not can_profit(exchanges) { return @graph.helpers(group) }

  @profitable.push(group)
  @findings.leaks.push(Leak.of(exchanges, @ranking))
  []
}

// Examines all the groups of one size, and returns those of the next, or none if that's too much.
fn Search.next_size(edit self, groups: [Group], longest: Int) -> List<Group>? {
  claim identical(@graph, old @graph)

  var larger = Set<Group>()
  for group in groups {
    choices = try @examine(group)
    if group.size == longest or @groups_made + larger.size > @effort.max_groups { continue }
    for at in choices {
      if group.size + 1 == longest and not @graph.could_finish(group, at) { continue }
      larger.add((copy group + [at]).sorted())
    }
  }

  @findings.searched += 1
  @groups_made += larger.size
  if @groups_made > @effort.max_groups { none } else { larger.keys() }
}

fn search_up_to(economy: Economy, longest: Int, effort: Effort) -> Search {
  claim every it in result.findings.leaks { it.is_made_of(economy.exchanges) }

  ranking = economy.ranked_items().map(item => item.id)
  var search = Search { graph: Graph(economy), ranking, effort }
  var groups: List<Group> = List.filled_by(search.graph.nodes.size, at => [at])
  for _ in 0..longest { groups = search.next_size(groups, longest) else break }
  prove every it in search.graph.nodes.map(node => node.exchange) { economy.exchanges.has(it) }
  search
}

pub fn find_loops(economy: Economy, longest: Int, effort: Effort = Effort {}) -> Findings {
  // A loop is replayed with the prices and limits that were entered.
  claim every it in result.leaks { it.is_made_of(economy.exchanges) }

  var search = search_up_to(economy, longest, effort)

  // A search's last size needs far fewer groups, since none of them has to grow. So a size that had
  // too many may still fit as the last.
  next = search.findings.searched + 1
  if search.groups_made > effort.max_groups and next < longest {
    search = search_up_to(economy, next, effort)
  }

  search.findings
}
