// A loop that's been found: a group of exchanges whose rates add up to a profit.
import ./balances
import ./exchange { Exchange, ExchangeId, ItemId, Limit, limit_of }
import ./planning { Plan }
import ./simplex { Budget }

pub type Leak =
  | planned(Plan)
  // No round was found that's small enough to replay, and does no once-only exchange twice. The
  // page gives such a loop a warning in place of a card.
  | unplanned(group: List<Exchange>, prize: ItemId)

// The group has to profit, and mustn't have a smaller loop inside it.
pub fn Leak.of(group: [Exchange], ranking: [ItemId]) -> Leak {
  require group.all(it => not it.is_gift())
  claim result.is_made_of(group)

  match planning.plan(group, ranking) {
    some(plan) => :planned(plan)
    none => :unplanned(group, first_gainable(group, ranking))
  }
}

fn first_gainable(group: [Exchange], ranking: [ItemId]) -> ItemId {
  var budget = Budget.unlimited()
  ranking.first_where(item => {
    group.any(it => it.is_source_of(item))
      and balances.most_of(item, group, [], edit budget) is :endless(_)
  }) else panic("a loop gains something")
}

pub fn Leak.ids(self) -> List<ExchangeId> {
  match self {
    :planned(plan) => plan.round.ids()
    :unplanned(group, _) => group.map(it => it.id).sorted()
  }
}

pub fn Leak.limit(self) -> Limit {
  match self {
    :planned(plan) => plan.round.pace.limit()
    :unplanned(group, _) => limit_of(group)
  }
}

// The steps that give the item that the loop pays in.
pub fn Leak.payouts(self) -> List<ExchangeId> {
  match self {
    :planned(plan) => sources_among(plan.group(), plan.prize)
    :unplanned(group, prize) => sources_among(group, prize)
  }
}

fn sources_among(group: [Exchange], item: ItemId) -> List<ExchangeId> {
  group.filter(it => it.is_source_of(item)).map(it => it.id)
}

pub spec fn Leak.is_made_of(self, exchanges: [Exchange]) -> Bool {
  match self {
    :planned(plan) => plan.round.is_made_of(exchanges)
    :unplanned(group, _) => every it in group { exchanges.has(it) }
  }
}

pub fn plans_of(leaks: [Leak]) -> List<Plan> {
  claim every plan in result { leaks.has(:planned(plan)) }

  leaks.filter_map(leak => if leak is :planned(plan) { some(plan) } else { none })
}

pub fn unplanned_groups(leaks: [Leak]) -> List<List<Exchange>> {
  leaks.filter_map(leak => if leak is :unplanned(group, _) { some(group) } else { none })
}
