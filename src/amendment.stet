// Works out an aircraft's weight and balance from a signed report, and the equipment that has been
// installed and removed since.
import json { Json }
import ./names
import ./readings { is_half_even }
import ./reduction { Totals, moment }
import ./units { Arm, Inches, Pounds, Weight }

pub data Item is Json { weight_lb: Weight, arm_in: Arm }

// Each list is by name.
pub data Equipment { installed: Map<Text, Item> = Map(), removed: Map<Text, Item> = Map() }
pub Equipment is Json { is_saved = true }

pub type ItemList = installed | removed

pub fn Equipment.items(self, list: ItemList) -> edit Map<Text, Item> {
  match list {
    :installed => @installed
    :removed => @removed
  }
}

// With A to Z taken as lower case, as in "oil", "TKS", "Öl". Signed pages have their rows in this
// order, so it mustn't depend on Unicode's version, or change to match the fluids'.
pub fn Equipment.by_name(self, list: ItemList) -> List<(Text, Item)> {
  claim is_permutation(result.map(named => named.1), @items(list).values())

  @items(list)
    .map((name, item) => (copy name, item))
    .sorted_by(named => (named.0.lower_ascii(), named.0[..]))
}

// Returns the name of one of its items that `other` has in the same list, under any alike name.
pub fn Equipment.item_also_in(self, other: Equipment) -> Text? {
  claim if result is some(name) {
    any list: ItemList { @shares(other, list, name) }
  }

  claim if result is none {
    every list: ItemList, name: Text { not @shares(other, list, name) }
  }

  first_shared(@installed.keys(), other.installed.keys())
    else first_shared(@removed.keys(), other.removed.keys())
}

spec fn Equipment.shares(self, other: Equipment, list: ItemList, name: Text) -> Bool {
  @items(list).has(name) and any theirs, _ in other.items(list) { names.are_alike(name, theirs) }
}

fn first_shared(own: [Text], others: [Text]) -> Text? {
  keys = others.map(name => names.likeness_key(name))
  own.first_where(name => keys.has(names.likeness_key(name)))
}

// What an amendment needs of the report that it amends. That never changes, so this copy can't get
// out of date.
pub data Base {
  id: Int,
  signed_at: Moment,
  totals: Totals,

  // The outermost corrected arms of the weighing that the chain of amendments began with.
  foremost_in: Inches,
  aftmost_in: Inches,
}

pub Base is Json { is_saved = true }

pub type AmendmentProblem = needs_items | no_weight | too_heavy | arm_outside_reactions

const max_empty_weight: Pounds = 1_000_000

// In tenths of a pound.
spec fn Base.weight_after(self, installed: [Item], removed: [Item]) -> Int {
  @totals.empty_weight_lb.units
    + installed.sum(item => item.weight_lb.units)
    - removed.sum(item => item.weight_lb.units)
}

// In thousandths of a pound-inch.
spec fn Base.moment_after(self, installed: [Item], removed: [Item]) -> Int {
  @totals.moment_lb_in.units
    + installed.sum(item => item.weight_lb.units * item.arm_in.units)
    - removed.sum(item => item.weight_lb.units * item.arm_in.units)
}

// Whether those totals are exactly its own, plus what's installed, less what's removed.
pub spec fn Base.leads_to(self, totals: Totals, installed: [Item], removed: [Item]) -> Bool {
  totals.empty_weight_lb.units == @weight_after(installed, removed)
    and totals.moment_lb_in.units == @moment_after(installed, removed)
    and is_half_even(totals.arm_in.units, totals.moment_lb_in.units, totals.empty_weight_lb.units)
}

// Whether those totals are of an aircraft that weighs something, and that balances between its
// wheels.
pub spec fn Base.balances(self, totals: Totals) -> Bool {
  totals.empty_weight_lb > 0 and @foremost_in <= totals.arm_in <= @aftmost_in
}

// The first reason that these items give no figures, or none if they do.
pub spec fn problem_in(base: Base, installed: [Item], removed: [Item]) -> AmendmentProblem? {
  if installed.size + removed.size == 0 { return :needs_items }
  if base.weight_after([], removed) <= 0 { return :no_weight }
  weight = base.weight_after(installed, removed)
  if weight > 10_000_000 { return :too_heavy }
  is_between = any arm in base.foremost_in.units..=base.aftmost_in.units {
    is_half_even(arm, base.moment_after(installed, removed), weight)
  }

  if is_between { none } else { :arm_outside_reactions }
}

pub fn compute(base: Base, installed: [Item], removed: [Item]) -> Totals {
  claim if succeeds {
    base.leads_to(result, installed, removed) and base.balances(result)
  }

  claim if problem_in(base, installed, removed) is some(problem) { fails problem } else { succeeds }

  if installed.is_empty() and removed.is_empty() { fail AmendmentProblem.needs_items }

  // What's installed mustn't hide that the whole aircraft was removed.
  remaining = base.totals.empty_weight_lb - removed.sum(item => Pounds(item.weight_lb))
  if remaining <= 0 { fail AmendmentProblem.no_weight }

  empty_weight_lb = remaining + installed.sum(item => Pounds(item.weight_lb))
  if empty_weight_lb > max_empty_weight { fail AmendmentProblem.too_heavy }

  moment_lb_in = base.totals.moment_lb_in
    + installed.sum(item => moment(item.weight_lb, item.arm_in))
    - removed.sum(item => moment(item.weight_lb, item.arm_in))
  arm_in = Inches.units(moment_lb_in.div(empty_weight_lb.units, :half_even).units)

  proof reduction.only_one_rounding(arm_in.units, moment_lb_in.units, empty_weight_lb.units)
  if arm_in < base.foremost_in or arm_in > base.aftmost_in {
    fail AmendmentProblem.arm_outside_reactions
  }

  Totals { empty_weight_lb, moment_lb_in, arm_in }
}
