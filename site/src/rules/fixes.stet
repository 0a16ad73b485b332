// A set of fixes, and what each asset gets from it.
import ./asset { Asset }
import ./catalog { Catalog, is_in_use }
import ./sooner { is_safe, most_safe, safe_amount }
import ./targets { Target, covered_by, is_covered }

pub table Action | label: Str {
  earlier        | "Request earlier"
  keep           | "Keep longer"
  skip           | "Skip if never seen"
  sooner         | "Drop sooner"
}

// Whole milliseconds.
pub type Amount = Int where it >= 0

// A skip makes no use of its amount.
pub data Fix { target: Target, action: Action, amount: Amount = 0 }

// What one asset gets. An amount that's outranked is 0.
pub data Treatment {
  earlier: Amount = 0,
  keep: Amount = 0,
  sooner: Amount = 0,
  is_skipped: Bool = false,
}

// How far an asset's loads are moved by each action.
pub spec data Amounts { earlier: Int = 0, keep: Int = 0, sooner: Int = 0 }

pub spec fn amounts_of(given: Treatment) -> Amounts {
  Amounts { earlier: given.earlier, keep: given.keep, sooner: given.sooner }
}

pub spec fn is_never_seen(assets: [Asset], id: Int) -> Bool {
  every time: Int { not is_in_use(assets, id, time) }
}

pub spec fn applies(assets: [Asset], fix: Fix, action: Action, id: Int) -> Bool {
  fix.action == action and is_covered(assets, fix.target, id)
}

pub spec fn is_skipped(assets: [Asset], fixes: [Fix], id: Int) -> Bool {
  is_never_seen(assets, id) and any fix in fixes { applies(assets, fix, :skip, id) }
}

// The largest amount of an action among the fixes that cover an asset, or 0 if none does.
pub spec fn largest(assets: [Asset], fixes: [Fix], action: Action, id: Int) -> Int {
  claim every fix in fixes {
    if applies(assets, fix, action, id) { fix.amount <= result }
  }

  claim result == 0
    or any fix in fixes { applies(assets, fix, action, id) and fix.amount == result }

  last = fixes.last() else return 0
  before = largest(assets, fixes[..fixes.size - 1], action, id)
  if applies(assets, last, action, id) { max(before, last.amount) } else { before }
}

// An asset is asked for the largest amount of each action, but not to be dropped sooner if it's
// kept longer.
spec fn asked_for(assets: [Asset], fixes: [Fix], id: Int) -> Amounts {
  keep = largest(assets, fixes, :keep, id)
  sooner = if keep > 0 { 0 } else { largest(assets, fixes, :sooner, id) }
  Amounts { earlier: largest(assets, fixes, :earlier, id), keep, sooner }
}

// It gets all of that, but for a sooner drop that would take something off the screen.
pub spec fn amounts_for(assets: [Asset], fixes: [Fix], id: Int) -> Amounts {
  asked = asked_for(assets, fixes, id)
  Amounts { ..asked, sooner: most_safe(assets, id, asked.sooner) }
}

// A skip outranks every amount.
spec fn stands_for(given: Treatment, skips: Bool, amounts: Amounts) -> Bool {
  given.is_skipped == skips and amounts_of(given) == (if skips { Amounts {} } else { amounts })
}

spec fn is_asked(assets: [Asset], fixes: [Fix], id: Int, given: Treatment) -> Bool {
  stands_for(given, is_skipped(assets, fixes, id), asked_for(assets, fixes, id))
}

pub spec fn is_given(assets: [Asset], fixes: [Fix], id: Int, given: Treatment) -> Bool {
  stands_for(given, is_skipped(assets, fixes, id), amounts_for(assets, fixes, id))
}

// There's a treatment for each of the catalog's assets.
pub fn treatments(catalog: Catalog, fixes: [Fix]) -> List<Treatment> {
  claim result.size == catalog.assets.size
  claim every id, given in result { is_given(catalog.assets, fixes, id, given) }

  // These are the spreadsheet's rows, so each has to be safe to follow as it stands.
  claim every id, given in result { is_safe(catalog.assets, id, given.sooner) }

  asked = as_asked(catalog, fixes)
  List.filled_by(asked.size, id => Treatment {
    ..asked[id],
    sooner: safe_amount(catalog, id, asked[id].sooner),
  })
}

fn as_asked(catalog: Catalog, fixes: [Fix]) -> List<Treatment> {
  claim result.size == catalog.assets.size
  claim every id, given in result { is_asked(catalog.assets, fixes, id, given) }

  var found = List.filled(catalog.assets.size, Treatment {})
  for done, fix in fixes {
    invariant every id, given in found { is_asked(catalog.assets, fixes[..done], id, given) }

    spec before = found
    apply(edit found, catalog, fix)
    prove every id, given in found { is_asked(catalog.assets, fixes[..done + 1], id, given) } by {
      one_more_fix(catalog, fixes[..done + 1], id, before[id])
    }
  }

  found
}

fn apply(edit found: List<Treatment>, catalog: Catalog, fix: Fix) {
  proved require found.size == catalog.assets.size
  claim found.size == catalog.assets.size
  claim every id, given in old found { found[id] == after_fix(catalog, fix, id, given) }

  covered = covered_by(catalog, fix.target)
  for id in covered {
    invariant every other, given in old found {
      found[other] == if _rest.has(other) { given } else { after_fix(catalog, fix, other, given) }
    }

    found[id] = found[id].with_fix(fix, catalog.in_use[id].is_empty())
  }
}

spec fn after_fix(catalog: Catalog, fix: Fix, id: Int, given: Treatment) -> Treatment {
  if not is_covered(catalog.assets, fix.target, id) { return given }
  given.with_fix(fix, catalog.in_use[id].is_empty())
}

proof fn one_more_fix(catalog: Catalog, fixes: [Fix], id: Size, given: Treatment) {
  require id < catalog.assets.size and fixes.size > 0
  require is_asked(catalog.assets, fixes[..fixes.size - 1], id, given)
  claim is_asked(catalog.assets, fixes, id, after_fix(catalog, fixes[fixes.size - 1], id, given))

  uses = catalog.in_use[id]
  if not uses.is_empty() { prove uses.has(uses.list[0].from) }
}

fn Treatment.with_fix(self, fix: Fix, is_unseen: Bool) -> Treatment {
  if @is_skipped { return self }
  match fix.action {
    :earlier => Treatment { ..self, earlier: max(@earlier, fix.amount) }
    :keep if fix.amount > 0 => Treatment { ..self, keep: max(@keep, fix.amount), sooner: 0 }
    :sooner if @keep == 0 => Treatment { ..self, sooner: max(@sooner, fix.amount) }
    :keep | :sooner => self
    :skip => if is_unseen { Treatment { is_skipped: true } } else { self }
  }
}

// How many assets a skip of this target skips.
pub fn count_skipped(catalog: Catalog, target: Target) -> Int {
  claim result == range_list(0, catalog.assets.size)
    .count(id => is_covered(catalog.assets, target, id) and is_never_seen(catalog.assets, id))

  treatments(catalog, [Fix { target, action: :skip }]).count(given => given.is_skipped)
}

// How many assets get less of a sooner drop than was asked, for the sake of what's on screen.
pub fn count_given_less(catalog: Catalog, fixes: [Fix]) -> Int {
  claim result == range_list(0, catalog.assets.size)
    .count(id => not is_safe(catalog.assets, id, asked_for(catalog.assets, fixes, id).sooner))

  asked = as_asked(catalog, fixes)
  List
    .filled_by(asked.size, id => safe_amount(catalog, id, asked[id].sooner) < asked[id].sooner)
    .count(is_less => is_less)
}
