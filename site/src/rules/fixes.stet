// A set of fixes: what it asks for each asset, and what each is then given.
import ./asset { Asset, AssetId }
import ./catalog { Catalog, is_in_use }
import ./sooner { is_safe, most_safe, safe_amount }
import ./targets { Target, covered_by, is_covered }
import ./treatment { Amount, Amounts, Treatment }

pub table Action | label: Str {
  earlier        | "Request earlier"
  keep           | "Keep longer"
  skip           | "Skip if never seen"
  sooner         | "Drop sooner"
}

// A skip makes no use of its amount.
pub data Fix { target: Target, action: Action, amount: Amount = 0 }

pub spec fn is_never_seen(assets: [Asset], id: Int) -> Bool {
  every time: Int { not is_in_use(assets, id, time) }
}

pub spec fn applies(assets: [Asset], fix: Fix, action: Action, id: Int) -> Bool {
  fix.action == action and is_covered(assets, fix.target, id)
}

pub spec fn is_skipped(assets: [Asset], fixes: [Fix], id: Int) -> Bool {
  is_never_seen(assets, id) and any fix in fixes { applies(assets, fix, :skip, id) }
}

// The largest amount of an action among the fixes that cover an asset, or 0 if none does.
pub spec fn largest(assets: [Asset], fixes: [Fix], action: Action, id: Int) -> Int {
  claim every fix in fixes {
    if applies(assets, fix, action, id) { fix.amount <= result }
  }

  claim result == 0
    or any fix in fixes { applies(assets, fix, action, id) and fix.amount == result }

  last = fixes.last() else return 0
  before = largest(assets, fixes[..fixes.size - 1], action, id)
  if applies(assets, last, action, id) { max(before, last.amount) } else { before }
}

// An asset that's kept longer isn't asked to be dropped sooner.
spec fn sooner_asked(assets: [Asset], fixes: [Fix], id: Int) -> Int {
  if largest(assets, fixes, :keep, id) > 0 { 0 } else { largest(assets, fixes, :sooner, id) }
}

// Unless it's skipped, an asset is given the largest amount of each action, but no more of a sooner
// drop than takes nothing off the screen.
pub spec fn amounts_given(assets: [Asset], fixes: [Fix], id: Int) -> Amounts {
  Amounts {
    earlier: largest(assets, fixes, :earlier, id),
    keep: largest(assets, fixes, :keep, id),
    sooner: most_safe(assets, id, sooner_asked(assets, fixes, id)),
  }
}

// There's a treatment for each of the catalog's assets.
pub fn treatments(catalog: Catalog, fixes: [Fix]) -> List<Treatment> {
  spec assets = catalog.assets
  claim result.size == assets.size
  claim every id, given in result { given.is_skipped == is_skipped(assets, fixes, id) }

  // A skip outranks every amount.
  claim every id, given in result {
    given.amounts() == if given.is_skipped { Amounts {} } else { amounts_given(assets, fixes, id) }
  }

  claim every id, given in result {
    given.is_given_less == not is_safe(assets, id, sooner_asked(assets, fixes, id))
  }

  // These are the spreadsheet's rows, so each has to be safe to follow as it stands.
  claim every id, given in result { is_safe(assets, id, given.sooner) }

  asked = wishes(catalog, fixes)
  List.filled_by(asked.size, id => grant(catalog, id, asked[id]))
}

// All that the fixes ask for one asset, which may be more than it can be given.
data Wish { earlier: Amount = 0, keep: Amount = 0, sooner: Amount = 0, skip: Bool = false }

// What's outranked, or would take something off the screen, is left out here and nowhere else.
fn grant(catalog: Catalog, id: AssetId, wish: Wish) -> Treatment {
  proved require id < catalog.assets.size
  claim result.is_skipped == (wish.skip and is_never_seen(catalog.assets, id))

  uses = catalog.in_use[id]
  if not uses.is_empty() {
    prove uses.has(uses.list[0].from)
  }

  if wish.skip and uses.is_empty() { return Treatment { is_skipped: true } }
  asked = if wish.keep > 0 { 0 } else { wish.sooner }
  sooner = safe_amount(catalog, id, asked)
  Treatment { earlier: wish.earlier, keep: wish.keep, sooner, is_given_less: sooner < asked }
}

// The wish has the largest amount of each action among the fixes that cover the asset.
spec fn Wish.sums_up(self, assets: [Asset], fixes: [Fix], id: Int) -> Bool {
  @earlier == largest(assets, fixes, :earlier, id)
    and @keep == largest(assets, fixes, :keep, id)
    and @sooner == largest(assets, fixes, :sooner, id)
    and @skip == any fix in fixes { applies(assets, fix, :skip, id) }
}

fn wishes(catalog: Catalog, fixes: [Fix]) -> List<Wish> {
  claim result.size == catalog.assets.size
  claim every id, wish in result { wish.sums_up(catalog.assets, fixes, id) }

  var found = List.filled(catalog.assets.size, Wish {})
  for done, fix in fixes {
    invariant every id, wish in found { wish.sums_up(catalog.assets, fixes[..done], id) }

    add_to_covered(edit found, catalog, fix)
  }

  found
}

fn add_to_covered(edit found: List<Wish>, catalog: Catalog, fix: Fix) {
  proved require found.size == catalog.assets.size
  claim found.size == catalog.assets.size
  claim every id, wish in old found { found[id] == after_fix(catalog.assets, fix, id, wish) }

  covered = covered_by(catalog, fix.target)
  for id in covered {
    invariant every other, wish in old found {
      found[other]
        == if _rest.has(other) { wish } else { after_fix(catalog.assets, fix, other, wish) }
    }

    found[id] = found[id].with_fix(fix)
  }
}

spec fn after_fix(assets: [Asset], fix: Fix, id: Int, wish: Wish) -> Wish {
  if is_covered(assets, fix.target, id) { wish.with_fix(fix) } else { wish }
}

fn Wish.with_fix(self, fix: Fix) -> Wish {
  match fix.action {
    :earlier => Wish { ..self, earlier: max(@earlier, fix.amount) }
    :keep => Wish { ..self, keep: max(@keep, fix.amount) }
    :sooner => Wish { ..self, sooner: max(@sooner, fix.amount) }
    :skip => Wish { ..self, skip: true }
  }
}

// How many assets a skip of this target skips.
pub fn count_skipped(catalog: Catalog, target: Target) -> Int {
  claim result == range_list(0, catalog.assets.size)
    .count(id => is_covered(catalog.assets, target, id) and is_never_seen(catalog.assets, id))

  treatments(catalog, [Fix { target, action: :skip }]).count(given => given.is_skipped)
}

// How many assets get less of a sooner drop than was asked, for the sake of what's on screen.
pub fn count_given_less(catalog: Catalog, fixes: [Fix]) -> Int {
  claim result == range_list(0, catalog.assets.size)
    .count(id => not is_safe(catalog.assets, id, sooner_asked(catalog.assets, fixes, id)))

  treatments(catalog, fixes).count(given => given.is_given_less)
}
