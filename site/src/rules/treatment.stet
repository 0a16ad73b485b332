// What one asset gets from a set of fixes.

// Whole milliseconds.
pub type Amount = Int where it >= 0

// This is the asset's row of the spreadsheet. An amount that's outranked is 0.
pub data Treatment {
  earlier: Amount = 0,
  keep: Amount = 0,
  sooner: Amount = 0,
  is_skipped: Bool = false,
  // A sooner drop was cut short, since the whole of it would take something off the screen.
  is_given_less: Bool = false,
}

pub fn Treatment.changes_nothing(self) -> Bool {
  @earlier == 0 and @keep == 0 and @sooner == 0 and not @is_skipped
}

// How far an asset's loads are moved by each action.
pub spec data Amounts { earlier: Int = 0, keep: Int = 0, sooner: Int = 0 }

pub spec fn Treatment.amounts(self) -> Amounts {
  Amounts { earlier: @earlier, keep: @keep, sooner: @sooner }
}
