// Which tab of the findings is open.

pub table Tab | label: Str {
  arrivals    | "Late arrivals"
  trial       | "Ask earlier?"
  fixes       | "Fixes"
}

pub var chosen = Tab.arrivals

pub fn choose(tab: Tab) { @chosen = tab }
