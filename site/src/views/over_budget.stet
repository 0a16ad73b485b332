// How far a total is over the budget, wherever the page says so.
import ../drawing/units

pub view OverBudget(excess: Int) {
  <span class="excess">"{units.size(excess)} over budget"</span>
}
