// The panel about whatever is chosen.
import ../state/selection
import ./asset_details { AssetDetails }
import ./explanation { Explanation }

pub view Inspector() {
  <section class="panel inspector" aria-label="Details">
    if selection.arrival is some(arrival) {
      <Explanation key={selection.chosen} arrival={arrival}/>
    } else if selection.asset_id is some(id) {
      <AssetDetails key={id} id={id}/>
    } else {
      <p class="empty">"Choose a late arrival or a lifeline to see its story."</p>
    }
  </section>
}
