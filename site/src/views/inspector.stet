// The panel about whatever is chosen.
import ../state/selection
import ./explanation { Explanation }

pub view Inspector() {
  <section class="panel inspector" aria-label="Details">
    if selection.arrival is some(arrival) {
      <Explanation key={selection.chosen} arrival={arrival}/>
    } else {
      <p class="empty">"Choose a late arrival or a lifeline to see its story."</p>
    }
  </section>
}
