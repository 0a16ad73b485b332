// The panel about the late arrivals as a whole.
import widgets/tabs
import ./arrival_list { ArrivalList }
import ./trial_panel { TrialPanel }

table Tab  | label: Str {
  arrivals | "Late arrivals"
  trial    | "Ask earlier?"
}

pub view Findings() {
  var tab = Tab.arrivals

  <section class="panel" aria-label="Findings">
    <header>
      <tabs.Tabs
        id="findings"
        aria-label="Findings"
        items={Tab.all}
        selected={@tab}
        on.select={@tab = value}
      >
        view label(item) { {item.label} }
      </tabs.Tabs>
    </header>
    <tabs.Panel id="findings" class="contents">
      match @tab {
        :arrivals => <ArrivalList/>
        :trial => <TrialPanel/>
      }
    </tabs.Panel>
  </section>
}
