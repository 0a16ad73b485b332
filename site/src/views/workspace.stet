// How the panels are laid out: the route above, and what was found in it below.
import extra/panes/divider { Divider }
import ./camera_view { CameraView }
import ./findings { Findings }
import ./inspector { Inspector }
import ./plan { Plan }
import ./timeline { Timeline }
import ./unseen_list { UnseenList }

const least_height = 160
const most_height = 640

pub view Workspace() {
  var findings_height: Int = (Window.size().1 * 39 / 100).clamp(280, 420)
  var height_at_grab = 0

  <main style.--findings-height="{@findings_height}px">
    <div class="route">
      <Timeline/>
      <div class="side"><CameraView/><Plan/></div>
    </div>
    <Divider
      class="divider"
      label="Height of the findings"
      size={@findings_height}
      least={least_height}
      most={most_height}
      is_stacked
      on.grab={@height_at_grab = @findings_height}
      on.move={@findings_height = (@height_at_grab - value).clamp(least_height, most_height)}
    />
    <div class="findings">
      <Findings/>
      <Inspector/>
      <UnseenList/>
    </div>
  </main>
}
