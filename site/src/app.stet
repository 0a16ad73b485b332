// Late to the Scene shows why a game's assets appear late on a recorded route.
import uploads
import widgets/tooltips
import ./state/opening
import ./views/masthead { Masthead }
import ./views/workspace { Workspace }

view Page() {
  <div class="dark">
    <uploads.DropZone class="app" on.files={opening.open_files(value)}>
      <Masthead/>
      <Workspace/>
    </uploads.DropZone>
    <tooltips.Tooltips/>
  </div>
}
