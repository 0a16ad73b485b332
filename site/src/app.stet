// Late to the Scene shows why a game's assets appear late on a recorded route.
import uploads
import widgets/tooltips
import ./state/keys
import ./state/opening
import ./views/guide { Guide }
import ./views/masthead { Masthead }
import ./views/workspace { Workspace }

view Page() {
  <div class="dark" on.keydown={keys.press(event)}>
    <uploads.DropZone class="app" on.files={opening.open_files(value)}>
      <Masthead/>
      <Workspace/>
    </uploads.DropZone>
    if keys.is_guide_open { <Guide/> }
    <tooltips.Tooltips/>
  </div>
}
