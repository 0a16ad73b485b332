// Late to the Scene shows why a game's assets appear late on a recorded route.
import uploads
import widgets/tooltips
import ./state/keys
import ./state/opening
import ./views/guide { Guide }
import ./views/masthead { Masthead }
import ./views/workspace { Workspace }

view Page() {
  <div class="dark" on.keydown={keys.press(event)}>
    <uploads.DropZone class="app" on.files={take_drop(value)}>
      <Masthead/>
      <Workspace/>
      if keys.is_guide_open { <Guide/> }
      <tooltips.Tooltips/>
    </uploads.DropZone>
  </div>
}

// The guide would hide the recording, or the reason that it was refused.
fn take_drop(files: List<File>) {
  keys.show_guide(false)
  opening.open_files(files)
}
