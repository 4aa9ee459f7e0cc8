import site
import widgets/dialog
import widgets/shortcuts
import widgets/toasts
import widgets/tooltips
import ./state/commands
import ./views/toolbar { Toolbar }
import ./views/workbench { Workbench }

// The built site works from any folder of any host.
const config = site.Config { base: "./" }

view Page() {
  var listener = shortcuts.Listener()

  <div
    class="app"
    on.keydown={if @listener.press(event, commands.all) is some(id) { commands.run(id) }}
  >
    <Toolbar/>
    <Workbench/>
    <dialog.ConfirmDialog/>
    <toasts.ToastList/>
    <tooltips.Tooltips/>
  </div>
}
