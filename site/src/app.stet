// Drag a truck's route through a gate, and see the ground that its trailer sweeps.
import widgets/toasts
import widgets/tooltips
import ./state/commands
import ./views/map { SiteMap }
import ./views/panel { Panel }
import ./views/sheets { Sheets }
import ./views/timeline { Timeline }
import ./views/tools { Toolbar }
import ./views/top_bar { TopBar }

view Page() {
  <div class="app" on.keydown={commands.press(event)}>
    <TopBar/>
    <main class="workspace">
      <Toolbar/>
      <SiteMap/>
      <Timeline/>
    </main>
    <Panel/>
    <Sheets/>
    <toasts.ToastList/>
    <tooltips.Tooltips/>
  </div>
}
