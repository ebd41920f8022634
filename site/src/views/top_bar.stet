// The page's title, and the buttons that act on the whole plan.
import icons { Icon }
import uploads
import widgets/menus
import ../rules/examples
import ../state/editor
import ../state/files
import ../state/history
import ../state/printing
import ../state/work
import ./help { Help }

pub view TopBar() {
  var shows_help = false

  <header class="top-bar dark">
    <span class="logo"><Icon name={icons.truck}/></span>
    <h1>"Truck Gate Turning Paths"</h1>
    <span class="plan-name">{work.plan.name}</span>
    <button
      class="ghost icon"
      aria-label="Undo"
      data-tip="Undo"
      disabled={not editor.can_undo}
      on.click={editor.undo()}
    >
      <Icon name={icons.undo_2}/>
    </button>
    <button
      class="ghost icon"
      aria-label="Redo"
      data-tip="Redo"
      disabled={not history.can_redo}
      on.click={work.go_forward()}
    >
      <Icon name={icons.redo_2}/>
    </button>
    <menus.Menu class="ghost" aria-label="Examples">
      view label() {
        <Icon name={icons.map}/><span class="wide-only">"Examples"</span>
      }
      for example in examples.all key example.name {
        <menus.MenuItem on.click={files.load(example)}>{example.name}</menus.MenuItem>
      }
      if not files.replaced_plans.is_empty() { <hr/> }
      for index, plan in files.replaced_plans key index {
        <menus.MenuItem on.click={files.load(plan)}>"Bring back “{plan.name}”"</menus.MenuItem>
      }
    </menus.Menu>
    <uploads.FileButton
      class="ghost"
      aria-label="Open"
      accept=".json"
      multiple={false}
      on.files={for file in value { files.load_file(file) }}
    >
      <Icon name={icons.folder_open}/><span class="wide-only">"Open"</span>
    </uploads.FileButton>
    <button class="ghost" aria-label="Download" on.click={files.download()}>
      <Icon name={icons.download}/><span class="wide-only">"Download"</span>
    </button>
    <button class="ghost wide-only" on.click={await printing.print()}>
      <Icon name={icons.printer}/>"Print"
    </button>
    <button
      class="ghost icon"
      aria-label="Help"
      data-tip="How it works"
      on.click={@shows_help = true}
    >
      <Icon name={icons.info}/>
    </button>
  </header>
  if @shows_help { <Help on.close={@shows_help = false}/> }
}
