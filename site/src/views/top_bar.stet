// The page's title, and the buttons that act on the whole plan.
import icons { Icon }
import ../state/work

pub view TopBar() {
  <header class="top-bar dark">
    <span class="logo"><Icon name={icons.truck}/></span>
    <h1>"Truck Gate Turning Paths"</h1>
    <span class="plan-name">{work.plan.name}</span>
    <button
      class="ghost icon"
      aria-label="Undo"
      data-tip="Undo"
      disabled={not work.can_undo}
      on.click={work.go_back()}
    >
      <Icon name={icons.undo_2}/>
    </button>
    <button
      class="ghost icon"
      aria-label="Redo"
      data-tip="Redo"
      disabled={not work.can_redo}
      on.click={work.go_forward()}
    >
      <Icon name={icons.redo_2}/>
    </button>
  </header>
}
