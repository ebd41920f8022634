// The drawing tools, what to do with them, and the line that's being drawn.
import icons { Icon }
import ../state/camera
import ../state/drawing { Tool }
import ../state/editor
import ./paths

pub view Toolbar() {
  <div class="tools dark">
    <div class="segmented" role="group" aria-label="Tool">
      for tool in Tool.all {
        <button aria-pressed={tool == drawing.tool} on.click={editor.choose_tool(tool)}>
          match tool {
            :select => <Icon name={icons.mouse_pointer_2}/>
            :route => <Icon name={icons.spline}/>
            :curb => <Icon name={icons.pen_line}/>
            :booth => <Icon name={icons.warehouse}/>
          }
          {tool.label}
        </button>
      }
    </div>
    <p class="hint" class.warning={editor.obstruction is not none}>
      {editor.obstruction?.reason else drawing.tool.hint}
    </p>
    if drawing.tool is :route | :curb {
      <button
        class="primary"
        data-tip="Or press Enter"
        disabled={not drawing.can_finish}
        on.click={editor.finish_line()}
      >
        "Finish"
      </button>
    }
  </div>
}

pub view Sketch() {
  last = drawing.line.last() else return

  <path class="sketch" d={paths.line(drawing.line)}/>
  <path class="sketch next" d={paths.line([last, editor.pointer])}/>
  for index, place in drawing.line key index {
    <circle class="sketch-point" r="5" transform={paths.pinned(place, camera.pixel)}/>
  }
}
