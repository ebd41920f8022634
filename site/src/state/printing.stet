// Whether the page is being put on paper.
import browser
import ./editor
import ./entries { leave_field }

pub var is_printing = false

// A browser that's only showing its print styles doesn't say that it's printing.
var has_print_styles = false

pub live is_on_paper = @is_printing or @has_print_styles

task listen {
  window.on_beforeprint(_ => begin_for_browser())
  window.on_afterprint(_ => end())
  window.match_media("print").on_change(change => @has_print_styles = change.matches)
  await until false
}

action begin_for_browser() {
  restart if running

  await begin()
}

fn begin() {
  // An entry has to reach the plan before printing takes its field away. The browser prints before
  // any timer ends, so this can't sleep as `take_entry` does.
  if leave_field() { await next_draw() }

  // A drag would leave some of the routes waiting.
  if not editor.is_idle { editor.escape() }
  @is_printing = true
}

fn end() {
  begin_for_browser.stop()
  @is_printing = false
}

// The printout is drawn first, since nothing can be while this handler waits for the browser.
pub fn print() {
  await begin()
  await next_draw()
  Window.print()
}
