// Whether the page is being put on paper.
import browser
import ./editor

pub var is_printing = false

// A browser that's only showing its print styles doesn't say that it's printing.
var has_print_styles = false

pub live is_on_paper = @is_printing or @has_print_styles

task listen {
  window.on_beforeprint(_ => begin())
  window.on_afterprint(_ => @is_printing = false)
  window.match_media("print").on_change(change => @has_print_styles = change.matches)
  await until false
}

// A drag would leave some of the routes waiting.
fn begin() {
  if not editor.is_idle { editor.escape() }
  @is_printing = true
}

// The printout is drawn first, since nothing can be while this handler waits for the browser.
pub fn print() {
  begin()
  await next_draw()
  Window.print()
}
