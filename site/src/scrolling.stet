// Scrolls the page as a stop starts and ends, to keep what matters in view.

// style.css puts the board under the box in these windows, and beside it in the rest.
const one_column = "(max-width: 900px)"

// The big button is scrolled to as it takes the focus, which can push the box out of the window.
// Beside the board the box stays in view however far down the page is, but a result is at the top.
pub action show_box(with_result: Bool = false) {
  restart if running

  await next_draw()
  if with_result and not Window.matches_media(one_column) { Window.scroll_into_view("masthead") }
  Window.scroll_into_view("controls")
  Window.scroll_into_view("pit")
}
