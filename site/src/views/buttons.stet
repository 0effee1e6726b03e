// A button that takes a double click as one click, since it means something else once it's pressed.
pub view OnceButton(children: view(), on.press, ...button) {
  <button on.click={if event.click_count != 2 { on.press() }} ...>
    children()
  </button>
}
