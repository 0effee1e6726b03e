import icons { Icon }
import widgets/dialog

const double_click_time = 500ms

// Where in the window a panel has just been clicked.
var last_click: (F64, F64)? = none

action note_click(event: PointerEvent) {
  restart if running

  @last_click = (event.client_x, event.client_y)
  await sleep(double_click_time)
  @last_click = none
}

// A dialog in the parlor's colors.
pub view Panel(title: Str, is_wide: Bool = false, children: view(), on.close) {
  <dialog.Dialog
    class="panel"
    class.broad={is_wide}
    aria-label={title}
    on.close={on.close()}
    on.pointerup={note_click(event)}
  >
    <header>
      <h2>{title}</h2>
      <button class="ghost icon" aria-label="Close" on.click={on.close()}>
        <Icon name={icons.x}/>
      </button>
    </header>
    children()
  </dialog.Dialog>
}

// It lies under a click in a panel, and takes the second half of a double click if the first closed
// the panel. Stet keeps that from a button, but not from a slider or anything that's dragged.
pub view ClickShield() {
  (x, y) = @last_click else return

  <div
    class="shield"
    style.left="{x}px"
    style.top="{y}px"
    on.mousedown={event.prevent_default()}
  ></div>
}
