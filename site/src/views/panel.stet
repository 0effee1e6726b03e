import icons { Icon }
import widgets/dialog

const double_click_time = 500ms

// Where in the window a panel, or the button that opens one, has just been clicked.
data Click { x: F64, y: F64, opens_panel: Bool }

var last_click: Click? = none

pub action note_click(event: PointerEvent, opens_panel: Bool = false) {
  restart if running

  @last_click = Click { x: event.client_x, y: event.client_y, opens_panel }
  await sleep(double_click_time)
  @last_click = none
}

// A dialog in the parlor's colors.
pub view Panel(title: Str, is_wide: Bool = false, children: view(), on.close, ...dialog) {
  <dialog.Dialog
    class="panel"
    class.broad={is_wide}
    aria-label={title}
    on.close={on.close()}
    on.pointerup={note_click(event)}
    ...
  >
    <header>
      <h2>{title}</h2>
      <button class="ghost icon" aria-label="Close" on.click={on.close()}>
        <Icon name={icons.x}/>
      </button>
    </header>
    children()
    <ClickShield is_in_panel={true}/>
  </dialog.Dialog>
}

// It lies under a click in a panel, and takes the second half of a double click if the first closed
// the panel. Stet keeps that from a button, but not from a slider or anything that's dragged. One
// that's in a panel does the same for the click that opened it.
pub view ClickShield(is_in_panel: Bool = false) {
  click = @last_click else return

  if click.opens_panel != is_in_panel { return }

  <div
    class="shield"
    style.left="{click.x}px"
    style.top="{click.y}px"
    on.pointerup={event.stop_propagation()}
    on.mousedown={event.prevent_default()}
  ></div>
}
