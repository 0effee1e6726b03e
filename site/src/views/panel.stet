import icons { Icon }
import widgets/dialog

const double_click_time = 500ms

// A click that opens or closes a panel puts another layer under the pointer, and a double click's
// second half would land on that. Stet keeps it from a button, but not from a slider or anything
// that's dragged. So for a moment, a shield lies on that layer at the spot that was clicked.
pub type Layer = page | panel

data Shield { layer: Layer, x: F64, y: F64 }

var shield: Shield? = none

action raise_shield(layer: Layer, event: PointerEvent) {
  restart if running

  @shield = Shield { layer, x: event.client_x, y: event.client_y }
  await sleep(double_click_time)
  @shield = none
}

// A button that opens a panel over itself.
pub view PanelOpener(children: view(), on.open, ...button) {
  <button
    on.click={
      raise_shield(:panel, event)
      on.open()
    }
    ...
  >
    children()
  </button>
}

// A dialog in the parlor's colors.
pub view Panel(title: Str, is_wide: Bool = false, children: view(), on.close, ...dialog) {
  <dialog.Dialog
    class="panel"
    class.broad={is_wide}
    aria-label={title}
    on.close={on.close()}
    on.pointerup={raise_shield(:page, event)}
    ...
  >
    <header>
      <h2>{title}</h2>
      <button class="ghost icon" aria-label="Close" on.click={on.close()}>
        <Icon name={icons.x}/>
      </button>
    </header>
    children()
    <ClickShield layer={:panel}/>
  </dialog.Dialog>
}

// Each layer draws one of these, over all else that it has.
pub view ClickShield(layer: Layer) {
  if @shield is some(shield) and shield.layer == layer {
    <div
      class="shield"
      style.left="{shield.x}px"
      style.top="{shield.y}px"
      on.pointerup={event.stop_propagation()}
      on.mousedown={event.prevent_default()}
    ></div>
  }
}
