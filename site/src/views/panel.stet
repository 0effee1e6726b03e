import icons { Icon }
import widgets/dialog

// A dialog in the parlor's colors.
pub view Panel(title: Str, is_wide: Bool = false, children: view(), on.close) {
  <dialog.Dialog class="panel" class.broad={is_wide} aria-label={title} on.close={on.close()}>
    <header>
      <h2>{title}</h2>
      <button class="ghost icon" aria-label="Close" on.click={on.close()}>
        <Icon name={icons.x}/>
      </button>
    </header>
    children()
  </dialog.Dialog>
}
