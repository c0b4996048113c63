// The controls that several views share.
import icons { Icon }
import widgets/dialog

// A button whose meaning changes with each click should ignore the rest of a double click.
pub fn is_first_click(event: PointerEvent) -> Bool { event.click_count < 2 }

pub view IconButton(label: Str, children: view(), ...button) {
  <button class="ghost icon" aria-label={label} data-tip={label} ...>children()</button>
}

pub view Popup(title: Str, on.close, children: view()) {
  <dialog.Dialog aria-label={title} on.close={on.close()}>
    <div class="row">
      <h2>{title}</h2>
      <button class="ghost icon end" aria-label="Close" on.click={on.close()}>
        <Icon name={icons.x}/>
      </button>
    </div>
    children()
  </dialog.Dialog>
}
