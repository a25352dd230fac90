// A dialog in the panel's colors, with a title and a button that closes it.
import icons { Icon }
import widgets/dialog
import ../commands

pub view Popup(title: Str, children: view(), is_wide: Bool = false) {
  <dialog.Dialog
    class="popup"
    class.wide={is_wide}
    aria-label={title}
    on.close={commands.close_dialog()}
  >
    <header>
      <h2>{title}</h2>
      <button class="ghost icon small" aria-label="Close" on.click={commands.close_dialog()}>
        <Icon name={icons.x}/>
      </button>
    </header>
    children()
  </dialog.Dialog>
}
