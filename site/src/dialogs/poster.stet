// A dialog in the railway's colors.
import icons { Icon }
import widgets/dialog

pub view Poster(title: Str, children: view(), on.close) {
  <dialog.Dialog class="poster" aria-label={title} on.close={on.close()}>
    <div class="top">
      <h2>{title}</h2>
      <button class="ghost icon" aria-label="Close" on.click={on.close()}>
        <Icon name={icons.x}/>
      </button>
    </div>
    children()
  </dialog.Dialog>
}
