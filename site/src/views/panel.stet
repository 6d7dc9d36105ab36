import icons { Icon }
import widgets/dialog { Dialog }

// A dialog with a title and a button to close it.
pub view Panel(title: Str, children: view(), on.close) {
  <Dialog class="panel" aria-label={title} on.close={on.close()}>
    <div class="panel-top">
      <h2>{title}</h2>
      <button class="icon ghost" aria-label="Close" on.click={on.close()}>
        <Icon name={icons.x}/>
      </button>
    </div>
    children()
  </Dialog>
}
