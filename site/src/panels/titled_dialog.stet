// The frame of Days, Rules and Share.
import icons { Icon }
import widgets/dialog { Dialog }

pub view TitledDialog(heading: Str, on.close, children: view(), ...Dialog) {
  <Dialog class="titled" on.close={on.close()} ...>
    <header>
      <h2>{heading}</h2>
      <button class="ghost icon" aria-label="Close" on.click={on.close()}>
        <Icon name={icons.x}/>
      </button>
    </header>
    children()
  </Dialog>
}
