// The frame of the side panel for whoever or whatever has been picked.
import icons { Icon }

pub view Panel(label: Str, heading: view(), children: view(), on.close) {
  <section
    class="side-panel"
    aria-label={label}
    tabindex="-1"
    autofocus
    on.keydown.escape={on.close()}
  >
    <header>
      heading()
      <button class="ghost icon" aria-label="Close" on.click={on.close()}>
        <Icon name={icons.x}/>
      </button>
    </header>
    children()
  </section>
}
