// The frame of the screens that are set on the hill: a picture, with words under it.
import ../art/night { Night }

pub view Hillside(picture: view(), children: view(), ...div) {
  <main tabindex="-1" autofocus>
    picture()
    <div class="words" ...>children()</div>
  </main>
}

pub view EmptyHillside(children: view()) {
  <Hillside>
    view picture() {
      <Night label="An empty hillside, and four dark houses." has_comet={false}/>
    }
    children()
  </Hillside>
}
