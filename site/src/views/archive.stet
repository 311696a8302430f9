// The tabs: the valley as it is today, and the three ways of looking back.
import widgets/tabs
import ../art/portrait { Portrait }
import ../rules/game { Game }
import ./chronicle { Chronicle }
import ./threads { Threads }

table Tab   | title: Str {
  valley    | "Valley"
  threads   | "Threads"
  portraits | "Portraits"
  chronicle | "Chronicle"
}

// The children are the valley, which has no tab once the game is over.
pub view Archive(game: Game, children: view()) {
  var shown: Tab = if game.stage == :choosing { :valley } else { :threads }
  offered = Tab.all.filter(tab => tab != :valley or game.stage == :choosing)

  <div class="archive">
    <tabs.Tabs
      id="archive"
      aria-label="Views"
      items={offered}
      selected={@shown}
      on.select={@shown = value}
    >
      view label(tab) { {tab.title} }
    </tabs.Tabs>
    <tabs.Panel id="archive" class="panel">
      match @shown {
        :valley => children()
        :threads => <Threads valley={game.valley}/>
        :portraits => <Album game={game}/>
        :chronicle => <Chronicle entries={game.valley.chronicle}/>
      }
    </tabs.Panel>
  </div>
}

view Album(game: Game) {
  <div class="album">
    for gathering in game.gatherings { <Portrait gathering={gathering}/> }
    if game.gatherings.is_empty() {
      <p class="muted">"The first portrait will be painted when the comet returns."</p>
    }
  </div>
}
