// An isometric town in which whatever seems to touch really does.
import widgets/tooltips
import ./art/palette { Palette }
import ./keys
import ./preferences
import ./views/help { HelpButton }
import ./views/ledger_panel { LedgerPanel }
import ./views/stage { Stage }
import ./views/toolbar { Toolbar }
import ./views/welcome { Welcome }
import ./workshop

view Page() {
  <div class="app" on.keydown={keys.press(event)}>
    <header class="masthead">
      <h1>"The Endless Stair Town"</h1>
      <select
        aria-label="Light"
        value={preferences.palette}
        on.change={preferences.choose_palette(value)}
      >
        for palette in Palette.all { <option value={palette.name}>{palette.label}</option> }
      </select>
      <HelpButton/>
    </header>
    <main class="workshop">
      <aside class="desk"><Welcome/><LedgerPanel ledger={workshop.ledger}/></aside>
      <div class="site"><Stage/><Toolbar/></div>
    </main>
    <tooltips.Tooltips/>
  </div>
}
