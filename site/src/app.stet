// An isometric town in which whatever seems to touch really does.
import icons { Icon }
import widgets/dialog
import widgets/tabs
import widgets/toasts
import widgets/tooltips
import ./art/palette { Palette }
import ./career
import ./cursor
import ./edits
import ./gallery
import ./history
import ./keys
import ./layout { BrowserLayout, Layout }
import ./navigation { Section }
import ./pointing
import ./preferences
import ./sightline
import ./sweeping
import ./views/help { HelpButton }
import ./views/ledger_panel { LedgerPanel }
import ./views/prints { Gallery, PrintDialog }
import ./views/request_panel { RequestPanel }
import ./views/stage { Stage }
import ./views/toolbar { ShiftButtons, Toolbar }
import ./views/welcome { Welcome }
import ./workshop

with Layout = BrowserLayout {}

// A print takes the place of the player's own town only if they've agreed to that.
claim before navigation.adopt(_) { dialog.confirm returned true }

// A print is how a town is kept, so it comes down only after a yes.
claim before gallery.take_down(_) { dialog.confirm returned true }

// A whole town goes only after a yes, unless none of it is the player's work.
claim before sweeping.start_over(_) {
  dialog.confirm returned true or sweeping.holds_work returned false
}

// Otherwise a town changes only by a piece or a structure at a time, or by Undo and Redo.
claim never uses workshop.save except [
  edits.build,
  edits.erase,
  edits.shift,
  sweeping.start_over,
  history.undo,
  history.redo,
]

// Nothing is raised or lowered unless the cursor can be seen.
claim before edits.shift(_, _) { cursor.can_be_seen returned true }

// Nor is a piece erased, unless it's the one that a click is aimed at.
claim before edits.erase(piece) {
  cursor.can_be_seen returned true or pointing.aim_of returned :erase(piece)
}

view Page() {
  <div class="app" on.keydown={if navigation.section != :prints { keys.press(event) }}>
    <Masthead/>
    <main>
      <tabs.Panel id="sections" class="section">
        if navigation.section == :prints { <Gallery/> } else { <Workshop/> }
      </tabs.Panel>
    </main>
    if gallery.draft is some(draft) { <PrintDialog key={draft.id} draft={draft}/> }
    <dialog.ConfirmDialog/>
    <toasts.ToastList/>
    <tooltips.Tooltips/>
  </div>
}

view Masthead() {
  <header class="masthead">
    <h1>"The Endless Stair Town"</h1>
    <div class="sections" on.keydown={keys.keep_arrows(event)}>
      <tabs.Tabs
        id="sections"
        aria-label="Sections"
        items={Section.all}
        selected={navigation.section}
        on.select={navigation.select(value)}
      >
        view label(section) { {section.label} }
      </tabs.Tabs>
    </div>
    if navigation.section != :prints {
      <button
        class="print-button"
        aria-label="Make a print"
        disabled={workshop.town.pieces.is_empty()}
        on.click={gallery.begin_print()}
      >
        <Icon name={icons.stamp}/><span class="wide-only">"Make a print"</span>
      </button>
    }
    <select
      aria-label="Light"
      value={preferences.palette}
      on.change={preferences.choose_palette(value)}
    >
      for palette in Palette.all { <option value={palette.name}>{palette.label}</option> }
    </select>
    <HelpButton/>
  </header>
}

view Workshop() {
  <div class="workshop">
    <aside class="desk">
      if career.open_request is some(request) {
        <RequestPanel request={request}/>
      } else {
        <Welcome/>
      }
      <LedgerPanel ledger={sightline.ledger} has_lost_loops={sightline.has_lost_loops}/>
    </aside>
    <div class="site"><Stage/><ShiftButtons/><Toolbar/></div>
  </div>
}
