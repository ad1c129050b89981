// What the surveyor has found in the town.
import icons { Icon }
import ../rules/ledger { Ledger }

// `has_lost_loops` is whether stepping aside has broken any.
pub view LedgerPanel(ledger: Ledger, has_lost_loops: Bool) {
  live entries = ledger.entries()

  <section class="ledger" aria-label="The surveyor’s ledger">
    <h2>"The surveyor’s ledger"</h2>
    if has_lost_loops {
      <p class="muted">
        "The loops that only seemed to close are gone, but only until you step back."
      </p>
    } else if @entries.is_empty() {
      <p class="muted">"No loop rises or falls yet. Everything here is depressingly possible."</p>
    }
    <ul>
      for i, entry in @entries key i {
        <li data-kind={entry.kind.name}>
          <Icon
            name={match entry.kind {
              :stair => icons.infinity
              :stream => icons.waves
              :idle => icons.equal
            }}
          />
          <div><strong>{entry.title}</strong><span>{entry.detail}</span></div>
        </li>
      }
      for i, stoppage in ledger.stoppages() key i {
        <li data-kind="works">
          <Icon name={icons.cog}/>
          <div><strong>"Lifts standing still"</strong><span>{stoppage}</span></div>
        </li>
      }
    </ul>
    <dl>
      <div>
        <dt>"Wheels turning"</dt><dd>"{ledger.survey.turning.size} of {ledger.count(:wheel)}"</dd>
      </div>
      if ledger.count(:lift) > 0 {
        <div>
          <dt>"Lifts running"</dt><dd>"{ledger.power.running.size} of {ledger.count(:lift)}"</dd>
        </div>
      }
      <div>
        <dt>"Residents downhill both ways"</dt>
        <dd>"{ledger.merry_residents()} of {ledger.count(:house)}"</dd>
      </div>
    </dl>
  </section>
}
