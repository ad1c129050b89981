// The open request, and the way to the others.
import icons { Icon }
import ../career
import ../gallery
import ../navigation
import ../rules/request { Request }
import ../rules/town { Town }
import ../sketch
import ../sweeping
import ../workshop

pub view RequestPanel(request: Request) {
  fn start_over() {
    question = "Take away all that you’ve built for this request?"
    sweeping.offer_to_start_over(Town.ready_made(request.given()), question, "Take it away")
  }

  <Seals open={request}/>
  <section class="letter">
    <hgroup>
      <h2>{request.title}</h2>
      <p>"From {request.client}"</p>
    </hgroup>
    <p class="words">{request.letter()}</p>
    <ul class="goals" aria-label="What’s asked for">
      for i, goal in request.goals() key i {
        is_met = goal.is_met(workshop.ledger)
        <li class.met={is_met}>
          <Icon name={if is_met { icons.circle_check } else { icons.circle_dashed }}/>
          <span>
            {goal.text()} if is_met { <span class="sr-only">" (done)"</span> }
          </span>
        </li>
      }
    </ul>
    if workshop.meets_request {
      <Thanks request={request}/>
    } else {
      <p class="tip"><Icon name={icons.lightbulb}/>{request.tip()}</p>
      if workshop.ledger.laps.is_cut_short() {
        <p class="tip">
          <Icon name={icons.triangle_alert}/>
          "There are too many ways round for the surveyor to try them all. If a loop is overlooked, narrow the widest parts."
        </p>
      }
    }
    <div class="row">
      <button
        class="small"
        aria-pressed={sketch.is_wanted}
        disabled={workshop.meets_request}
        on.click={sketch.toggle()}
      >
        <Icon name={icons.drafting_compass}/>"Architect’s sketch"
      </button>
      <button class="small" on.click={start_over()}>"Start over"</button>
    </div>
  </section>
}

view Seals(open: Request) {
  <nav class="seals" aria-label="Requests">
    for i, request in Request.all key i {
      is_fulfilled = career.fulfilled.has(request)
      <button
        class="plain"
        class.fulfilled={is_fulfilled}
        aria-label="{request.title}{if is_fulfilled { ", fulfilled" } else { "" }}"
        aria-current={request == open}
        data-tip={request.title}
        on.click={navigation.open(request)}
      >
        "{i + 1}"
      </button>
    }
  </nav>
}

view Thanks(request: Request) {
  <div class="thanks">
    <h3>"Fulfilled"</h3>
    <p class="words">{request.thanks()}</p>
    <div class="row">
      if (request.next() else career.first_unfulfilled) is some(next) {
        <button class="primary" on.click={navigation.open(next)}>"Next request"</button>
      } else {
        <button class="primary" on.click={navigation.open(none)}>"Retire to your town"</button>
      }
      <button on.click={gallery.begin_print()}>"Print it"</button>
    </div>
  </div>
}
