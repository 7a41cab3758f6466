import icons { Icon }
import ../state/planner
import ../trial_words

pub view TrialCard() {
  if planner.plan.is_on_trial() { <Trial/> } else { <Invitation/> }
}

view Invitation() {
  <section class="panel invitation">
    <h2>"What if?"</h2>
    <p class="muted">
      "Pick a day under someone’s name to give them leave, or drag a shift. Green days break nothing, if later weeks have the usual shifts. It’s only a trial until you keep it."
    </p>
  </section>
}

view Trial() {
  (before, now) = (planner.agreed_clashes, planner.clashes)
  added = now.count(clash => clash.is_new(before))
  settled = before.count(clash => clash.is_settled(now))

  <section class="panel trial" aria-label="Trial">
    <header>
      <h2><Icon name={icons.flask_conical}/>"Trial"</h2>
      <span class="badge" class.danger={added > 0}>"{added} new or worse"</span>
      <span class="badge" class.success={settled > 0}>"{settled} settled"</span>
    </header>
    summary = trial_words.summary(planner.plan.agreed, planner.week)
    <p class="changes" tabindex="0" data-tip={summary}>{summary}</p>
    <footer>
      <button class="primary" on.click={planner.keep()}>"Keep changes"</button>
      <button on.click={planner.abandon()}>"Abandon trial"</button>
    </footer>
  </section>
}
