// Where every measure of the job's grain is.
import ../harbor

pub view Tally() {
  live cargo = harbor.cargo

  <section class="panel">
    <h2>"Tally" <small>"{@cargo.supply.with_commas()} measures in all"</small></h2>
    <div class="bar" aria-hidden="true">
      <div class="aboard" style.flex-grow="{@cargo.aboard()}"></div>
      <div class="spilled" style.flex-grow="{@cargo.spilled}"></div>
      <div class="ashore" style.flex-grow="{@cargo.ashore}"></div>
    </div>
    <dl class="tally">
      <div class="aboard"><dt>"Aboard"</dt><dd>{@cargo.aboard().with_commas()}</dd></div>
      <div class="spilled"><dt>"Spilled"</dt><dd>{@cargo.spilled.with_commas()}</dd></div>
      <div class="ashore"><dt>"Ashore"</dt><dd>{@cargo.ashore.with_commas()}</dd></div>
    </dl>
  </section>
}
