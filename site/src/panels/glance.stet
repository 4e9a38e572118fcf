// On a phone the orders and the tally are far below, so this keeps their gist beside the picture.
import ../harbor

pub view Glance() {
  <dl class="panel glance">
    <div><dt>"Order"</dt><dd>{harbor.job.goals.order.with_commas()}</dd></div>
    <div class="aboard"><dt>"Aboard"</dt><dd>{harbor.cargo.aboard().with_commas()}</dd></div>
    <div class="spilled"><dt>"Spilled"</dt><dd>{harbor.cargo.spilled.with_commas()}</dd></div>
  </dl>
}
