// How to play.
import widgets/dialog
import widgets/shortcuts
import ../keys
import ../rules/gang { hours_per_load }
import ../rules/spout { measures_per_second }

pub view Help(on.close) {
  <dialog.Dialog class="help" aria-label="How to play" on.close={on.close()}>
    // The focus would otherwise go to Close, and scroll a small screen to the end.
    <h2 tabindex="-1" autofocus>"How to play"</h2>
    <ol>
      <li>
        <b>"Aim, and pour. "</b>
        "Drag in the sky, or use the sliders. The spout throws {measures_per_second} measures a second, "
        "and is locked until the last one lands. The ship moves meanwhile, so allow for that."
      </li>
      <li>
        <b>"Satisfy the harbor master. "</b>
        "She can't leave if she leans past the posted limit, or if the line through the ring on "
        "either side is underwater. Grain that you shovel out counts as spilled."
      </li>
      <li>
        <b>"Send in the gang. "</b>
        "It has {hours_per_load} hours for each load. Trim levels a hold in an hour, which can change "
        "her lean. Strap takes an hour for each meter of width, and trims it too. Strapped grain "
        "can't shift. Its hatch is shut to the spout and the shovel, but she still sinks if it dips at "
        "the quay. Cutting straps is free, and gives no hours back. Trim and sail trims every hold "
        "that there's time for, widest first, and she casts off once she settles, if she still passes."
      </li>
      <li>
        <b>"Ride the swell. "</b>
        "Steep heaps in wide holds slide the most, and a full hold can't shift at all. Deliver the "
        "order for one star, and meet the other two goals for the rest. The result shows which "
        "holds shifted."
      </li>
    </ol>
    <shortcuts.Sheet commands={keys.commands}/>
    <footer><button on.click={on.close()}>"Close"</button></footer>
  </dialog.Dialog>
}
