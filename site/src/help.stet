// The dialog that explains the game.
import icons { Icon }
import widgets/dialog { Dialog }
import widgets/shortcuts
import ./commands

pub view Help(on.close) {
  <Dialog class="help" aria-label="How to play" on.close={on.close()}>
    <header>
      <h2>"How to play"</h2>
      <button class="ghost icon" aria-label="Close" on.click={on.close()}>
        <Icon name={icons.x}/>
      </button>
    </header>
    <p>"The village snails love stamp glue. Lead each one to the stamp that matches its shell."</p>
    <div class="columns">
      <section class="wide">
        <h3>"The rules"</h3>
        <ul>
          <li>"Trails go over edges and round corners, but never meet."</li>
          <li>"Keep off the address, and off other snails' stamps."</li>
          <li>"Pass the string only under its slack loops, which have white arrows."</li>
          <li>"Any parcel can be solved with no square left bare. That's first class."</li>
        </ul>
        <h3>"With a mouse or a finger"</h3>
        <ul>
          <li>"Drag a snail to lead it, or tap a square near it."</li>
          <li>"Hold it at an edge, and the parcel turns to show the way on."</li>
          <li>"Drag back, or tap a trail, to shorten it."</li>
          <li>"Drag anywhere else to turn the parcel. Pinch or scroll to zoom."</li>
          <li>"To find a snail, pick its stamp from the list."</li>
        </ul>
        <h3>"If you're stuck"</h3>
        <ul>
          <li>
            <b>"Cut off."</b>
            " A snail with no way left to its stamp gets a warning sign in the list, and the line "
            "under the parcel says whose trail to move. Having no warning doesn't promise that the "
            "parcel can be finished."
          </li>
          <li>
            <b>"Nudge"</b>
            " takes a snail back to where it left the hint's trail, and then three squares along it. "
            <b>"Hint"</b>
            " lays that whole trail. Both take back any trail that's in the way."
          </li>
          <li>
            <b>"Unaided."</b>
            " Solve a parcel without Nudge or Hint, and its postmark says so. Either one marks the "
            "parcel as helped, and only Start over clears that. Warnings aren't help."
          </li>
          <li>
            <b>"Put back"</b>
            " replaces every trail with your best delivery of this parcel, the one that left fewest "
            "squares bare. It's kept even if you start over. If it had help, that comes back too."
          </li>
        </ul>
      </section>
      <section class="wide-only">
        <h3>"With the keys"</h3>
        <shortcuts.Sheet commands={commands.listed}/>
        <p>"The arrows also slide the unwrapped paper."</p>
      </section>
    </div>
  </Dialog>
}
