// The buttons under the parcel.
import icons { Icon }
import ./commands { Deed }

pub view Toolbar() {
  <div class="tools">
    <Tool deed={:spin_left} label="Turn left"><Icon name={icons.rotate_cw}/></Tool>
    <Tool deed={:flip} label="Turn over"><Icon name={icons.arrow_down_up}/></Tool>
    <Tool deed={:spin_right} label="Turn right"><Icon name={icons.rotate_ccw}/></Tool>
    <Tool deed={:undo} label="Undo"><Icon name={icons.undo_2}/></Tool>
    <Tool deed={:ask_for(:nudge)} label="Nudge"><Icon name={icons.footprints}/></Tool>
    <Tool deed={:ask_for(:hint)} label="Hint"><Icon name={icons.lightbulb}/></Tool>
    <Tool deed={:start_over} label="Start over"><Icon name={icons.eraser}/></Tool>
    <Tool deed={:unwrap} label="Unwrap"><Icon name={icons.package_open}/></Tool>
    <Tool deed={:put_back} label="Put back"><Icon name={icons.archive_restore}/></Tool>
    <Tool deed={:wrap_again} label="Wrap it up"><Icon name={icons.package}/></Tool>
  </div>
}

view Tool(deed: Deed, label: Str, children: view()) {
  live standing = commands.standing(deed)

  if @standing is :ready | :idle {
    <button class="plain tool" disabled={@standing == :idle} on.click={commands.run(deed)}>
      children()
      {label}
    </button>
  }
}
