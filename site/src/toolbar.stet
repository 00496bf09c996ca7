// The buttons under the parcel.
import icons { Icon }
import ./commands { Deed }
import ./play

pub view Toolbar() {
  <div class="tools">
    if play.is_unwrapped {
      <Tool deed={:wrap_again} label="Wrap it up"><Icon name={icons.package}/></Tool>
    } else {
      <ParcelTools/>
    }
  </div>
}

view ParcelTools() {
  <Tool deed={:spin_left} label="Turn left"><Icon name={icons.rotate_cw}/></Tool>
  <Tool deed={:flip} label="Turn over"><Icon name={icons.arrow_down_up}/></Tool>
  <Tool deed={:spin_right} label="Turn right"><Icon name={icons.rotate_ccw}/></Tool>
  <Tool deed={:undo} label="Undo" is_enabled={play.can_undo}><Icon name={icons.undo_2}/></Tool>
  <Tool deed={:ask_for(:nudge)} label="Nudge" is_enabled={play.can_hint}>
    <Icon name={icons.footprints}/>
  </Tool>
  <Tool deed={:ask_for(:hint)} label="Hint" is_enabled={play.can_hint}><Icon name={icons.lightbulb}/></Tool>
  <Tool deed={:start_over} label="Start over" is_enabled={play.can_start_over}>
    <Icon name={icons.eraser}/>
  </Tool>
  if play.board.is_solved() {
    <Tool deed={:unwrap} label="Unwrap"><Icon name={icons.package_open}/></Tool>
  } else if play.can_put_back {
    <Tool deed={:put_back} label="Put back"><Icon name={icons.archive_restore}/></Tool>
  }
}

view Tool(deed: Deed, label: Str, is_enabled: Bool = true, children: view()) {
  <button class="plain tool" disabled={not is_enabled} on.click={commands.run(deed)}>
    children()
    {label}
  </button>
}
