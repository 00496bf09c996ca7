// Snails on the Parcel. README.md says how the files fit together.
import icons { Icon }
import widgets/shortcuts
import ./commands
import ./help { Help }
import ./panel { Panel }
import ./postbag { Postbag }
import ./presses
import ./remark { Remark }
import ./sound
import ./stage { Stage }
import ./toolbar { Toolbar }

var keyboard = shortcuts.Listener()
var shows_postbag = false
var shows_help = false

fn close_dialog() {
  @shows_postbag = false
  @shows_help = false
  presses.pause_here()
}

view Page() {
  <main
    class="game light"
    on.mount={presses.watch()}
    on.keydown={if @keyboard.press(event, commands.all) is some(deed) { commands.run(deed) }}
  >
    <header>
      <h1><Icon name={icons.snail}/>"Snails on the Parcel"</h1>
      <button class="ghost" aria-label="Postbag" on.click={@shows_postbag = true}>
        <Icon name={icons.boxes}/>
        <span class="wide-only">"Postbag"</span>
      </button>
      <button class="ghost" aria-label="How to play" on.click={@shows_help = true}>
        <Icon name={icons.circle_question_mark}/>
        <span class="wide-only">"How to play"</span>
      </button>
      <button class="ghost" aria-label="Sound" aria-pressed={sound.is_on} on.click={sound.toggle()}>
        <Icon name={if sound.is_on { icons.volume_2 } else { icons.volume_x }}/>
      </button>
    </header>
    <Panel/>
    <div class="stage">
      <Stage/>
      <Remark/>
      <Toolbar/>
    </div>
    if @shows_postbag { <Postbag on.close={close_dialog()}/> }
    if @shows_help { <Help on.close={close_dialog()}/> }
  </main>
}
