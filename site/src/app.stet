// Snails on the Parcel. README.md says how the files fit together.
import icons { Icon }
import widgets/shortcuts
import ./commands
import ./help { Help }
import ./panel { Panel }
import ./play
import ./postbag { Postbag }
import ./sound
import ./stage { Stage }
import ./toolbar { Toolbar }
import ./words

var keyboard = shortcuts.Listener()
var shows_postbag = false
var shows_help = false

live warning = words.warning(play.board, play.cut_off_snails, play.chosen)

live caption: Text = if play.is_unwrapped {
  words.verdict(play.bare_count)
} else {
  match (play.remark, @warning) {
    (some(:excuse(excuse)), _) => excuse
    (_, some(text)) => text
    (some(:news(news)), none) => news
    (none, none) => words.advice(play.board, play.chosen)
  }
}

view Page() {
  <main
    class="game light"
    on.keydown={if @keyboard.press(event, commands.all) is some(deed) { commands.run(deed) }}
  >
    <header>
      <h1><Icon name={icons.snail}/>"Snails on the Parcel"</h1>
      <button class="ghost" aria-label="Postbag" on.click={@shows_postbag = true}>
        <Icon name={icons.boxes}/>
        <span class="wide-only">"Postbag"</span>
      </button>
      <button class="ghost" aria-label="How to play" on.click={@shows_help = true}>
        <Icon name={icons.circle_question_mark}/>
        <span class="wide-only">"How to play"</span>
      </button>
      <button class="ghost" aria-label="Sound" aria-pressed={sound.is_on} on.click={sound.toggle()}>
        <Icon name={if sound.is_on { icons.volume_2 } else { icons.volume_x }}/>
      </button>
    </header>
    <Panel/>
    <div class="stage">
      <Stage/>
      <p class="remark" role="status">{@caption}</p>
      <Toolbar/>
    </div>
    if @shows_postbag { <Postbag on.close={@shows_postbag = false}/> }
    if @shows_help { <Help on.close={@shows_help = false}/> }
  </main>
}
