// The dialog for choosing a parcel, a round at a time.
import icons { Icon }
import widgets/dialog { Dialog }
import ./commands
import ./making/recipes { ParcelNumber, last_parcel, recipe_for, round_size }
import ./play
import ./progress { Mark }
import ./village

const round_count = last_parcel / round_size

pub view Postbag(on.close) {
  var round = play.number.ceil_div(round_size)

  // The open parcel has the focus at first, but mustn't take it back from the arrows.
  var has_turned = false

  fn turn(rounds: Int) {
    @round += rounds
    @has_turned = true
  }

  <Dialog class="postbag" aria-label="The postbag" on.close={on.close()}>
    <header>
      <h2>"Round {@round} of {round_count}"</h2>
      <button
        class="ghost icon"
        aria-label="Earlier round"
        disabled={@round == 1}
        on.click={turn(-1)}
      >
        <Icon name={icons.chevron_left}/>
      </button>
      <button
        class="ghost icon"
        aria-label="Later round"
        disabled={@round == round_count}
        on.click={turn(1)}
      >
        <Icon name={icons.chevron_right}/>
      </button>
      <button class="ghost icon" aria-label="Close" on.click={on.close()}>
        <Icon name={icons.x}/>
      </button>
    </header>
    <ol>
      for number in (@round - 1) * round_size + 1..=@round * round_size {
        <li>
          <Ticket
            number={ParcelNumber(number)}
            may_take_focus={not @has_turned}
            on.pick={on.close()}
          />
        </li>
      }
    </ol>
  </Dialog>
}

view Ticket(number: ParcelNumber, may_take_focus: Bool, on.pick) {
  live villager = village.addressee(number)
  live mark = play.progress.mark(number)
  live label = postmark_words(@mark, play.progress.unaided(number))

  <button
    class="plain ticket"
    aria-current={number == play.number}
    autofocus={may_take_focus and number == play.number}
    on.click={
      commands.open(number)
      on.pick()
    }
  >
    <span class="gift" aria-hidden="true">
      if @mark.is_earned() { {@villager.gift} } else { "📦" }
    </span>
    <b>"{number}. {@villager.title}"</b>
    <small class="mark-{@mark.name}" class.postmark={@mark.is_earned()}>
      if @mark == :waiting { "{recipe_for(number).snail_count} snails" } else { {@label} }
    </small>
  </button>
}

fn postmark_words(best: Mark, unaided: Mark) -> Text {
  if not unaided.is_earned() { return best.label }
  if unaided == best {
    "{best.label}, unaided"
  } else {
    "{best.label}, {unaided.label.lower_ascii()} unaided"
  }
}
