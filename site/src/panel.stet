// The docket beside the parcel, which says who it's for and how each snail is getting on.
import icons { Icon }
import ./commands
import ./making/recipes { ParcelNumber }
import ./play
import ./progress { mark_for }
import ./village { character }

pub view Panel() {
  <section class="panel" aria-label="This parcel">
    <hgroup>
      <p>
        "Parcel {play.number}"
        if play.is_helped { " " <span class="helped">"Helped"</span> }
      </p>
      <h2>"For {village.addressee(play.number).title}"</h2>
    </hgroup>
    if play.is_unwrapped {
      <Receipt/>
    } else {
      <ul class="roster">
        for snail in 0..play.board.trails.size { <li><SnailButton snail={snail}/></li> }
      </ul>
    }
    <dl class="tally">
      <div><dt>"Snails home"</dt><dd>"{play.home_count} of {play.board.trails.size}"</dd></div>
      <div><dt>"Bare squares"</dt><dd>{play.bare_count}</dd></div>
    </dl>
  </section>
}

view Receipt() {
  live villager = village.addressee(play.number)
  live mark = mark_for(play.board)

  <div class="receipt">
    <span class="gift" aria-hidden="true">{@villager.gift}</span>
    <div class="postmarks">
      <p class="postmark mark-{@mark.name}">{@mark.label}</p>
      if not play.is_helped { <p class="postmark unaided">"Unaided"</p> }
    </div>
    <q>{village.thanks(@villager)}</q>
    if ParcelNumber.of(play.number + 1) is some(next) {
      <button class="primary" autofocus on.click={commands.open(next)}>
        "Next parcel"
        <Icon name={icons.arrow_right}/>
      </button>
    }
  </div>
}

view SnailButton(snail: Int) {
  live who = character(snail)
  live steps = play.board.trails[snail].size - 1
  live is_home = play.board.is_home(snail)
  live is_cut_off = play.cut_off_snails.has(snail)
  live progress = if @is_home {
    "home"
  } else if @is_cut_off {
    "cut off"
  } else if @steps == 0 {
    "waiting"
  } else {
    @steps.with_noun("step", "steps")
  }

  <button
    class="plain snail"
    class.cut-off={@is_cut_off}
    aria-label="{@who.title}, with the {@who.motif}: {@progress}"
    aria-pressed={play.chosen == snail}
    on.click={commands.run(:call(snail))}
  >
    <svg viewBox="-20 -20 40 40" aria-hidden="true">
      <rect class="teeth" x="-17" y="-17" width="34" height="34"/>
      <rect x="-13.5" y="-13.5" width="27" height="27" fill={@who.fill}/>
      <path d={@who.emblem} fill={@who.ink}/>
    </svg>
    <b>{@who.title}</b>
    <small>{@progress}</small>
    if @is_home { <span class="sign"><Icon name={icons.check}/></span> }
    if @is_cut_off { <span class="sign" aria-hidden="true">"!"</span> }
  </button>
}
