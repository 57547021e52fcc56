// The list of the building's apartments, with the player's best in each.
import icons { Icon }
import widgets/dialog
import ./game
import ./generator/apartment { Number, all_numbers }
import ./input/keys
import ./report { Stars }

pub view Directory() {
  var is_open = false

  <button
    aria-haspopup="dialog"
    on.click={
      game.step_away()
      @is_open = true
    }
  >
    "Apartment {game.number}"
    <Icon name={icons.chevron_down}/>
  </button>
  if @is_open {
    <dialog.Dialog
      class="directory"
      aria-label="Apartments"
      on.keydown={keys.down_in_dialog(event)}
      on.close={@is_open = false}
    >
      <header>
        <hgroup>
          <h2>"Pick an apartment"</h2>
          <p>"The first few have the fewest stairs. The stars are {game.mode.label}'s."</p>
        </hgroup>
        <button on.click={@is_open = false}>"Close"</button>
      </header>
      <div class="doors">
        for number in all_numbers() {
          <Door
            number={number}
            on.choose={
              game.pick(number)
              @is_open = false
            }
          />
        }
      </div>
    </dialog.Dialog>
  }
}

view Door(number: Number, on.choose) {
  live earned = game.records.stars_in(number, game.mode)

  <button
    class="door plain"
    aria-label="Number {number}, {@earned.with_noun("star", "stars")}"
    aria-current={if number == game.number { "true" }}
    autofocus={number == game.number}
    on.click={on.choose()}
  >
    <b>{number}</b>
    <Stars earned={@earned}/>
  </button>
}
