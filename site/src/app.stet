import icons { Icon }
import widgets/dialog
import ./art/skyline { Skyline }
import ./carrying { Carried }
import ./clock  // Its tasks start with the page.
import ./closing { Closing }
import ./day
import ./desk { Desk }
import ./dice { Dice, FairDice }
import ./directory { Directory }
import ./filing
import ./game { Game, lobby_capacity }
import ./keypad
import ./keys
import ./lobby { Lobby }
import ./personnel
import ./report { Report }
import ./sounds
import ./tea_break { TeaBreak }
import ./tower { Tower }

with Dice = FairDice {}

// An office is built only by the porter or by sending a visitor, which takes a drop or an order
// from the desk.
claim never uses Directory.open_office except [Game.send, Game.work_night]
claim never uses Game.send except [day.send]
claim never uses day.send except [carrying.drop, day.send_from_desk]
claim never uses day.send_from_desk except [Tower, keys.press]

// The porter comes only on the heels of a send, and only his report opens the next day.
claim never uses Game.work_night except [day.send]
claim never uses Game.open_next_day except [Report]

// A fresh game or directory is made only as the page loads, or for a new day.
claim never uses Game.new except [day.progress_on_loading, day.start_over]
claim never uses Directory.new except [Game.new]

// A saved week is discarded only by starting over, or if it couldn't be read.
claim never uses filing.discard except [day.start_over, filing.discard_if_damaged]

// Apart from the scores and the mute button, one function does all of the page's saving.
claim never uses Storage.set except [
  filing.replace_save,
  personnel.note_score,
  personnel.note_week,
  personnel.toggle_sound,
]

// A tower is thrown away only from the two screens that offer a new day.
claim never uses day.start_over except [TeaBreak, Closing]

// Within the tea break, only `demolish` does that, so nothing there can get around the next claim.
claim never uses day.start_over except [tea_break.demolish, Closing]

// It demolishes only after a yes, or when nobody has been sent.
claim before tea_break.demolish() {
  dialog.confirm returned true or tea_break.has_anything_to_lose returned false
}

// A week that had ended comes back at its portrait.
var shows_portrait = day.is_over

// The full lobby stays in view for a moment, so that the player sees what happened.
task unveil_portrait {
  restart on day.is_over

  if not day.is_over { @shows_portrait = false }
  if @shows_portrait or not day.is_over { return }
  sounds.close_for_the_day(day.game.ending == :weekend)
  await sleep(2s)
  @shows_portrait = true
}

view Page() {
  <main
    class="light"
    on.keydown={keys.press(event)}
    on.pointerup={carrying.drop(event)}
    on.pointercancel={carrying.put_back()}
  >
    <Header/>
    if day.game.ending is some(ending) and @shows_portrait {
      <Closing ending={ending}/>
    } else {
      <Workplace/>
    }
    if day.is_paused { <TeaBreak/> }
    <dialog.ConfirmDialog/>
  </main>
}

view Workplace() {
  <Skyline/>
  if day.is_night { <Report/> } else { <Desk/> }
  <Tower/>
  <Lobby/>
  <Carried/>
  if day.game.ending is some(ending) { <p class="closed">{closing.headline(ending)}</p> }
}

view Header() {
  <header>
    <div class="title">
      <h1>"The Ministry of Directions"</h1>
      <div aria-live="polite">
        if keypad.waiting_digit is some(digit) {
          <p class="typed"><b>"{digit}"</b><span>"Type another digit, or press Enter"</span></p>
        }
      </div>
    </div>
    if day.game.weekday is some(today) and day.game.to_go() is some(to_go) {
      <p class="today"><span>{today.label}</span>" "<b>"{to_go} to go"</b></p>
    }
    <dl class="tallies">
      <div><dt>"Directed"</dt><dd>"{day.game.directed}"</dd></div>
      <div><dt>"Floors"</dt><dd>"{day.directory.floors()}"</dd></div>
      <div><dt>"Waiting"</dt><dd>"{day.game.lobby.size}/{lobby_capacity}"</dd></div>
    </dl>
    <div class="controls">
      <button
        class="icon"
        aria-label="Mute"
        aria-pressed={personnel.is_muted}
        on.click={personnel.toggle_sound()}
      >
        <Icon name={if personnel.is_muted { icons.volume_x } else { icons.volume_2 }}/>
      </button>
      <button class="icon" aria-label="Tea break" disabled={day.is_over} on.click={day.pause()}>
        <Icon name={icons.pause}/>
      </button>
    </div>
  </header>
}
