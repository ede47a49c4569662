// The night porter's report. It lies over the empty desk and lobby, beside the new directory.
import ./day
import ./filing
import ./game { LateCaller }
import ./haste { drying_time, time_of_pointer }
import ./planning { name_of }

pub view Report() {
  var shown_at = haste.now()
  var looks_dry = false

  task let_ink_dry {
    await sleep(drying_time)
    @looks_dry = true
  }

  fn leave(click: PointerEvent) {
    if haste.follows_report(time_of_pointer(click), @shown_at) { return }
    day.open_next_day()
  }

  today = day.game.weekday else return
  tomorrow = today.next() else return

  <section class="report" aria-label="The night porter's report">
    <filing.Notice/>
    // The focus isn't put on the button, where an Enter that's still held would press it.
    <h2 tabindex="-1" autofocus>"{today.label} night: the porter's report"</h2>
    <p class="apology">
      "Three came late. I did my best, and told them to come back in the morning."
    </p>
    <ol>
      for caller in day.game.latest_callers() { <Entry caller={caller}/> }
    </ol>
    <button class="primary" class.drying={not @looks_dry} on.click={leave(event)}>
      "Open on {tomorrow.label}"
    </button>
  </section>
}

// A later office may have moved this one up, or taken the form from it, so it's found by its id.
view Entry(caller: LateCaller) {
  floor = day.directory.floor_with_id(caller.office_id) else panic("no office is ever lost")
  office = day.directory.office_on(floor)

  <li>
    "I misdirected {caller.form.words()}. So the {name_of(office)} is on {floor}, for: "
    <strong>"{office.sign.words()}."</strong>
  </li>
}
