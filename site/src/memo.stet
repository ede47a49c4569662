// The ministry's latest word to the player.
import ./calendar { Weekday }
import ./day
import ./filing
import ./game { Mistake, lobby_capacity }
import ./planning { name_of }

pub view Memo() {
  <div class="tray" role="status">
    <filing.Notice/>
    if day.memorandum is some(mistake) {
      <NewOffice key={mistake.opened.id} mistake={mistake}/>
    } else if day.game.weekday is some(today) and today != :monday {
      <Morning today={today}/>
    } else {
      <Welcome/>
    }
  </div>
}

view Welcome() {
  <article class="memo">
    <h2>"To the new clerk"</h2>
    <p><strong>"Drag each visitor to their floor,"</strong>" or just press the floor."</p>
    <p>"If you send anyone wrong, we'll build a new department to prevent confusion."</p>
    <p class="aside">"The lobby holds {lobby_capacity}. Kindly don't let it overflow."</p>
    <div class="choices">
      <label class="aside">
        <input
          type="checkbox"
          checked={day.is_week}
          disabled={day.has_begun}
          on.change={day.set_week(checked)}
        />
        "Work a week"
      </label>
      <label class="aside">
        <input
          type="checkbox"
          checked={not day.has_clock}
          disabled={day.has_begun}
          on.change={day.set_clock(not checked)}
        />
        "Play without the clock"
      </label>
    </div>
  </article>
}

// This shows until the day's first mistake, so the directory is still as the night left it.
view Morning(today: Weekday) {
  reissued = day.game.latest_callers().count(it => day.directory.goes_by_mail(it.form))

  <article class="memo">
    <h2>"Good morning"</h2>
    <p>"It's {today.label}, and we expect {today.visitors} visitors."</p>
    <p>"The night porter has been helping, so " <strong>"read the directory again."</strong></p>
    if reissued > 0 {
      <MailNote who_has={reissued.with_noun("caller has", "callers have")}/>
    }
  </article>
}

view NewOffice(mistake: Mistake) {
  <article class="memo">
    <h2>"Memorandum No. {day.game.mistakes}"</h2>
    <p>"That was {mistake.form.words()}. It belonged on {mistake.belonged_on}."</p>
    <p>
      "So the {name_of(mistake.opened)} opens on {mistake.opened_on}, for: "
      <strong>"{mistake.opened.sign.words()}."</strong>
    </p>
    if mistake.opened_on < day.directory.floors() {
      <p class="aside">"Everyone above moves up one."</p>
    }
    if mistake.reissued > 0 and day.game.ending != :complete {
      <MailNote who_has={mistake.reissued.with_noun("visitor has", "visitors have")}/>
    }
  </article>
}

view MailNote(who_has: Str) {
  <p class="aside">"A form with its own office goes by mail, so {who_has} a new one."</p>
}
