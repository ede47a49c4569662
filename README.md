# The Ministry of Directions

This is a game about giving directions in an office tower that builds a new department whenever you
send someone wrong. You play until the lobby overflows, and get a portrait of your tower to save.
It's a page of HTML and SVG, written in Stet.

## A first game

Start the page from this folder. That needs Stet, and Node 22.15 or later.

    $ stet run --watch
    Building the page…
    Changes are swapped into the page, and its vars keep their values.
    Open http://127.0.0.1:8080

1. Open that address, and check "Play without the clock". The directory has three signs:

       3  Anything about geese
       2  Blue forms
       1  Everything else

2. The form on your desk is blue, stamped Approved, and about hats. Read down to the first sign that
   fits, and press the key 2. That floor answers "Received".
3. The next form is about geese, so it belongs on 3. Press 1 instead. That floor answers "Not here",
   the tower grows, and a memorandum arrives:

       That was a yellow form stamped Urgent about geese. It belonged on 3.
       So the Bureau of Timid Geese opens on 4, for: Yellow forms about geese.

   Half of the time you get the Bureau of Sudden Geese, for anything stamped Urgent about geese.
   Either way, you now have 1 directed, 4 floors and 4 waiting.

You can also drag a visitor to a floor, press the floor, or use the arrow keys and Enter. P takes a
tea break, which pauses the game.

## The rules

A rule that's marked **Proved** holds for every input to the game's logic. All of the others are only
tested, and so is how the page uses that logic and shows it.

### The directory

There are 96 forms, each with a color, a stamp and a subject.

- **Proved:** Every form belongs to exactly one floor, the highest whose sign fits it. A sign fits
  when it names each part of the form, or names nothing of that kind. The directory begins as shown
  above.
- The signs' words and symbols always say enough to find the floor.
- **Proved:** A visitor is judged by the directory as it is when they're sent.
- **Proved:** Every mistake, yours or the porter's, builds exactly one office, just above the one
  that was needed, and the floors above are renumbered. Nothing else changes the directory, and no
  office is ever lost or has its sign changed.
- **Proved:** The new office takes the mishandled form. All of its cases come from that form's old
  office, which keeps at least one. No other office gains or loses a case.
- **Proved:** A mistake's memorandum is given the right form, the floor that it belonged on, the new
  office and its floor, and how many visitors' forms now go by mail.
- **Proved:** A form with an office to itself goes by mail, since that office has no share to give
  away. While forms are left, nobody brings it, and anyone who holds it is given another. No other
  form is ever changed.
- Such an office is marked "by mail only" in every size of window.
- **Proved:** The ministry is complete exactly when every form has its own office, and that ends the
  game. That this takes 93 mistakes, and makes 96 floors, is only tested.

### The lobby

- **Proved:** Only a visitor who is sent right leaves. A newcomer, or someone who is sent wrong,
  joins the back of the line, and the others keep their order. No two waiting visitors share an id,
  and nor do two offices.
- **Proved:** The lobby overflows exactly when it holds more than its capacity, and that ends the
  game. That the capacity is ten is only tested.
- Each day opens with three waiting and the pace begun afresh. Its clock starts at its first send.
- A streak draws a crowd, and building work shuts the door for six seconds, so a mistake buys time.
- Without the clock, one visitor comes in for each that you send, while any are still to come.
- A press on any visible part of a visitor picks them. With Ctrl held, it picks up no visitor or
  form.
- The visitor that you meant goes to the floor that you meant, even if the line moves, a drag is
  interrupted or a key is held.

### Typing a floor

- **Proved:** A first digit waits exactly when it begins a two-digit floor that the tower has now.
  Any other acts at once. Typing a floor's number picks that floor, unless a lone digit has to wait.
  Digits are never read as a floor that they don't spell, or that isn't there.
- The waiting digit shows in place of the title, and covers and moves nothing else. It has no time
  limit, and the clock runs on. No digit waits at an empty desk, and a held key counts once.
- If a second digit makes no floor, both are forgotten. Enter sends the visitor to the waiting
  digit's own floor, wherever the focus is, and does nothing else.
- A number sends only the visitor who was at the desk when it was begun. Backspace, Escape, any
  other send, picking another visitor, a tea break or the day's end forgets it. A newcomer doesn't.

### Quick presses

Quick presses all count, except for these four:

- A second click on the same floor is ignored for 0.3 seconds.
- After a mistake, nobody is sent in any way for 0.3 seconds.
- After a tea break, however it ends, Enter and the space bar send nobody for 0.3 seconds.
- The button on the porter's report does nothing for its first second.

These go by when you pressed, however late the page gets to it. A click, a drop or the space bar is
timed as it's let go. A typed number is timed by the key that would send it, and if that's too soon,
the whole number is forgotten.

### Working a week

The page opens on a single day. Until the first send, you can choose "Work a week", with or without
the clock. Monday to Friday bring 15, 20, 25, 30 and 35 visitors. The header shows the day and how
many are still to go, and "Directed" counts the whole week.

- **Proved:** No more than a day's visitors come, and it's finished exactly when all have been sent
  right. The next opens only after that, with no streak. The weekend comes exactly when Friday is
  finished.
- After a finished day, the night porter misdirects late callers, whose forms are drawn like
  visitors'. He doesn't avoid forms that will then go by mail.
- **Proved:** No night follows Friday. Any other is worked only once, and has three callers, unless
  they complete the ministry first. Each builds an office by the rules above, in the directory that
  the one before left. They stay out of the lobby that night, and don't count as your mistakes or as
  directed.
- His report gives each form, and its office's name, sign and floor once all three are built. It
  takes the place of the desk and the lobby, beside the directory, until you open the next day.
  Meanwhile nobody arrives or can be sent, and the game's keys do nothing. The three offices are
  marked "New" until the next night.
- **Proved:** The next morning, just those three callers are waiting, in the order that they came,
  as the first of that day's visitors. Each holds the form that they called with, even if two are
  the same, unless it goes by mail. No caller comes back twice.
- The morning's memorandum says how many callers have a new form. It replaces the last day's, but
  the numbering goes on. From then on the callers are like anyone else, and later visitors are drawn
  as usual.
- If the porter completes the ministry, he leaves no report. A week's portrait names the last day
  worked and marks his offices, and the review counts them apart from yours.

### Scores and starting over

- Only timed play sets a best score, in any tab. A week never changes your best day. It's noted when
  it ends, and a week's review shows the best.
- **Proved:** Of two weeks, the better has the most directed, and then the fewest mistakes of yours.
- "Start over", in the tea break, throws away the whole day or week. Once anyone has been sent, it
  asks first, and says how many floors and directed visitors would be lost. A double click only
  asks, and "Keep my tower" or Escape goes back to the break with nothing changed.
- Starting anew from the portrait doesn't ask, even if the portrait hasn't been saved. Both ways of
  starting again keep your choices of a week and of the clock.
- The portrait has a caption for every floor, however small that makes them.

### Saving

- The best scores and the mute button outlast a reload. A single day doesn't, and it leaves the
  saved week alone.
- From its first send, a week is saved at every send, arrival, night and morning, until you start
  over or anew. It reopens as last saved, in a tea break, or at the same report or portrait. Its
  clock goes back too, even if that wins time. A drag, a waiting digit and the picked visitor are
  forgotten. A reload never changes who is waiting in the morning, their forms or their order.
- **Proved:** A save that passes the page's checks is read back exactly as it was written, and one
  that fails them is refused. That your week passes them is only tested.
- If the page opens on a save that's damaged or breaks a rule, it says so, discards just that save,
  and begins afresh. A save that's been altered into another lawful week is believed.
- While saving fails, play goes on, the last good save is kept, and the page warns you not to
  reload.
- **Proved:** Tabs share one save. A tab looks before it replaces or discards it, and holds back
  exactly when there's one that isn't the save that it remembers. That it remembers the one that it
  last read or wrote is only tested.
- Tabs don't follow each other. One that holds back plays on and leaves even a damaged save alone,
  and starting over begins afresh in that tab only. From the first save that it holds back, until
  one works or you start over, it says "Another tab has saved a week, so this one isn't being saved.
  Reload to go on with that one."
- An older save, whose morning began with strangers in place of the callers, opens with its line as
  it was. If it's at a report, the callers come back next morning.

### Windows and print

- From 320 by 200 pixels up, no sign is cut off, and every screen fits or can be scrolled.
- With a browser's default font of up to 24 pixels, every button and choice can be reached, a
  memorandum shows at least three lines, and a form's words stay on it.
- Print grows with that font, and a window then gets the layout of a smaller one. It grows less in a
  window under 480 pixels wide, and not at all at 320. The signs go by the size of their floors.

## Known limits

- An older morning save, with strangers waiting, can wrongly say that callers have new forms.
- A browser has no lock on its storage, so a tab could miss a save that another made in the last few
  milliseconds.
- Stet's pages are experimental, and this one has been tried only in Chromium, with emulated touch.
  Nobody has tried a phone's Back button, or Ctrl on a Mac. No test listens to the sounds.

## How it's checked

    stet prove          # proves the claims
    stet test           # runs the tests, which need Chromium
    stet test --scripts # also runs the scripts in test/, which need Python 3
    stet release        # writes the site to site/dist

The proofs are about calls that return, so it's only tested that a step of the game doesn't panic.
Three rules are checked on every call: a visitor who is sent is in the line of a game that hasn't
ended, a week is chosen before anyone is sent, and a day opens only after its night.

Claims in app.stet, day.stet and clock.stet also limit what any code on the page may do:

- An office is built only by a send, or by the night that follows one. Only a drop, a floor or a key
  sends anyone. The clock never does, and never starts over.
- Only the porter's report opens the next day, and that rolls no dice.
- Only loading the page or starting over makes a fresh game. Only the tea break and the closing
  screen start over, and once play has begun, the tea break needs a yes. It's only tested that the
  first send counts as beginning, and that only "Demolish it" counts as yes.
- A saved week is discarded only by starting over, or as damaged. Apart from the scores and the mute
  button, nothing is stored without looking first.

After each event of every page test, tested claims check that the memorandum matches the directory,
that a digit waits only for the visitor at the desk, and that the week was handed over to be saved.
That the page never slips back to an earlier game is only tested. The tests also play whole weeks
from the page's words, read all 18,963 possible signs, and compare mixes of keys, and of three tabs,
with models. They measure the main screens in 132 windows, a week's in 17, the longest sign in 60,
and ten screens in 34 pairs of a font and a window.

## The code

The program is in site/src. The page's layouts are named in site/layouts.css.

| Part | Files |
|-|-|
| Rules, with no vars or views | forms, signs, directory, planning, calendar, game, pace, progress, typing, saved_week |
| The day or week in play | day, clock, dice |
| Input | carrying, picking, keys, keypad, haste |
| Storage | filing, personnel |
| Screens, words and noises | app, tower, lobby, desk, memo, report, tea_break, closing, remarks, sounds |
| Drawings | art/ |

A rule is tested beside its code, as the rules about quick presses are in haste.stet and
haste.tests. The rest of the tests span several files:

| For | Look in |
|-|-|
| Typed floors, from the key to the floor | typing.tests |
| The callers' morning | morning.tests |
| Screens that fit, and signs that can be read | layout.tests, legibility.tests |
| Helpers that play, hold saves and measure | player.tests, saves.tests, windows.tests |
| Default fonts, late presses, and where a press lands | test/any_print.py, test/late_presses.py, test/visitors.py |

The spec functions, the claims, `is_sound`, and the tests' own readers and models only look like
copies. Keep them apart from the code that they check.

The page uses Stet's look, icons, dialog, shortcuts and zoomable. It leaves out extra/sortable, since
a visitor is dropped on a target, and extra/data_table, since the directory's order is the rule.
Memoranda, waiting digits and notices aren't toasts, since they have to stay and mustn't cover the
lobby. The report isn't a dialog, which would cover its signs. Typed floors aren't shortcuts, since a
digit has to show while it waits.
