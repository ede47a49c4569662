# The Ministry of Directions

A game about giving directions in an office tower that builds a new department whenever you send
someone wrong. It's a page of HTML and SVG, written in Stet. Stet's pages are experimental, and this
one has been tried only in Chromium.

    stet run --watch    # serves the page and prints its address; needs Node 22.15 or later
    stet test           # the page's tests need Chromium
    stet test --scripts # also runs the scripts in test/, which need Python 3 and Chromium
    stet prove
    stet release        # writes the site to site/dist

## How to play

Each visitor holds a form with a color, a stamp and a subject. Read down the directory, and drag
them to the first floor whose sign fits. You can also press a floor, type its number, or use the
arrow keys and Enter. P pauses. A press on any visible part of a visitor picks that visitor, but one
with Ctrl held doesn't pick up a visitor or their form.

Every floor can be typed:

- A digit waits if it begins the number of a two-digit floor that the tower has now. Any other digit
  acts at once. A held key counts once, and with nobody at the desk, no digit waits.
- The waiting digit shows in place of the title. There's no time limit, and the clock runs on.
- A second digit sends the visitor to the floor that the two make. If there's no such floor, nobody
  is sent and both are forgotten.
- Enter sends the visitor to the waiting digit's own floor, wherever the focus is, and does nothing
  else.
- Backspace or Escape forgets the digit. So does sending anyone in another way, picking another
  visitor, a tea break, or the day's end. A newcomer doesn't.

Quick presses all count, except a second click on the same floor within 0.3 seconds. And for 0.3
seconds after a mistake, however it was made, nobody is sent by a key, a click or a drop. A click, a
drop or the space bar is timed as it's let go. A typed number is timed by the key that would send
the visitor, and if that's too soon, the whole number is forgotten. For 0.3 seconds after a tea break
ends, however it ends, Enter and the space bar send nobody, though digits, clicks and drops do. All
of these go by when you pressed or let go, however late the page gets to it.

Send someone wrong and they rejoin the line, while a new office is wedged in just above the one that
they needed. The floors above it are renumbered. A streak draws a crowd, and building work shuts the
door for six seconds, so a mistake buys time at the price of a harder directory.

The clock starts when you send the first visitor. The day ends when an eleventh is waiting, and you
get a portrait of your tower to save. If you play without the clock, one visitor comes in for each
that you send. Your best timed score and the mute button outlast a reload, but a single day in
progress doesn't.

"Start over", in the tea break, asks first once anyone has been sent that day, and says how many
floors and directed visitors would be lost. "Keep my tower" or Escape goes back to the break.
A reload or "Start a new day" throws the tower away without asking, even if its portrait hasn't been
saved. The portrait has a caption for every floor, however small that makes them.

There are 96 possible forms, so an office can be left with just one, and it then has no proper share
to give away. So that every mistake can still build an office, such a form goes by mail: nobody
brings it, and anyone who is waiting with it is given another. After 93 mistakes no forms are left,
and the game ends at 96 floors, with a complete ministry in place of an overflowing lobby. An office
with one case is marked "by mail only" at every size of window.

The page is made for a browser's default font of up to 24 pixels. Up to that, every button and choice
is in view or can be scrolled to, a memorandum shows at least three lines at once, and a form's words
stay on it. Print grows with that font, and a window then gets the layout of a smaller one. In a window
under 480 pixels wide it grows less, and at 320 not at all. The directory's signs go by the size of
their floors, and not by that font.

## Working a week

The opening memorandum offers "Work a week", with or without the clock, until the first visitor is
sent. The page opens on a single day, but starting over keeps both choices as they were.

**The days.** Monday to Friday bring 15, 20, 25, 30 and 35 visitors, and no more. A day is finished
exactly when all of them have been sent right. Each morning three are waiting, the streak and the
pace begin afresh, and the clock waits for the first to be sent. Without the clock, one comes for
each that's sent, until all have come. The header has the day and how many are still to go, and
"Directed" counts the whole week. A morning's memorandum replaces the last day's, whose floors may
have moved, but the numbering goes on.

**The night porter.** After each day but Friday he misdirects three late callers, whose forms are
drawn like visitors'. Each builds an office by the usual rules, in the directory that the one before
left. They stay out of the lobby that night, and his mistakes aren't yours. His report gives each
form, its office's name and sign, and the floor where that office stands once all three are built.
It takes the place of the desk and the lobby, so the directory can be read beside it. It stays until
you press "Open on Tuesday", and so on, which does nothing in its first second. Meanwhile nobody
arrives or can be sent, and the game's keys do nothing. The three offices are marked "New" from then
until the next night.

**The morning.** On Tuesday to Friday, with the clock or without it, the three who are waiting are
last night's callers. They stand in the report's order and hold the forms that it gave, even if two
are the same. They are three of that day's visitors, and from then on are like anyone else. No caller
comes back twice, and those who come later in the day are drawn as usual. If the night left a
caller's form going by mail, they come back in their place with another, and the morning's
memorandum says so. The porter doesn't avoid forms that will go by mail. A reload, at the report or in
the morning, never changes who is waiting, their forms or their order.

**The end.** The week ends with an overflow, with Friday's last visitor, or at 96 floors. If that's
at night, the porter stops and leaves no report. The portrait names the last day worked and marks
his offices, and the review counts them apart from yours. The best week is the timed one with the
most directed, and then the fewest mistakes of your own. It's noted when a week ends, and shown in
a week's review. A week never changes your best day. "Start over" throws away the whole week, so it
asks first once anyone has been sent that week.

**Keeping it.** From its first send, a week is saved at every send, arrival, night and morning.
Reopening the page brings it back as last saved, in a tea break, or at the same report or portrait.
A reload puts the week's clock back to its last save, even if that wins time. A drag, a waiting digit
and which visitor was picked are forgotten. Starting over, or starting anew from the portrait,
discards it.

Tabs share one save, and don't follow each other. A tab may replace or discard the saved week only if
that's the very save that it last read or wrote. If nothing is saved, any tab may save. Otherwise it
leaves the save alone, even a damaged one: play goes on, and starting over begins afresh in that tab
only. From the first save that it holds back, until one works or you start over, it says "Another tab
has saved a week, so this one isn't being saved. Reload to go on with that one." A single day leaves
the save alone, and best scores are noted in any tab.

If the page opens on a saved week that's damaged, or breaks a rule of the ministry, it says so,
discards it and begins afresh, keeping the best scores and the mute button. While saving fails, play
goes on and the last good save is kept. A reload would go back to that, so the page warns you not to
reload until a save works.

A week that was saved before callers came back still opens. If it was saved during a day, its line is
as it was, and if at a report, the callers come back next morning.

## The rules, and how they're kept

These are proved, in signs.stet, directory.stet, game.stet, typing.stet, personnel.stet,
saved_week.stet and filing.stet:

- The directory begins with geese on three, other blue forms on two, and the rest on one.
- Every possible form belongs to exactly one floor, the highest whose sign fits it. A sign fits when
  it names each part of the form, or names nothing of that kind.
- A visitor is judged right exactly when they're sent to their form's floor in the directory as it
  is at that moment.
- Every mistake, yours or the porter's, builds exactly one office, and no other step of a game
  changes its directory. No office is ever lost or has its sign changed.
- The new office takes the mishandled form. All of its cases come from that form's old office, which
  keeps at least one. No other office gains or loses a case.
- Only a visitor who is sent right leaves the lobby. A newcomer, or someone who is sent wrong, joins
  the back of the line, and the others keep their order. Nobody's form is changed unless it now goes
  by mail.
- No two waiting visitors share an id, and nor do two offices.
- A mistake's memorandum is given the right facts: the mishandled form, the floor that it belonged
  on, the new office and its floor, and how many visitors' forms now go by mail.
- The lobby has overflowed exactly when it holds more than its capacity. The ministry is complete
  exactly when every form has its own office, and the weekend comes exactly when Friday is finished.
- No more than a weekday's visitors come, and the day is finished exactly when all of them have come
  and none is still waiting. The next day opens only after that, with no streak.
- No night follows Friday. Any other has three late callers, unless they complete the ministry
  first, and is never worked twice. Their forms didn't go by mail when they called. The night adds
  nobody to the lobby, and counts as none of your mistakes or visitors directed. That a finished day
  does lead to the porter's night is only tested.
- The next day opens with just the last night's three callers waiting, in the order that they came,
  and with all of its visitors still to go. Each holds the form that they called with, unless it now
  goes by mail, and nobody holds one that does. No other night's callers come back that morning.
- Of two weeks, the one that's kept as best has the most directed, and then the fewest mistakes.
  Which weeks are noted is only tested.
- A save that passes the page's checks is read back exactly as it was written, and one that fails
  them is refused. That your week passes them, is saved, and is put back on the page is only tested.
- A tab looks at the saved week before it replaces or discards it, and holds back exactly when
  there's one that isn't the save that it remembers. That it remembers the one that it last read or
  wrote is only tested. A browser has no lock on this storage, so a tab could miss a save that
  another made in the last few milliseconds.
- A first digit waits exactly when it begins a two-digit floor of the tower. Digits are never read
  as a floor that they don't spell, or that isn't there. Typing a floor's number picks that floor,
  except where a lone digit has to wait. Enter, and sending the visitor there, are only tested.

These are checked or proved of every handler and task on the page, by claims in app.stet and
day.stet:

- An office is built only by sending a visitor, or by the night that follows a send. Sending is done
  only by the code for a drop, for the tower's floors, or for the keys.
- Only the porter's report opens the next day, and doing so doesn't roll the game's dice. That a
  reload gives the same morning is only tested.
- A fresh game or directory is made only by the code for loading the page, or for starting over.
  Only the tea break and the closing screen can start over.
- Once a day or week has begun, the tea break starts over only after you say yes. It's only tested
  that the first send counts as beginning, and that only "Demolish it" counts as yes.
- A saved week is discarded only by the code for starting over, or for a damaged save. Apart from the
  scores and the mute button, nothing is stored but by the function that looks first.
- The clock never sends anyone, or starts a new day.

Those claims say which code may do what. That the page never slips back to an earlier state of the
game is only tested, by checking the day's figures, and by comparing the directory with the latest
memorandum after each event of every page test.

Three rules are checked on every call: a visitor who is sent is in the line of a game that hasn't
ended, a week is chosen before anyone is sent, and a day opens only after its night.

These are only tested:

- The directory says enough to find the floor. The words and symbols of all 18,963 possible signs
  are checked against the forms that they fit, and whole days are played from the page's words.
- A sign isn't cut off. The longest that the planners have been seen to write is measured in 60
  windows, from 320 pixels wide, down to the shortest row.
- There's room for the opening directory, the form, the lobby and the portrait, in 132 windows from
  320 by 200 up. In the smallest of them the page scrolls.
- A week's header, choices, report, marks, notices and review fit, or can be scrolled to, in the 17
  tightest windows. An office is marked as by mail in all 132. At the narrowest of each layout, the
  report is no taller than it was with a one-line opening.
- With default fonts of 12, 16, 20 and 24 pixels, buttons can be reached, a memorandum shows three
  lines and a form keeps its words. Seven screens are measured, in 32 pairs of a font and a window.
- The days bring 15 to 35 visitors, and the ministry is complete at 96 floors.
- The report and the "New" marks agree with the directory, and the report ignores its first second.
- The morning's line agrees with the report's words, and its memorandum counts the new forms. A
  reload gives the same line, even when saving has failed. Older saves open as described above.
- After each event of every page test, a week that has begun is the one that was last handed over to
  be saved, and every save passes the checks for reading it back. So do generated weeks, at every
  step. Reloads are tried by day, at night, in the morning, at the portrait and in two tabs.
- Mixes of sends, reloads, starting over and full storage in three tabs are compared with a model of
  which tab may save, and which notice it shows.
- A save is refused if it's cut short anywhere, or altered in any of 30 ways that break a rule. One
  that's altered into another week that keeps the rules is believed.
- A step of the game doesn't panic. The proofs are about calls that return.
- The capacity of ten, the pace, and the choice of new signs and names.
- A typed number sends one visitor at most: the one who was at the desk when it was begun, to the
  floor that was typed. A floor is typed at each height of the tower, and mixes of keys are compared
  with a model. After each event of every page test, a tested claim checks that a digit waits only
  during play, and only for the visitor at the desk.
- A waiting digit covers no sign or form, and moves no floor, in the same 132 windows. It scrolls
  with the header in the smallest of them.
- Nobody is sent within 0.3 seconds of a mistake. Six ways of sending are tried after each of the
  six. Each way is also tried with presses that reach the page late or bunched, and so are a double
  click and the report's first second.
- Enter and the space bar send nobody within 0.3 seconds of a tea break. Eight ways of ending one are
  tried, and seven with late or bunched presses. A phone's Back button hasn't been tried.
- A double click on "Start over" only asks, and declining leaves the day as it was.
- A press picks the visitor who is drawn there. That's checked across a full lobby in eight windows,
  and with an emulated finger in the narrowest.
- A press with Ctrl held picks up nobody. That hasn't been tried on a Mac.
- The page sends the visitor that you meant to the floor that you meant, even if the line moves, a
  drag is interrupted, a key is held or you're quick. Its figures, memoranda and portrait match the
  game.

No test listens to the sounds.

## The code

All of it is in site/src. The scripts in test/ try the built page in ways that a page test can't.

| Part | Files |
|-|-|
| Rules, with no vars or views | forms, signs, directory, planning, calendar, game, pace, haste, typing, saved_week |
| State and input | day, dice, carrying, keys, personnel, filing |
| Screens, words and noises | app, tower, lobby, desk, memo, report, tea_break, closing, remarks, sounds |
| Drawings | art/ |

It uses Stet's look, icons, dialog, shortcuts and zoomable. It leaves out extra/sortable, since a
visitor is dropped on a target and not put in order in a list; extra/data_table, since the
directory's rows are the tower's floors and their order is the rule; and toasts, since a memorandum,
a waiting digit or a notice about saving has to stay, and a toast would cover the lobby. The
porter's report isn't a dialog, which would cover the signs that it's about. Typed floors aren't
shortcuts, since a digit has to be shown while it waits, with no time limit.
