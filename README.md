# The Ministry of Directions

A game about giving directions in an office tower that builds a new department whenever you send
someone wrong. It's a page of HTML and SVG, written in Stet. Stet's pages are experimental, and this
one has been tried only in Chromium.

    stet run --watch    # serves the page and prints its address; needs Node 22.15 or later
    stet test           # most of the page's tests need Chromium
    stet prove
    stet release        # writes the site to site/dist

## How to play

Each visitor holds a form with a color, a stamp and a subject. Read down the directory, and drag them
to the first floor whose sign fits. You can also press a floor, type its number up to 9, or use the
arrow keys and Enter. P pauses.

Send someone wrong and they rejoin the line, while a new office is wedged in just above the one that
they needed. The floors above it are renumbered. A streak draws a crowd, and building work shuts the
door for six seconds, so a mistake buys time at the price of a harder directory.

The clock starts when you send the first visitor. The day ends when an eleventh is waiting, and you
get a portrait of your tower to save. If you play without the clock, one visitor comes in for each
that you send. Your best timed score and the mute button outlast a reload, but a day in progress
doesn't.

## One question that the brief leaves open

There are 96 possible forms, so an office can be left with just one, and it then has no proper share
to give away. So that every mistake can still build an office, such a form goes by mail: nobody
brings it, and anyone who is waiting with it is given another. After 93 mistakes no forms are left,
and the game ends with a complete ministry in place of an overflowing lobby.

## The rules, and how they're kept

These are proved, in directory.stet and game.stet:

- Every possible form belongs to exactly one floor, the highest whose sign fits it.
- A visitor is judged right exactly when they're sent to their form's floor in the directory as it
  is at that moment.
- Every mistake builds exactly one office, and nothing else does.
- The new office takes the mishandled form. All of its cases come from that form's old office, which
  keeps at least one. No other office gains or loses a case.
- Only a visitor who is sent right leaves the lobby, and the lobby has overflowed exactly when it
  holds more than its capacity. The other ending comes only when every form has its own office.

These are only tested:

- The directory says enough to find the floor. The proofs take "fits" as the code defines it, so tests
  check that a sign's words and symbols mean the same, and play whole days from the page's words.
- The opening directory, the capacity of ten, the pace, and the choice of new signs and names.
- The page sends the visitor that you meant to the floor that you meant, even if a drag is
  interrupted or a key is held. Its figures, memoranda and portrait match the game.

No test listens to the sounds.

## The code

All of it is in site/src.

| Part | Files |
|-|-|
| Rules, with no vars or views | forms, signs, directory, planning, game, pace |
| State and input | day, carrying, keys, personnel |
| Screens, words and noises | app, tower, lobby, desk, memo, tea_break, closing, remarks, sounds |
| Drawings | art/ |

It uses Stet's look, icons, dialog, shortcuts and zoomable. It leaves out extra/sortable, since a
visitor is dropped on a target and not put in order in a list; extra/data_table, since the
directory's rows are the tower's floors and their order is the rule; and toasts, since a memorandum
has to stay until the next one, and a toast would cover the lobby.
