# Reviews

## 2027-01-08, at 7d79b8d

I played the page in Chromium, with each send's floor worked out from the words on the signs. I tried
23 whole weeks, 300 random steps of drags, clicks, keys and reloads, and 93 mistakes up to 96 floors,
comparing all 96 forms' floors after each. I also tried nights at and just short of 96 floors, touch
on three phone sizes, full and blocked storage, two tabs, the saved portrait, eight saves from the
page as it was before callers came back, and the report's height against that page's in 207 windows.
No proved rule failed. No other browser was tried.

### One small bug

**An older morning save says that callers have new forms, when no caller is there.**

- Input: with the page at 7a0a4f1, work a week until a night leaves a caller's form going by mail.
  Open the next day, and then reopen that save in today's page. Two of the four mornings in my week
  did it. For a fixed input, take the save in morning.tests' "a morning that was saved with three
  strangers comes back with them", and build it on `night_of_mail` in place of `monday_night`.
- Right answer: the same three strangers and the plain morning memorandum. Nobody was given a new
  form, and the ticket's case 6 has such a week come back with "no notice".
- What it did: the line is right, but the memorandum adds "A form with its own office goes by mail,
  so 2 callers have a new one." Nothing is lost.

### For the owner to decide

1. **Should starting over in an old tab discard a newer week?** Leave a finished week's portrait open
   in tab A. In tab B, start a new week, finish Tuesday and close the tab. Press "Start a new week"
   in A: B's week is gone, with no question or notice. From an old tea break, the question said "You
   would lose 3 floors and 1 visitor directed", and a saved week of 9 floors and 35 directed was
   lost. Just pressing "Back to work" in an old timed tab replaces the newer week too, at the next
   arrival. I took all three as following from "the later save wins", but none of them warns.
2. **Should the porter avoid forms that he'd leave going by mail?** This is README.md's open
   question. The ticket has callers hold the forms that the report gave. In 20 faultless weeks, 56 of
   240 callers held another, on 37 of 80 mornings, so the practice that the ticket wants is often
   missed. On one Thursday, after three mistakes of mine, all three new offices and 12 of the 15
   floors were by mail only.
3. **Are these losses still wanted?** Each is as README.md says. A reload loses a single day. "Start
   a new day" throws away an unsaved portrait without asking. A reload while saving fails goes back
   to the last good save, which took me from Tuesday morning to Monday's first visitor. That one
   warns beforehand.

## 2027-01-08, at 6a6820e

I played the released page in Chromium, where the review above hadn't: a slowed processor, larger
default fonts, dark mode and forced colors, and where a press on a visitor lands. I also tried double
clicks on the buttons that close a dialog or the portrait, held keys, a right click or the wheel
during a drag, Back with and without the browser's page cache, a browser restart, a late script, a
damaged best score, and saving a zoomed portrait of 96 floors. No proved rule failed, and no save was
lost. Touch was emulated, and no other browser was tried. The bug above is still open.

### Three small bugs

**1. On a narrow screen, dragging a visitor by the right edge of their coat sends the next one.**

- Input: open a new page at 390 by 844. Press at (36, 805), on the coat of the first visitor, who
  holds blue Approved hats, and drag to floor 2. A finger and a mouse both do it.
- Right answer: the blue visitor is directed. README.md says that the page "sends the visitor that
  you meant to the floor that you meant".
- What it did: it picked up the second visitor, and built an office for the mistake: "That was a
  yellow form stamped Urgent about geese. It belonged on 3." The strip that does this is up to 5
  pixels of a coat that's about 30 wide, and more of a stout visitor than a thin one. A tap there
  picks the wrong visitor too, also at 320 and 360 wide.

**2. On a slow phone with a tall tower, a double tap on a wrong floor can make two mistakes.**

- Input: in a week without the clock, direct 13 on Monday, and then make mistakes up to 30 floors. At
  390 by 844, with touch and Chromium's 4× CPU slowdown, tap a wrong floor twice, 0.2 seconds apart.
- Right answer: one mistake, and 31 floors. README.md says that nobody is sent for 0.3 seconds after
  a mistake, and that a click "is timed as it's let go".
- What it did: in 3 of 27 tries it also sent the next visitor wrong, and left 32 floors. The clicks'
  own time stamps were 151, 200 and 220 ms apart. It also happened once at 6×, and once at 60 floors.
  I never saw it at full speed, at 12 or 20 floors, or with a mouse or keys.

**3. With the browser's font size at "Very large", the tea break's button can be off the page.**

- Input: set the default font size to 24 pixels, and work a week in a window of 720 by 800.
- Right answer: the header's buttons are in view, or can be scrolled to. Without a keyboard, that
  button is the only way to pause on the page or to start over.
- What it did: on Tuesday the button is past the right edge, and the page won't scroll sideways. At
  720 by 600, the opening memorandum, which has "Work a week", shrinks to a slit 13 pixels high. At
  1280 by 800, "umbrellas" runs off the form and under the directory. "Large", 20 pixels, did none of
  these.

### For the owner to decide

1. **Should a second Enter on "Back to work" send a visitor?** On a new page, click floor 2, press P,
   and press Enter twice, 0.15 seconds apart. The second sends the next visitor to floor 2, which is
   a mistake, and in a week it's saved. That follows from "Quick presses all count", but a double
   click on the same button sends nobody.
2. **Should a reload win back time in a timed week?** The clock comes back as last saved, as
   README.md says. After one mistake, I reloaded every 6 seconds, and nobody came in 30 seconds of
   play. Left alone, five came in the next 30. So a best week can be had with no pressure from the
   clock.
