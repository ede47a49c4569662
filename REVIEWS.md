# Reviews

## 2027-01-08, at 7d79b8d

I played the page in Chromium, with each send's floor worked out from the words on the signs. I tried
23 whole weeks, 300 random steps of drags, clicks, keys and reloads, and 93 mistakes up to 96 floors,
comparing all 96 forms' floors after each. I also tried nights at and just short of 96 floors, touch
on three phone sizes, full and blocked storage, two tabs, the saved portrait, eight saves from the
page as it was before callers came back, and the report's height against that page's in 207 windows.
No proved rule failed. No other browser was tried.

### One small bug

**An older morning save says that callers have new forms, when no caller is there.**

- Input: with the page at 7a0a4f1, work a week until a night leaves a caller's form going by mail.
  Open the next day, and then reopen that save in today's page. Two of the four mornings in my week
  did it. For a fixed input, take the save in morning.tests' "a morning that was saved with three
  strangers comes back with them", and build it on `night_of_mail` in place of `monday_night`.
- Right answer: the same three strangers and the plain morning memorandum. Nobody was given a new
  form, and the ticket's case 6 has such a week come back with "no notice".
- What it did: the line is right, but the memorandum adds "A form with its own office goes by mail,
  so 2 callers have a new one." Nothing is lost.

### For the owner to decide

1. **Should starting over in an old tab discard a newer week?** Leave a finished week's portrait open
   in tab A. In tab B, start a new week, finish Tuesday and close the tab. Press "Start a new week"
   in A: B's week is gone, with no question or notice. From an old tea break, the question said "You
   would lose 3 floors and 1 visitor directed", and a saved week of 9 floors and 35 directed was
   lost. Just pressing "Back to work" in an old timed tab replaces the newer week too, at the next
   arrival. I took all three as following from "the later save wins", but none of them warns.
2. **Should the porter avoid forms that he'd leave going by mail?** This is README.md's open
   question. The ticket has callers hold the forms that the report gave. In 20 faultless weeks, 56 of
   240 callers held another, on 37 of 80 mornings, so the practice that the ticket wants is often
   missed. On one Thursday, after three mistakes of mine, all three new offices and 12 of the 15
   floors were by mail only.
3. **Are these losses still wanted?** Each is as README.md says. A reload loses a single day. "Start
   a new day" throws away an unsaved portrait without asking. A reload while saving fails goes back
   to the last good save, which took me from Tuesday morning to Monday's first visitor. That one
   warns beforehand.
