# Reviews

## 2027-01-08, at ef9e961 (after `move`)
Two bugs, both in what a late notice tells someone who didn't get a cover that has since moved.

### Bugs
Each begins with a new daemon in UTC, a `min_rest` of 11h, and the nurses ann, bo, cy and di. Then `post nurse 2031-03-10T07:00 2031-03-10T19:30` makes opening 1, and ann and bo are sent its offer.

**1. A nurse is told that he isn't working a shift that's on his own rota.** From the start, bo's rota has 2031-03-12, 07:00 to 19:30.
1. Make sends to bo fail.
2. `accept 1 ann`
3. `move 1 2031-03-12T07:00 2031-03-12T19:30`
4. `cancel 1`, or `sick ann 2031-03-12T07:00 2031-03-12T19:30`
5. Let bo's sends work, and wait for the retry, 30 seconds after step 2.

- **What it did:** it sent bo `You are not working nurse, Wed 12 Mar 2031 07:00 to 19:30. The offer has closed.` After that `list` has no warning, and `show 1` only says `told bo that the shift isn't theirs`.
- **The right answer:** a notice that leaves his Wednesday standing. Without step 4 he gets one, which begins `You are still working Wed 12 Mar 2031 07:00 to 19:30.`
- **Why:** he is working those very hours, and was only ever offered Monday. If he believes it, the ward is a nurse short and the manager doesn't know. Two lines of NOTES.md add up to this (a late notice has the new times, and a rota shift with a canceled opening's exact times doesn't count as "still working"). But this rota shift never was that cover, and no owner would want the result.

**2. A nurse is told that he's off sick on a day when he isn't.** Nobody has a rota.
1. `accept 1 bo`, which waits for ann. Then make sends to bo fail.
2. `sick bo 2031-03-10T07:00 2031-03-10T19:30`
3. `accept 1 ann`
4. `move 1 2031-03-12T07:00 2031-03-12T19:30`
5. Let bo's sends work, and wait for the retry.

- **What it did:** it sent bo `You are not working nurse, Wed 12 Mar 2031 07:00 to 19:30. You are off sick.` In another run, that came just after it had offered him another opening with those same hours. He gets the same words if that Wednesday is on his rota and 1 is canceled after step 4.
- **The right answer:** a notice that doesn't call him off sick for Wednesday.
- **Why:** his only absence is on Monday, and none ever touched Wednesday. NOTES.md lets a late notice say `You are off sick`, but before moves that was always of a shift that the absence had overlapped.

### For the owner to decide
I saw each of these, and each could hurt someone. README.md, NOTES.md or a ticket allows them, so they aren't counted as bugs.

**Moves**
- **A cover that's also on her rota moves to another day with no warning, and she's then down for both.** After `Changed: you are now working … Wed 12 Mar`, canceling another Monday opening that ann had been offered sent her `You are still working Mon 10 Mar 2031 07:00 to 19:30`. A sick call for Monday posts an opening for it. A move of two hours is refused instead, and so is a move to times that you've already put on her rota (`already working`, with no hint).
- **She may never hear that the old day is off.** If her sends fail, and the cover goes to another day and is canceled, she only hears that the new day is canceled. If it goes to an earlier day and ends before her sends work, she hears nothing. Either way the warning leaves `list` while the old day is still to come.
- **Moving a released shift's opening to another day leaves that shift with nobody.** Ann's Monday is released, bo takes it, and it's moved to Wednesday. `back ann` says `Still released`, and `list` shows nothing for Monday. If bo then falls sick, `back ann` cancels Wednesday's replacement, and its reply doesn't say so.
- **A late reply is answered by the new times, which its sender never saw.** Bo has another cover on Monday, and says yes to 1, which ann has. Before the move he's told `the shift has gone to someone else, but you are still working Mon 10 Mar …`. After it he's only told that the shift has gone.

**Older gaps**
- **Bug 1's words can come without a move.** Cancel ann's cover, and put bo on the rota for those hours while his notice waits for a retry. He's then told that he isn't working them.
- **A released shift that's still on her rota doesn't count toward her rest.** Ann's cover, 07:00 to 19:30, is on her rota. After `sick`, `back`, canceling the replacement and loading that rota again, she's confirmed for 19:30 that evening, with no warning.
- **`back` can leave two people on one shift, with no warning.** README.md gives one way, an opening posted by hand. Another is to move the taker's cover, and load ann's released shift with the same new times. `load` warns of that, but after `back` nothing does.
- **A kill can forget an offer that arrived.** The offers reach ann and bo, ann takes the shift, and the daemon is killed before their send commands exit. After the restart both keep their places, `show` doesn't say that either was asked, and bo isn't told that it's gone.
- **Phones that hang hold up later openings, even with the default timeout.** With two such phones and three openings, the third said `nobody can be asked now`, and reached nobody for about 90 seconds. The ticket on sick calls left this for a later one.

### What else was tried
All of it was on the built program, and found nothing wrong.
- **Moves:** exactly reaching `min_rest` and `weekly_limit` and just passing them, a cover that's open, begun or canceled, a repeat, a move onto hours that she has an offer for, and one onto hours whose cancellation she hasn't heard yet.
- **Restarts:** SIGKILL and SIGTERM while a move's notice was being sent, and SIGKILL while it waited for a retry. Her last message always had the latest times.
- **Input:** both clock changes, 24:00, the years 0 and 9999, fractions of a second, extreme numbers and durations, broken JSON, odd names and notes, several forms of `TZ`, and a ward from a pipe, through a link and with a byte-order mark.
- **Files:** a board that's empty, cut short, longer or has a bit flipped, a save that fails, a folder reached through a link, and a second daemon.
- **Size:** 1,000 staff with a year's rota each, a sick call that posted 157 openings, and 1,000 moves from 20 callers at once, with three kills. Every taker had been sent her final times, and the daemon used 25 MB after its last restart.

Only read, and not tried: a caller who is another user, a clock that runs ahead, and archiving.
