# Reviews

## 2027-01-08, at ef9e961 (after `move`)
Two bugs, both in what a late notice tells someone who didn't get a cover that has since moved.

### Bugs
Each begins with a new daemon in UTC, a `min_rest` of 11h, and the nurses ann, bo, cy and di. Then `post nurse 2031-03-10T07:00 2031-03-10T19:30` makes opening 1, and ann and bo are sent its offer.

**1. A nurse is told that he isn't working a shift that's on his own rota.** From the start, bo's rota has 2031-03-12, 07:00 to 19:30.
1. Make sends to bo fail.
2. `accept 1 ann`
3. `move 1 2031-03-12T07:00 2031-03-12T19:30`
4. `cancel 1`, or `sick ann 2031-03-12T07:00 2031-03-12T19:30`
5. Let bo's sends work, and wait for the retry, 30 seconds after step 2.

- **What it did:** it sent bo `You are not working nurse, Wed 12 Mar 2031 07:00 to 19:30. The offer has closed.` After that `list` has no warning, and `show 1` only says `told bo that the shift isn't theirs`.
- **The right answer:** a notice that leaves his Wednesday standing. Without step 4 he gets one, which begins `You are still working Wed 12 Mar 2031 07:00 to 19:30.`
- **Why:** he is working those very hours, and was only ever offered Monday. If he believes it, the ward is a nurse short and the manager doesn't know. Two lines of NOTES.md add up to this (a late notice has the new times, and a rota shift with a canceled opening's exact times doesn't count as "still working"). But this rota shift never was that cover, and no owner would want the result.

**2. A nurse is told that he's off sick on a day when he isn't.** Nobody has a rota.
1. `accept 1 bo`, which waits for ann. Then make sends to bo fail.
2. `sick bo 2031-03-10T07:00 2031-03-10T19:30`
3. `accept 1 ann`
4. `move 1 2031-03-12T07:00 2031-03-12T19:30`
5. Let bo's sends work, and wait for the retry.

- **What it did:** it sent bo `You are not working nurse, Wed 12 Mar 2031 07:00 to 19:30. You are off sick.` In another run, that came just after it had offered him another opening with those same hours. He gets the same words if that Wednesday is on his rota and 1 is canceled after step 4.
- **The right answer:** a notice that doesn't call him off sick for Wednesday.
- **Why:** his only absence is on Monday, and none ever touched Wednesday. NOTES.md lets a late notice say `You are off sick`, but before moves that was always of a shift that the absence had overlapped.

### For the owner to decide
I saw each of these, and each could hurt someone. README.md, NOTES.md or a ticket allows them, so they aren't counted as bugs.

**Moves**
- **A cover that's also on her rota moves to another day with no warning, and she's then down for both.** After `Changed: you are now working … Wed 12 Mar`, canceling another Monday opening that ann had been offered sent her `You are still working Mon 10 Mar 2031 07:00 to 19:30`. A sick call for Monday posts an opening for it. A move of two hours is refused instead, and so is a move to times that you've already put on her rota (`already working`, with no hint).
- **She may never hear that the old day is off.** If her sends fail, and the cover goes to another day and is canceled, she only hears that the new day is canceled. If it goes to an earlier day and ends before her sends work, she hears nothing. Either way the warning leaves `list` while the old day is still to come.
- **Moving a released shift's opening to another day leaves that shift with nobody.** Ann's Monday is released, bo takes it, and it's moved to Wednesday. `back ann` says `Still released`, and `list` shows nothing for Monday. If bo then falls sick, `back ann` cancels Wednesday's replacement, and its reply doesn't say so.
- **A late reply is answered by the new times, which its sender never saw.** Bo has another cover on Monday, and says yes to 1, which ann has. Before the move he's told `the shift has gone to someone else, but you are still working Mon 10 Mar …`. After it he's only told that the shift has gone.

**Older gaps**
- **Bug 1's words can come without a move.** Cancel ann's cover, and put bo on the rota for those hours while his notice waits for a retry. He's then told that he isn't working them.
- **A released shift that's still on her rota doesn't count toward her rest.** Ann's cover, 07:00 to 19:30, is on her rota. After `sick`, `back`, canceling the replacement and loading that rota again, she's confirmed for 19:30 that evening, with no warning.
- **`back` can leave two people on one shift, with no warning.** README.md gives one way, an opening posted by hand. Another is to move the taker's cover, and load ann's released shift with the same new times. `load` warns of that, but after `back` nothing does.
- **A kill can forget an offer that arrived.** The offers reach ann and bo, ann takes the shift, and the daemon is killed before their send commands exit. After the restart both keep their places, `show` doesn't say that either was asked, and bo isn't told that it's gone.
- **Phones that hang hold up later openings, even with the default timeout.** With two such phones and three openings, the third said `nobody can be asked now`, and reached nobody for about 90 seconds. The ticket on sick calls left this for a later one.

### What else was tried
All of it was on the built program, and found nothing wrong.
- **Moves:** exactly reaching `min_rest` and `weekly_limit` and just passing them, a cover that's open, begun or canceled, a repeat, a move onto hours that she has an offer for, and one onto hours whose cancellation she hasn't heard yet.
- **Restarts:** SIGKILL and SIGTERM while a move's notice was being sent, and SIGKILL while it waited for a retry. Her last message always had the latest times.
- **Input:** both clock changes, 24:00, the years 0 and 9999, fractions of a second, extreme numbers and durations, broken JSON, odd names and notes, several forms of `TZ`, and a ward from a pipe, through a link and with a byte-order mark.
- **Files:** a board that's empty, cut short, longer or has a bit flipped, a save that fails, a folder reached through a link, and a second daemon.
- **Size:** 1,000 staff with a year's rota each, a sick call that posted 157 openings, and 1,000 moves from 20 callers at once, with three kills. Every taker had been sent her final times, and the daemon used 25 MB after its last restart.

Only read, and not tried: a caller who is another user, a clock that runs ahead, and archiving.

## 2027-01-08, at 6aa02f9 (a second look, away from moves)
Four bugs, none of which needs a move or a failed send. The code is as it was for the review above, so its two bugs still stand.

### Bugs
Unless it says otherwise, each begins with a new daemon in UTC, a `min_rest` of 11h, and the nurses ann, bo, cy and di. MONDAY stands for `2031-03-10T07:00 2031-03-10T19:30`.

**1. If the folder is replaced while the daemon runs, a confirmed cover is lost and the shift goes to two people.** To save waiting two hours, the ward has `"rounds": [{"until": "1h", "ask": 2, "open_for": "10s"}]`.
1. `post nurse MONDAY`, which is offered to ann and bo.
2. `mv ward old; cp -a old ward`, as when a folder is restored from a copy.
3. `list` says `can't reach the daemon: connection refused`, so start one. It says `ready`.
4. `accept 1 ann` prints `Confirmed: you are working …`.
5. Wait until the first offers have expired. Stop both daemons, and start one.
6. `accept 1 cy`

- **What it did:** in step 5 the first daemon, which nobody could reach, saved its own board into the new folder and offered the shift to cy and di. Step 6 printed `Confirmed: you are working …`. `list` has `Filled by cy`, and `show 1` has `ann didn't answer in time`. Neither daemon logged anything but `ready`.
- **The right answer:** the cover stays ann's, and cy is neither offered it nor given it.
- **Why:** rules 1 and 7 of NOTES.md. Step 2 is the operator's slip, but nothing warns against it, the daemon looks dead afterward, and a second one is otherwise refused.

**2. A nurse whose shift was given back is told that it's canceled, and not that she's still working.** Ann and bo both have MONDAY on their rota.
1. `sick ann MONDAY`, and `accept 1 cy`.
2. `back ann`, which says `Still released`.
3. `sick bo MONDAY`. Opening 2 is offered to ann and di.
4. `cancel 1`, and `back ann`, which says `Working again: Mon 10 Mar 2031 07:00 to 19:30`.
5. `back bo`

- **What it did:** it sent ann `Canceled: cover is no longer needed for nurse, Mon 10 Mar 2031 07:00 to 19:30.` Her late `accept 2 ann` only got `the opening was canceled`.
- **The right answer:** `You are still working Mon 10 Mar 2031 07:00 to 19:30. A separate opening, 2, is canceled: …`, and the same reminder in the refusal. She does get the reminder if step 5 is `accept 2 di`.
- **Why:** NOTES.md says that a shift that `back` gave back counts as one that she's still working, "even for its own opening". Its exception for a rota shift with a canceled opening's times doesn't fit, since this shift was never opening 2. `back` sends her nothing, so this is the last that the daemon tells her of a shift that she's to work.

**3. A large ward can't be loaded while many openings have nobody to ask.** There are 1,000 nurses, each with 07:00 to 19:30 on three days running in each of the 52 weeks from 2031-03-03. Nurse `nI` begins I mod 5 days after Monday. `weekly_limit` is 48h, so nobody can take a fourth shift. The file is indented by two spaces, and is 12.6 MB.
1. `load ward.json`, which takes 0.13 seconds.
2. `sick n0 2031-03-03T00:00 2032-03-01T00:00`. All 156 openings say `nobody can be asked now`.
3. Add a nurse with no rota, and `load ward.json`.

- **What it did:** after 60 seconds it exited with 3, `the daemon didn't answer`, and the ward wasn't loaded. A repeat did the same. The daemon used over a minute of processor time on each.
- **The right answer:** it's loaded in a second or two, as `list` is answered.
- **Why:** the file is a fifth of the 64 MiB that's allowed, and loading more staff is how the manager would get those openings filled. It takes a big ward: with similar rotas and no indenting, 156 openings took 40 seconds and 39 took 7. With 300 staff and 78 openings it took 1 to 2.5 seconds.

**4. A nurse who still holds an offer isn't told that it has closed.** Nobody has a rota.
1. `post nurse MONDAY`, which is offered to ann and bo.
2. `sick ann MONDAY`, and `back ann`.
3. `accept 1 bo`, or `cancel 1`.

- **What it did:** it told bo, and sent ann nothing after her offer.
- **The right answer:** she's told that it has gone, or is canceled.
- **Why:** NOTES.md says that after `back` she can still answer that offer, and `accept 1 ann` as step 3 does give her the shift. It also says that those who still hold an offer that was sent are told. The harm is small, since a late yes is refused.

### For the owner to decide
I saw each of these. README.md or NOTES.md allows them, or doesn't rule them out.
- **Correcting a released shift's times can put two people on it.** Ann is off sick, and a load changes her shift's end from 19:30 to 19:00. The warning says that she's down to work, and repeating `sick`, as README.md advises, posts a second opening. Both get filled, with no warning. If `back` comes instead, she has the new times while the old opening stays open and is filled, and the reply mentions neither.
- **`sick` posts a shift that you've already posted by hand,** with no word of the first opening, though `post` would have wanted `--another`.
- **Putting someone on the rota and then canceling the opening tells him that it's canceled.** Bo holds an offer, you load him onto those very hours, and you cancel. He gets `Canceled: cover is no longer needed`, with no "still working". The review above has a case of this that needs a failed send, and this one needs none.
- **A send can outlive a kill and arrive last, with old times.** That takes SIGKILL to the daemon and to its helper process, which runs the same file. A slow notice of a move to Wednesday then reached ann after the notice of a later move to Thursday. Killing the daemon alone is safe.
- **A folder whose board is missing starts empty, with no warning.** Openings and messages are numbered from 1 again, so a late `YES 1` can be taken for another shift.
- **A second request on one connection is dropped with no reply.** Of a `decline` and an `accept` written together, only the first was done.

### What else was tried
All of it was on the built program, and found nothing wrong.
- **Archiving,** on a folder made by a copy of the program whose clock was 30 days behind: what leaves `list`, `show`, `cancel` and `accept` of an archived opening, one cut short, a cover of six days ago counting toward `weekly_limit`, and an opening that was moved earlier staying for `back`.
- **Rounds in real time,** through every stage to an unfilled shift, with one phone failing.
- **The send command:** one that calls `accept` itself, is missing, reads its input or writes 3 MB, and the signals and descriptors that it inherits.
- **The daemon:** started with SIGCHLD ignored, with its standard streams closed or with too long a socket path, paused past a send's timeout, and with its program or its lock file deleted.
- **An outage:** every send failing for a minute, with 300 staff and 39 openings. It went on answering at once, and every opening had offers out within 45 seconds of the end.
- **Input:** repeated fields, nulls, trailing text, near-duplicate names, and near-miss times and durations.

Still not tried: a caller who is another user, and a clock that's set while the daemon runs.
