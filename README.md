# Open Shift Offer Clock
`offerclock` is a Linux daemon that finds cover for ward shifts. The manager posts a shift through a Unix socket. The daemon offers it to eligible staff through a command that you supply, in rotation, in rounds that grow as the shift nears. Replies come back through the socket, and it gives the shift to one person.

## Try it
Build it with `stet build -o out/offerclock`, put out/ on your PATH, and run this in an empty folder:

```sh
cat > send <<'END'
#!/bin/sh
echo "to $OFFERCLOCK_TO: $OFFERCLOCK_TEXT" >> phones.txt
END
chmod +x send

day=$(date -d '+5 days' +%F)
cat > ward.json <<END
{
  "min_rest": "11h",
  "weekly_limit": "48h",
  "staff": [
    {"name": "ann", "contact": "+447700900001", "roles": ["nurse"]},
    {"name": "bo", "contact": "+447700900002", "roles": ["nurse"],
     "shifts": [["${day}T07:00", "${day}T15:00"]]},
    {"name": "cy", "contact": "+447700900003", "roles": ["nurse"]}
  ]
}
END

offerclock ward serve --send ./send &
sleep 1
offerclock ward load ward.json
offerclock ward post nurse ${day}T15:00 ${day}T23:00 --note "Bay 4"
sleep 1
offerclock ward accept 1 cy    # This waits, since ann is ahead of cy and hasn't answered.
offerclock ward accept 1 ann
sleep 1
offerclock ward show 1
cat phones.txt
kill $!
```

The first argument is the daemon's folder, which holds its socket and its data. The other commands are `decline OPENING NAME`, `move OPENING START END`, `cancel OPENING`, `sick NAME START END`, `back NAME`, `list` and `rotation`. They exit with 0 if it's done, 1 if it's refused, 2 for a mistake in the request, and 3 if the daemon or its disk failed, when it may or may not have been done. One that can't write its output exits with 101. Any of them is safe to repeat, apart from `post --another`.

## Sick calls
```
$ offerclock ward sick ann 2031-03-04T00:00 2031-03-05T12:00
ann is off sick Tue 4 Mar 2031 00:00 to Wed 5 Mar 12:00.
Opening 1: nurse, Tue 4 Mar 2031 07:00 to 19:30
Opening 2: nurse, Wed 5 Mar 2031 07:00 to 19:30
```

`sick` records an absence, which outlasts loads and restarts, so you needn't edit the ward file. START may be past, but END may not.
- She isn't offered or given any shift that overlaps it, and keeps her place in the rotation. Her unanswered offers and waiting yeses for those shifts are passed over.
- Each of her rota shifts and covers that overlaps it and hasn't begun is *released*: it's posted whole, and stops counting as her work even if later loads list it. A rota shift takes her first role. A cover is canceled, and its role and note carry over.
- Whatever has begun is left alone, and `load` releases nothing. `sick`, `load` and `list` warn of those shifts. Repeat the call to release one that was loaded later. That never posts a shift twice.

```
$ offerclock ward back ann
ann is back.
Working again: Tue 4 Mar 2031 07:00 to 19:30
Still released: Wed 5 Mar 2031 07:00 to 19:30 (opening 2)
```

`back` removes all her absences, and goes through the released rota shifts that are still on her rota and haven't ended, earliest first. Each is hers again, and its opening is canceled if it's open. But it stays released if she isn't eligible for it, or if its opening is filled, going by the latest replacement where a taker fell sick. Run `back` again once that changes. It sends her no list of her shifts, so tell her yourself.

**`back` doesn't follow an opening that you posted by hand.** If you cancel a released shift's opening, post it again and someone takes it, `back` still says `Working again`, and two people have the shift until you cancel that opening.

Released covers aren't given back, even if they're on her rota, though she can be offered them. **A shift that's still released doesn't count toward her rest, even if it's on her rota.** So if she's to work one after all, have her take it through an opening.

**To correct a released shift's times,** cancel its opening, load the new times, and repeat `sick`, which posts them. Anyone who had taken it is told that it's canceled, and has to take the new opening. To keep its taker, `move` the opening instead, and leave the old times on her rota, where `back` will still find them.

A shift is only known by its times, so the daemon takes a corrected one for a new shift. `sick` posts it again, and `back` leaves her on it beside her replacement. So while the old shift is off her rota and its latest opening is open or filled, `load`, `list` and her `sick` and `back` warn of each shift of hers that overlaps it and hasn't ended:

```
Warning: ann has Tue 4 Mar 2031 07:00 to 19:00 on the rota, which opening 1 may already cover
```

**A change to times that don't overlap the old ones isn't noticed.**

The requests on the socket are `{"do":"sick","name":…,"start":…,"end":…}` and `{"do":"back","name":…}`.

## Moving a cover
```
$ offerclock ward move 1 2031-03-10T09:00 2031-03-10T21:00
Opening 1: nurse, Mon 10 Mar 2031 09:00 to 21:00 (Bay 4)
```

`move` gives a filled opening new times, of any length and on any day. It keeps its number, role, note, history and taker, who needn't say yes again. She alone is sent `Changed: you are now working …`, with the times that it has when that's sent. If the send fails it's retried, and `list` warns of it, until it works or the cover is canceled or ends. A move to the times that it already has changes and sends nothing.
- It's refused if the opening isn't filled or has begun, or if START has come.
- **It's also refused if she isn't eligible for the new times,** just as her yes would be: by `min_rest`, `weekly_limit`, sickness, leave, her role or having left the staff. The cover's own old hours don't count against it.
- It doesn't change the ward. **If you've also put the cover on her rota, take it off first,** since that shift goes on counting as her work. You can list the new times after the move.
- If it's the opening for someone's released rota shift, it still stands for that shift, which `back` judges and gives back at its own times.
- If it's canceled before she has heard of its latest times, by you or by a sick call, her notice ends with `It was moved from …`. Those are the times that she was last sent, or else the offered ones. It's retried, and `list` warns of it, until both times have ended.
- Everyone else's notices and refusals go by the times that were offered.

The request on the socket is `{"do":"move","opening":…,"start":…,"end":…}`.

## Canceling a cover
A cover that's canceled after it began counts as that person's work from its start until the cancellation, or until its end if that came first. Those hours count for both `min_rest` and `weekly_limit`. **The daemon can't tell someone who was sent home from someone who never came, so the hours count for both.** A cover that's canceled at or before its start counts for nothing, and so does one that was canceled under a release that didn't keep these hours. If you've also put the cover on their rota, that shift counts in full until you take it off.

## The ward file
`load` replaces the whole ward, so load it again whenever the rota changes. Times are in the daemon's time zone (`TZ`), unless they have an offset.

| Field | Meaning |
|-|-|
| `staff` | Each has a `name`, a `contact` and `roles`, and may have `shifts` and `leave`, as lists of `[start, end]` |
| `min_rest` | The least time between two shifts |
| `weekly_limit` | Optional: the most that anyone works in any seven days. A reason gives the total, rounded up to the minute, as in `would work 45h30m in seven days` |
| `tie_window` | Optional: how long a yes waits for one from someone earlier in the rotation. It's `30s` by default, and with `0s` the first yes wins |
| `rounds` | Optional: a list of stages, such as `{"until": "48h", "ask": 2, "open_for": "2h"}`. After the last, everyone is asked |

| By default, until this long before the shift | a round asks | and its offers last |
|-|-|-|
| 48h | 2 | 2h |
| 12h | 3 | 1h |
| 4h | 5 | 30m |
| 1h | 10 | 15m |
| it begins | everyone | until it begins |

## The clock
**The machine's clock has to be right,** since the daemon trusts it. If it runs ahead, setting it back undoes none of this:
- Offers expire early, and an opening whose shift seems to have begun is closed as unfilled. You have to post it again.
- Canceling a cover that seems to have begun counts hours that weren't worked.
- A posting that's made while the clock is over a week past a cover archives that cover. It leaves `list` and stops counting toward the rest rules, so put it on that person's rota. If a released shift's opening is archived that way, `back` leaves the shift out, and it stays released.

## Restoring the folder
Stop the daemon before you replace its folder with a copy. If you don't, it looks dead, since its socket went with the old folder. It saves nothing more and starts no more sends, and by the time that it would, it logs `the folder has been replaced` and exits with 3. You needn't wait for that to start another in the copy.

## The send command
It's run once for each message, with no arguments and the daemon's environment, and has to exit with 0 only if it sent it. It's stopped after 30 seconds, or `--send-timeout`. If it fails, the manager sees the last line of its standard error. That's closed once it exits, so anything that it leaves running has to write its errors elsewhere, or may be killed by SIGPIPE after the message has counted as sent.

| Variable | Value |
|-|-|
| `OFFERCLOCK_TO`, `OFFERCLOCK_NAME` | The person's contact and name |
| `OFFERCLOCK_TEXT` | The message, which asks for a reply such as `YES 1` |
| `OFFERCLOCK_KIND` | `offer`, `chosen`, `not_chosen`, `moved` or `canceled` |
| `OFFERCLOCK_OPENING` | The opening's number |
| `OFFERCLOCK_ID` | The message's number. After a crash a message may be sent again, with the same one |

**A known fault: phones that hang can hold up a later opening.** The earliest shift goes first, and a later one keeps room for anyone who is being sent an offer. So if sends hang for those at the front of the rotation, earlier openings can take turns retrying them, above all with a long `--send-timeout` such as `5m`. The later opening then asks nobody until its round grows, and `list` says "nobody can be asked now" though others are free. If you see that, mend those contacts or take those people out of the ward file.

Whatever receives the replies runs `accept` or `decline`, and should pass on what that prints. Or it can connect to FOLDER/socket, write a line such as `{"do":"accept","opening":1,"name":"ann"}`, and read one such as `{"result":"pending","text":"…"}`. src/protocol.stet has every request and result.

## What's proved
The *board* is all that the daemon keeps track of: the ward, absences, the rotation, the openings and the messages that wait to be sent. A *cover* is an opening that someone has been given, and a *notice* is any message but an offer.

**Who gets a shift**
- An opening goes to at most one person. Once it's filled, it can only be moved or canceled.
- When someone is given a shift, they have its role, aren't on leave or off sick, and get `min_rest` between it and each shift on their rota and each other cover on the board.
- When someone is given a shift, no seven days that touch it hold more than `weekly_limit` of their rota and their cover on the board.
- Both of those rules hold for a move's new times too. In both, a released rota shift doesn't count, and a canceled cover counts from its start until its cancellation, or its end if that came first. Nothing changes those hours afterward, and one that's canceled by its start has none.
- Given someone's rota and cover, the check of the weekly limit allows exactly reaching it, and the total that it refuses with is that of their busiest seven days with the shift.
- Someone on the staff is only found ineligible if they lack the role, are on leave or off sick, or would break one of those two rest rules.
- Only a load changes the ward. Only moving or canceling changes a cover's hours, and it stays on the board until its shift has been over for a week and for `min_rest`. That last part is checked on every call.

**Sick calls**
- Nobody is picked for an offer of a shift that overlaps their absence, or given one. Only coming back ends an absence or undoes a release.
- A sick call is refused just when its end has come, or that person isn't on the staff or has no role, and then it changes nothing. Otherwise it records the absence.
- It takes from them just the rota shifts and covers that overlap the absence and haven't begun, and posts exactly one new opening with the times of each, and no others. It leaves none for a repeat to release.
- Coming back is refused just when they aren't on the staff. When a shift is given back, its latest opening isn't filled, they're eligible for it, and it breaks neither rest rule beside the work that they then have.
- Passing over offers, the order, roles and notes of the new openings, tying a replacement to its rota shift, which shifts `back` goes through, and canceling their openings are only tested.

**Moves**
- A move never changes who has the cover, its role, its note, the released rota shift that it's for, any other opening, the ward or the rotation.
- A move is refused just when the opening isn't filled, it has begun, the new start has come, or the times change and its taker isn't eligible for the new ones. The cover's own old hours don't count against it.
- A move that's refused, or is to the same times, changes nothing. Any other queues one notice, for its taker.
- At least one notice that it has moved then stays queued, even if sends fail, until one is sent or the cover is canceled or ends.
- That the taker is sent the latest times is only tested, including after a crash, or when a second move comes while the first one's notice is on its way. So are the history, and keeping an opening that was moved earlier on the board until its rota shift has ended.

**Notices**
- When an opening is filled, its times are recorded as the offered ones, and as those that its taker was last sent. After that, only a confirmation or a change whose send succeeded alters the second, and nothing alters the first.
- The times that are chosen for a message about a canceled cover include the last sent ones for its taker, and the offered ones for anyone else.
- The search for other work during those times overlooks no cover. Nor does it overlook an unreleased rota shift, unless that person had a cover that's now canceled, with just those times as its latest or its last sent.
- That a send reports the times that it really gave, putting those times and that work into words, and how long a cancellation is retried are only tested.

**Replies**
- An opening only goes to someone whose yes was taken before their offer expired.
- While an opening is open, an eligible yes to an offer that hasn't expired is taken. Nobody else's reply changes it, and nor does the offer's expiry.
- Of those whose yes stands, the shift goes to the one who was earliest in the rotation when their offer was made. That isn't decided until the tie window has closed, the shift begins within it, or nobody earlier has yet to answer, even if their send failed.
- When the board is brought up to date after an eligible yes has waited that window, and before the shift, the opening is filled, unless that person is given another shift at the same moment. Waking up in time to do that is only tested.

**The rotation**
- Only an offer that was sent costs a place, and only that of the person it was sent to. A send only counts as sent if the command exited with 0.
- Once an offer is recorded as sent, that person goes behind every place that was held when it was made. One that gets through just before the daemon is killed may never be recorded.
- No two people ever share a place.

**Rounds**
- A round has room for its stage's `ask`, less those it has asked, up to the number of staff. It ends when the stage does, or when none of those it asked is left to answer.
- Under the same stages, a later round has room for at least as many as an earlier one had, counting those it has asked, unless there are no longer that many staff.
- The people picked for a round are all eligible and due an offer, and nobody else who is both is left out unless it's full of people ahead of them. After the last stage, they're all picked. Nobody is picked while a yes is waiting.
- "Ahead" goes by the rotation, except that those whose latest offer failed in this round go last, beginning with whoever was tried longest ago. So nobody is picked for another try while someone who can be asked is left out of a first. That they stay last if a retry is dropped unsent is only tested.
- Each person who is picked has an offer queued to be sent, unless they're still being sent another, and nobody else does. An offer that's made before the shift hasn't expired yet, and will have when the shift begins.
- Someone who has had no offer for an opening is due one, and someone who said no isn't. Someone whose yes was passed over is due one, unless their last is still being sent or waits for its retry. Who else is asked again, and when, is only tested.

**Saving**
- The daemon's board only changes once a save of the new board has succeeded, and the daemon only starts a send after its change to the board has gone through.
- After a save of the board has failed, no change goes through, even a repeat that alters nothing, until the board in use has been saved.
- No change goes through without a check of the folder that passes. That the check notices a replaced folder, that a save can't land in the new one, and that the daemon then exits are only tested.

These proofs are about calls that return, and most stop at the board. The rest is only tested: that every open opening gets its turn to ask, and in what order, just how long an offer lasts, when the daemon wakes, running the command for each queued message and passing its outcome to the board, passing replies to the board, writing a weekly total in hours and minutes, which shifts a warning counts, who is listed as skipped, reading times and the ward file, the messages, the reports, the socket, the bytes that are saved and noticing damage to them, and coming back after a kill, a power cut or a full disk.

src/days/ draws days at random, with ties, failed sends, a weekly limit, leave, two roles, sick calls, moves and changes of staff, and checks each step against the plain rules in its two models. src/scenes/ runs the daemon on a simulated machine. The scripts in test/ run the real one, with 300 staff and 1,000 racing replies, with a year's rota for 1,000 staff, with a folder that's replaced, and with a log that nobody reads.
