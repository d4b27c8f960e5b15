# Open Shift Offer Clock
When a nurse calls in sick, the ward manager needs someone to work the shift, and doesn't want to phone thirty people. `offerclock` is a Linux daemon that does the asking. The manager posts the shift, and the daemon offers it to eligible staff in turn, in rounds that grow as the shift nears. It gives the shift to one of those who say yes, and shows who was asked, skipped or chosen, and why.

You supply the command that sends its messages, and you pass the replies back to it.

## Words that it uses
- The *rota* is the shifts that the ward file lists for each person.
- An *opening* is a shift that has been posted for someone to take. It has a number.
- A *cover* is an opening that has been filled, and its *taker* is the person who has it.
- An *offer* asks someone to take an opening. A *notice* is any other message, such as a confirmation.
- Someone is *eligible* for a shift if they have its role, aren't on leave or off sick, and would keep their rest and the weekly limit.
- The *rotation* is the queue for offers. Being sent one moves a person to the back.
- The *board* is everything that the daemon keeps track of and saves.

## Fill a shift
Build the program with `stet build -o out/offerclock`, put out/ on your PATH, and run this in an empty folder:

```sh
cat > send <<'END'
#!/bin/sh
echo "to $OFFERCLOCK_TO: $OFFERCLOCK_TEXT" >> phones.txt
END
chmod +x send

day=$(date -d '+5 days' +%F)
cat > ward.json <<END
{
  "min_rest": "11h",
  "weekly_limit": "48h",
  "staff": [
    {"name": "ann", "contact": "+447700900001", "roles": ["nurse"]},
    {"name": "bo", "contact": "+447700900002", "roles": ["nurse"],
     "shifts": [["${day}T07:00", "${day}T15:00"]]},
    {"name": "cy", "contact": "+447700900003", "roles": ["nurse"]}
  ]
}
END

offerclock ward serve --send ./send &
sleep 1
offerclock ward load ward.json
offerclock ward post nurse ${day}T15:00 ${day}T23:00 --note "Bay 4"
sleep 1
offerclock ward accept 1 cy    # This waits, since ann is ahead of cy and hasn't answered.
offerclock ward accept 1 ann
sleep 1
offerclock ward show 1
cat phones.txt
kill $!
```

Bo is skipped for lack of rest, Ann and Cy are asked, and Ann gets the shift.

The first argument, `ward`, is the daemon's folder, which holds its socket and its data. These commands can follow it.

| Command | What it does |
|-|-|
| `serve --send PROGRAM` | Runs the daemon |
| `load FILE` | Replaces the staff, the rota and the rules |
| `post ROLE START END` | Makes an opening. `--note` adds a line to its messages, and `--another` allows a second for the same shift |
| `accept OPENING NAME`, `decline OPENING NAME` | Passes on someone's reply |
| `list`, `show OPENING`, `rotation` | Shows every opening, one opening's history, or who is asked next |
| `cancel OPENING` | Withdraws an opening, even a filled one |
| `move OPENING START END` | Gives a cover new times |
| `sick NAME START END`, `back NAME` | Records an absence, or ends it |

A command exits with 0 if it's done, 1 if it's refused, and 2 for a mistake in the request. It exits with 3 if the daemon or its disk failed, when it may or may not have been done, and with 101 if it can't write its output. Any of them is safe to repeat, apart from `post --another`.

## The ward file
`load` replaces the whole ward, so load it again whenever the rota changes. Times are in the daemon's time zone (`TZ`), unless they have an offset.

| Field | Meaning |
|-|-|
| `staff` | Each has a `name`, a `contact` and `roles`, and may have `shifts` and `leave`, as lists of `[start, end]` |
| `min_rest` | The least time between two shifts |
| `weekly_limit` | Optional: the most that anyone works in any seven days |
| `tie_window` | Optional: how long a yes waits for one from someone earlier in the rotation, who would win. It's `30s` by default, and with `0s` the first yes wins |
| `rounds` | Optional: a list of stages, such as `{"until": "48h", "ask": 2, "open_for": "2h"}`. After the last, everyone is asked |

| By default, until this long before the shift | a round asks | and its offers last |
|-|-|-|
| 48h | 2 | 2h |
| 12h | 3 | 1h |
| 4h | 5 | 30m |
| 1h | 10 | 15m |
| it begins | everyone | until it begins |

## Sending messages and taking replies
The daemon runs the send command once for each message, with no arguments. It gets the daemon's environment and these variables.

| Variable | Value |
|-|-|
| `OFFERCLOCK_TO`, `OFFERCLOCK_NAME` | The person's contact and name |
| `OFFERCLOCK_TEXT` | The message. An offer asks for a reply such as `YES 1` |
| `OFFERCLOCK_KIND` | `offer`, `chosen`, `not_chosen`, `moved` or `canceled` |
| `OFFERCLOCK_OPENING` | The opening's number |
| `OFFERCLOCK_ID` | The message's number. After a crash a message may be sent again, with the same one |

The command has to exit with 0 only if it sent the message. It's stopped after 30 seconds, or `--send-timeout`. If it fails, the manager sees the last line of its standard error. That stream is closed once it exits, so anything that it leaves running has to write its errors elsewhere, or may be killed by SIGPIPE after the message has counted as sent.

Whatever receives the replies runs `accept` or `decline`, and should pass on what that prints. Or it can connect to FOLDER/socket, write a line such as `{"do":"accept","opening":1,"name":"ann"}`, and read one such as `{"result":"pending","text":"…"}`. src/protocol.stet has every request and result.

## Sick calls
Suppose that Ann has Tuesday and Wednesday on her rota, and calls in sick.

```
$ offerclock ward sick ann 2031-03-04T00:00 2031-03-05T12:00
ann is off sick Tue 4 Mar 2031 00:00 to Wed 5 Mar 12:00.
Opening 1: nurse, Tue 4 Mar 2031 07:00 to 19:30
Opening 2: nurse, Wed 5 Mar 2031 07:00 to 19:30
```

Her absence outlasts loads and restarts, so you needn't edit the ward file. Each of her rota shifts and covers that overlaps it and hasn't begun is *released*. That means that it's posted whole, and stops counting as her work even if later loads list it.

A shift that has begun is left alone, and `load` releases nothing, so `sick`, `load` and `list` warn of those shifts. Repeat the call to release one that was loaded later.

Now suppose that Bo takes Wednesday, and Ann recovers early.

```
$ offerclock ward back ann
ann is back.
Working again: Tue 4 Mar 2031 07:00 to 19:30
Still released: Wed 5 Mar 2031 07:00 to 19:30 (opening 2)
```

`back` ends all her absences, gives back her released rota shifts, and cancels their openings. A shift stays released if its opening is filled or she isn't eligible for it, and you can run `back` again once that changes. Released covers aren't given back. She isn't sent a list of her shifts, so tell her yourself.

To correct a released shift's times, cancel its opening, load the new times, and repeat `sick`. Anyone who had taken it is told that it's canceled, and has to take the new opening. To keep its taker, `move` the opening instead, and leave the old times on Ann's rota, where `back` will still find them.

## Moving or canceling a cover
`move` gives a cover new times, of any length and on any day. Its taker is sent `Changed: you are now working …`, and needn't say yes again. The move is refused if the cover has begun, the new start has come, or the taker isn't eligible for the new times.

A cover that's canceled after it began counts as work up to the cancellation, for both `min_rest` and `weekly_limit`.

Neither command changes the ward. If you've also put the cover on its taker's rota, that shift counts in full until you take it off. So take it off before a move, and list the new times afterward.

## Limits
**Sick calls and moves**
- `sick` and `back` don't notice an opening that you posted by hand. If you've already posted someone's shift, `sick` posts it again with no warning. If someone takes your opening, `back` can still say `Working again`, and two people have the shift until you cancel it.
- A shift is only known by its times, so a released one that's loaded with other times looks new. `sick` posts it again, and `back` leaves its owner on it beside the replacement. You're warned that an opening `may already cover` it, but only if the new times overlap the old ones.
- A shift that's still released doesn't count toward its owner's rest, even if it's on their rota. If they're to work it after all, have them take it through an opening.
- If you move a released shift's opening to another day, nothing says that the first day has nobody. If its taker then falls sick, `back` for the first person cancels the other day's opening, and doesn't say so.
- The daemon can't tell someone who was sent home from someone who never came, so a canceled cover's hours count for both.

**Messages**
- Someone who holds an offer, calls in sick and comes back isn't told when that offer closes. A late yes is refused.
- A cover that's moved earlier, and ends before its taker's sends work, is never mentioned to them again.
- A send that a kill cuts short isn't recorded, even if it arrived. Unless it's sent again, such an offer costs no place and its reader may not be told that it has closed, and a cancellation may leave out the times that such a notice gave.
- Killing both the daemon and its helper process can let a send arrive last, with old times.
- Phones that hang at the front of the rotation can hold up a later opening, which keeps room for those people while earlier openings retry them. A long `--send-timeout` makes that worse. If `list` says "nobody can be asked now" though others are free, mend those contacts or take those people out of the ward file.

**The folder**
- A folder whose board is missing starts empty, with no warning.
- A board that's copied over a running daemon's is saved over.
- Stop the daemon before you replace its folder with a copy. Otherwise it looks dead, since its socket went with the old folder. When it would next save or send, it logs `the folder has been replaced` and exits with 3. You needn't wait for that to start another in the copy.

**Requests**
- A connection carries one request. A second on the same connection is dropped with no reply.
- With 1,000 staff and 156 openings that nobody can be asked for, a request takes about half a second.

**The clock** has to be right, since the daemon trusts it. If it runs ahead, setting it back undoes none of this:
- Offers expire early, and an opening whose shift seems to have begun is closed as unfilled. You have to post it again.
- Canceling a cover that seems to have begun counts hours that weren't worked.
- A posting archives any cover that seems over a week old. That cover leaves `list` and stops counting as work, so put it on its taker's rota. If it stood for a released shift, `back` leaves that shift released.

## What's proved and what's tested
`stet prove` proves the rules below for every call that returns. Most of the proofs are about the board, and stop short of the code that feeds it and acts on it.

- **An opening goes to at most one person,** who said yes before their offer expired. Of those whose yes stands, it goes to the one who was earliest in the rotation when their offer was made.
- **Whoever is given a shift is eligible for it,** whether by a yes, a move or coming back. That goes by their unreleased rota shifts and their covers on the board, including the part of a canceled one that had passed. Nobody on the staff is found ineligible for any other reason.
- **An eligible yes that comes in time is taken** while its opening is open. If the board is brought up to date after the tie window and before the shift, the opening is filled, unless that person has just been given another shift.
- **Only an offer that was sent costs a place** in the rotation, and a send only counts if the command exited with 0.
- **A round picks people in turn,** from those who are eligible and due an offer, up to its stage's size. Turns go by the rotation, except that those whose send failed in that round go last. Under the same stages, rounds never shrink unless the staff does.
- **A sick call releases just the shifts that overlap the absence and haven't begun.** It posts exactly one opening with the times of each, and leaves none for a repeat. Coming back never gives back a shift whose latest opening is filled.
- **A move never changes who has the cover,** and one that's refused changes nothing. After a move to new times, a notice for the taker stays queued until one is sent, or the cover is canceled or ends.
- **The times chosen for a canceled cover's notice** include those last recorded as sent to its taker, or the offered ones for anyone else. The search for other work during those times overlooks no cover, and no unreleased rota shift unless it could be a canceled cover of theirs.
- **The board only changes once it has been saved,** and a send only starts after that. No change goes through unless a check of the folder passes.

One rule is checked on every call: a cover stays on the board until it has been over for a week, and for `min_rest`.

These jobs are only tested:
- Reading times, the ward file and requests, and passing replies and the outcomes of sends to the board.
- Waking up in time, giving each opening its turn, how long offers last, and most of who is asked again and when.
- Sending each queued message with the latest times, and how long a cancellation is retried.
- Wording the messages, reasons and reports, and choosing which skips and warnings to list.
- Passing over a sick person's offers, the order, roles and notes of the new openings, and tying each to its rota shift.
- Which shifts `back` goes through, canceling their openings, and keeping a moved opening on the board for it.
- Writing and reading the saved bytes, noticing damage or a replaced folder, and recovering from a kill, a power cut or a full disk.

`stet test --scripts` runs all the tests. Those in src/days/ draw days at random, and check each step against plain models of the rules. Those in src/scenes/ run the daemon on a simulated machine. The scripts in test/ run the real one, with 1,000 racing replies, a year's rota for 1,000 staff, a folder that's replaced and a log that nobody reads.

NOTES.md has the rules that must always hold, and the finer ones that this page leaves out.
