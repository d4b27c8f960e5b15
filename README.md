# Open Shift Offer Clock
`offerclock` is a Linux daemon that finds cover for ward shifts. The manager posts a shift through a Unix socket. The daemon offers it to eligible staff through a command that you supply, in rotation, in rounds that grow as the shift nears. Replies come back through the socket, and it gives the shift to one person.

## Try it
Build it with `stet build -o out/offerclock`, put out/ on your PATH, and run this in an empty folder:

```sh
cat > send <<'END'
#!/bin/sh
echo "to $OFFERCLOCK_TO: $OFFERCLOCK_TEXT" >> phones.txt
END
chmod +x send

day=$(date -d '+5 days' +%F)
cat > ward.json <<END
{
  "min_rest": "11h",
  "weekly_limit": "48h",
  "staff": [
    {"name": "ann", "contact": "+447700900001", "roles": ["nurse"]},
    {"name": "bo", "contact": "+447700900002", "roles": ["nurse"],
     "shifts": [["${day}T07:00", "${day}T15:00"]]},
    {"name": "cy", "contact": "+447700900003", "roles": ["nurse"]}
  ]
}
END

offerclock ward serve --send ./send &
sleep 1
offerclock ward load ward.json
offerclock ward post nurse ${day}T15:00 ${day}T23:00 --note "Bay 4"
sleep 1
offerclock ward accept 1 cy    # This waits, since ann is ahead of cy and hasn't answered.
offerclock ward accept 1 ann
sleep 1
offerclock ward show 1
cat phones.txt
kill $!
```

The first argument is the daemon's folder, which holds its socket and its data. The other commands are `decline OPENING NAME`, `cancel OPENING`, `list` and `rotation`. They exit with 0 if it's done, 1 if it's refused, 2 for a mistake in the request, and 3 if the daemon or its disk failed, when it may or may not have been done. Any of them is safe to repeat, apart from `post --another`.

## The ward file
`load` replaces the whole ward, so load it again whenever the rota changes. Times are in the daemon's time zone (`TZ`), unless they have an offset.

| Field | Meaning |
|-|-|
| `staff` | Each has a `name`, a `contact` and `roles`, and may have `shifts` and `leave`, as lists of `[start, end]` |
| `min_rest` | The least time between two shifts |
| `weekly_limit` | Optional: the most that anyone works in any seven days. A reason gives the total, rounded up to the minute, as in `would work 45h30m in seven days` |
| `tie_window` | Optional: how long a yes waits for one from someone earlier in the rotation. It's `30s` by default, and with `0s` the first yes wins |
| `rounds` | Optional: a list of stages, such as `{"until": "48h", "ask": 2, "open_for": "2h"}`. After the last, everyone is asked |

| By default, until this long before the shift | a round asks | and its offers last |
|-|-|-|
| 48h | 2 | 2h |
| 12h | 3 | 1h |
| 4h | 5 | 30m |
| 1h | 10 | 15m |
| it begins | everyone | until it begins |

## The send command
It's run once for each message, with no arguments, and has to exit with 0 only if it sent it. It's stopped after 30 seconds, or `--send-timeout`. If it fails, the manager sees the last line of its standard error.

| Variable | Value |
|-|-|
| `OFFERCLOCK_TO`, `OFFERCLOCK_NAME` | The person's contact and name |
| `OFFERCLOCK_TEXT` | The message, which asks for a reply such as `YES 1` |
| `OFFERCLOCK_KIND` | `offer`, `chosen`, `not_chosen` or `canceled` |
| `OFFERCLOCK_OPENING` | The opening's number |
| `OFFERCLOCK_ID` | The message's number. After a crash a message may be sent again, with the same one |

Whatever receives the replies runs `accept` or `decline`, and should pass on what that prints. Or it can connect to FOLDER/socket, write a line such as `{"do":"accept","opening":1,"name":"ann"}`, and read one such as `{"result":"pending","text":"…"}`. src/protocol.stet has every request and result.

## What's proved
- An opening goes to at most one person. Once it's filled, it can only be canceled.
- When someone is given a shift, they have its role, aren't on leave, and get `min_rest` between it and each shift on their rota and each other cover on the board.
- When someone is given a shift, no seven days that touch it hold more than `weekly_limit` of their rota and their cover on the board.
- Given someone's rota and cover, the check of the weekly limit allows exactly reaching it, and the total that it refuses with is that of their busiest seven days with the shift.
- An opening only goes to someone whose yes was taken before their offer expired.
- Only an offer that was sent moves anyone in the rotation, and only the person it was sent to. A send only counts as sent if the command exited with 0.
- The people picked for a round can all be asked, and nobody else who can is left out unless it's full of people ahead of them.
- The size that a ward's stages give a round never falls as the shift nears.
- The daemon's board only changes once a save has succeeded.

The rest is only tested: writing that total in hours and minutes, which shifts a warning counts, who wins a tie, when rounds begin and offers expire, who is asked again, making the offers to those who were picked, passing each send's outcome to the board, reading times and the ward file, the messages, the reports, the socket, and coming back after a kill, a power cut or a full disk. That an opening is archived only when no rest rule can reach it is checked on every call.

src/main.tests runs the daemon on a simulated machine. The scripts in test/ run the real one, with up to 300 staff and 1,000 racing replies.
