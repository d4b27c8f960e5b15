# Notes
README.md defines the words that are used here, and lists the known limits.

## Rules that always hold
A person's *work* is their rota shifts that aren't released, and their covers at their latest times. A cover that's canceled after it began is work from its start until its first cancellation, or its end if that came first. Someone is *given* a shift when their yes is chosen, when their cover is moved, or when `back` returns it to them.

1. An opening goes to at most one person, and a move never changes who that is.
2. An opening only goes to someone who said yes to its offer before that expired.
3. Nobody is given a shift that breaks their rest or takes their work over the weekly limit, even if they say yes to two offers at once. Exactly reaching the limit is allowed.
4. The hours in a reason are the true total of that person's work in their busiest seven days with the shift, rounded up to the minute.
5. Nobody is picked for an offer of a shift that overlaps their absence, or given one.
6. Neither an offer that failed to send nor being off sick costs anyone their place in the rotation.
7. Nobody is asked in place of someone who is ahead of them in the rotation, unless that person can't be asked, or their offer failed to send in that round of that opening.
8. In a round, nobody is tried again after a failed send while someone who can be asked still waits for a first try. Someone who is being sent another message can't be asked yet. Their room is kept until that send ends, so a retry may go out before their first try, but never in its place.
9. Rounds never get smaller as the shift nears.
10. Every shift that's released gets exactly one new opening, however often the call is repeated, even across a crash.
11. Coming back never gives someone a shift whose opening is filled. That goes by the opening that its release posted, or the latest replacement for it, wherever either has been moved.
12. Once a move is done, its taker is sent its latest times, even across a crash, unless the cover is canceled or ends first.
13. Whoever is told that an opening is gone or canceled is reminded of other work during the times named. A sick call's notice only does so for those of its times that they're well for.
14. A cancellation names the times in its reader's last recorded confirmation or change, or else the offered ones. A send that a kill cuts short isn't recorded, even if it arrived.
15. No change that the daemon has told anyone of is lost in a crash or a power cut. It can only forget that it has sent a message, if it was stopped before it could record that send.
16. A daemon never saves in a folder that another running daemon holds.

## Other rules
**Rest**
- There's no rule on runs of nights or days.
- A canceled cover's hours run to the very moment of the cancellation, though a reason leaves out the seconds. One that was canceled under a release that didn't keep those hours counts for nothing.
- Leave needs no rest around it, and doesn't count as work.

**Posting**
- A shift that has begun can't be posted, and nor can one for a role that nobody has.
- `--another` is only needed beside an opening that has the same role and times, and wasn't canceled.
- A time needs a time of day. One that the clocks skip or repeat needs an offset.
- Names and roles have to be spelled as in the ward file, which can't have two names that differ only in case.

**Rounds**
- Widening the circle only changes how many people a round asks. The role and the rest rules are never relaxed.
- A round is never larger than the staff, and goes by the stages of the ward that was loaded last.
- Neither an answer nor getting the shift changes anyone's place. It's the offers that are shared out fairly, and not the shifts.
- A round ends early once nobody in it is left to answer, and a new one begins at each stage. Earlier offers still stand until they expire.
- Someone who let an offer expire is asked again at a later stage. Someone who said no isn't.
- Someone whose yes was passed over is due another offer as soon as they're eligible, and has to say yes again. They wait for their turn and for room, and for the retry if their last send failed. A round counts only each person's latest offer.
- When several openings need people at the same moment, the earliest shift goes first.
- Someone who is skipped keeps their place. New staff join at the back, in the file's order.
- Someone who was asked and then left the staff still counts toward that round's `ask`. A newcomer is asked at once if that leaves room, as it always does after the last stage.
- When a send fails, the next person is asked at once. The one it failed for can be asked again after 30 seconds, rising to 5 minutes.
- Of several whose sends failed in a round, whoever was last tried longest ago goes first, and a tie goes by the rotation. A try has the time and the round in which its offer was made.
- A daemon sends at most 16 messages at once, and one at a time to each person.

**Replies**
- The tie window runs from the first yes, or from the next if that's taken back or passed over.
- Eligibility is checked when an offer is made, when it's sent, at the yes, and when the yes is settled.
- A yes is settled at once if everyone earlier in the rotation has answered their offer or let it expire, or if the shift begins within the tie window. Nobody else is asked while one is waiting.
- An answer can be changed until the offer expires, and a yes can be taken back until it's settled. After that, the manager has to cancel and post again.
- An offer whose send failed can still be answered until it expires, and still costs no place. A yes from behind that person waits the tie window for them.
- A yes that the daemon was down too long to settle before the shift began doesn't fill it.

**Notices**
- Those whose offer is unanswered or whose yes is waiting are told when it's filled or canceled, if it was sent or they said yes to it.
- A notice is tried until it's sent, it's no longer true, or all the times that it names have ended. Once it has failed, `list` warns of it meanwhile.
- Rule 13's reminder, "You are still working", is in refusals as well as notices. It names only one shift, and looks at the opening's latest times before any that it was moved from.
- A canceled cover or a released shift isn't such work, and nor is a rota shift with the exact times of a cover of theirs that was canceled after it began. For the person who had the canceled opening, and nobody else, a rota shift with exactly the times named is taken to be that cover, unless `back` has given them a shift with those times. A cover that was canceled before it began, and is left on their rota, does count as work in a notice about another opening.

**Sick calls,** where "she" is the person who calls
- An absence may have begun, but not ended.
- Her unanswered offers and waiting yeses for shifts that overlap it are passed over.
- A released rota shift takes her first role. A released cover is canceled, its role and note carry over, and she can be offered it once she's back.
- A shift has begun at its start, and one that only touches an absence doesn't overlap it. A shift that a rota lists twice is one shift.
- An offer that was sent, or was being sent, before the call still costs its place. One that was only queued is dropped.
- After `back`, an offer that was passed over is like a yes that was: she's due another, and can still answer the old one until it expires.
- `back` goes through the released rota shifts that haven't ended, earliest first.
- A released cover's times are released on her rota too, even if a load only lists them afterward. `back` forgets them if they aren't on her rota then, so a later load makes them an ordinary shift.
- A released rota shift that isn't on her rota at `back` stays released. If a load lists it again, another `back` goes through it.
- `back` judges her by the role of the shift's opening. It can give back a shift that has begun.
- If she takes the opening for her own released rota shift and falls sick again, it's still her rota shift, which `back` can give back. If it was another opening with those times, the rota shift is that cover, and isn't given back.
- A notice of a sick call says `You are off sick` even if it's sent late, unless it has a reminder to give.
- The warning that an opening may already cover a shift lasts while the released shift is off her rota, its latest opening is open or filled, and the new shift hasn't ended.
- The warnings in the reply to `sick` are all of those that `list` has about her, including notices that haven't reached her. `back` only gives those that say an opening may already cover a shift of hers, and an archived opening has none.
- A canceled cover that's still on her rota is a rota shift to `sick`, which releases it or warns of it.
- Absences and released shifts are kept for someone who leaves the staff, in case they return.

**Moves,** where "she" is the cover's taker
- A cover keeps its number, role, note and history. Only she hears of the move, and everyone else's notices and refusals go by the times that were offered.
- A move to the times that a cover already has changes and sends nothing. It's still refused if the cover has begun, but not because she's no longer eligible for it.
- A rota shift with just the new times is another shift, so the move is refused. It's only taken to be the cover if it's loaded after the move.
- Each move has a notice of its own, with the times that the cover has when it's sent, so after two moves she may be sent the same times twice. `list` warns once, for as long as any of them has failed and is waiting.
- If a cover is canceled before she has been sent its latest times, her notice gives those, and ends with `It was moved from …` and rule 14's times. Her refusals and any older notice of hers go by the same times.
- A confirmation or a change counts for the times that it gave, even if the cover moved while it was on its way. A reply to `accept` doesn't count as one.
- `back` judges and gives back a rota shift at its own times, wherever its opening has been moved, and cancels an open replacement even if that has other times.
- If she takes the opening for her own released rota shift, and it's moved before she falls sick again, the new times are a released cover.

**Reasons**
- A length of time that a manager or a nurse reads is in hours and minutes, as in `50h`, `45h30m` or `45m`, and never in days. A part that's zero is left out, and any part of a minute is rounded up.
- When a message fails several times in a row, `show` gives only the first reason, and the daemon's log has each.

**The ward and the data**
- Loading a ward never undoes a cover. If the two clash, `load`, `list` and `show` warn of it. A rota shift with a cover's exact times is taken to be that cover.
- People are known by name, so someone who is renamed is a new person.
- An opening leaves `list` at the first posting that's a week after its shift ended, or `min_rest` if that's longer. A sick call that releases a shift is a posting. One that was moved also stays until any rota shift that it's for has ended. `show` still finds it, and nothing is deleted.
- While the disk can't be written, changes are refused and nothing new is sent, but the manager can still look. A change that failed to save is undone as soon as the disk works, but may stand if the daemon is stopped before then.
- A folder has been replaced if its name leads to another folder, or it has another lock file. One that's only missing is like a disk that can't be written, since it may be put back.
- A daemon that finds its folder replaced stops the sends in progress, and answers no more callers.
- The daemon won't start on a damaged board, and `show` fails for a damaged archived opening. Files from earlier releases are still read, even without a checksum, but those releases can't read today's.
- Only the daemon's own user and root may use the socket, for every request. Whatever passes replies on is trusted to say who they came from.
- A request can be up to 64 MiB, and a caller that's silent for 30 seconds is dropped.
- If nobody reads the daemon's standard error, its log lines are dropped once 1 MB of them are waiting.
- SIGTERM, SIGINT and SIGHUP stop the daemon, after up to 5 seconds for the sends in progress.
