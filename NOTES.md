# Notes

README.md explains *open*, *final*, *under way* and *lost minutes*, and gives the rules that are proved.

## Rules that always hold
1. The bride's sitting is never shortened. Her minutes can go down only while no guest is on the list.
2. The sittings and the lost minutes never add up to more than the artist's time, and never overlap.
3. Nobody is refused for lack of time while everyone could still fit with the smallest design. A sitting that's ticked off or under way counts with the design that it has, and lost minutes count as used.
4. No guest is given more than she asked for, and nobody else can change what she asked for. The host may hold her to a smaller size, and lift that again.
5. No change to the set-up puts a size that takes longer in place of one that a guest asked for and that's no longer offered. That includes a guest whom the host added by name.
6. While a guest's own reservation asks for a size, that size keeps its name, whether or not it's offered. A turn that the host added by name doesn't hold its name back.
7. When the evening is too full, the longest design steps down one size, latest reservation first, until everything fits, and no further. That passes over a sitting that's ticked off or under way. Spare minutes aren't handed back, even if they'd cover an earlier step.
8. Nothing done to someone else's turn, or to the evening, resizes a sitting that stays under way. Choosing that guest's own size never leaves her with less than both that size and her design, unless the host was warned.
9. The list becomes final when the host says so, or when the evening begins, and then only the host can change it. It opens again only when she reopens it, and never by an edit of the date, the times or the time zone, or by taking back a tick.
10. Only the host sets up a night. A guest changes no reservation but her own, and has at most one. Only the host can give someone else a turn, only on a final list, and never a second one.
11. Only the host's catching up loses minutes. Neither making a tick nor the passing of time changes a size or a listed time.
12. Nobody is expected before her listed time, and no two expected sittings overlap.
13. Nobody is called to the chair, or shown as sitting now, during a break.
14. Only the host and the artist see the whole order. A guest sees her own size, listed time and expected time, and nobody else's name or time.
15. Someone who hasn't joined a night, or has left it, can do nothing in it, and sees only what its invitation link shows.
16. Only the host learns another person's email address from a night, and only where someone who has joined shares her name with anyone else who has joined or has a turn. It's never printed.
17. Leaving takes nobody out of a night but the one who asked, and touches none of her other nights.

### Who may do what
Anyone with an account can host a night. Roles belong to a night, so the host of one can be a guest at another.

| | Host | Artist | Guest |
|-|-|-|-|
| See the date, the place and the sizes | Yes | Yes | Yes |
| See the whole order | Yes | Yes | No |
| Reserve, change or give up her own turn | No, she adds herself by name | No | Until the list is final |
| Add someone by name, remove a turn, limit a size, change the order | Yes | No | No |
| Give a turn to a guest who has joined, once the list is final | Yes | No | No |
| Catch up, once the start has passed and a guest is under way | Yes | No | No |
| Edit or delete the night, make the list final, reopen it | Yes | No | No |
| See the link and who has joined, name the artist, remove someone | Yes | No | No |
| Tick off sittings, once the list is final | Yes | Yes | No |
| Leave the night | No, she can delete it | Yes | Unless she's still to sit on a final list |

## Other rules

### The set-up
- An account hosts 50 nights at most, past ones included, and is then told to delete one. An account that already has more keeps them.
- The artist's time is at most 12 hours, and may run past midnight. It can't be set to a time that's already over, or to a date more than five years from today at the party, unless that date is already saved.
- A change to the evening is refused if those on the list would no longer fit.
- Every time is shown as the clocks at the party show it, wherever the reader is. If a country changes its clocks after a night was saved, the list keeps its minutes until the host next saves the set-up.
- What the host types in a set-up stays on her device until she saves it, cancels it or signs out.
- A night offers one to five sizes, and each takes longer than the one before. They can't change while a guest is under way, or once one has sat.
- A guest asks for a size, and not for its minutes or its name. So her sitting follows any change to its minutes, and a reservation that's on its way as the size is renamed is taken under the new name.

### A size that's no longer offered
- A guest who asked for it gets the next smaller one, so the host can't drop it if there is none. She and the order are told its name, and that it's no longer offered. She can then ask for the smaller one instead.
- It keeps its name and minutes in the set-up. If an earlier release forgot them, the set-up holds the suggested ones in their place, and the guest isn't told a name.
- Rule 5 compares the stand-in with her size's minutes as the set-up would then have them, even if she's trimmed or limited, or others asked for the stand-in. One that already takes longer can stay or be shortened, but not lengthened.
- Correcting the minutes of her own size is never refused for this, even if the stand-in is then the longer. So over several saves, a host can still give a guest more minutes than her size says.

### The list
- Guests follow the bride with no gaps but the lost minutes, in the order they reserved unless the host moves them.
- A guest who changes her choice keeps her place among the reservations. Giving up her turn loses it, along with any limit that the host had set.
- Sizes are worked out afresh at each change, so designs grow back when time comes free.
- When the guest in the chair is removed or moved, the next one shares in that one trimming, since she hadn't begun. She's spared from then on.
- Reopening goes by the start as it's now set, so a postponed night can take reservations again. A list that's still open when the host moves the start stays open until the new one.
- On a final list, "Add a guest" offers those who have joined and have no turn, apart from the artist. The turn is then that guest's own, as if she had just reserved that size. A name that's typed is tied to nobody.

### When the host is asked first
In each of these cases she's warned, and nothing changes unless she agrees.
- A move takes a guest out of the chair, and the list would then be unfair, so the sizes are worked out again. No other move changes a size.
- A tick is taken back after the list has been trimmed afresh, and the list would then be unfair. The artist can't do that, and ticking again won't undo it. A guest whom it puts back in the chair keeps her design.
- She chooses a size for the guest under way, which works out all the sizes afresh, and that guest would have less than both her design and that size. She's told what the guest would get, and is told again if that has changed by the time she agrees and is still less than both.

### Ticks and expected times
- The bride's minutes can't change at all while she's ticked off.
- A tick on a final list, even days early, begins the evening until it's taken back.
- A tick keeps the minute at which the server got it, and the order shows that, even once the night is past. Ticking again changes nothing, and taking the tick back forgets it. A tick from an earlier release has no minute.
- The first sitting that isn't ticked off, even the bride's, is expected at the latest tick that has a minute and was made since the host last caught up. Each later waiting one is expected when the waiting one before it should end, or at its listed time if that's later.
- So unticking an old sitting and ticking it again makes the expected times late, until the next tick or catch-up.
- An expected time is shown beside the listed one where it's later. Once the evening has begun, the host and the artist see when the last waiting sitting should finish, and how far that is past the end. Neither is shown once the night is past.
- Expected times, the finish, a tick's minute and a break's end aren't printed.
- A guest is told how many sittings are before hers only once one has been ticked off.
- "Finish" does nothing for the first second that a sitting is shown, so that a late press can't finish the next guest.
- A night is past at its end, or six hours after it if some sittings are ticked off and some aren't.

### Catching up, lost minutes and breaks
- The host gives the time at which the guest under way began or will begin, even on a past night. The tick that expected times follow is suggested. If there's none, or it was made 12 hours or more before the start, that guest's listed time is.
- She gives no date, so it's taken as the nearest such time to the suggested one. It can be past midnight, before the start, or in an hour that the clocks repeat.
- She may set a later end in the same step, but not an earlier one. If not everyone would fit with the smallest design, she's told the earliest end that would do and hasn't passed, or that it's beyond the artist's 12 hours.
- Once the artist's 12 hours have passed, a catch-up that needs a later end is refused with the reason that not everyone would fit in 12 hours, even if they would.
- Before confirming, she sees whose size would change and to what, and the new finish. If the list or the evening changes meanwhile, even by a tick, she's asked to look again.
- Those who have sat are then listed ahead of those waiting, each in their order. The minutes from the end of the ticked-off sittings, laid end to end from the start, to her time are lost. The guest under way follows them with her design, and the other waiting guests' sizes are worked out afresh.
- Lost minutes count as used wherever time is counted, and are in the order, the bar and the printout. They keep their place, counted from the top, through ticks, moves and removals. If removals leave fewer sittings than were ahead of them, they follow the last one and stay there, ahead of any guest who is added later.
- If her time is still to come, there's a break until then, whether or not minutes are lost, and whatever is ticked off, moved or removed meanwhile. It moves no size or time by itself. Only the guest under way, the artist and the host are told when it ends. A break that an earlier release saved lasts until its lost minutes end.
- Until the lost minutes end, the guest just after them is shown as starting then, though she can be ticked off. She isn't if a change ahead of them has made them end before the break does, or if a waiting sitting ahead of hers makes her expected later.
- Catching up again replaces the lost minutes and the break. Changing the moment at which the evening starts, by its date, time or time zone, clears both, and the sizes are worked out afresh if minutes had been lost. Expected times still don't follow a tick from before the catch-up.

### Guests and their names
- Whoever has the invitation link sees the bride's name, the host's name and the date, and can join as a guest. The host names the artist from among those who have joined and have no turn.
- A shared name is compared without regard to case or spaces at its ends. The host's and the bride's names don't count, and a name that the host added does. The address is shown among the guests, in "Add a guest", in the order and in each confirmation, and the invitation says that the host may see it.
- Names that differ by a doubled space or an invisible mark look alike, and get no address.
- A guest whose account is disabled keeps her turn.
- Removing someone from a night takes her turn too, unless she has sat, and replaces the link, so that she can't come back with it. Removing someone who has already left does nothing.

### Leaving
- "Leave this night" isn't printed. Whoever presses it is told what she would lose, and asked to confirm. She's then taken to her own list of nights, which no longer has that one, coming or past. Nobody is sent a message.
- The warning on leaving can be out of date, as when she reserves on another device while it's open.
- A guest who is still to sit on a final list is told to ask the host, in place of being asked to confirm. If she's ticked off or the night is past, she can leave, and her turn stays in the order under her name.
- Where a turn isn't ticked off and its guest has left or been removed, "Has left" is beside her name wherever the host or the artist is shown it, and on the printout, until she comes back. Reopening the list takes such turns off, and the host is told so as she confirms.
- If the artist leaves, even during the evening, the night has no artist until the host names another.
- Someone who has left can come back by the current link, as a guest, and has no turn unless hers stayed in the order.
