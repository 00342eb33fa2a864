# Notes

## Open questions
- Does rule 21 cover a guest whom the host added by name? Today it does, since she too is to get no more than she asked for, though her turn doesn't stop a size from being renamed.
- Should correcting the minutes of a size that isn't offered be refused, if it would then be shorter than the one that stands in for it? Today it's accepted, as any correction is. So a host who lengthens Full hand, drops it, lengthens the next size and shortens Full hand again still gives its guests more than it says.

## Rules that always hold
1. The bride's sitting is never shortened. Her minutes can go down only while no guest is on the list.
2. The sittings and the lost minutes never add up to more than the artist's time, and never overlap.
3. Nobody is refused for lack of time while everyone could still fit with the smallest design. A sitting that's ticked off or under way counts with the design that it has, and lost minutes count as used.
4. No guest is given more than she asked for, and nobody else can change what she asked for. The host may hold her to a smaller size, and lift that again.
5. When the evening is too full, the longest design steps down one size, latest reservation first, until everything fits, and no further. That passes over a sitting that's ticked off or under way. Spare minutes aren't handed back, even if they'd cover an earlier step.
6. The list becomes final when the host says so, or when the evening begins. Once it's final, only the host can change it.
7. A final list opens again only when the host chooses to reopen it. No edit of the date, the times or the time zone opens it, nor does taking back a tick.
8. Only the host sets up a night. A guest changes no reservation but her own, and has at most one.
9. Only the host and the artist see the whole order. A guest sees her own size, listed time and expected time, and nobody else's name or time.
10. Someone who hasn't joined a night sees nothing of it, apart from what its invitation link shows.
11. Nothing done to someone else's turn, or to the evening, resizes a sitting that stays under way. A guest's sitting is under way when it isn't ticked off and every sitting before it is.
12. While a guest's own reservation asks for a size, that size keeps its name, whether or not it's offered. Its minutes can still be corrected, and a turn that the host added by name doesn't hold its name back.
13. Only the host learns another person's email address from a night, and only where someone who has joined shares her name with anyone else who has joined or has a turn. It's never printed.
14. Only the host's catching up loses minutes. Neither making a tick nor the passing of time changes a size or a listed time.
15. Nobody is expected before her listed time, and no two expected sittings overlap.
16. Someone who has left a night can see and do no more in it than someone who never joined.
17. Leaving takes nobody out of a night but the one who asked, and touches none of her other nights.
18. Choosing a size never leaves the guest under way with less than both that size and her design, unless the host was warned.
19. Only the host can give someone else a turn, only on a final list, and never a second one.
20. Nobody is called to the chair, or shown as sitting now, during a break.
21. No change to the set-up puts a size that takes longer in place of one that a guest asked for and that's no longer offered.

### Who may do what
Anyone with an account can host a night. Roles belong to a night, so the host of one can be a guest at another.

| | Host | Artist | Guest |
|-|-|-|-|
| See the date, the place and the sizes | Yes | Yes | Yes |
| See the whole order | Yes | Yes | No |
| Reserve, change or give up her own turn | No, she adds herself by name | No | Until the list is final |
| Add someone by name, remove a turn, limit a size, change the order | Yes | No | No |
| Give a turn to a guest who has joined, once the list is final | Yes | No | No |
| Catch up, once the start has passed and a guest is under way | Yes | No | No |
| Edit or delete the night, make the list final, reopen it | Yes | No | No |
| See the link and who has joined, name the artist, remove someone | Yes | No | No |
| Tick off sittings, once the list is final | Yes | Yes | No |
| Leave the night | No, she can delete it | Yes | Unless she's still to sit on a final list |

The site's staff and admins look after accounts. That gives them no way into anyone's night.

## Other rules
- An account hosts 50 nights at most, past ones included, and is told to delete one. An account that already has more keeps them. Nights that it has only joined don't count.
- The bride sits first. Guests follow with no gaps but the lost minutes, in the order they reserved unless the host moves them.
- Moving a guest changes her time. It changes sizes only if it takes a guest out of the chair and the list would then be unfair, and the host is warned first.
- When the guest in the chair is removed or moved, the next one shares in that one trimming, since she hadn't begun. She's spared from then on.
- No move can put a waiting guest ahead of a ticked-off one whom she was behind, whichever of the two is moved.
- A guest who changes her own choice keeps her place among the reservations. Giving up her turn loses it, along with any limit that the host had set.
- Sizes are worked out afresh at each change, so designs grow back when time comes free. A list that an earlier release left unfair waits until then.
- A night offers one to five sizes, and each takes longer than the one before. A guest asks for a size and not for minutes, so her sitting follows any change to that size's minutes. If the host stops offering a size, those who asked for it get the next smaller one. She can't if there is none.
- The size that stands in for hers is compared with her size's minutes as the set-up would then have them, even if she's trimmed or limited, or other guests asked for the one that stands in. Correcting her size's minutes alone is never refused for this. Where the one that stands in already takes longer, it can stay or be shortened, but not lengthened.
- A size that isn't offered keeps its name and minutes in the set-up. A guest who asked for it is told its name, and that it's no longer offered, and the order says so too.
- If an earlier release dropped a size and so forgot its name, a guest who asked for it is told only that it's no longer offered. The set-up shows the suggested name, which is held like any other.
- A reservation that's on its way as its size is renamed is taken under the new name.
- A change to the evening is refused if those on the list would no longer fit. Nobody is dropped.
- What the host types in a set-up stays on her device until she saves it, cancels it or signs out.
- The artist's time is at most 12 hours, and may run past midnight. It can't be set to a time that's already over, or to a date more than five years from today at the party. A night that's already saved further ahead keeps its date.
- If a country changes its clocks after a night was saved, and that changes the evening's length, the list keeps its minutes until the host next saves the set-up.
- Every time is shown as the clocks at the party show it, wherever the reader is.
- Ticking off a sitting changes no size or listed time. A sitting that's ticked off keeps its design through later changes, and can't be resized or removed. That goes for the bride's minutes too. Once a guest has sat, the sizes on offer can't change.
- While a sitting is under way, the sizes on offer can't change. The host can still remove that guest, move her or choose her size, and choosing another than the marked one works out all the sizes afresh, hers included. If she'd then have less than both her design and that size, the host is first told what she'd get, and can decline. If that has changed by the time she agrees, and is still less than both, she's told again.
- Choosing the size that's marked in a guest's menu changes nothing, whoever the guest is. On her own page, a guest whose size is no longer offered can still ask for the smaller one that's marked in its place.
- Taking back a tick changes nothing else, unless the list has been trimmed afresh in the meantime and would now be unfair. Then the sizes are worked out again, so only the host can do it, and she's warned first that ticking again won't undo it. A guest whom it puts back in the chair keeps her design.
- "Finish" does nothing for the first second that a sitting is shown, so that a late press can't finish the next guest.
- A guest is told how many sittings are before hers only once one has been ticked off. An evening with some still to tick off isn't filed as past until six hours after its end.
- The host may reopen the list whenever the start, as now set, is still ahead and nothing is ticked off, so a postponed night can take reservations again.
- A list that's still open when the host moves the start later stays open until the new start.
- A latecomer asks the host, who can add her while there's room. On a final list, "Add a guest" offers those who have joined and have no turn, apart from the artist. The turn is then her own, as if she had just reserved that size. A name that's typed is tied to nobody.
- Whoever has the invitation link sees the bride's name, the host's name and the date, and can join as a guest. The host names the artist from among those who have joined and have no turn.
- A shared name is compared without regard to case or spaces at its ends. The host's and the bride's names don't count, and a name that the host added does. The address is shown among the guests, in "Add a guest", in the order and in each confirmation, and the invitation says that the host may see it.
- Removing someone from a night takes her turn too, unless she has sat, and replaces the link, so that she can't come back with it. Removing someone who has already left does nothing, so she can come back unless the host replaces the link herself.

### Leaving
- "Leave this night" is on a guest's and the artist's page, and isn't printed. She's told what she would lose, and asked to confirm. She's then taken to her own list of nights, which no longer has that one, coming or past. Nobody is sent a message.
- While the list is open, leaving gives up her turn, and the sizes are worked out afresh.
- Leaving never changes a final list. A guest who is waiting or under way can't leave until the host takes her turn off, and is told so in place of being asked. If she's ticked off or the night is past, she can leave, and her turn stays in the order under her name.
- Where a turn isn't ticked off and its guest has left or been removed, "Has left" is beside her name wherever the host or the artist is shown it, and on the printout. That goes if she comes back.
- Reopening the list takes such turns off, and the sizes are then worked out afresh. The host is told so as she confirms. A list that an earlier release reopened keeps them, marked, until she takes them off or next reopens it.
- If the artist leaves, even during the evening, the night has no artist until the host names another.
- The link isn't replaced. She can come back by the current one, as a guest, and has no turn unless hers stayed in the order.
- A request to leave that's refused changes nothing, and says why.

### Running late
- A tick keeps the minute at which the server got it, and the order shows that, even once the night is past. It isn't printed. Ticking again changes nothing, and taking the tick back forgets it. A tick from an earlier release has no minute.
- A tick counts if it has a minute and the host hasn't caught up since.
- The first sitting that isn't ticked off, even the bride's, is expected at the latest tick that counts. Each later waiting one is expected when the waiting one before it should end, or at its listed time if that's later.
- An expected time is shown beside the listed one where it's later. Once the evening has begun, the host and the artist see when the last waiting sitting should finish, and how far that is past the end. None of this is printed, or shown once the night is past.
- To catch up, the host gives the time at which the guest under way began or will begin. The latest tick that counts is suggested, or else that guest's listed time. So is her listed time if the tick was made 12 hours or more before the start, as on a night that was postponed.
- A past night can be caught up too, if a guest is still under way.
- The host gives a time and no date. It's taken as the nearest such time to the suggested one, so it can be past midnight, before the start, or in an hour that the clocks repeat.
- Catching up lists those who have sat ahead of those waiting, each in their order. The minutes from the end of the ticked-off sittings, laid end to end from the start, to her time are lost, in place of any earlier ones. The guest under way follows them with her design, and the other waiting guests' sizes are worked out afresh.
- She may set a later end in the same step, but not an earlier one. If not everyone would fit with the smallest design, it's refused and she's told the earliest end that would do, which is never one that has passed. If that's beyond the artist's 12 hours, she's told so.
- Before confirming, she sees whose size would change and to what, and the new finish. If the list or the evening changes meanwhile, even by a tick, she's asked to look again.
- Lost minutes count as used in trimming, spare minutes, room for more, the set-up's room for guests and changes to the evening. They're in the order, the bar and the printout, and keep their place, counted from the top, through ticks, moves and removals. If removals leave fewer sittings than were ahead of them, they follow the last sitting and stay there, so a guest who is added afterwards is listed after them.
- If the time that she gives is still to come, there's a break until then, whether or not it loses minutes, and whatever is ticked off, moved or removed meanwhile. Catching up again replaces it. A break that an earlier release saved lasts until its lost minutes end.
- The guest under way, the artist and the host are told when a break ends. That isn't printed, and no other guest is told. A break itself changes no size, listed time or expected time.
- Until the lost minutes end, the guest just after them is shown as starting then, and not as sitting now, unless a change ahead of them has made them end before the break does. If a waiting sitting ahead of hers makes her later than that, she's shown her expected time. She's still the one under way, and can be ticked off.
- Changing the moment at which the evening starts, by its date, time or time zone, clears any break. It also clears any lost minutes, and the sizes are then worked out afresh. Ticks that had stopped counting don't count again.
