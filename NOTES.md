# Notes

## Open questions
- When the guest in the chair is removed or moved, should the next one be spared too? Today she isn't, since she hadn't begun: she shares in the time that comes free, and counts in whether the list is unfair. She's spared from then on. Sparing her at once could leave her at 10 minutes while the guest who can't be found keeps 30.
- What should a size be called if an earlier release dropped it, and so forgot its name? Today a guest who asked for it is told only that her size is no longer offered. The set-up shows the suggested name, which is then held like any other, so the host can't put her own back while that guest asks for it. Letting her name it once would allow that, but would allow any other name too.
- Should a reservation be refused if its size was renamed while it was on its way? Today it's taken under the new name. A guest's page follows a rename as it happens, so that takes a slow or broken connection.

## Rules that always hold
1. The bride's sitting is never shortened. Her minutes can go down only while no guest is on the list.
2. The sittings never add up to more than the artist's time, and never overlap.
3. Nobody is refused for lack of time while everyone could still fit with the smallest design. A sitting that's ticked off or under way counts with the design that it has.
4. No guest is given more than she asked for, and nobody else can change what she asked for. The host may hold her to a smaller size, and lift that again.
5. When the evening is too full, the longest design steps down one size, latest reservation first, until everything fits, and no further. That passes over a sitting that's ticked off or under way. Spare minutes aren't handed back, even if they'd cover an earlier step.
6. The list becomes final when the host says so, or when the evening begins. Once it's final, only the host can change it.
7. A final list opens again only when the host chooses to reopen it. No edit of the date, the times or the time zone opens it, nor does taking back a tick.
8. Only the host sets up a night. A guest changes no reservation but her own, and has at most one.
9. Only the host and the artist see the whole order. A guest sees her own size and time, and nobody else's name.
10. Someone who hasn't joined a night sees nothing of it, apart from what its invitation link shows.
11. Nothing done to someone else's turn, or to the evening, resizes a sitting that stays under way. A guest's sitting is under way when it isn't ticked off and every sitting before it is.
12. While a guest's own reservation asks for a size, that size keeps its name, whether or not it's offered. Its minutes can still be corrected, and a turn that the host added by name holds nothing back.
13. Only the host learns another person's email address from a night, and only where someone who has joined shares her name with anyone else who has joined or has a turn. It's never printed.

### Who may do what
Anyone with an account can host a night. Roles belong to a night, so the host of one can be a guest at another.

| | Host | Artist | Guest |
|-|-|-|-|
| See the date, the place and the sizes | Yes | Yes | Yes |
| See the whole order | Yes | Yes | No |
| Reserve, change or give up her own turn | No, she adds herself by name | No | Until the list is final |
| Add someone by name, remove a turn, limit a size, change the order | Yes | No | No |
| Edit or delete the night, make the list final, reopen it | Yes | No | No |
| See the link and who has joined, name the artist, remove someone | Yes | No | No |
| Tick off sittings, once the list is final | Yes | Yes | No |

The site's staff and admins look after accounts. That gives them no way into anyone's night.

## Other rules
- An account hosts 50 nights at most, past ones included, and is told to delete one. An account that already has more keeps them. Nights that it has only joined don't count.
- The bride sits first. Guests follow with no gaps, in the order they reserved unless the host moves them.
- Moving a guest changes her time. It changes sizes only if it takes a guest out of the chair and the list would then be unfair, and the host is warned first.
- No move can put a waiting guest ahead of a ticked-off one whom she was behind, whichever of the two is moved.
- A guest who changes her own choice keeps her place among the reservations. Giving up her turn loses it, along with any limit that the host had set.
- Sizes are worked out afresh at each change, so designs grow back when time comes free. A list that an earlier release left unfair waits until then.
- A night offers one to five sizes, and each takes longer than the one before. A guest asks for a size and not for minutes, so her sitting follows any change to that size's minutes. If the host stops offering a size, those who asked for it get the next smaller one. She can't if there is none.
- A size that isn't offered keeps its name and minutes in the set-up. A guest who asked for it is told its name, and that it's no longer offered, and the order says so too.
- A change to the evening is refused if those on the list would no longer fit. Nobody is dropped.
- What the host types in a set-up stays on her device until she saves it, cancels it or signs out.
- The artist's time is at most 12 hours, and may run past midnight. It can't be set to a time that's already over, or to a date more than five years from today at the party. A night that's already saved further ahead keeps its date.
- If a country changes its clocks after a night was saved, and that changes the evening's length, the list keeps its minutes until the host next saves the set-up.
- Every time is shown as the clocks at the party show it, wherever the reader is.
- Ticking off a sitting changes no size or time. A sitting that's ticked off keeps its design through later changes, and can't be resized or removed. That goes for the bride's minutes too. Once a guest has sat, the sizes on offer can't change.
- While a sitting is under way, the sizes on offer can't change. The host can still remove that guest, move her or choose her size, and choosing it works out all the sizes afresh, hers included.
- Taking back a tick changes nothing else, unless the list has been trimmed afresh in the meantime and would now be unfair. Then the sizes are worked out again, so only the host can do it, and she's warned first that ticking again won't undo it. A guest whom it puts back in the chair keeps her design.
- "Finish" does nothing for the first second that a sitting is shown, so that a late press can't finish the next guest.
- A guest is told how many sittings are before hers only once one has been ticked off. An evening with some still to tick off isn't filed as past until six hours after its end.
- The host may reopen the list whenever the start, as now set, is still ahead and nothing is ticked off, so a postponed night can take reservations again.
- A list that's still open when the host moves the start later stays open until the new start.
- A latecomer asks the host, who can add her by name while there's room.
- Whoever has the invitation link sees the bride's name, the host's name and the date, and can join as a guest. The host names the artist from among those who have joined and have no turn.
- A shared name is compared without regard to case or spaces at its ends. The host's and the bride's names don't count, and a name that the host added does. The address is shown among the guests, in the order and in each confirmation, and the invitation says that the host may see it.
- Removing someone from a night takes her turn too, unless she has sat, and replaces the link, so that she can't come back with it.
