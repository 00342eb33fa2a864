# Reviews

The owner has decided cases 1 to 17. Cases 1, 2, 3 and 12 are fixed, and so is the longer size in case 7. The rest are settled as built.

## 2027-01-09, after "Leave this night"
**No bug found.**

### What was tried
- **On the built server:** 760 random nights of 70 steps each, with reservations, leaving, removals, moves, ticks, a moved start and catching up. After each step, the totals, the times and a guest's view were checked, and so were the sizes, against a separate model, while nothing was ticked off. Also twelve callers joining, reserving and leaving at once, a kill and restart every 25 nights, and a night saved by the release at 454db77.
- **Odd input:** nights across midnight and changes of the clocks, old names of time zones, the year 0, huge turn numbers, blank and overlong names, and minutes in Arabic digits.
- **On the page:** leaving, deleting and ticking with lost, late and repeated requests, and offline. Confirming after the list has changed, double presses, Back after leaving, and a set-up draft across a catch-up. Long and Arabic text on a phone, and printing after an error or in dark mode. In Chromium, leaving, and jumping to another night with a confirmation open.
- **Not tried again:** the list of 719 guests, which test/fullest_evening.py covers, and a list that an earlier release left unfair.

### For the owner to decide
Each of these was seen, and could hurt someone. Most are as NOTES.md or README.md describes them. The likeliest to matter come first. All start from this night: 7:00 to 9:00 PM, 60 minutes for the bride, and sizes of 10, 15 and 30 minutes. Amal, Badia and Dounia have asked for Full hand, and have 30, 15 and 15 minutes. Fatima has joined, and has no turn.

1. **A turn can go on holding minutes for someone who has left.** If nothing is ticked off, the night is past at 9:00, though NOTES.md's "six hours after its end" can be read to cover it. Amal leaves at 9:05, and her turn stays, with nothing in the order to say that she has gone.
   - If the evening was only late, and the bride is then ticked off, the artist is shown Amal as "Sitting now".
   - If it was called off, and the host sets a new date, reopens the list and adds three guests, Fatima is told that the evening is full. One of its six turns is Amal's.
2. **A latecomer whom the host adds never sees her turn.** On a final list, Fatima's page says "You don't have a turn. If you'd like one, ask the host to add you." It says the same once the host has added her by name. If she leaves, she's told that she has no turn to lose, and the turn stays.
3. **Choosing the size that's already marked can shrink the design in the chair.** The bride is ticked off, Amal is under way with Full hand, and the host adds a guest with Small motif. She opens Amal's menu and presses Full hand. Amal drops to 15 minutes, with no warning, though a move that did this would give one.
4. **Only ticks protect the guest in the chair, or move expected times.** At 8:10 with nothing ticked off, adding a guest cuts Amal from 30 minutes to 15. With only the bride ticked off, at 8:00, Badia's page still says 8:30 at 8:55, and the host's says that the last sitting should finish at 9:00.
5. **The host can get any guest's email address.** She adds a turn named "amal", is sent Amal's address, and takes the turn off. The invitation says only that she may see it if someone else there has the same name.
6. **A guest can get round a removal or a limit.** If Amal leaves just before she's removed, the old link lets her back in (an open question in NOTES.md). If the host limits her to Small motif on an open list, she can give up her turn and reserve Full hand again, with no limit.
7. **A guest can get more than she had in mind.** The host extends the evening to 11:30, stops offering Full hand, and makes the next size "Whole arm", of 60 minutes. All three, who asked for 30 minutes, get that. And if the host renames Small motif to "Both feet" just after Fatima has picked it, "Reserve my turn" reserves the new name.
8. **A tick on the wrong day begins the evening.** Five days early, on a final list, ticking off the bride tells Amal "It's your turn. The artist is ready for you."
9. **The warning on leaving can be out of date.** Fatima presses "Leave this night", and reserves on another device. The open question still says "You have no turn to lose", and confirming it gives up the turn.
10. **A guest who is still to sit can't leave a final list,** though the ticket has leaving give up her turn (the other open question in NOTES.md).
11. **A size that an earlier release dropped comes back under the suggested name,** and not the host's own. Those who had asked for it are told only that it's no longer offered.

## 2027-01-09, a second look
**No bug found.** This looked where the review above didn't, and its eleven cases still stand.

### What was tried
- **Upgrades:** 384 random nights saved by the releases at 5ae196f and 78ea99a, which opened with the same sizes and times. Each then took 30 more random steps, in which every catch-up saved what its preview showed. Also a list that the first release left unfair, an old page left open across the upgrade, and going back to an old release, which is refused.
- **The saved data:** a journal that's cut short or has a flipped bit, a missing folder with DATA_THERE, a folder reached by a link, and a second server on the same folder. None lost anything without warning.
- **Accounts:** a reset link from the mail to the sign-in, inviting or joining with an address that's taken or invited, and ADMIN_EMAIL set to a member's. Also 100 people joining from one address behind a proxy, and a session that ends with a draft open, after which she or someone else signs in.
- **In Chromium, on the built server:** a list of 715 guests, shown, ticked and printed whole. The text of real PDFs, with each of the catch-up, the reordering and its warning open, which had no email address or expected time. Dragging and moving by keys, a restart between a catch-up's preview and Confirm, one set-up edited on two devices, and drafts of two nights. Also a time zone that's typed but not picked, readers in far time zones, nine tabs at once, and plain HTTP under a local name.
- **In scenes:** adding by name with lost, late and offline requests, a page that's offline or hidden for 50 minutes or whose server is down for 30, and a role that changes under an open page.
- **Not tried:** `stet deploy docker` and out/backup, since this machine lacks the tool that writes them.

### For the owner to decide
Each was seen, and none breaks a rule in SPEC.md, NOTES.md or README.md. The likeliest to matter come first. Cases 12 to 14 start from this night: 7:00 to 9:30 PM, with 60 minutes for the bride. Amal and Badia have Full hand at 8:00 and 8:30, and Dounia and Fatima have Back of the hand at 9:00 and 9:15.

12. **A guest can be called to the chair in the middle of a break.** In each case she's told "It's your turn. The artist is ready for you", and the artist is shown her as "Sitting now".
    - The artist is ahead, and Amal is ticked off at 8:10. The host catches up with 8:25, for a break. No minutes are lost, so the break isn't kept, and Badia is called at 8:11.
    - The night ends at 10:30 instead. At 8:30, before Amal is ticked off, the host catches up with 9:00, for dinner. The dialog does ask about Amal, and the break goes ahead of her. Amal is ticked off at 8:31, and Badia is called at once, with a time of 9:30.
13. **Mending a slip on an old tick makes the evening look late.** The bride is ticked off at 8:00 and Amal at 8:30. At 8:45 the artist unticks the bride by accident, and ticks her again. Badia, who has sat since 8:30, is now expected at 8:45, Dounia at 9:15, and the finish is "15 minutes past the artist's end". There's no warning, and the first minute is gone.
14. **Catching up the next morning is refused with a reason that isn't true.** The bride was ticked off at 8:35, and nobody else was. At 10:00 AM the host tries the suggested 8:35. She's told "Not everyone would fit, even with the smallest design and the artist's longest stay of 12 hours", though an end of 9:35 PM would fit everyone. It isn't offered because it has passed.
15. **Two names can look the same and get no email address.** "Fatima Zahra" joins, and so does another with two spaces in the middle. Or "Naima" joins, and so does another whose name ends in an invisible right-to-left mark (U+200F), as pasted text can. The host sees each name twice, with no address, so she could remove the wrong one or make her the artist. Nobody can correct her own name.
16. **A list that the first release left unfair stays so, and a slip on it needs the host.** Four guests asked for Full hand and share 60 minutes. Amal has 30 and the others 10, though each could have 15, and Badia is told that hers "was trimmed so that everyone gets a turn". If the artist ticks off Dounia by mistake, she can't take it back.
17. **A guest whose account is disabled keeps her turn.** She can't sign in to give it up, and the host's order and guests show her like anyone else.
