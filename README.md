# Henna for Every Guest

The sitting list for a Moroccan bride's henna night. The host enters the artist's time, the bride's sitting and a few design sizes, and sends round one link. Guests reserve a turn and choose the largest design they'd like. When the evening is too full, the longest designs step down a size, latest reservation first, until everyone fits.

Each guest sees her current size and time. The artist sees the whole order, can print it, and can tick off sittings so that guests know when they're next. The guest in the chair keeps her design, but only the ticks say who that is, and never the clock. So tick off each sitting as it ends, starting with the bride's.

When the evening runs late, each waiting guest is shown when she's expected, from the latest tick. **Between ticks, expected times don't follow the clock,** so a sitting that overruns moves nobody's until it's ticked off. The host can then press "Catch up", which counts the delay as lost minutes, and trims the waiting guests' designs to the time that's left. For a break, she gives the time that it ends, and nobody is called to the chair until then.

A guest or the artist can press "Leave this night", which takes it off her own list and gives up her turn. Only the host can change a final list, so a guest who is still to sit on one has to ask the host to take her turn off first. If a turn is left waiting all the same, as on a night that was called off, the order says "Has left", and reopening the list takes it off.

NOTES.md has who may do what, and the rules that SPEC.md doesn't give.

## Starting it
It's a web page and its server, written in Stet, and needs Node 22.15 or later to develop.

    stet run --watch    # serves it at http://127.0.0.1:8081, and prints the mail that it would send
    stet test           # runs the tests, and with --scripts also tries the built server
    stet prove          # proves the claims
    stet accept         # records the stored types, after they change

It needs no settings or data. Create an account with the code that's printed, and press "Host a night". To try it as a guest, open the invitation link in a private window.

An admin is optional, and looks after accounts at /people. Admins give site roles and can demote or disable each other, and staff can invite members and disable them. Neither can see into a night.

## What's proved
A list is *final* once the host says so or the evening begins, and until then it's *open*. A guest is *under way* when she isn't ticked off and every sitting before hers is. *Lost minutes* are the delay that the host counts when she catches up, and there's a *break* if the time that she gives is still to come.

Sizes and times (src/sitting_list.stet, src/trimming.stet, src/timetable.stet, src/rules.stet):
- The bride has her whole sitting, first. Her minutes never go down while a guest is on the list.
- No two sittings overlap, and none is listed in the lost minutes. Together they all fit in the artist's time, which is the whole minutes from the evening's start to its end.
- No guest has a larger size than she asked for, or than the host has limited her to.
- No change puts a size that takes longer in place of one that a guest asked for and that's no longer offered, or lengthens one that already does. The host can still correct the minutes of the size that was asked for, up or down.
- While a guest's own reservation asks for a size, that size keeps its name, whether or not it's offered.
- Trimming is fair. If a guest has been stepped down from a design, nobody has a longer one, no later reservation has that one, and there's no room to undo the last step. Guests who are ticked off or under way are left out of the comparison, though the last step may have been one of theirs. Being limited by the host doesn't count as a step.
- A new list is fair, and no change makes a fair list unfair.
- A move changes nobody's design, unless it takes a guest out of the chair and the list would then be unfair. No move puts a waiting guest ahead of a ticked-off one whom she was behind.

Ticks and running late (the same files, and src/order.stet, src/hosting.stet and src/catching_up.stet):
- A sitting that's ticked off can't be resized or removed, even by the host. That includes the bride's.
- While a guest stays under way, her design changes only if the host chooses her size. The sizes on offer don't change meanwhile.
- Choosing the size that's marked for a guest changes nothing on the list. No choice leaves the guest under way with less than both her design and that size, unless the request agrees to the very size that she gets.
- Ticking off a sitting changes nobody's size or listed time. Taking a tick back changes sizes only if the list would otherwise be unfair, and so never when a tick on a fair list is taken straight back.
- A sitting keeps the minute of its tick if it's ticked again, and forgets it if the tick is taken back.
- Nobody is expected before her listed time, or for less than her whole sitting. No two expected sittings overlap, and none is later than the latest tick and the sittings ahead of it make it.
- Catching up needs a guest under way, and time for those after her to have the smallest design. It drops nobody, and changes no design that's ticked off or under way. It lists those who have sat ahead of those waiting, each in their order.
- The minutes that it loses are those from the end of the ticked-off sittings to the time that the host gives. Earlier ticks then no longer delay anyone. It never moves the start, or makes the end earlier.
- The number of lost minutes changes only when the host catches up, after the start, or when she moves the start, which clears them. They keep their place in the order, unless the list gets too short for it.
- The time that she catches up with is kept as the end of a break. Only catching up again changes it, and moving the start clears it. Until that time, a guest with no sitting before hers is always sent the break's end. That her page then doesn't call her is only tested.

Who can change what (src/rules.stet, which is also checked as each change is saved):
- Only the host edits or deletes her night, and nobody adds a night that would leave her hosting more than 50.
- Once the list is final, only the host changes anyone's turn. The artist and strangers never do.
- A final list opens only when the host reopens it. Moving the evening, or taking back a tick, never does. Reopening takes off the turn of each guest who has left or been removed, and the others keep their order, their limits and what they asked for.
- Only the host gives a turn to someone else's account, and only on a final list, to a guest who has joined, has no turn and isn't the artist. Nobody else changes what a guest's turn asks for. Only she or the host can remove her turn.
- Only the host moves a turn, or sets or lifts its limit. A new reservation goes last and has no limit, so a guest can shed hers by giving up her turn and reserving again.
- Only the host and the artist tick off sittings.
- Anyone but the host can add only herself to those who have joined, and take only herself out. An artist who leaves stops being the artist.

What the server accepts (src/turns.stet, src/hosting.stet, src/order.stet, src/leaving.stet):
- It takes a reservation exactly when it's from a guest of that night who has no turn, the list is open, the size is offered, and everyone would fit with the smallest design. It saves the size that she asked for, and no account has two turns.
- It lets the host add someone by name on the same terms of size and time, even to a final list. There, those who have sat or are under way count with the designs that they have, and lost minutes count as used.
- It lets the host give a guest who has joined a turn on those terms too, exactly when the list is final and that guest has none and isn't the artist. It saves that size under her account, as the latest reservation.
- A guest can change to any size that's offered, or give up her turn, exactly when the list is open.
- The host can reopen a list exactly when its start is ahead and nothing is ticked off.
- If moving a guest or taking back a tick would change a size, it's refused. The host alone can then ask to go ahead anyway.
- The host can't leave her night. Everyone else can, except a guest whose turn is still to come on a final list. Once the night is past, she can too.
- Someone who leaves is then a stranger to that night. Everyone else stays in it, the link is the same, and no other night changes.
- Leaving an open list gives up her turn, and the others keep their order. Leaving a final list doesn't change it at all, so her turn stays until the host takes it off or reopens the list.

Who sees what, in replies and in refusals (src/privacy.stet, src/namesakes.stet):
- Someone who hasn't joined a night, or has left it, can't tell anything about it, even whether it exists, unless she has its current link. That shows only the bride, the host and the date, but it also lets her join.
- A guest can't tell who has any other turn, and is sent no account's name but the host's.
- Neither a guest nor the artist is sent the link, or can tell who has joined, beyond the names that the artist sees in the order, and whether each of those who isn't ticked off has left.
- Only the host is sent an email address from a night, and only that of someone who has joined and shares her name with another who has joined or has a turn. A turn that the host adds by name counts, so she can bring up anyone's address that way.
- The list of one's own nights shows no more of each than that night's page would.

### Where the proofs stop
- They're about calls that return, so a crash or a failed disk can still lose a request. They trust Stet's sign-in, its store and its time zones.
- They count in minutes from the evening's start. Turning clock times into those and back is only tested, and so is everything on the screens.
- Only the ticks say who has sat and who is under way, and never the clock. If an earlier sitting hasn't been ticked off, even the bride's, the guest in the chair is trimmed like any other when the host changes the list, and the evening can then run late.
- Nights that an earlier release saved aren't checked. One may have an unfair list, until its sizes are next worked out. One may also have forgotten the name of a size that the host stopped offering, and then keeps the suggested name and minutes in its place. One may have a longer size in place of one that a guest asked for, or an open list with the turn of someone who has left.
- Who sees what is proved of the requests that src/privacy.stet lists, which today is all that concern a saved night, and of people who are signed in. It says nothing of timing. For email addresses it leaves out the two lines that hand `namesakes.addresses_for` the caller and the accounts.
- Other guests' sizes aren't hidden. A guest can tell how many turns there are and how full the evening is. From her own times, she can tell something of others' sizes, the ticks and the lost minutes.

## What's only checked at run time
- That nobody but staff sets another person's name is checked as each change is saved.

## What's only tested
- Turning the host's date and times into the moments that the evening begins and ends, a tick or the time that she catches up with into minutes from the start, and minutes back into clock times.
- That a tick gets the minute at which it's made, that the passing of time changes no size or listed time, and that a guest is sent no expected time but her own, nor a break's end unless she's under way.
- The time that's suggested for catching up, the earliest end that would do, the limits on a later end, and that no catch-up is refused needlessly. Also that the host is shown beforehand what's then saved, and is asked to look again if the list has changed.
- That people are shown the sizes, listed times, expected times and finish that the list has, and that the host's other requests and the artist's ticks are accepted and reach the list as they were sent. src/model.tests compares the server with a plain model of the list.
- That "Reopen the list" is the only button that reopens it, that an open list stays open until its start, and that ticks wait until the list is final.
- When a night counts as past. That's at its end, or up to six hours later if some sittings are ticked off and some aren't.
- That joining a night takes its current link, that someone who has left can come back by it, and that someone who is removed can't come back by the old one.
- That an export which is added later keeps secrets too. Nights are private rows that only src/access.stet hands out, and src/access.tests tries every route as a stranger, a guest, the artist and an admin.
- That no move, choice of size, new name, change of minutes or new night is refused needlessly, and that a date more than five years ahead is refused.
- That a size which isn't offered keeps its minutes, and that a guest who asked for it is told so by its name.
- How two names are compared, that the host is shown each email address that she should be, beside the right guest, and that none is printed.
- That nobody's design shrinks because another guest gave up her turn.
- Races, lost replies, crashes and restarts, the longest possible list, of 719 guests, and the longest text that a request can hold.
- Everything that the page shows and does, such as warning the host before a move or a tick changes sizes or a choice shrinks the design in the chair, offering the right guests in "Add a guest", telling someone what she'd lose by leaving, marking the turn of someone who has left, keeping expected times off paper, calling nobody during a break and saying when it ends, keeping her typing, and drawing Arabic names. Of the printout's layout, only that no sheet is blank is tested, in Chromium.

## Finding your way
src/ is the server, site/ is the page, and share/ is what both use. Start with src/trimming.stet, and then src/sitting_list.stet, src/night.stet and src/access.stet. The page calls what's exported from nights, invitations, guests, namesakes, turns, order, hosting, catching_up and leaving. src/timetable.stet works out the listed and the expected times.

The page is built from Stet's own parts: its look, data_table, sortable, dialog, menus, tabs, toasts, combobox, drafts, avatar and icons. The hands and the bar of the evening are drawn here, since there's no part for either. "Add a guest" offers those who have joined in a plain select and not the combobox, so that choosing a person can't be mistaken for typing a name.

## Putting it online
Stet's pages are experimental, and `stet doc KNOWN.pages` lists their known bugs.

For a hosting service, run `stet release --verify --target x86_64-linux-gnu` and then `stet deploy docker`, which adds a Dockerfile and out/backup. Ship everything in out/, and give it these settings. `stet doc DEPLOY BACKUPS` has the rest.
- HOST=0.0.0.0 serves other machines, and PORT is 8080 by default. HOSTS lists the names that people call it by, separated by commas, such as henna.example.com or a router's nas.lan or nas.fritz.box. The server refuses any other, apart from an address or a local name such as localhost.
- STET_BEHIND_PROXY=https says that a proxy in front of it handles TLS. With no proxy, as on a local network, set it to `none`. Passwords and cookies then travel unencrypted.
- DATA is the folder that it saves in, which has to be on a disk that lasts. After the first start, set DATA_THERE=1, so that it won't start empty if that disk is missing. Back it up with `out/backup --from FOLDER --to NEW_FOLDER`, and never with cp.
- ADMIN_EMAIL and ADMIN_PASSWORD add an admin. Use an address that's yours, since its mail can reset the password. If no admin can sign in, a new address adds another.
- SMTP is the mail relay's HOST:PORT, and SMTP_LOGIN is user:password@HOST if it needs a login. MAIL_FROM is the sender's address, and SITE_URL is where a mail's links lead.
