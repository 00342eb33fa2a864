# Henna for Every Guest

This is the sitting list for a Moroccan bride's henna night, where one artist has only so long and every guest would like a turn. The host enters the artist's time, the bride's sitting and a few design sizes, and sends round one link. Each guest reserves a turn and chooses the largest design she'd like. When the evening is too full, the longest designs step down a size, latest reservation first, until everyone fits. The bride's time is never touched.

Each guest sees her own size and time, and the host and the artist see the whole order. NOTES.md has who may do what, and the finer rules.

## Try it
It's a web page and its server, written in Stet. To run it you need Stet and Node 22.15 or later, but no settings or data.

1. Start the server in this folder, and open http://127.0.0.1:8081 once it tells you to.

       stet run --watch

2. Press "Create an account", enter hind@example.com, the name Hind and a password such as `mint-tea-at-seven`, and press "Join". No mail is sent, so copy the code from the terminal, and press "Join" again.
3. Press "Host a night". Enter Salma as the bride's name, tomorrow's date, from 7:00 PM until 9:00 PM, and change the bride's minutes to 60. Keep the three sizes that are ticked: Small motif (10 minutes), Back of the hand (15) and Full hand (30). Press "Create the night".
4. Press "Copy the link", and then "Sign out".
5. Open the link, and create an account for Amal in the same way, with amal@example.com. Press "Accept the invitation", choose "Full hand", press "Reserve my turn", and sign out. Do the same for Badia, and then for Dounia.
6. Sign in as Hind, and open the night.

The guests have one hour, and Amal and Badia fill it with a full hand each. To make room for Dounia, her own design steps down first, and then Badia's.

| Sitting | What she sees as she reserves | What the order shows at the end |
|-|-|-|
| Salma | | 7:00 PM, the bride's sitting, 60 min |
| Amal | 8:00 PM, Full hand | 8:00 PM, Full hand, 30 min |
| Badia | 8:30 PM, Full hand | 8:30 PM, Back of the hand, 15 min |
| Dounia | 8:45 PM, Back of the hand | 8:45 PM, Back of the hand, 15 min |

## Running a night
**Invite everyone.** Send the link to the guests and the artist. Once the artist has joined, press "Make artist" beside her name, under "Guests". Use "Add a guest" for anyone who has no account. You can also reorder the guests, hold one to a smaller size, or take her off the list.

**Make the list final.** While the list is *open*, guests can reserve, change their size or give up their turn. It's *final* once you press "Make the list final" or the evening begins, and then only you can change it. A latecomer asks you, and you can add her while there's room. "Print" gives the artist the order on paper.

**Tick off each sitting as it ends,** starting with the bride's. You or the artist can do that, and it tells guests when they're next. A guest is *under way* when she isn't ticked off and every sitting before hers is, and she then keeps her design whoever else is added. Only the ticks say who that is, and never the clock.

**If the evening runs late,** each waiting guest is shown when she's expected, going by the latest tick. A sitting that overruns moves nobody's time until it's ticked off. To finish on time, press "Catch up" and say when the guest under way began. The delay is counted as *lost minutes*, and the waiting guests' designs are trimmed to the time that's left.

**For a break,** press "Catch up" and give the time that it ends. Nobody is called to the chair until then.

**If someone drops out,** she presses "Leave this night", which gives up her turn and leaves the link as it is. If she's still to sit on a final list, she has to ask you to take her turn off first.

## What's proved
`stet prove` shows that these hold for every night and every request. The rules in src/rules.stet, on how a saved night may change, are also checked as each change is saved.

**Everyone fits.** The bride sits first, and her minutes never go down while a guest is on the list. No two sittings overlap, and together with the lost minutes they fit in the artist's time. A guest of the night who has no turn can always reserve an offered size on an open list, so long as everyone would fit with the smallest design. The host can add someone on the same terms, even to a final list.

**Nobody gets a larger size than she asked for,** or than the host has limited her to. A size keeps its name while a guest's own reservation asks for it. If it's no longer offered, no change puts a longer one in its place, though the host can still correct its own minutes.

**Trimming is fair.** If a guest has been stepped down from a design, then nobody has a longer one, no later reservation has that one, and there's no room to undo the last step. Those who are ticked off or under way are left out of that comparison, though the last step may have been one of theirs, and a limit from the host isn't a step. A new list is fair, and no change makes a fair list unfair.

**A design that has begun is safe.** A sitting that's ticked off can't be resized or removed. While a guest stays under way, her design changes only if the host chooses her size. She's left with less than both her design and that size only if the host has agreed to the very size that she gets.

**Sizes don't change by a slip.** Making a tick changes nobody's size or listed time, and choosing the size that's already marked changes nothing. A move, or taking back a tick, changes sizes only if the list would otherwise be unfair, and only if the host has agreed. No move puts a waiting guest ahead of a ticked-off one whom she was behind.

**Running late drops nobody.** No guest is expected before her listed time, and no two expected sittings overlap. Catching up keeps every turn, and every design that's ticked off or under way. Only the host's catching up loses minutes or sets a break, and moving the start clears both. During a break, the server never tells a guest that it's her turn, and it tells the guest under way when the break ends.

**Only the right people change things.** Only the host edits or deletes her night, moves or limits a guest, or changes a final list. That opens again only when she reopens it, which she can do whenever its start is ahead and nothing is ticked off. Only she and the artist tick off sittings. A guest has at most one turn, which she can change or give up while the list is open, and she can't touch anyone else's reservation. Leaving takes out only the one who asked, and never changes a final list.

**Each person sees only her part.** Someone who hasn't joined a night, or has left it, can't tell that it exists unless she has its current link. A guest can't tell who has any other turn. The artist sees the names in the order, and which of those still to sit have left, but not who else has joined. Only the host is sent the link, or an email address, and only that of someone who has joined and shares her name.

### Where the proofs stop
- They're about calls that return, so a crash or a failed disk can still lose a request. They trust Stet's sign-in, its store and its time zones.
- They count in minutes from the evening's start, and say nothing about the screens.
- They go by the ticks. If an earlier sitting hasn't been ticked off, even the bride's, the guest in the chair is trimmed like any other when the host changes the list, and the evening can then run late.
- Nights that an earlier release saved aren't checked. One may have an unfair list, until its sizes are next worked out. It may also have a longer size in place of one that a guest asked for, a dropped size whose name was forgotten, or an open list that keeps the turn of someone who has left, until the host takes it off or next reopens the list.
- Who sees what is proved for people who are signed in, and for the requests that src/privacy.stet lists, which today is all that concern a saved night. It says nothing of timing. For email addresses it leaves out the two lines that hand `namesakes.addresses_for` the caller and the accounts.
- The host can bring up the address of anyone who has joined, by adding a turn under the same name.
- Other guests' sizes aren't hidden. A guest can tell how many turns there are and how full the evening is, and her own times tell her something of the others' sizes, the ticks and the lost minutes.

## What's only tested
**The screens** are tested by opening the real page in a tab for each person. That covers what they show and say, the warnings, names in Arabic, and what's kept off paper. Of the printout's layout, the only test is that no sheet is blank. src/example.tests follows the example above.

**Clock times** are only tested. That includes turning them into minutes and back, when a night counts as past, the minute that a tick gets, and the times that are suggested for catching up.

**That people are shown what the list has** is tested by src/model.tests, which compares the server with a plain model after each of many random requests. It's also only tested that the host's other requests aren't refused needlessly, that a catch-up saves what she was shown, that ticks wait for a final list, and that a guest is called when her turn has come.

**Links and names** are only tested. Joining takes the current link, someone who is removed can't come back by the old one, and the right address is shown beside each of two guests who share a name. src/access.tests tries every route, even one that's added later, as a stranger, a guest, the artist and an admin.

Tests also cover races, lost replies, crashes, restarts and the longest possible list, of 719 guests, and that nobody's design shrinks because another guest gave up her turn. That only staff can set another person's name isn't proved, but is checked as each change is saved.

## Working on it
    stet test      # runs the tests, and with --scripts also tries the built server
    stet prove     # proves the claims
    stet accept    # records the stored types, after they change

src/ is the server, site/ is the page, and share/ is what both use. Start with src/trimming.stet, and then src/sitting_list.stet, src/night.stet and src/access.stet. src/timetable.stet works out the times, and src/cues.stet says who is called. AGENTS.md has the habits to keep.

The page is built from Stet's own parts: its look, data_table, sortable, dialog, menus, tabs, toasts, combobox, drafts, avatar and icons. The hands and the bar of the evening are drawn here, since there's no part for either. "Add a guest" offers those who have joined in a plain select and not the combobox, so that choosing a person can't be mistaken for typing a name.

## Putting it online
Stet's pages are experimental, and `stet doc KNOWN.pages` lists their known bugs.

For a hosting service, run `stet release --verify --target x86_64-linux-gnu` and then `stet deploy docker`, which adds a Dockerfile and out/backup. Ship everything in out/, and give it these settings. `stet doc DEPLOY BACKUPS` has the rest.
- HOST=0.0.0.0 serves other machines, and PORT is 8080 by default. HOSTS lists the names that people call it by, separated by commas, such as henna.example.com or a router's nas.lan or nas.fritz.box. The server refuses any other, apart from an address or a local name such as localhost.
- STET_BEHIND_PROXY=https says that a proxy in front of it handles TLS. With no proxy, as on a local network, set it to `none`. Passwords and cookies then travel unencrypted.
- DATA is the folder that it saves in, which has to be on a disk that lasts. After the first start, set DATA_THERE=1, so that it won't start empty if that disk is missing. Back it up with `out/backup --from FOLDER --to NEW_FOLDER`, and never with cp.
- ADMIN_EMAIL and ADMIN_PASSWORD add an admin. Use an address that's yours, since its mail can reset the password. If no admin can sign in, a new address adds another.
- SMTP is the mail relay's HOST:PORT, and SMTP_LOGIN is user:password@HOST if it needs a login. MAIL_FROM is the sender's address, and SITE_URL is where a mail's links lead.

An admin is optional, and looks after accounts at /people. Admins give site roles and can demote or disable each other, and staff can invite members and disable them. Neither can see into a night.
