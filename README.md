# Henna for Every Guest

The sitting list for a Moroccan bride's henna night. The host enters the artist's time, the bride's sitting and a few design sizes, and sends round one link. Guests reserve a turn and choose the largest design they'd like. When the evening is too full, the longest designs step down a size, latest reservation first, until everyone fits.

Each guest sees her current size and time. The artist sees the whole order, can print it, and can tick off sittings so that guests know when they're next. NOTES.md has who may do what, and the rules that SPEC.md doesn't give.

## Starting it
It's a web page and its server, written in Stet, and needs Node 22.15 or later to develop.

    stet run --watch    # serves it at http://127.0.0.1:8081, and prints the mail that it would send
    stet test           # runs the tests, and with --scripts also tries the built server
    stet prove          # proves the claims
    stet accept         # records the stored types, after they change

It needs no settings or data. Create an account with the code that's printed, and press "Host a night". To try it as a guest, open the invitation link in a private window.

An admin is optional, and looks after accounts at /people. Admins give site roles and can demote or disable each other, and staff can invite members and disable them. Neither can see into a night.

## What's proved
For every sitting list (src/sitting_list.stet, src/trimming.stet, src/timetable.stet):
- The bride has her whole sitting, first. No two sittings overlap, and together they fit in the artist's minutes.
- No guest has a larger size than she asked for, and no account has two turns.
- The list takes a new guest, in a size that's offered, exactly when everyone still to sit would fit with the smallest design.
- After a reservation, a removal, or a change of size or of minutes, the trimming is fair. If a guest has been stepped down from a design, nobody still to sit has a longer one, and no later reservation has that one. There's no room to undo the last step. A limit that the host has set counts as what the guest wants.
- Moving a turn or ticking one off changes nobody's design.

For every mutation on the server, and checked again as each is saved (src/rules.stet):
- The bride's minutes never go down while a guest is on the list.
- Once the list is final, only the host changes anyone's turn.
- A final list opens only by a change that's the host's and does nothing else. So moving the evening, or taking back a tick, never opens it.
- Nobody reserves under another guest's account or changes what that guest asked for, and only she or the host can remove her turn.
- Only the host edits or deletes her night, and only she and the artist tick off sittings.

## What's only tested
- Turning the host's date and times into the artist's minutes and the moment that the evening begins, and minutes back into clock times.
- That the server passes each request to the list as it was sent, and lets through all that it should.
- That the host can reopen a list just when its start is ahead and nothing is ticked off, that "Reopen the list" is the only button that does so, and that an open list stays open until its start.
- Who sees what. Nights are private rows that only src/access.stet hands out, and tests try every route as a stranger, a guest, the artist and an admin. A guest can tell how full the evening is, and something of others' sizes from her own time.
- That nobody's design shrinks because another guest gave up her turn.
- Races, lost replies, crashes and restarts, and the longest possible list, of 719 guests.
- Everything that the page shows. The printout's layout isn't tested.

## Finding your way
src/ is the server, site/ is the page, and share/ is what both use. Start with src/trimming.stet, and then src/sitting_list.stet, src/night.stet and src/access.stet. The page calls what's exported from nights, invitations, guests, turns, order and hosting.

The page is built from Stet's own parts: its look, data_table, sortable, dialog, menus, tabs, toasts, combobox, avatar and icons. The hands and the bar of the evening are drawn here, since there's no part for either.

## Putting it online
Stet's pages are experimental, and `stet doc KNOWN.pages` lists their known bugs.

For a hosting service, run `stet release --verify --target x86_64-linux-gnu` and then `stet deploy docker`, which adds a Dockerfile and out/backup. Ship everything in out/, and give it these settings. `stet doc DEPLOY BACKUPS` has the rest.
- HOST=0.0.0.0 serves other machines, and PORT is 8080 by default. HOSTS lists the names that people call it by, separated by commas, such as henna.example.com or a router's nas.lan or nas.fritz.box. The server refuses any other, apart from an address or a local name such as localhost.
- STET_BEHIND_PROXY=https says that a proxy in front of it handles TLS. With no proxy, as on a local network, set it to `none`. Passwords and cookies then travel unencrypted.
- DATA is the folder that it saves in, which has to be on a disk that lasts. After the first start, set DATA_THERE=1, so that it won't start empty if that disk is missing. Back it up with `out/backup --from FOLDER --to NEW_FOLDER`, and never with cp.
- ADMIN_EMAIL and ADMIN_PASSWORD add an admin. Use an address that's yours, since its mail can reset the password. If no admin can sign in, a new address adds another.
- SMTP is the mail relay's HOST:PORT, and SMTP_LOGIN is user:password@HOST if it needs a login. MAIL_FROM is the sender's address, and SITE_URL is where a mail's links lead.
