# Patch Request Desk

The desk is a web service that records which ports are cabled together in a building's wiring closets. A technician sees each patch panel as a live grid of free, cabled and claimed ports, and files a request to join two ports or to pull a cable. A lead approves or rejects each request, and an approval changes the recorded cabling. Before an audit, anyone at the desk can download a closet's cabling as a sheet.

## Running it

Build the desk, and start it with its first lead:

    stet build
    LEAD_NAME=lee LEAD_PASSWORD='a long password' tmp/main

### An example

This records one cable on an empty desk.

1. Open http://127.0.0.1:8080, and sign in as `lee` with `a long password`.
2. Under "Add a closet", type the name `IDF-2`, and press "Add closet".
3. On the closet's page, type the name `PP-1`, leave it at 2 rows and 24 columns, and press "Add panel". Follow the link "IDF-2" back, and add `SW1` in the same way. A switch is a panel too.
4. Follow "IDF-2" and then "PP-1", and choose port 1 on the grid.
5. Choose the panel `SW1`, type the port `5`, the ticket `4711` and the reason `new desk`, and press "Request join". You're now on the page of request 1, and both ports are claimed.
6. Press "Approve". The request's status becomes "Approved and applied".
7. Follow "Closets", "IDF-2" and "Download its cabling (CSV)". The sheet has a row for the cable:

       Closet,Panel,Port,Row,Column,Far closet,Far panel,Far port,Far row,Far column,Request,Ticket
       'IDF-2,'PP-1,1,1,1,'IDF-2,'SW1,5,1,5,1,4711

   The `'` keeps a spreadsheet from taking a name for a number or a date.

From day to day, technicians file the requests, and a lead opens each one from the Queue, oldest first. A lead adds them under "Manage who can use the desk", on the Closets page. To move a desk, join its port to the new switch port, and the old cable is pulled when that's approved. If you filed a request by mistake, press "Withdraw" on its page.

### Settings

| Setting | Meaning |
|-|-|
| `LEAD_NAME`, `LEAD_PASSWORD` | Adds a lead at startup. Each name is used only once, so this never resets a password |
| `DATA` | The folder for the data, `data` by default |
| `MORE_DATA` | If files in the data folder are links to another disk, the folder that they lead into |
| `DATA_THERE=1` | Refuses to start if the data is missing. Set it for every start after the first, since without it a lost or mistyped folder starts an empty desk |
| `HOST`, `PORT` | Where it listens, 127.0.0.1 and 8080 by default |
| `STET_BEHIND_PROXY=https`, `HOSTS` | To serve other machines, put it behind an HTTPS proxy, and set these. `HOSTS` is the name that they call it by |

## Filing several moves

To swap desks, replace a switch or record a whole panel, follow "File several moves" on the closet's page. Write a line for each move, with its action, panel, port, far panel and far port. After the example above, this list pulls its cable and adds 25 others:

    pull, PP-1, 1, SW1, 5
    join, PP-1, 2, SW1, 6
    join, PP-1, 25-48, SW1, 25-48

- Both panels are in the form's closet, unless a sixth field names the far panel's.
- Commas separate the fields, or tabs if the line has any, so rows can be pasted from a spreadsheet. A field may be quoted as in CSV. Case, extra spaces and blank lines don't matter.
- A range, from low to high, stands for one move for each port, paired in order.
- A request holds 1 to 500 moves, and names no port twice. It's approved, rejected or withdrawn whole. Its page lists the ports that it would leave with no cable.
- **The form can be up to 2 MiB** as the browser sends it, which fits 500 lines with the longest names. A larger one gets 413.

## Correcting a panel's size

If a grid doesn't match the panel on the wall, a lead can change its rows and columns under "Correct its size" on the panel's page. That takes effect at once. Ports keep their numbers, along with their cables and requests, so a panel that shrinks loses its highest ports. **That's refused while one of those is cabled or claimed.** First have the cable pulled, or the request rejected or withdrawn.

## Backups

**The desk makes no backups itself,** and its data folder is the only record of the cabling. Back it up regularly, and before an upgrade, since an older build may refuse newer data. A build from before requests could hold several moves refuses the data once this one has saved a request, and one from before sizes could be corrected refuses it after the first correction.

Run these steps in sh or bash, as the user who runs the desk, in the folder that you start it from. If you give the desk a `DATA`, set it in your shell too.

### To back up

1. Stop the desk, with Ctrl-C or `kill`, and wait until it has exited. A copy of a running desk may be incomplete.
2. Save the data as a dated archive in backups/. This follows links, so the archive holds the data itself. If the data isn't there, as when its disk isn't mounted, it says so and adds no archive.

       (
         refuse() { rm -f backups/unfinished; echo "Not backed up: $1" >&2; exit 1; }
         folder=${DATA:-data}
         for file in "$folder/state.0" "$folder/state.1"; do
           [ -f "$file" ] && [ -s "$file" ] || refuse "$file is missing or empty. Is its disk mounted?"
         done
         mkdir -p backups && chmod 700 backups &&
         tar -czhf backups/unfinished --exclude=./lost+found -C "$folder" . &&
         mv backups/unfinished "backups/desk-$(date -u +%Y%m%dT%H%M%SZ).tar.gz" ||
         refuse "the archive couldn't be made."
       )

3. Start the desk again, with `DATA_THERE=1 tmp/main`.
4. Copy the archive to another machine. Keep it private, since it has the hashes of everyone's passwords.

The desk can't see these archives, so its log still says at each start that it knows of no backup.

### To restore

1. Stop the desk, if it's running, and anything that would start it again. If this machine has lost the archive, copy it back into backups/. If the data belongs on another disk, see that it's mounted.
2. Restore the newest archive, or set `backup` to an older one in the first line. This refuses an archive that's cut short or lacks the data, and then changes nothing. Otherwise it copies the present data to a folder backups/replaced-…, and prints where it puts each file. If it's interrupted, run it again.

       backup=$(ls backups/desk-*.tar.gz | tail -n 1) && (
         refuse() { echo "Not restored: $1" >&2; exit 1; }
         real() { readlink -f "$1" || echo "$1"; }
         place() { real "$folder/${1##*/}"; }
         umask 077
         folder=$(real "${DATA:-data}")
         work=$(mktemp -d backups/work-XXXXXX) && mkdir "$work/new" "$work/old" || exit
         trap 'for file in "$work"/new/state.*; do rm -f "$(place "$file").new"; done; rm -rf "$work"' EXIT

         gzip -t "$backup" && tar -xzf "$backup" -C "$work/new" || refuse "$backup couldn't be unpacked."
         find "$work/new" -type l -delete
         for file in "$work/new/state.0" "$work/new/state.1"; do
           [ -f "$file" ] && [ -s "$file" ] || refuse "$backup lacks the desk's data. Try an older one."
         done

         mkdir -p "$folder" || refuse "$folder couldn't be made. Is its disk mounted?"
         for file in "$folder"/state.*; do
           [ ! -e "$file" ] || cp -pRL "$file" "$work/old" || refuse "$file couldn't be kept."
         done
         for file in "$work"/new/state.*; do
           cp -pR "$file" "$(place "$file").new" || refuse "the data couldn't be written."
         done
         rmdir "$work/old" 2>/dev/null ||
         mv "$work/old" "backups/replaced-$(date -u +%Y%m%dT%H%M%SZ)-${work##*-}" || exit

         for file in "$work"/new/state.*; do
           to=$(place "$file") && mv "$to.new" "$to" && echo "Restored $to" || exit
         done
         for file in "$folder"/state.*; do
           [ -e "$work/new/${file##*/}" ] || rm -r "$file" || exit
         done
       )

   It replaces only the desk's own files, state.*. If the data folder or a file in it is a link, the link stays, and the data goes where it leads. But a file that's linked into a folder that has gone comes back as a plain file.

3. **Don't open the desk yet.** Anyone who was shut out after the backup has their access back, and a lead among them could shut you out. Start it where only this machine can reach it, with `env -u STET_BEHIND_PROXY -u HOSTS HOST=127.0.0.1 PORT=8081 DATA_THERE=1 tmp/main`. If 8081 is the desk's usual port, or a proxy or a tunnel leads to it, choose another. Anyone who can log in to this machine can still reach it, so first take that away from those who have left, and end their sessions.
4. Have a lead sign in at http://127.0.0.1:8081, on this machine or through `ssh -L 8081:127.0.0.1:8081`, with the password that they had at the backup. Under "Manage who can use the desk", they press "Shut out" for each person who has left or was shut out since. If no remaining lead can sign in, repeat step 3 with a new `LEAD_NAME` and `LEAD_PASSWORD`.
5. Stop the desk, and start it at its usual address, with `DATA_THERE=1 tmp/main` and your usual settings.

Everything else is then as it was at the backup, including passwords and who is signed in. So file any later moves again. Request numbers that were given out after the backup will be used again, but a page that was left open can't act on the request that takes its number.

### What isn't checked

The steps check that the two numbered data files, state.0 and state.1, are there and aren't empty, and that an archive unpacks. They don't look inside those files. So they won't notice damage within one, a copy of a running desk, or the wrong desk's data, such as an empty desk that was started without `DATA_THERE=1`. Keep older archives too. To be sure of one, restore it with `DATA` set to a spare folder, start a desk there as in step 3, and look at its sheets. Then put `DATA` back as it was.

## What's proved

The proofs hold whatever is sent to a desk that started empty. They take the libraries' word for how rows are kept, and for who is signed in with what role. They begin after a form has been read, and end before a page is drawn. Apart from the port numbers, they don't rule out a panic, which fails that call and saves nothing.

The rules on claims, order, cabling, who is cut off, leads, withdrawals and the ports that a panel may lose are also checked before each change is saved. It's proved that nothing sent to the desk fails those checks, and tests break each one on purpose, to see that it works.

### Filing a request

These are proved:
- No two pending requests claim the same port, and no request names a port twice.
- Someone who files the very same request that they have pending gets its number, and nothing changes.
- Any other request is refused whole if one of its moves is faulty. Otherwise it's saved with the moves, in order, and the reason and ticket that were given. A move is faulty if it doesn't name two different ports that exist, names a port that's claimed or that an earlier move names, joins ports that are already joined, or pulls a cable that isn't there.

It's only tested that a form or a typed list is read as the request that it means, that a blank ticket or reason is refused, and that a refused form comes back as it was typed, with each faulty line under its own number.

### Deciding or withdrawing it

These are proved:
- A request is applied only if none that was filed earlier is still pending, and none of its ports has changed since it was filed, even if it changed back.
- Approving a pending request rejects it if its ports have changed, and only then. Otherwise, approving the first in the queue applies it, and approving a later one is refused.
- Any pending request can be rejected. The person who filed one can always withdraw it, and then nothing claims its ports, and it's never applied.
- A request is never removed, and changes only once, when it's decided or withdrawn. That changes no other request.
- Once a request is closed, only the person who closed it can repeat what they did, and anything else is refused. Filing, deciding or withdrawing twice in a row works the second time if it did the first, and does no more than doing it once.

It's only tested that a button does what it says, to the request that its page showed, even after a restore, and that Queue and History list the right requests.

### The recorded cabling

These are proved:
- Each port holds at most one cable, and every cable joins two different ports that exist.
- The cabling changes only as a request is applied, and then just as it says: the cables in its ports go, and its joins add their own. One change makes all of its moves.
- A cable is pulled only if the request that pulls it recorded that cable when it was filed. A pull removes only the cable that it names.
- Applying a request cuts off exactly the ports on its list of those left with no cable.

It's only tested that a request's page shows that list, the cables that it recorded and the ports that have changed since, and that a sheet has each of its closet's cables in the right row and column.

### Panels and their grids

These are proved:
- A port's number and its row and column convert into each other exactly, on a grid of any allowed size.
- A closet never changes. A panel is never removed, and only its size can change.
- A correction is refused if the panel doesn't exist, or would lose a port that's cabled or claimed, and then nothing changes. Otherwise the panel gets the size that was given, and if it had that size already, nothing changes.
- A correction changes no other panel, no cable and no request, and the ports that it adds are free.

It's only tested that ports are numbered left to right and then top to bottom, that a grid shows each one in its place with its own cable, and that a name is refused if it's blank or looks like another. So are the form for a correction and what its refusals say, and that an open page refreshes, or warns when it can't.

### Who may do what

These are proved:
- Only a lead decides a request, adds a closet or a panel, or corrects a panel's size.
- A request is withdrawn only by the person whose name it was filed under.

It's only tested that a technician doesn't count as a lead, that a request has the names of the people who filed and closed it, and that no two people share a name, though package.stet does keep the code from renaming or removing an account. Signing in, adding people and shutting them out are only tested too. Those tests check that a stranger, or someone who is shut out, can't tell what the desk holds, and that a password is saved only as a hash.

### Keeping the data

Nothing here is proved. It's tested that several people can act at once, and that neither a crash nor a page or a sheet that's read meanwhile shows a request half made. Scripts open the data and press a page that earlier builds wrote. They also read the steps to back up and restore from this file, and run them with GNU tar, with linked, missing and empty files, a copy that fails, and a lead who was shut out after the backup.

### What isn't tested

How the pages look isn't tested, and nothing has been tried in a real browser. The tests use stand-ins that follow the pages' own links and press their buttons. The one for refreshing a page is skipped unless `nodejs` is installed.

## The code

Start with src/desk.stet, which files, decides and withdraws requests. These are the other files in src/:

| Job | Files |
|-|-|
| The stored data | state.stet, patch.stet, grid.stet |
| Making a request's moves, and correcting a size | cabling.stet, resizing.stet |
| The checks on each change | guards.stet |
| The terms that the proofs use, and the proof that doing something twice is harmless | soundness.stet, repeats.stet |
| Filing from a port's page or as a list, and what those forms share | filing.stet, list_filing.stet, move_list.stet, filing_form.stet |
| Queue and History, a request's page, and its buttons | queue.stet, request_page.stet, buttons.stet |
| Closets, grids, sheets and live updates | closets.stet, panels.stet, audit.stet, live.stet, live.js |
| Signing in, and managing people | accounts.stet, people.stet |
| Starting up, and what all of the pages share | main.stet, layout.stet, wording.stet, looks.stet, style.html |

Each rule that NOTES.md numbers is kept in one of these places:

| Rules | Where |
|-|-|
| 1 | The unique index `claimed`, in state.stet |
| 2, 3, 4, 6, 7, 8, 9 and 12 | guards.stet, whose comments give the numbers |
| 5 | The proofs in grid.stet |
| 10 | desk.stet, as repeats.stet proves |
| 11 | `close`, in buttons.stet |
| 13 | The steps under "Backups" |

A module's tests are in the .tests file of the same name, and the scripts in test/ run the built server. `stet test --scripts` runs them all, and `stet prove` checks the proofs. AGENTS.md says where the tests' helpers are.
