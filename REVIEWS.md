# Reviews

## 2027-01-07, after "Let a lead correct a panel's size" (79ccef9)

**No bug was found.**

### What was tried
All of it ran against the built server, over HTTP. There was no browser, so how the pages look is still untried.
- 9,000 random steps of filing by both forms, deciding, withdrawing, correcting sizes and killing the server. After each, every grid, both sheets and one request's page matched a separate model.
- Odd sizes, ports, names, tickets and passwords, and lists with quotes, tabs, stray line endings and huge ranges.
- A correction racing a request for the ports that it removes, a withdrawal racing a rejection, and two leads shutting each other out. Just one of each pair took effect.
- A stranger, a technician on a lead's routes, another site's form, a session from before a password was changed, and the settings for a proxy.
- A full 100 by 100 grid with the longest names (0.2 s), and a sheet of 120,000 cables (0.4 s).
- Each data file cut short or missing, and a second desk on the same folder. The desk either kept the latest approval or refused to start. The previous build refuses the data after a correction, as README.md says.

### For the owner to decide
Each of these was seen, and could hurt someone. The question in NOTES.md, on shrinking a panel past a port that's in use, is also still open.
1. **After a restore, a page that was left open can approve another request.** README.md says that request numbers are used again, and sessions survive. lee had request 61 open, joining PP-1 port 1 to SW1 port 1. The desk was restored to before it, and tam filed a new request 61, joining PP-1 port 2 to SW1 port 9. The old page's Approve applied that one, which lee had never seen. Should the steps to restore tell leads to reload their pages, or should the desk refuse this?
2. **One lead can undo another's correction without knowing.** NOTES.md says that the later size stands. lee had the form open at 2 rows and 24 columns, and max corrected the rows to 4. lee changed only the columns, to 12, and the panel became 2 rows of 12, with no warning. No page shows that it had 4, or who changed it. Cabled and claimed ports are safe from this.
3. **Restoring replaces a linked data folder with a plain one.** With `data` a link to another disk, README.md's commands moved the link into backups/, and unpacked into a new folder where the link had been. The desk ran with the right data, but no longer on that disk, and nothing said so. With `DATA=data/`, they stopped at "Not a directory", and restored nothing.
4. **`LEAD_NAME` can add a person whose name looks like another's.** With a technician `ann lee`, starting with `LEAD_NAME='ann  lee'` (two spaces) added a lead, and a page shows the two names alike. NOTES.md says that such a name is refused, as it is on the People page. It's the server library's way of starting, and only whoever runs the desk can do it, so it isn't counted as a bug.

## 2027-01-07, a second look at the same code (d55ba62)

**One bug was found,** in the steps to back up and restore, on a rare setup. None was found in requests, grids or sheets.

### Bug: with the data files linked to another disk, a backup succeeds but holds no cabling
package.stet lets an operator link part of the data folder to another disk, and name that disk in `MORE_DATA`. It speaks of a subfolder, but the desk has none, so there are only files to link. README.md doesn't mention `MORE_DATA`, and without it the desk refuses such links.

**Input.**
1. Record one cable, and stop the desk. Move `data/state.0` and `data/state.1` to a folder `disk`, and leave links to their full paths.
2. Start with `MORE_DATA="$PWD/disk" DATA_THERE=1`, as in each later start. Record a second cable, stop, and follow README.md's "To back up".
3. Either remove `disk`, as if it had failed, or start the desk, record a third cable and stop it.
4. Follow "To restore", and start the desk.

**The right answer** is a desk with two cables, since README.md says "Everything is then as it was at the backup". Failing that, the backup should have been refused.

**What it did.** Backing up and restoring both exited with 0, and printed no warning. The archive held the two links, and not the data. With `disk` gone, the desk refused to start ("the data folder doesn't contain a store"), and no copy of the cabling was left. With the third cable, it started with all three, so the restore had undone nothing.

### What else was tried
All of it ran against the built server, over HTTP. There's still no browser, so how the pages look is untried.
- 60 open streams, each time after 40 unrelated saves. All heard of a filing, an approval, a rejection, a withdrawal and a correction, and all ended when their owner was shut out.
- 30 callers reading full 100 by 100 grids, and two downloading sheets of 120,000 cables, during 727 approvals of 500 moves each. None failed or took over 0.5 s, and every sheet had the number of rows that whole requests would leave.
- Eight stops and kills under eight writers, with a log that grew to 762 MB and was rewritten. History's 675 pages had each of 67,409 requests once, with every withdrawal that had been confirmed. The slowest start took 3.1 s.
- Writes that fail for lack of room, by a limit on file size. A filing or an approval of 500 moves got 507 and changed nothing, before a restart or after it.
- A kill in the first 50 ms of a start, 25 times on each of the three older data folders. History was the same each time.
- Restoring, or removing the data folder, under a running desk. It confirmed no later write, though `/healthz` still gave 200.
- `LEAD_NAME` set to a technician or to a lead who is shut out. Neither gained anything.
- Closet names with slashes, quotes and line breaks in a download's name, formulas after a space, a line break or a `;` in a ticket, panel names with quotes in lists, bad page cursors, and people's names in several scripts, who could each file and withdraw.

### For the owner to decide
Each of these was seen. The four above, and the question in NOTES.md, are still open.
1. **A restore lets a shut-out lead back in, who can then shut out the others.** README.md says to shut out again anyone who has left, but the desk is open before that can be done. lee shut out max after a backup. After the restore, max's old cookie worked, and max shut out lee. Getting back in takes a restart with a new `LEAD_NAME`. Should the steps keep others from reaching the desk until that's done?
2. **An empty data folder is backed up without complaint,** as it would be if its disk weren't mounted. The 105-byte archive became the newest, so "To restore" chose it and exited with 0, and the desk then refused to start. The older archive was unharmed, but someone who keeps only the newest would have nothing.
3. **A swap that's filed as two requests cuts a desk off.** NOTES.md says that the first outdates the second. The first's page listed the other desk under "Left with no cable", but didn't say that a pending request for that desk would be spoiled. The lead approved both, the second was rejected, and that desk had no cable. Should the first's page name the requests that it would outdate?
4. **Nothing marks a request whose filer is shut out.** NOTES.md says that it stays in the queue. tam filed a pull and was shut out. Queue and the request's page showed it like any other, and approving it pulled the cable.
5. **A name can pass for another's.** NOTES.md allows letters that look alike. With `tam` on the desk, a lead could add `tаm` with a Cyrillic а, and the name is all that a request shows of its filer. Only a lead can do this.
