# Reviews

## 2027-01-07, after "Let a lead correct a panel's size" (79ccef9)

**No bug was found.**

### What was tried
All of it ran against the built server, over HTTP. There was no browser, so how the pages look is still untried.
- 9,000 random steps of filing by both forms, deciding, withdrawing, correcting sizes and killing the server. After each, every grid, both sheets and one request's page matched a separate model.
- Odd sizes, ports, names, tickets and passwords, and lists with quotes, tabs, stray line endings and huge ranges.
- A correction racing a request for the ports that it removes, a withdrawal racing a rejection, and two leads shutting each other out. Just one of each pair took effect.
- A stranger, a technician on a lead's routes, another site's form, a session from before a password was changed, and the settings for a proxy.
- A full 100 by 100 grid with the longest names (0.2 s), and a sheet of 120,000 cables (0.4 s).
- Each data file cut short or missing, and a second desk on the same folder. The desk either kept the latest approval or refused to start. The previous build refuses the data after a correction, as README.md says.

### For the owner to decide
Each of these was seen, and could hurt someone. The question in NOTES.md, on shrinking a panel past a port that's in use, is also still open.
1. **After a restore, a page that was left open can approve another request.** README.md says that request numbers are used again, and sessions survive. lee had request 61 open, joining PP-1 port 1 to SW1 port 1. The desk was restored to before it, and tam filed a new request 61, joining PP-1 port 2 to SW1 port 9. The old page's Approve applied that one, which lee had never seen. Should the steps to restore tell leads to reload their pages, or should the desk refuse this?
2. **One lead can undo another's correction without knowing.** NOTES.md says that the later size stands. lee had the form open at 2 rows and 24 columns, and max corrected the rows to 4. lee changed only the columns, to 12, and the panel became 2 rows of 12, with no warning. No page shows that it had 4, or who changed it. Cabled and claimed ports are safe from this.
3. **Restoring replaces a linked data folder with a plain one.** With `data` a link to another disk, README.md's commands moved the link into backups/, and unpacked into a new folder where the link had been. The desk ran with the right data, but no longer on that disk, and nothing said so. With `DATA=data/`, they stopped at "Not a directory", and restored nothing.
4. **`LEAD_NAME` can add a person whose name looks like another's.** With a technician `ann lee`, starting with `LEAD_NAME='ann  lee'` (two spaces) added a lead, and a page shows the two names alike. NOTES.md says that such a name is refused, as it is on the People page. It's the server library's way of starting, and only whoever runs the desk can do it, so it isn't counted as a bug.
