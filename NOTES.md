# Notes

## Open questions
None.

## Rules that must always hold
1. While my request is pending, no other pending request claims any of its ports.
2. Approvals take effect in the order the requests were filed.
3. If any of my request's ports changed after I filed it, approving it rejects it, and no cable moves.
4. Each port holds at most one cable, and every cable joins two different ports that exist.
5. A port's number and its row and column always convert into each other exactly.
6. Only a lead can approve or reject a request. The recorded cabling changes only by an approval, and only as that request says.
7. All of a request's moves are made, or none is, even across a crash. No page or sheet shows it half made.
8. Applying a request cuts off exactly the ports that its page lists under "Left with no cable".
9. Only the person who filed a request can withdraw it. It then claims no port, and never moves a cable.
10. Filing, deciding or withdrawing twice in a row does no more than doing it once.
11. A page's button acts only on the request that the page showed.
12. A panel is never removed, and only its size can change, when a lead corrects it. A correction changes no other panel, and never removes a port that's cabled, or claimed by a pending request. One that's refused changes nothing, and says why.
13. A backup that succeeds holds the desk's data, and restoring it needs no other copy. A refused backup or restore harms no data and no archive.

## Other rules

### People
- Nobody signs up alone. A lead adds each person and chooses their first password, and so can sign in as them until they change it. Changing it ends their earlier sessions. Someone who forgets theirs needs a new account.
- Everyone who is signed in sees every closet, request and sheet, and may file a request. A lead may approve their own.
- A lead can shut out anyone but themselves, and let them back in. Their open pages stop refreshing at once, and their pending requests stay in the queue.

### Names and texts
- A closet's or a panel's name and a ticket have at most 80 characters, and a reason 2,000. Each has to have one that can be seen.
- A new closet, person, or panel within its closet, is refused if its name is taken, ignoring case, extra spaces and invisible characters. Letters that look alike, such as a Latin and a Cyrillic a, differ. A name in `LEAD_NAME` may differ from another only in its spaces.
- A name in a list of moves is matched in the same way. If old data has two names that match it, the line is refused.

### Filing
- A cable may join ports on one panel, or in different closets.
- A request claims only the ports that it names, and not the far ends of the cables that it replaces. So if two desks swap ports by two separate requests, approving the first outdates the second.
- A pull names both ends of its cable, and claims both. Each move of a list is judged against the present cabling and claims, and not against what its other moves would do.
- A refused form gets 409 if its only faults are claimed ports, ports already joined or pulls of no cable, and otherwise 400.
- On a port's page, what was typed comes back only in a form that would ask for the same move, and the move is judged only once the ticket and the reason are allowed. A form of over 64 KiB gets 413.
- A refused list comes back as typed, with what's wrong with its ticket and its reason, and then one reason for each faulty line.
- A port that's named twice is the later line's fault. A line that would take the request past 500 moves is faulty too. Such a line, or one that can't be read as moves, names no port and isn't counted, so it puts no later line at fault.

### Deciding and withdrawing
- There's one queue for the whole building. A request has one number, and one row in Queue and in History, which counts its moves if there are several. An approval out of turn is refused, and the lead is told which request comes first.
- Approving a request whose ports have changed rejects it even if it isn't first in the queue. Until it's decided or withdrawn, it keeps its claims.
- A request's page lists each move and what its ports held when filed, and while it's pending marks each port that has changed since. Under "Left with no cable" it lists each port that had a cable at filing and would have none afterward, including both ends of a pull. With none, it has no such heading.
- **Withdrawing.** Only its filer has a pending request's Withdraw button, which works anywhere in the queue, even if the ports have changed. Anyone else gets 403, even a lead, and the filer gets 409 once it's decided. The request stays in History as "Withdrawn", and its page says who withdrew it and when. A lead who then approves or rejects it gets 409, and is told that it was withdrawn.
- **Sending something twice.** Someone who sends the same moves again, in the same order and direction and with the same ticket and reason, is taken to their request if it's still pending, however the moves were written and on whichever form. If the ticket or the reason differs, even in case, or someone else sends it, it's refused. Once the request is closed, the form is judged as a new one. The person who closed it is taken to its page if they press the same button again, even an Approve that rejected it. Any other button, or another lead, is refused, so of two different ones that arrive together, just one takes effect.
- If a restore has given a request's number to another, Approve, Reject and Withdraw on the old page get 409, and say that it's out of date, whoever filed the new one and even if it's closed. If no request has the number, they get 404. Requests are told apart by all that was filed, including who filed it and the millisecond. A call to those addresses with no fields acts on the number.

### Panels and sheets
- A panel has at most 100 rows and 100 columns.
- A port that's both cabled and claimed is shaded as claimed, and hovering over it tells of both. Of the request's moves, it tells only of that port's.
- **Correcting a size.** Only a lead has the form. A correction redraws open grids, isn't in Queue or History, and outdates no request, even if a port moves to another row or column. If two leads send different sizes, the later one stands. One that would remove a port in use gets 409, and names the highest such port, even if it's claimed by a request whose ports have changed. A port that was only used in the past can be removed: its page then gets 404, requests' pages name it with no link, and if it's added again, it's free.
- A closet's sheet has one row for each cable with an end in that closet, with the request and ticket that put it there. Free ports and pending requests aren't on it. So that a spreadsheet won't run or convert it, a name or a ticket begins with a ' if it has a digit, looks like a formula, or is true or false. A plain whole number of up to 11 digits, such as 12345, isn't marked, but one with a leading zero, such as 007, is.

### Open pages
- An open grid or queue also checks for changes every 30 seconds. If it gets no answer in 30 more, it warns that it may be out of date.
- After signing out, an open page may be told that something changed, but not what, until its stream ends shortly afterward.
- Times are shown in UTC.
