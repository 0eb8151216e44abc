# Notes

## Open questions
None.

## Rules that must always hold
1. While my request is pending, no other pending request claims any of its ports.
2. Approvals take effect in the order the requests were filed.
3. If any of my request's ports changed after I filed it, approving it rejects it, and no cable moves.
4. Each port holds at most one cable, and every cable joins two different ports that exist.
5. A port's number and its row and column always convert into each other exactly.
6. The recorded cabling changes only when a lead approves a request, and only as that request says.
7. Filing, deciding or withdrawing twice in a row does no more than doing it once.
8. Only the person who filed a request can withdraw it, and only a lead can approve or reject it.
9. A withdrawn request never moves a cable, and claims no port.
10. All of a request's moves are made, or none is, even across a crash. No page or sheet shows it half made.
11. Applying a request cuts off exactly the ports that its page lists under "Left with no cable".
12. Only a lead can correct a panel's size. A panel's name and closet never change, and no panel is removed.
13. A correction changes no other panel. One that's refused changes nothing, and says why.
14. A correction never removes a port that's cabled, or claimed by a pending request.
15. A page's button acts only on the request that the page showed.
16. A backup that succeeds holds the desk's data, and restoring it needs no other copy.
17. A refused backup or restore harms no data and no archive.

## Other rules
- Nobody signs up alone: a lead adds each person.
- Everyone who is signed in sees every closet, request and sheet, and may file a request. A lead may approve their own.
- A request holds 1 to 500 moves, and names no port twice. It has one number and one place in the queue, and is approved, rejected or withdrawn whole. Approving it pulls every cable in its ports, and makes all of its joins.
- A request claims only the ports that it names, and not the far ends of the cables that it replaces. So if two desks swap ports by two separate requests, approving the first outdates the second.
- A pull names both ends of its cable, and claims both. It's refused if no cable joins them, and a join is refused if one already does. Each move of a list is judged against the present cabling and claims, and not against what its other moves would do.
- Someone who sends the same moves again, in the same order and direction and with the same ticket and reason, is taken to their request if it's still pending. It doesn't matter how the moves were written, or on which form. If the ticket or the reason differs, even in case, or someone else sends it, it's refused. Once the request is closed, the form is judged as a new one.
- The person who closed a request is taken to its page if they press the same button again, even an Approve that rejected it. Any other button, or another lead, is refused.
- If a restore has given a request's number to another, Approve, Reject and Withdraw on the old page get 409, and say that it's out of date, whoever filed the new one and even if it's closed. If no request has the number, they get 404. Requests are told apart by all that was filed, including who filed it and the millisecond. A call to those addresses with no fields acts on the number.
- The other forms don't forgive a double click. Adding a closet, a panel or a person twice adds one, and the second reply says that the name is taken. Changing a password twice changes it, and the second reply asks the person to sign in.
- If a request from a port's page is refused, what was typed comes back only in a form that would ask for the same move. A ticket or a reason that's blank or too long gets 400, in the same words as for a list, and the move is judged only once both are allowed. A form of over 64 KiB, which the page's own limits don't let a browser send, gets 413.
- If anything is wrong with a list, its ticket or its reason, nothing is filed. The form comes back as typed, with one reason for each faulty line. The status is 409 if the only faults are claimed ports, ports already joined or pulls of no cable, and otherwise 400.
- A port that's named twice is the later line's fault. A line that would take the request past 500 moves is faulty too. Such a line, or one that can't be read as moves, names no port and isn't counted, so it puts no later line at fault.
- A name in a list matches ignoring case, extra spaces and invisible characters. If old data has two names that match it, the line is refused.
- A request's page lists each move and what its ports held when filed, and while it's pending marks each port that has changed since. Under "Left with no cable" it lists each port that had a cable at filing and would have none afterward, including both ends of a pull. With none, it has no such heading.
- Queue and History have one row for a request, with the count of its moves if there are several.
- A cable may join ports on one panel, or in different closets.
- There's one queue for the whole building. An approval out of turn is refused, and the lead is told which request comes first. A request can be rejected at any time.
- Approving a request whose ports have changed rejects it even if it isn't first in the queue. Until it's decided or withdrawn, it keeps its claims.
- A pending request's page has a Withdraw button for the person who filed it, and for nobody else. It works anywhere in the queue, even if the request's ports have changed, and affects no other request. The request stays in History as "Withdrawn", and its page says who withdrew it and when.
- Anyone else who tries to withdraw a request gets 403, even a lead, and its filer gets 409 once it's decided. A lead who approves or rejects a withdrawn request gets 409, and is told that it was withdrawn.
- A decision or a withdrawal is final, so if two arrive together, just one takes effect. Requests and closets are never edited or removed, and cabling that's already in place is recorded by filing requests.
- Ports are numbered from 1, left to right and then top to bottom. A panel has at most 100 rows and 100 columns.
- A panel's page has the form "Correct its size" for a lead, and for nobody else. A correction takes effect at once, redraws open grids, and isn't in Queue or History. Sending the size that the panel already has succeeds, and changes nothing. If two leads send different sizes, the later one stands.
- Ports keep their numbers when a size is corrected. Moving to another row or column isn't a change to a port, and outdates no request. New ports are free, even if the panel once had them.
- A correction that would remove a cabled or claimed port gets 409, and names the highest such port. That includes a claim by a request whose ports have changed.
- A port that was only used in the past can be removed. Its page then gets 404, and requests' pages still name it, but with no link.
- A port that's both cabled and claimed is shaded as claimed, and hovering over it tells of both. Of the request's moves, it tells only of that port's.
- A new closet, person, or panel within its closet, is refused if its name is taken, ignoring case, extra spaces and invisible characters. Letters that look alike, such as a Latin and a Cyrillic a, still differ. A name in `LEAD_NAME` is the exception, and may differ from another only in its spaces.
- A closet's or a panel's name and a ticket have at most 80 characters, and a reason 2,000. Each has to have one that can be seen.
- A closet's sheet is a CSV file with one row for each cable with an end in that closet, with the request and ticket that put it there. Free ports and pending requests aren't on it. So that a spreadsheet won't run or convert it, a name or a ticket begins with a ' if it has a digit, looks like a formula, or is true or false. A plain whole number of up to 11 digits, such as 12345, isn't marked, but one with a leading zero, such as 007, is.
- A lead chooses a person's first password, and so can sign in as them until they change it. Someone who forgets theirs needs a new account.
- A lead can shut out anyone but themselves, and let them back in. Their open pages stop refreshing at once, and their pending requests stay in the queue.
- After signing out, an open page may be told that something changed, but not what, until its stream ends shortly afterward.
- An open grid or queue also checks for changes every 30 seconds. If it gets no answer in 30 more, it warns that it may be out of date.
- Times are shown in UTC.
