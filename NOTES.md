# Notes

## Open questions
- **Should the other forms forgive a double click too?** Filing, deciding and withdrawing do. Adding a closet, a panel or a person twice adds one, but the second reply says that the name is taken. Changing a password twice changes it, but the second reply asks the person to sign in.

## Rules that must always hold
1. While my request is pending, no other pending request claims either of its ports.
2. Approvals take effect in the order the requests were filed.
3. If my request's ports changed after I filed it, approving it rejects it, and no cable moves.
4. Each port holds at most one cable, and every cable joins two different ports that exist.
5. A port's number and its row and column always convert into each other exactly.
6. The recorded cabling changes only when a lead approves a request, and only as that request says.
7. Filing, deciding or withdrawing twice in a row does no more than doing it once.
8. Only the person who filed a request can withdraw it, and only a lead can approve or reject it.
9. A withdrawn request never moves a cable, and claims no port.

## Other rules
- Nobody signs up alone: a lead adds each person.
- Everyone who is signed in sees every closet, request and sheet, and may file a request. A lead may approve their own.
- A request claims only the two ports that it names, and not the far ends of the cables that it replaces. So if two desks swap ports by two joins, approving the first outdates the second, which has to be filed again.
- A pull names both ends of its cable, and claims both. It's refused if no cable joins them, and a join is refused if one already does.
- Someone who sends a join or a pull again, from the same port with the same far port, ticket and reason, is taken to their request if it's still pending. If anything differs, even in case, or someone else sends it, it's refused. Once the request is closed, the form is judged as a new one.
- The person who closed a request is taken to its page if they press the same button again, even an Approve that rejected it. Any other button, or another lead, is refused.
- If a request is refused for the state of its ports, what was typed comes back only in a form that would ask for the same move.
- A cable may join ports on one panel, or in different closets.
- There's one queue for the whole building. An approval out of turn is refused, and the lead is told which request comes first. A request can be rejected at any time.
- Approving a request whose ports have changed rejects it even if it isn't first in the queue. Until it's decided or withdrawn, it keeps its claims.
- A pending request's page has a Withdraw button for the person who filed it, and for nobody else. It works anywhere in the queue, even if the request's ports have changed, and affects no other request. The request stays in History as "Withdrawn", and its page says who withdrew it and when.
- Anyone else who tries to withdraw a request gets 403, even a lead, and its filer gets 409 once it's decided. A lead who approves or rejects a withdrawn request gets 409, and is told that it was withdrawn.
- A decision or a withdrawal is final, so if two arrive together, just one takes effect. Requests, closets and panels are never edited or removed, and cabling that's already in place is recorded by filing requests.
- Ports are numbered from 1, left to right and then top to bottom. A panel has at most 100 rows and 100 columns.
- A port that's both cabled and claimed is shaded as claimed, and hovering over it tells of both.
- A new closet, person, or panel within its closet, is refused if its name is taken, ignoring case, extra spaces and invisible characters. Letters that look alike, such as a Latin and a Cyrillic a, still differ.
- A closet's or a panel's name and a ticket have at most 80 characters, and a reason 2,000. Each has to have one that can be seen.
- A closet's sheet is a CSV file with one row for each cable with an end in that closet, with the request and ticket that put it there. Free ports and pending requests aren't on it. So that a spreadsheet won't run or convert it, a name or a ticket begins with a ' if it has a digit, looks like a formula, or is true or false. A plain whole number of up to 11 digits, such as 12345, isn't marked, but one with a leading zero, such as 007, is.
- A lead chooses a person's first password, and so can sign in as them until they change it. Someone who forgets theirs needs a new account.
- A lead can shut out anyone but themselves, and let them back in. Their open pages stop refreshing at once, and their pending requests stay in the queue.
- After signing out, an open page may be told that something changed, but not what, until its stream ends shortly afterward.
- An open grid or queue also checks for changes every 30 seconds. If it gets no answer in 30 more, it warns that it may be out of date.
- Times are shown in UTC.
