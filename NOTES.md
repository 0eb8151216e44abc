# Notes

## Open questions
- **What happens when a lead approves a request out of turn?** The spec says only that approvals take effect in filing order. Here the approval is refused, and the lead is told which request comes first. It isn't held to be applied later. There's one queue for the whole building, and a request can be rejected at any time.
- **Does a join claim the far ends of the cables that it replaces?** Here it doesn't: a request claims only the two ports that it names. So an approval can free a port that a later request names, and approving that one then rejects it. That happens whenever two desks swap ports by two joins: the first leaves the other desk unplugged until its join is filed again.
- **May a technician withdraw their own request?** Here they can't, so a mistake holds its ports until a lead rejects it. They see that the port they chose already has a cable only after filing, unless they look at its grid.
- **Does a ' before most names and tickets suit the audit?** It's the only way for a CSV sheet to keep DEC-2041 from becoming a date, but Excel shows it. An Excel workbook would need none.
- **Who may use the desk?** The spec names technicians and a lead, but no way to join. Here nobody signs up alone: a lead adds each person.

## Rules that must always hold
1. While my request is pending, no other pending request claims either of its ports.
2. Approvals take effect in the order the requests were filed.
3. If my request's ports changed after I filed it, approving it rejects it, and no cable moves.
4. Each port holds at most one cable, and every cable joins two different ports that exist.
5. A port's number and its row and column always convert into each other exactly.
6. The recorded cabling changes only when a lead approves a request, and only as that request says.
7. Filing or deciding twice in a row does no more than doing it once.

## Other rules
- Everyone who is signed in sees every closet, request and sheet, and may file a request. A lead may approve their own.
- A pull names both ends of its cable, and claims both. It's refused if no cable joins them, and a join is refused if one already does.
- Someone who sends a join or a pull again, from the same port with the same far port, ticket and reason, is taken to their request if it's still pending. If anything differs, even in case, or someone else sends it, it's refused. Once the request is closed, the form is judged as a new one.
- The person who closed a request is taken to its page if they press the same button again, even an Approve that rejected it. Any other button, or another lead, is refused.
- If a request is refused for the state of its ports, what was typed comes back only in a form that would ask for the same move.
- A cable may join ports on one panel, or in different closets.
- Approving a request whose ports have changed rejects it even if it isn't first in the queue. Until it's decided, it keeps its claims.
- A decision is final. Requests, closets and panels are never edited or removed, and cabling that's already in place is recorded by filing requests.
- Ports are numbered from 1, left to right and then top to bottom. A panel has at most 100 rows and 100 columns.
- A port that's both cabled and claimed is shaded as claimed, and hovering over it tells of both.
- A new closet, person, or panel within its closet, is refused if its name is taken, ignoring case, extra spaces and invisible characters. Letters that look alike, such as a Latin and a Cyrillic a, still differ.
- A closet's or a panel's name and a ticket have at most 80 characters, and a reason 2,000. Each has to have one that can be seen.
- A closet's sheet has one row for each cable with an end in that closet, with the request and ticket that put it there. Free ports and pending requests aren't on it. So that a spreadsheet won't run or convert it, a name or a ticket begins with a ' if it has a digit, or looks like a formula.
- A lead chooses a person's first password, and so can sign in as them until they change it. Someone who forgets theirs needs a new account.
- A lead can shut out anyone but themselves, and let them back in. Their open pages stop refreshing at once, and their pending requests stay in the queue.
- An open grid or queue also checks for changes every 30 seconds. If it gets no answer in 30 more, it warns that it may be out of date.
- Times are shown in UTC.
