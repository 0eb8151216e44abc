# Notes

## Open questions
- **What happens when a lead approves a request out of turn?** The spec says only that approvals take effect in filing order. Here the approval is refused, and the lead is told which request comes first. It isn't held to be applied later. There's one queue for the whole building, and a request can be rejected at any time.
- **Does a join claim the far ends of the cables that it replaces?** Here it doesn't: a request claims only the two ports that it names. So an approval can free a port that a later request names, and approving that one then rejects it.
- **Who may use the desk?** The spec names technicians and a lead, but no way to join. Here nobody signs up alone: a lead adds each person.

## Rules that must always hold
1. While my request is pending, no other pending request claims either of its ports.
2. Approvals take effect in the order the requests were filed.
3. If my request's ports changed after I filed it, approving it rejects it, and no cable moves.
4. Each port holds at most one cable, and every cable joins two different ports that exist.
5. A port's number and its row and column always convert into each other exactly.
6. The recorded cabling changes only when a lead approves a request, and only as that request says.
