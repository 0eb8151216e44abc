# Patch Request Desk

A web service for a building's wiring closets. Technicians see each patch panel as a live grid of free, cabled and claimed ports, and file requests to join two ports or pull a cable. A lead approves or rejects them, and approved moves are applied to the recorded cabling, which can be downloaded for an audit.

## Running it

    stet build
    LEAD_NAME=lee LEAD_PASSWORD='a long password' tmp/main

Open http://127.0.0.1:8080 and sign in as that lead.

1. Add a closet and its panels. A switch is a panel too. Add the technicians under "Manage who can use the desk".
2. Choose a port on a panel's grid to file a request. To move a desk, join its port to the new switch port, and the old cable is pulled when that's approved.
3. As a lead, open the first request in the Queue, and approve or reject it.
4. Download a closet's cabling from its page, as CSV.

| Setting | Meaning |
|-|-|
| `LEAD_NAME`, `LEAD_PASSWORD` | Adds a lead at startup. Each name is used only once, so this never resets a password |
| `DATA` | The folder for the data, `data` by default |
| `HOST`, `PORT` | Where it listens, 127.0.0.1 and 8080 by default |
| `STET_BEHIND_PROXY=https`, `HOSTS` | To serve other machines, put it behind an HTTPS proxy, and set these. `HOSTS` is the name that they call it by |

## What's proved

For every route, starting from an empty desk:
- No two pending requests claim the same port.
- A request is applied only if none that was filed earlier is still pending, and its ports' records are as they were when it was filed.
- Each port holds at most one cable, and every cable joins two different ports that exist.

For the functions that file a request, approve one and number the ports:
- Filing is refused only if the request doesn't name two different ports that exist, one of them is claimed, or there's nothing to do.
- Approving a pending request whose ports have changed rejects it, and moves no cable.
- Otherwise, approving the first in the queue applies it. That removes just the cables in its two ports, and a join adds just its own.
- A port's number and its row and column convert into each other exactly, on a grid of any allowed size.

The proofs take the store's word for how it keeps rows.

**Checked on every change, before it's saved:** only a lead decides a request or adds a closet or a panel, and the cabling changes only as a request is applied.

**Only tested:** signing in, reading the forms, what the pages and the sheet show, the events that tell a page to refresh, and surviving a crash.

**Not tested:** src/live.js, which refreshes an open page on those events, and how the pages look. Neither has been tried in a browser.

## The code

Start with src/desk.stet, which files and decides requests. src/state.stet has the stored data, src/guards.stet the checks on each change, and src/soundness.stet the terms that the proofs use. Most of the other files each serve a page or two.
