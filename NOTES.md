# Notes

## Rules that must always hold
1. Every morning, every employee has exactly one desk, and it has the equipment that they need.
2. No desk ever has two occupants: it's emptied before anyone moves into it.
3. No night has more moves than the movers can make, so a shut night has none.
4. Unless it's canceled, a project ends with everyone at the desk that its latest plan gave them, and nobody else is moved. The exception is someone who needed no move in it, if another project's move to that desk is dropped later. Nobody changes desks without a move on a sheet.
5. A cycle with no usable spare desk is refused, with its members named, and a refusal changes nothing.
6. A confirmed change survives a crash, and none is ever half saved. Committing, canceling or amending a project never changes a made move, another project's moves or anyone's desk this morning, and every remaining move can still be made in order.
7. `CANCEL` never strands anyone at one of its own project's temporary desks, however long they've been there. Someone who's hired again at the temporary desk that they left still counts as waiting there. `CANCEL` doesn't bring anyone off a desk where another project's amendment left them.
8. An amendment never changes the final needs of someone who's assigned in it, unless new needs were typed for them there.
9. A cycle never borrows a desk that another project uses, if an unused desk would do.

## Other rules
These are the ones that neither SPEC.md nor README.md gives.

### Planning
- A project starts from the seating that the committed ones end with, so if two assign the same person, the later has the last word. A person's new moves come after their committed ones, and nobody is assigned into a desk before the last committed move that uses it. Other moves go ahead sooner, unless they wait for a cycle that borrows a desk.
- Within a transaction, the last `ASSIGN` for a person holds, and so do the last `START` and the last `CAPACITY` of each kind and night.
- There's one crew. A capacity limits all of that night's moves, and the lowest among the projects that work that night holds. So a capacity of 0 closes a night to that project alone.
- A chain's members move once, and a cycle takes one extra move. A desk may be emptied and filled in the same night.
- New needs begin with the person's first move in the project, so a borrowed desk has to meet them too. Someone who's assigned to the desk that they have isn't moved, and their new needs begin at once. If another project is still moving them there, the needs begin when they arrive, and its line stays as it is.
- A new line is numbered after the last that's left on its sheet, so it may get a dropped line's number.

### Choosing a spare
- A cycle doesn't begin until its members are free of committed moves, and so are those of any cycle that borrows one of its desks.
- Among the desks that are empty or that stand empty partway through one of the project's chains, a cycle takes one that lets it begin soonest, so it may wait months for a committed move to empty one. A chain waits for it only if no other such desk suits it and is idle that night. If none suits at all, the cycle borrows the first desk that does partway through another cycle, without asking which lender would mind least.
- A cycle that lends no desk takes a gap instead, if it has no other spare or can begin sooner there. So it doesn't wait while a desk that suits it stands idle, unless it lends a desk or loses the gap to another cycle. A borrower also takes one on the same night, if that keeps a lender from waiting, and a lender may take one once nobody borrows from it. Cycles with no other spare choose first, and those that would only be waiting for another cycle choose last.

### The directory
- A desk's equipment has no dates, so a change has to suit everyone who's going to sit there.
- When someone leaves, the other lines on their sheets keep their numbers, and `PROJECTS` keeps its counts until the project is canceled or amended.
- The directory can't be read for a past morning. Sheets can be read for 365 days, and the first commit after that forgets them, and frees their project's name.
- The date never goes back before that of the latest change, even if the clock does.
- A planner who's silent for an hour is disconnected, and loses the open transaction and cursors.

### Canceling and amending
- Needs that were given without a move outlast their project, unless they were waiting for a move that's dropped.
- Someone is at a project's temporary desk for as long as the last move that they made is its `temporary` one and they sit there, even if its amendment has left them there for good. So if a later amendment gives them a move, `CANCEL` keeps it. Another project doesn't count them as waiting, even if it has the same name.
- An amendment is judged for `ERR depends` at `AMEND`, and again at `PLAN`, `PREVIEW` and `COMMIT`. All of the old plan counts as dropped, even the moves that the new one would repeat.
- An amendment plans from where the old moves would have begun. Needs that weren't typed are those that the person would have ended with at the moment of `PLAN`, `PREVIEW` or `COMMIT`, even if another planner has changed them since `AMEND`.
- An amendment is out of date even after a `CANCEL` that drops nothing, or if the clock goes back and a made move is pending again. If everyone with a pending move has left meanwhile, it gives `ERR finished`.
- An amendment's first assignments are in the order of the sheets.
- An amendment's reply counts the new plan alone. After either request, `PROJECTS` gives the moves, first and last of the sheets that can still be read, made moves included, and the chains and cycles of the latest plan. An amended project with no moves stays listed, like a new project that moves nobody.

### Shut nights
- A plan treats a shut night as it would a capacity of 0, but the project doesn't save it as an exception. So an amendment may use a night that has been reopened since.
- `ERR booked` gives the first night that's in the way. Tonight's moves keep tonight from being shut. Made moves don't count, and nor does a move on a reopened date when its day of the week is shut.
- Days of the week ignore case, and `CLOSURES` lists them from `mon` to `sun`, and then the dates in order.
- A date that either request has named takes up room until it has passed, even if it says the same as its day of the week. A `SHUT` that has no room gives `ERR full nights`, even if its night is booked too.
