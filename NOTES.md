# Notes

## Open questions
- Should someone who leaves while at a temporary desk, and is hired again at that same desk, still count as waiting there? Today they do, so if an amendment of that project gives them a move, `CANCEL` keeps it, and those that make way for it. Hired at any other desk, they don't. To tell them from someone who never left, the server would have to save the date of each hire.

## Rules that must always hold
1. Every morning, every employee has exactly one desk, and it has the equipment that they need.
2. No desk ever has two occupants: it's emptied before anyone moves into it.
3. No night has more moves than the movers can make, so a shut night has none.
4. Unless it's canceled, a project ends with everyone at the desk that its latest plan gave them, and nobody else is moved. The exception is someone who needed no move in it, if another project's move to that desk is dropped later. Nobody changes desks without a move on a sheet.
5. A cycle with no usable spare desk is refused, with its members named, and a refusal changes nothing.
6. A confirmed project, cancellation or amendment is never lost or half saved: a project has its old plan or its new one. Another project never changes its moves.
7. Canceling or amending never changes a made move, another project's moves or anyone's desk this morning, and every remaining move can still be made in order.
8. `CANCEL` never leaves anyone stranded at a temporary desk, however long they've been there.
9. A confirmed `SHUT` or `REOPEN` survives a crash.
10. With nothing shut, every plan is as it would be if there were no `SHUT`, and as fast.
11. An amendment never changes the final needs of someone who's assigned in it, unless new needs were typed for them there.
12. A cycle never borrows a desk that another project uses, if an unused desk would do.

## Other rules
- A desk may be emptied and filled in the same night, since a sheet is worked in order.
- There's one crew. A capacity limits all of that night's moves, and the lowest among the projects that work that night holds.
- New needs begin with the person's first move in the project, so a borrowed desk has to meet them too.
- Someone who wasn't reassigned is never moved to free a spare. The cycle is refused.
- A project starts from the seating that the committed ones end with. So a person's new moves come after their committed ones, and nobody is assigned into a desk before the last committed move that uses it. Moves that depend on neither go ahead sooner, unless they wait for a borrower as described below.
- If two projects assign the same person, the one that's committed later has the last word.
- A chain's members move once. A cycle takes one extra move, for the member who waits at the spare, and doesn't begin until all its members are free of committed moves, and so are those of any cycle that borrows one of its desks.
- A spare is an empty desk, or one that stands empty partway through one of the project's chains. A cycle takes one that lets it begin soonest, counting any wait by that chain. Only if none suits does it borrow a desk partway through another cycle, so it may wait months for a desk that a committed move will empty. It takes the first such desk, without asking which lender would mind least.
- A chain waits for a cycle that borrows one of its desks, but only if no other suitable spare is idle on the night that the cycle can begin. A gap between committed moves doesn't count for that.
- A desk that a committed project will fill is borrowed only if the whole cycle ends on an earlier night. Such gaps are handed out one cycle at a time, first to the cycles that have no other spare, and without trying other arrangements, so the order of the `ASSIGN` lines may decide which cycle is refused. Those that would only be waiting for another cycle choose last.
- A cycle takes a gap if it can begin sooner there. One that would borrow from another cycle also takes a gap on the same night, if that cycle or its own lender would be kept waiting. Once nobody borrows from a cycle, it may take a gap too.
- A night that a project closes with a capacity of 0 is closed to that project alone.
- Someone who's assigned to the desk they have isn't moved. Their new needs begin at once, or when they reach that desk.
- A desk's equipment has no dates, so a change has to suit everyone who's going to sit there.
- When someone leaves, the other lines on their sheets keep their numbers, and `PROJECTS` keeps its counts until the project is canceled or amended.
- The directory can't be read for a past morning. Sheets can be read for 365 days, and the first commit after that forgets them, and frees their project's name.
- The date never goes back before that of the latest change, even if the clock does. So a write under a clock that's far ahead counts the moves until then as made.
- A planner who's silent for an hour is disconnected, and loses the open transaction and cursors.

### Canceling and amending
- Both drop pending moves, which include tonight's. Whoever loses their moves keeps the desk and needs that they have just before them. Needs that were given without a move stay, unless they were waiting for a move that's dropped.
- `CANCEL` keeps all of the project's moves for anyone whom it has at a temporary desk this morning, however long ago they got there, and for anyone who must empty a desk for a kept move. An amendment keeps none, and may leave someone at such a desk for good.
- Someone is at a temporary desk for as long as the last move that they made is that project's `temporary` one, even if an amendment has left them there. So if a later amendment gives them a move, `CANCEL` keeps it. Another project doesn't count them as waiting, even if it has the same name.
- An amendment may give new needs to someone whom another project is still moving, as a new project may. If they're assigned to the desk where that move ends, the needs begin when they arrive, and the line on its sheet stays as it is.
- Both are refused if another project has a later move for someone whose moves are dropped, or to the desk where they'd stay. For an amendment that counts all of the old plan, even the moves that the new one would repeat.
- An amendment is out of date once the project is amended or canceled, even by a `CANCEL` that drops nothing, or one of its moves is made. So it is if the clock goes back and a made move is pending again. If everyone with a pending move has left meanwhile, it gives `ERR finished`.
- An amendment's first assignments are in the order of the sheets.
- A new line is numbered after the last that's left on its sheet, so it may get a dropped line's number.
- Afterward `PROJECTS` counts the moves on the sheets that can still be read. A canceled project with none is removed, but an amended one stays, like a new project that moves nobody.

### Shut nights
- A plan treats a shut night as it would a capacity of 0, but the project doesn't save it as an exception. So an amendment may use a night that has been reopened since. `REOPEN` itself changes no committed move.
- Tonight's moves are pending, so they keep tonight from being shut. Made moves don't count, and nor does a move on a reopened date when its day of the week is shut.
- A `SHUT` that has no room gives `ERR full nights`, even if its night is booked too.
- A date that either request has named takes up room until it has passed, even if it says the same as its day of the week.
