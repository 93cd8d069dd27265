# Notes

## Open questions
- **May a desk be emptied and filled in the same night?** We say yes: a night's sheet is in order, and the desk is emptied on an earlier line. If it has to stand empty for a day, a chain of ten people takes ten nights, whatever the capacity.
- **Whose capacity counts when projects share a night?** We take it that there's one crew, so a capacity limits all of that night's moves, and the lowest among the projects that work that night holds.
- **When do new equipment needs begin?** We say with the person's first move in the project, so a borrowed desk has to meet them too.
- **May someone who wasn't reassigned be moved, to free a suitable spare desk?** We say no, and refuse the cycle.
- **How hard should we look for a desk that's only empty until a committed project fills it?** We try one arrangement, so a project that could be done may be refused. Two cycles may compete for the same nights, and then the order of the `ASSIGN` lines decides, and it helps to commit the refused cycle first by itself. Or a cycle may need a desk of another that's in such a gap, and then it takes a new spare. The alternative is a search, which may be slow.
- **Should a cycle borrow from another cycle just to go sooner?** We say no, so it may wait months for a desk that a committed move will empty. The lender would have to wait for it, and couldn't use a gap.
- **Should a planner be able to cancel a project?** We say no. So after `START 2072-02-01`, typed for 2027, those people can't be moved and those desks can't be given out until 2072. The only way out is to `LEAVE` and `HIRE` each of them again.
- **What if the server's clock is far ahead for a while?** One write then counts every move until that date as made, for good, and no project can start before it. The only way out is a backup. The alternative is to refuse writes after a long jump until an operator confirms it, which would also happen after a long idle spell.

## Rules that must always hold
1. Every morning, every employee has exactly one desk, and it has the equipment that they need.
2. No desk ever has two occupants: it's emptied before anyone moves into it.
3. No night has more moves than the movers can make.
4. A project ends with everyone at the desk that the planner gave them, and nobody else is moved. Nobody changes desks without a move on a sheet.
5. A cycle with no usable spare desk is refused, with its members named, and a refusal changes nothing.
6. A confirmed project is never lost or half saved, and a later project never changes its moves.

## Other rules
- A project starts from the seating that the committed ones end with. So a person's new moves come after their committed ones, and nobody is assigned into a desk before the last committed move that uses it. Moves that depend on neither go ahead sooner, unless they wait for a borrower as described below.
- There's no way to cancel a committed project. Another can move people back, but only after they've made its moves.
- If two projects assign the same person, the one that's committed later has the last word.
- A chain's members move once. A cycle takes one extra move, for the member who waits at the spare, and doesn't begin until all its members are free of committed moves, and so are those of any cycle that borrows one of its desks.
- A spare is an empty desk, or one that stands empty partway through one of the project's chains. A cycle takes one that lets it begin soonest. Only if none suits does it borrow a desk partway through another cycle.
- A chain waits for a cycle that borrows one of its desks, but only if no other suitable spare is idle on the night that the cycle can begin. A gap between committed moves doesn't count for that.
- A desk that a committed project will fill is borrowed only if the whole cycle ends on an earlier night. Such gaps are handed out one cycle at a time, first to the cycles that have no other spare, and without trying other arrangements. A cycle in one lends no desk to another cycle.
- A night that a project closes with a capacity of 0 is closed to that project alone.
- Someone who's assigned to the desk they have isn't moved. Their new needs begin at once, or when they reach that desk.
- A desk's equipment has no dates, so a change has to suit everyone who's going to sit there.
- When someone leaves, the other lines on their sheets keep their numbers, and `PROJECTS` keeps the counts that were committed.
- The directory can't be read for a past morning. Sheets can be read for 365 days, and the first commit after that forgets them, and frees their project's name.
- The date never goes back before that of the latest change, even if the clock does. So a write under a clock that's far ahead counts the moves until then as made.
- A planner who's silent for an hour is disconnected, and loses the open transaction and cursors.
