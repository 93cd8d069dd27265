# Notes

## Open questions
- **May a desk be emptied and filled in the same night?** We say yes: a night's sheet is in order, and the desk is emptied on an earlier line. If it has to stand empty for a day, a chain of ten people takes ten nights, whatever the capacity.
- **Whose capacity counts when projects share a night?** We take it that there's one crew, so a capacity limits all of that night's moves, and the lowest among the projects that work that night holds.
- **When do new equipment needs begin?** We say with the person's first move in the project, so a borrowed desk has to meet them too.
- **May someone who wasn't reassigned be moved, to free a suitable spare desk?** We say no, and refuse the cycle.

## Rules that must always hold
1. Every morning, every employee has exactly one desk, and it has the equipment that they need.
2. No desk ever has two occupants: it's emptied before anyone moves into it.
3. No night has more moves than the movers can make.
4. A project ends with everyone at the desk that the planner gave them, and nobody else is moved.
5. A cycle with no usable spare desk is refused, with its members named, and a refusal changes nothing.
6. A confirmed project is never lost or half saved, and a later project never changes its moves.
