# Reviews
Bugs 1 to 4 below have since been fixed, and the owner has settled questions 1 to 6. README.md says what holds now.

## 2027-01-07, at f4fb61a
Three bugs. None puts two people at a desk, or a move on a shut night.

**What I tried,** with no fault but those below:
- On the built server: the ticket's cases 1 to 5, odd text, the first and last dates, the longest line, a line cut short, strangers, 300 races of `SHUT` with `COMMIT`, and 15 kills during writes. Also 40,000 people with 186,000 pending moves.
- Its data in use by a second server, behind a link, replaced, damaged and cut short. A cut near the end loses the last confirmed changes, and the log says that bytes were removed.
- 3,400 random offices, with projects, amendments, cancellations, shut nights, leavers, restarts and passing days, against a checker of my own. That used a copy of the server whose date could be set.

### Bug 1: a swap waits six months, though a spare is free after one night
Send these to a fresh server before March 2040. Commas separate the requests.

    DESK h tall, DESK c phone, DESK s phone, DESK t, DESK x0
    DESK x1 tall, DESK x2 tall, DESK y1 phone, DESK y2 phone
    HIRE cy c, HIRE sam s, HIRE ann x0, HIRE bob x2 tall, HIRE dee y1 phone, HIRE eve y2 phone
    BEGIN soon, ASSIGN sam t, CAPACITY 9, START 2040-03-06, COMMIT
    BEGIN late, ASSIGN ann x1 tall, CAPACITY 9, START 2040-09-03, COMMIT
    BEGIN main, ASSIGN cy h, ASSIGN ann x2, ASSIGN bob x1, ASSIGN dee y2, ASSIGN eve y1
    CAPACITY 9, START 2040-03-05, COMMIT

- **Right:** dee and eve swap on March 6 by way of s, which suits them and is empty for good from that night. NOTES.md says that a cycle takes a spare "that lets it begin soonest". It isn't a gap, or another cycle's desk.
- **Seen:** `OK moves=7 chains=1 cycles=2 first=2040-09-03 last=2040-09-03`. They swap on September 3, by way of c. With a *later* start, `START 2040-03-06`, they do swap on March 6.

### Bug 2: changing desks' equipment takes minutes while a restack is pending
Add desks d0 to d20000, and hire p0 to p19999 at the desks with their numbers. Commit a project that moves each to the next desk, with `CAPACITY 200` and `START 2040-01-01`. Then send `DESK d0 phone,monitor`, and so on to d4999, on one connection.

- **Right:** seconds. Fitting out desks before a move is ordinary work, and more equipment can't spoil any move. Changing the same 5,000 desks before the commit took 0.7 s.
- **Seen:** 322 s. In an office of 5,000 it took 89 s, and all the desks of an office of 2,000 took 11 s. README.md says that such a change replays the moves, but its limits give no warning of the time.

### Bug 3: `CANCEL` strands someone whom an amendment left at a temporary desk for a year
There are desks d1, d2, d3, x, and y with `phone`. ann, bob and cy are at d1 to d3. I ran the committed `main` on the simulated clock of src/main.tests.

    before March 2040:  BEGIN s, ASSIGN ann d2, ASSIGN bob d1, CAPACITY 1, START 2040-03-05, COMMIT
    on 2040-03-06:      AMEND s, UNASSIGN ann, UNASSIGN bob, ASSIGN cy y, START 2041-06-03, COMMIT
    on 2041-03-06:      AMEND s, ASSIGN ann d1, COMMIT, CANCEL s, WHERE ann 2042-01-01

- **Right:** `OK dropped=1 kept=1` and `OK d1 -`, as it answers if the last line is sent a day sooner. ann's last move was the project's `temporary` one to x. NOTES.md says that `CANCEL` keeps such a person's moves "however long ago they got there", and "even if an amendment has left them there". See rule 8 too.
- **Seen:** `OK dropped=2 kept=0` and `OK x -`.

### For the owner to decide
These follow the tickets or NOTES.md, but could hurt a user. In the first three, ann is at d1, d2 has `standing`, and the project spring is to move her there on 2040-03-05.

1. **Should `CANCEL` undo what another project assigned?** Commit fall, with `ASSIGN ann d2 standing` and a move for someone else. `CANCEL spring` gives `OK dropped=1 kept=0`, and ann ends at d1 with no needs. fall is still listed, and nobody is told that it won't end as planned. Rule 4 in NOTES.md says that it will, but the ticket's `depends` counts only moves.
2. **Should an open amendment erase newer needs?** One planner sends `AMEND spring`, just to change its `START`. Another commits `ASSIGN ann d2 standing`. The first one's `COMMIT` is accepted, ann's need is gone, and `DESK d2 -` is then accepted too.
3. **Should shutting one night cost other projects their plans?** Commit fall, which moves cy to d1 in September. `SHUT 2040-03-05` gives `ERR booked`, and both of README.md's remedies, `AMEND spring` and `CANCEL spring`, give `ERR depends fall`. So a snow day means canceling fall and typing it in again. This bears on the open question in NOTES.md.
4. **Is a slow search for gaps acceptable?** Behind eight chains of 20,000 at one move a night, with no idle spare, a ring of 20,000 took 16 s to commit, and another planner's write waited for it. README.md gives about 5 s, apart from contrived projects.

## 2027-01-07, second review, at 6b8d9a7
One new bug, with three ways to reach it. It makes a plan late, not unsafe. The code hasn't changed since the review above, so its bugs stand.

**What I tried,** all on the committed build, with no fault but those below:
- 3,000 random offices of 12 to 40 desks, with several cycles to a project, amendments, cancellations, leavers and shut nights. A restart with another `--zone` made one night pass. `PLAN` and `PREVIEW`, which skip the checks, always showed just what `COMMIT` then saved, and a refusal changed nothing.
- 4,000 more, looking for a cycle that waits while a suitable desk stands idle. 37 of 24,481 cycles did, by a month or more, and each time the idle desk was a gap.
- Data from both older builds, going back to them, and forward again. A commit that ran out of file space, and its retry. A piped script with CRLF, and `CLOSURES` a row at a time.
- Reads and logins during a 21 s commit, 24 large `PLAN`s at once, 16 previews, and a restart after 40 large amendments.
- `LEAVE` is slow as `DESK` is in bug 2: 1,000 people with pending moves took 56 s behind a project of 30,000 moves, and 500 without any took 0.1 s.

### Bug 4: a swap waits six months, though a gap that suits it stands empty
Send these to a fresh server before March 2040, with one of (a), (b) and (c) in the middle. g suits everyone, and no committed move uses it until December.

    DESK g tall,phone, DESK a1 tall,phone, DESK a2 tall, DESK b1 phone, DESK b2 phone, DESK t, DESK u
    HIRE bob a2 tall, HIRE cy b1 phone, HIRE dee b2 phone, HIRE uma u
    BEGIN dec, ASSIGN uma g, CAPACITY 9, START 2040-12-03, COMMIT

    (a) DESK x tall, HIRE sam x, HIRE ann a1 tall
        BEGIN sep, ASSIGN sam t, CAPACITY 9, START 2040-09-03, COMMIT
    (b) DESK x tall, HIRE ann t
        BEGIN sep, ASSIGN ann a1 tall, CAPACITY 9, START 2040-09-03, COMMIT
    (c) DESK a1 tall, DESK u phone, DESK h phone, DESK v, HIRE ann t, HIRE val v
        BEGIN dec2, ASSIGN val h, CAPACITY 9, START 2040-12-03, COMMIT
        BEGIN sep, ASSIGN ann a1 tall, CAPACITY 9, START 2040-09-03, COMMIT

    BEGIN main, ASSIGN ann a2, ASSIGN bob a1, ASSIGN cy b2, ASSIGN dee b1
    CAPACITY 9, START 2040-03-05, COMMIT

| | Right | Seen |
|-|-|-|
| (a) | Both swaps use g on March 5, so `last=2040-03-05` | `last=2040-09-03`. cy and dee use g on March 5, but ann and bob wait for x, though no cycle borrows their desks |
| (b) | cy and dee swap on March 5, so `first=2040-03-05` | `first=2040-09-03`. They borrow a1 partway through the other swap, and neither swap uses g |
| (c) | cy and dee swap on March 5, so `first=2040-03-05` | `first=2040-09-03`. They wait to use g after the other swap, and neither swap uses h, which suits them and is empty until December |

NOTES.md says that a cycle takes the empty desk "that lets it begin soonest", and borrows from another cycle "only if none suits". It does let one cycle lose a gap to another, but in each case here a gap is left free, with months to spare. The late swap goes on March 5 if it's the only one in the project, and assigning cy and dee first doesn't help. Unlike bug 1, these all involve a gap.

### For the owner to decide
5. **Should the server's choice of spare tie unrelated projects together?** The desks are d1, d2, d3, d4 and x, with no equipment. spring moves ann from d1 to d2 in March. Then fall swaps the people at d3 and d4 in September. It borrows d1, though x is never used, and so `AMEND spring` and `CANCEL spring` both give `ERR depends fall`. The projects share no person or assigned desk. This makes question 3 more likely to come up.
6. **Should an amendment that changes nothing be refused, or be months later?** Send the first two lines of bug 4, `DESK g tall` and `HIRE ann a1 tall`. Commit main, which ends on March 5, and then dec. `AMEND main` and `COMMIT` give `ERR cycle cy,dee`, though the plan on the sheets still works. With (a)'s x, sam and sep added, they give `OK`, and all six moves go to September 3. NOTES.md allows it, since a cycle in a gap lends no desk, but such a project can't be nudged off a snow day without a new spare or canceling dec.
