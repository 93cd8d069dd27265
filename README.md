# Office Move Sequencer
A desk directory server that turns a transaction's final seating into nightly moves. It finds the chains and cycles, breaks each cycle with a suitable spare desk, and fits the moves around the movers' capacity and the projects that are committed already.

    stet build
    PLANNERS=pat:0123456789abcdef tmp/main --listen 127.0.0.1:7400 --data data --zone Europe/Berlin

`PLANNERS` is a list of `name:token` pairs, separated by commas. Make each real token from 16 random bytes. There's no TLS, so use a tunnel on a network that you don't trust. `--zone` says when the date turns, and is UTC by default.

**The server trusts its clock.** One write while the clock is far ahead counts every move until that date as made, for good, and no project can start before it. The only way back is a backup.

## An example
Connect with any line-based TCP client, such as `nc 127.0.0.1 7400`, and type the lines marked `>`. Replies of just `OK` are left out.

    > LOGIN 0123456789abcdef
    > DESK d1
    > DESK d2 standing
    > HIRE ann d1
    > HIRE bob d2
    > BEGIN spring
    > ASSIGN ann d2 standing
    > ASSIGN bob d1
    > CAPACITY 2
    > START 2040-03-05
    > COMMIT
    ERR cycle ann,bob
    > DESK spare
    > COMMIT
    OK moves=3 chains=0 cycles=1 first=2040-03-05 last=2040-03-06
    > OPEN moves SHEET 2040-03-05 2040-03-06
    > FETCH moves 10
    OK 3
    2040-03-05 1 bob d2 spare temporary spring
    2040-03-05 2 ann d1 d2 final spring
    2040-03-06 1 bob spare d1 final spring
    > OPEN people DIRECTORY 2040-03-06
    > FETCH people 10
    OK 2
    ann d2 standing
    bob spare -
    > QUIT

## The protocol
A request is one line of words, and the reply is `OK …` or `ERR reason …`. The first line has to be `LOGIN token`, or the server answers `ERR login` and hangs up. `QUIT` ends the session.

Names are made of ASCII letters, digits and `-_.@`, begin with a letter or a digit, and ignore case. Equipment and needs are lists such as `standing,phone`, or `-` for none. Dates are `yyyy-mm-dd`. A night has the date of its evening, so its moves show in the next date's directory. The movers work down a night's sheet in order.

**The directory.** These take effect at once, even inside a transaction.

| Request | What it does |
|-|-|
| `DESK desk [equipment]` | Adds a desk, or replaces its equipment |
| `RETIRE desk` | Removes a desk that nobody has or is going to use |
| `HIRE person desk [needs]` | Seats a new employee at such a desk |
| `LEAVE person` | Removes an employee, and their pending moves |
| `WHERE person [morning]` | Replies `OK desk needs` |

**Shut nights.** These take effect at once too, and `ROLLBACK` doesn't undo them. Here `night` is a date, or a day of the week from `mon` to `sun` in any case, which means every such night. What was last said of a date holds over its day of the week, whichever came first. Repeating either request is harmless.

| Request | What it does |
|-|-|
| `SHUT night` | Says that the movers can't work then, for any project |
| `REOPEN night` | Says that they can |

`PLAN`, `PREVIEW` and `COMMIT` pass over the nights that are shut at that moment, whatever `CAPACITY` says. `START` may be a shut night.

| Refusal | Why |
|-|-|
| `ERR booked 2040-03-10` | `SHUT` would shut a night that has a pending move, and that's the first. `SHEET` shows whose it is. Cancel that project, or amend it with a `CAPACITY` of 0 on those nights, and try again. If other projects depend on it, they have to be canceled first, even for one night. To keep one Saturday's moves and shut the other Saturdays, `REOPEN` its date first |
| `ERR past 2040-03-01` | The date is before tonight's, which is the one given |
| `ERR bad night` | It's neither a date nor a day of the week |
| `ERR full nights` | 5,000 dates from tonight on have been named already, or it's the last open day of the week |

**Transactions.** Nothing that's staged is saved, locked or seen by others until `COMMIT`. A refusal changes nothing, and leaves the transaction open.

| Request | What it does |
|-|-|
| `BEGIN project` | Opens a transaction, under a name that no committed project has |
| `ASSIGN person desk [needs]` | Stages a person's final desk, and their new needs if they change |
| `UNASSIGN person` | Takes that back |
| `CAPACITY moves` | Sets the number of moves possible each night. It's required |
| `CAPACITY moves night` | Makes an exception, such as 0 for a night that this project mustn't use |
| `START night` | Sets the earliest night, which may be tonight. It's tomorrow's by default |
| `PLAN` | Replies as `COMMIT` would now, but saves nothing |
| `COMMIT` | Plans and saves the project. Replies `OK moves=… chains=… cycles=… first=… last=…` |
| `ROLLBACK` | Drops the transaction, as closing the connection does |

**Canceling and amending.** Both drop a committed project's pending moves, which include tonight's. Someone whose moves are dropped and not replaced keeps the desk and needs that they have just before them. Other lines keep their nights and numbers.

| Request | What it does |
|-|-|
| `CANCEL project` | Drops the moves at once, even inside a transaction. It keeps those of anyone whom the project has at a temporary desk this morning, and of anyone who must empty a desk for a kept move. Replies `OK dropped=… kept=…`. If the project then has no move on any sheet, it's removed and its name is free |
| `AMEND project` | Opens a transaction to replace all of the moves. It begins with their people assigned to the desks that they'd have ended at, the project's `CAPACITY` and exceptions, and a `START` on the night of the first |

All of a transaction's requests work in an amendment, for anyone. Unless you type needs for someone who's assigned, they keep those that they'd have ended with at the moment of `PLAN`, `PREVIEW` or `COMMIT`, even if another planner has changed them since `AMEND`. `COMMIT` plans the assignments afresh from where the old moves would have begun, so someone who's unassigned while at a temporary desk stays there. Its reply counts the new plan alone. After either request, `PROJECTS` gives the moves, first and last that the sheets have, made moves included, and the chains and cycles of the latest plan.

| Refusal | Why |
|-|-|
| `ERR depends fall,zed` | Those projects have a later move for someone whose moves would be dropped, or to the desk where they'd stay. Cancel those first. An amendment is judged at `AMEND`, and again at `PLAN`, `PREVIEW` and `COMMIT` |
| `ERR finished project` | It has no pending move |
| `ERR changed project` | Since `AMEND`, it has been amended or canceled, or one of its moves has been made. Roll back, and amend it again |

**Only moves make one project depend on another.** So dropping someone's move also undoes another project's assignment of them to the desk where it ended, with its needs. The later request has the last word. If `spring` moves ann to d2, and `fall` has `ASSIGN ann d2 standing`, then `CANCEL spring` is accepted, and she keeps her old desk and needs.

**An amendment that changes nothing may be refused, or come out later.** It's planned afresh, around the projects that have been committed since. One of those may have turned its spare into a gap, and a cycle in a gap lends no desk to another (see "Spare desks" below). `PLAN` shows what would happen, and `ROLLBACK` keeps the old plan.

**Cursors.** `OPEN cursor listing` opens a cursor on what's committed at that moment, and `PREVIEW cursor listing` on what there would be if the open transaction were committed too. `FETCH cursor count` replies `OK n` and n rows, and n is less than the count only at the end. `CLOSE cursor` frees it. A date that's left out is today.

| Listing | Each row |
|-|-|
| `SHEET [night [last night]]` | `night line person from to stay project`, where the stay is `temporary` or `final` |
| `DIRECTORY [morning]` | `person desk needs` |
| `DESKS [morning]` | `desk equipment occupant` |
| `PROJECTS` | `project moves=… chains=… cycles=… first=… last=…` |
| `CLOSURES` | `sat shut` for each shut day from `mon` to `sun`, and then `date shut` or `date open` for each date from tonight on that's been named, in order |

**Errors.** `ERR cycle ann,bob cy,dee,eve` names the members of each cycle that has no usable spare, and src/refusal.stet explains the other refusals. `ERR unsaved` means that a write couldn't be saved. After `ERR uncertain`, or no reply, it may have been. It's safe to commit the project again under the same name, since that gives `ERR exists` if it was saved, or `ERR changed` for an amendment. It's safe to repeat a `CANCEL`, a `SHUT` or a `REOPEN` too.

**Spare desks.** A desk is unused if it's empty, no other project's pending move uses it, and this project assigns nobody to it. If an unused desk suits one of a cycle's members, the cycle borrows such a desk. Otherwise it may borrow one that another project empties, and then it depends on that project.

A cycle doesn't wait for a later spare, or for another cycle's desk, while a desk that suits one of its members stands idle. That may be a gap, which is a desk that's only empty until a committed project fills it, if the whole cycle ends on an earlier night. It may still lose a gap to another cycle, or wait because it has to lend one of its own desks, since a cycle in a gap lends none.

**A cycle may be refused though another arrangement of gaps would work.** The server tries one way of handing them out. It may help to reorder the `ASSIGN` lines, or to commit the refused cycle first by itself. A new spare desk that suits one of its members always does.

**Limits.** There's room for 50,000 desks, 200,000 moves and 20,000 projects. A transaction has up to 20,000 assignments and 5,000 exceptions, a session 16 cursors, and a fetch 1,000 rows. A name has up to 64 bytes, a list 16 items of 32 bytes, and a line 4,096 bytes. A capacity is at most a million. At these limits a commit takes about 5 seconds, during which other writes wait. A `CANCEL` takes less, and committing an amendment up to twice as long. Thousands of `DESK` or `LEAVE` requests take a few seconds in all, however many other moves are pending. A very large cycle behind very many pending moves can take about 15 seconds to commit. A project that's contrived to make spares hard to find can take far longer: 10,000 swaps that each borrow from the one before, with 15 needs a person, take 40 seconds. The server uses about 700 MB, or 1.4 GB if everyone has the longest list of needs, and each open preview of a large project adds tens of megabytes. A project's exceptions are saved with it, and take about 50 bytes each. Only memory limits their total.

**Data from an older build** loads as it is, with its moves. If that build had already forgotten a move to a temporary desk, because it was over a year old, `CANCEL` can't tell that the person is waiting there, so use `AMEND`.

**Data from before `CANCEL` and `AMEND`** has no capacities, so amending one of its projects needs `CAPACITY` and any exceptions typed again. Once this build has saved a project or a cancellation, going back to the old one takes a backup.

**Data from before `SHUT`** loads with nothing shut. Once this build has saved a `SHUT` or a `REOPEN`, going back takes a backup too.

## What's proved, checked and tested
**Checked on every change,** and nothing is saved if a check fails (src/safeguards.stet). If the change adds, alters or drops a pending move, all of those are replayed, and each night's are counted. `DESK`, `RETIRE`, `HIRE` and `LEAVE` only need a look at their own desk's or person's moves. Everyone also has to keep the desk that they have this morning, and no pending move may be on a shut night. That's what makes a plan safe, since the planning code isn't proved to book every move, or to put them in an order that works. `PLAN` and `PREVIEW` don't get these checks, so the next two parts don't cover what they show.

**Proved of the saved data** (src/timeline.stet). An empty office follows these rules, and every change that passes the checks keeps them:
- From this morning on, before and after every line of every sheet, each employee has exactly one desk, it has all that they need, and nobody shares it. Every move goes to a desk that's already empty.
- No night from tonight on has more moves than is allowed by any project that has a move on it.
- A change leaves every remaining employee at the desk that they have this morning, so it takes a move on a sheet to get anyone to another.

**Proved of the directory.** Looking up an employee for any morning from today's on gives a suitable desk of their own. They stay there until a move takes them elsewhere, and after their last move they're at their final desk. Looking up a desk gives just the person who's there that morning. Paging and printing those answers, for `WHERE` and the cursors, are only tested.

**Proved of the commands,** with no help from the checks. That a transaction holds just what you typed, such as each `ASSIGN`, `CAPACITY` and `START`, is only tested, and so is the default `START`.
- The date never goes back before that of the latest change, and no final desk is unsuitable or shared.
- No move is added to the past. A committed move keeps its night, its line, its person and its desks, though a later project or amendment may change what that person needs on arriving. It's only dropped if it's over a year old, or if it's pending and its person leaves or its own project is canceled or amended.
- No pending move is ever on a shut night: no project or amendment puts one there, and no `SHUT` is accepted that would leave one there.
- `SHUT` or `REOPEN` of a date decides just that night. For a day of the week, it decides just the nights on that day whose dates haven't been named. Neither changes a desk, a seat, a move or a project. When they're accepted is only tested, and so is that a date stays named through later requests.
- `DESK`, `RETIRE`, `HIRE` and `LEAVE` keep all the rules of the saved data. As long as it can be saved, `RETIRE` is accepted just for a desk that nobody has or is going to use, `HIRE` just for a new person at such a desk that suits them, and `LEAVE` just for an employee. When `DESK` is accepted is only tested.
- A new project gives everyone in it the final desk and needs that were staged, and changes nobody else's. It adds moves only for those who change desks, none before `START`, and saves each with that night's `CAPACITY`. That holds when it's committed: canceling or amending another project may later undo an assignment that needed no move of its own.
- An amendment gives everyone in it the final desk that was staged. It changes their final needs only if new ones were staged for them, and then to those. Anyone else whose moves it drops stays where those began, and the rest end where they would have. The project's pending moves are then all for people in the amendment, none before its `START`, and each saved with that night's `CAPACITY`.
- `CANCEL` keeps all the rules of the saved data, and changes no line but to drop its project's pending ones. Each person keeps all of their pending moves in it, or loses them all and stays where those began. That nobody stays in the way of a kept move is checked on every call. That no more moves are kept than need be is only tested.
- `CANCEL` keeps the moves of anyone who's at one of the project's temporary desks, however long they've been there. The move that took them there isn't forgotten while they stay and the project is listed.

**Proved of planning:**
- A plan counts every committed move that's pending. On each night that it uses, its moves and those together are within its own capacity and theirs.
- Once the earliest night for a move has been chosen, the move gets the first night from then on that's open and has room. Choosing that night is only tested.
- Every move is in exactly one chain or cycle. After one of a cycle's members steps aside, each of its moves fills the desk that the one before it emptied. The borrowed desk is chosen to suit that member, though for a gap that's only checked.
- `ERR cycle` names whole cycles of the project. None of their members, with their new needs, could use a desk that's empty after the committed moves, or one that the project's other moves would empty. That leaves out gaps, and the desks of cycles that have no such spare either. Whether a gap would do is only tested.

**What the proofs assume.** They don't rule out a panic, and they trust the storage library. Those about the saved data, the directory and the commands also assume that the library's indexes give back a line's night and number unchanged, which is tested (src/sheet_keys.stet). Nothing checks the rules again when the data is loaded.

**Also only tested:**
- That a project that can be done is accepted, that a refusal leaves out no stuck cycle, and that it changes nothing.
- Which spare is chosen, including that an unused desk comes first, and that no cycle waits while a suitable desk is idle.
- The words `temporary` and `final`, and a project's counts and dates.
- Which people, desks and terms an amendment begins with, when `changed` and `finished` are given, and which projects `depends` names.
- That shut nights change a plan just as capacities of 0 would.
- The protocol, the cursors, and working out today's date.
- That old data loads, and that a confirmed project, cancellation, amendment, `SHUT` or `REOPEN` survives a crash.

src/model.tests compares random small offices, with cancellations, amendments and shut nights, against an independent model. It judges their refusals by an exhaustive search, and by trying each stuck cycle in every gap. src/planner.tests looks for needless waits, and for unused desks that were passed over, in random offices. src/state.tests breaks each check on purpose, src/scenes/ covers races and disk faults, and the scripts in test/ and slow/ run the built server at its largest sizes.

## The code
- **main**, **talk**, **protocol** and **session** start the server, read requests and carry them out.
- **directory**, **closures**, **projects** and **cursors** are the four groups of commands. **revisions** drops a project's moves, to cancel or amend it. **state** has the stored tables.
- **planner** makes the bookings. It uses **chains** to find chains and cycles, **loans** and **gaps** to find spare desks in a **catalog**, **turns** to settle when each cycle begins, and **calendar** to find nights.
- **seating** is the floor on which **safeguards** replays the moves. **timeline** and **sheet_keys** define the terms for claims, and src/proofs/ has the lemmas.
