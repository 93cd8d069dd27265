# Office Move Sequencer
This server is for a facilities team that knows where everyone should end up, when most of those desks are still occupied. You give it the final seating and the number of moves that the movers can make in a night. It gives you a move sheet for each night, and the directory for any future morning.

Every morning, everyone has one desk with the equipment that they need, and no desk has two occupants. When people trade desks in a circle, which is called a cycle, one of them waits at a spare desk while the others move.

## Plan your first move
Build the server and start it:

    stet build
    PLANNERS=pat:0123456789abcdef tmp/main --listen 127.0.0.1:7400 --data data --zone Europe/Berlin

Connect with a line-based TCP client, such as `nc 127.0.0.1 7400`, and type the lines marked `>`, without the mark. Here ann and bob swap desks, by way of a spare.

    > LOGIN 0123456789abcdef
    OK
    > DESK d1
    OK
    > DESK d2 standing
    OK
    > DESK spare
    OK
    > HIRE ann d1
    OK
    > HIRE bob d2
    OK
    > BEGIN spring
    OK
    > ASSIGN ann d2 standing
    OK
    > ASSIGN bob d1
    OK
    > CAPACITY 2
    OK
    > START 2040-03-05
    OK
    > COMMIT
    OK moves=3 chains=0 cycles=1 first=2040-03-05 last=2040-03-06
    > OPEN moves SHEET 2040-03-05 2040-03-06
    OK
    > FETCH moves 10
    OK 3
    2040-03-05 1 bob d2 spare temporary spring
    2040-03-05 2 ann d1 d2 final spring
    2040-03-06 1 bob spare d1 final spring
    > WHERE bob 2040-03-06
    OK spare -
    > QUIT
    OK

The movers work down each night's sheet in order. A night has the date of its evening, so its moves show in the next date's directory. Until then they're pending.

## Everyday requests
A request is one line, and its reply begins with `OK` or `ERR`. A session begins with `LOGIN token` and ends with `QUIT`. Names are made of ASCII letters, digits and `-_.@`, begin with a letter or a digit, and ignore case. Equipment and needs are lists such as `standing,phone`, or `-` for none. Dates are `yyyy-mm-dd`.

### Keep the directory
These take effect at once, even inside a transaction.

| Request | What it does |
|-|-|
| `DESK desk [equipment]` | Adds a desk, or replaces its equipment |
| `RETIRE desk` | Removes a desk that nobody has or is going to use |
| `HIRE person desk [needs]` | Seats a new employee at such a desk, if it suits them |
| `LEAVE person` | Removes an employee, and their pending moves |
| `WHERE person [morning]` | Replies with their desk and needs |

### Plan a project
You stage a project in a transaction. Nothing in it is saved, locked or seen by others until you commit, and a refusal leaves it open.

| Request | What it does |
|-|-|
| `BEGIN project` | Opens a transaction, under a name that no committed project has |
| `ASSIGN person desk [needs]` | Stages a person's final desk, and their new needs if they change |
| `UNASSIGN person` | Takes that back |
| `CAPACITY moves` | Sets the number of moves possible each night, which is required |
| `CAPACITY moves night` | Makes an exception for one night, which may be 0 |
| `START night` | Sets the earliest night, which is tomorrow's by default and may be tonight |
| `PLAN` | Replies as `COMMIT` would now, but saves nothing |
| `COMMIT` | Plans the project around those that are committed already, and saves it |
| `ROLLBACK` | Drops the transaction, as closing the connection does |

### Read the sheets and the directory
`OPEN cursor listing` opens a cursor on what's committed at that moment. `PREVIEW cursor listing` includes your open transaction too. `FETCH cursor count` replies `OK n` and n rows, and n is less than the count only at the end. `CLOSE cursor` frees it. A date that's left out is today.

| Listing | Each row |
|-|-|
| `SHEET [night [last night]]` | `night line person from to stay project`, where the stay is `temporary` or `final` |
| `DIRECTORY [morning]` | `person desk needs` |
| `DESKS [morning]` | `desk equipment occupant` |
| `PROJECTS` | `project moves=… chains=… cycles=… first=… last=…` |
| `CLOSURES` | `sat shut` for each shut day of the week, then `date shut` or `date open` for each named date from tonight on |

### Cancel or amend a project
Both drop a project's pending moves, including tonight's. Someone whose moves aren't replaced keeps the desk and needs that they have just before them. Other lines keep their nights and numbers.

`CANCEL project` takes effect at once, even inside a transaction, and replies `OK dropped=… kept=…`. It keeps the moves of anyone who's at one of that project's temporary desks, and of anyone who must make way for a kept move. A project with no move left on any sheet is removed, and its name is free again.

`AMEND project` opens a transaction that holds the rest of the project: its movers' final desks, its capacities, and a `START` on the night of its next move. Change what you like, for anyone, and `COMMIT` plans it afresh. Those who are assigned keep their latest needs unless you type new ones. If you unassign someone who's at a temporary desk, they stay there.

### Shut a night
`SHUT night` says that the movers can't work then, for any project, and `REOPEN night` says that they can. The night is a date, or a day of the week from `mon` to `sun`. What was last said of a date holds over its day of the week. Both take effect at once, and `ROLLBACK` doesn't undo them. Plans pass over shut nights, whatever `CAPACITY` and `START` say.

## Refusals
A refusal changes nothing.

| Reply | What it means |
|-|-|
| `ERR login` | The first line wasn't a valid `LOGIN`, so the server hangs up |
| `ERR command`, `ERR usage …` | There's no such request, or it takes the arguments that are shown |
| `ERR bad date` | That argument is malformed or out of range. After `ERR bad line`, for one that's too long, the server hangs up |
| `ERR unknown desk d9` | There's no such desk, person, project, assignment or cursor |
| `ERR exists person ann` | That name is in use |
| `ERR transaction …` | The request needs an open transaction, or needs there to be none |
| `ERR capacity` | The transaction has no `CAPACITY` |
| `ERR past 2040-03-01` | The date is too early, and this is the earliest that's allowed |
| `ERR unsuitable d1 ann` | The desk lacks something that this person needs |
| `ERR occupied d1 ann` | This person has the desk, or is going to end up there |
| `ERR conflict d1 ann bob` | Both are assigned to this desk |
| `ERR cycle ann,bob cy,dee` | These cycles have no usable spare. Add a desk that suits a member of each |
| `ERR booked d1 2040-03-10` | Pending moves use the desk until this night |
| `ERR booked 2040-03-10` | `SHUT` would shut this night, which has a pending move |
| `ERR depends fall,zed` | These projects later move someone whose moves you'd drop, or fill the desk where they'd stay. Cancel them first |
| `ERR finished spring` | The project has no pending move |
| `ERR changed spring` | Since `AMEND`, it was amended or canceled, or had a move made. Roll back, and amend it again |
| `ERR full desks` | One of the limits below has been reached, or the server is out of memory or connections. `ERR full calendar` means that the project would run past the year 9999 |
| `ERR busy` | The server has too much work, or is stopping |

`ERR unsaved` means that a write couldn't be saved. After `ERR uncertain`, or no reply, it may have been. It's safe to repeat a `CANCEL`, a `SHUT` or a `REOPEN`, or to commit the project again under the same name, which gives `ERR exists` or `ERR changed` if it was saved.

## Rare cases
**A night with a pending move can't be shut.** First cancel the move's project, or amend it with a `CAPACITY` of 0 on that night. If other projects depend on it, they have to be canceled first, even for one night. To keep one Saturday's moves and shut the other Saturdays, `REOPEN` its date first.

**Only moves make one project depend on another.** So dropping someone's move also undoes another project's assignment of them to the desk where it ended, with its needs. The later request has the last word. If `spring` moves ann to d2, and `fall` has `ASSIGN ann d2 standing`, then `CANCEL spring` is accepted, and she keeps her old desk and needs.

**A spare can tie two projects together.** A cycle borrows an unused desk if one suits it, meaning an empty one that no pending move uses and nobody is assigned to. Otherwise it may borrow one that another project empties, and then it depends on that project.

**A cycle may be refused though another arrangement would work.** It can borrow a gap, which is a desk that's empty until a committed project fills it, if the whole cycle ends on an earlier night. The server tries only one way of handing gaps out, so it may help to reorder the `ASSIGN` lines, or to commit the refused cycle first by itself.

**An amendment that changes nothing may be refused, or come out later.** It's planned afresh, and a newer project may have turned its spare into a gap. A cycle in a gap can't lend one of its own desks to another cycle. `PLAN` shows what would happen, and `ROLLBACK` keeps the old plan.

[NOTES.md](NOTES.md) has the finer rules.

## Running the server
`PLANNERS` is a list of `name:token` pairs, separated by commas. Make each real token from 16 random bytes. There's no TLS, so use a tunnel on a network that you don't trust. `--zone` says when the date turns, and is UTC by default. The server exits with 2 for a bad setting, and with 3 if another server is using its data.

**The server trusts its clock.** One write while the clock is far ahead counts every move until that date as made, and no project can start before it. The only way back is a backup.

**Data from an older build** loads with its moves and nothing shut, but once this build has written to it, going back may take a backup. Projects from before there was an `AMEND` need their capacities typed again when they're amended. If an old build forgot a year-old move to a temporary desk, `CANCEL` can't tell that the person is waiting there, so use `AMEND`.

### Limits
| What | The most that it can have |
|-|-|
| The office | 50,000 desks, 200,000 moves and 20,000 projects |
| The calendar | 5,000 dates from tonight on that `SHUT` or `REOPEN` has named, and six shut days a week |
| A transaction | 20,000 assignments, 5,000 exceptions, and a capacity of a million |
| A session | 16 cursors, and 1,000 rows in a fetch |
| A request | 4,096 bytes, with 64 in a name, and 16 items of 32 bytes in a list |

At these limits a commit takes about 5 seconds, during which other writes wait. A `CANCEL` takes less, and an amendment up to twice as long. Thousands of `DESK` or `LEAVE` requests take a few seconds in all.

A very large cycle behind very many pending moves can take about 15 seconds to commit. A contrived project can take longer: 10,000 swaps that each borrow from the one before, with 15 needs a person, take 40 seconds.

A full office uses about 700 MB, or 1.4 GB with the longest lists of needs. Each open preview of a large project adds tens of megabytes. Each saved exception adds about 50 bytes, and only memory limits their total.

## What's proved, and what's only tested
**Checked on every change.** The planner isn't proved to book every move in an order that works. So before a change to the pending moves is saved, they're all replayed, unless it's of a kind that's proved not to need that. `PLAN` and `PREVIEW` skip these checks. It's proved that all data which passes them follows these rules:
- From this morning on, after every line of every sheet, each employee has exactly one desk, it has all that they need, and nobody shares it. Every move goes to a desk that's already empty.
- No night from tonight on has more moves than any of its projects allows.
- Nobody changes desks without a move on a sheet.
- Looking up a person or a desk for any morning from today's on gives what the sheets say.

**Proved of the requests:**
- When it's committed, a project or an amendment gives everyone in it the final desk that was staged, and changes their final needs only to ones that were staged. It books moves for nobody else, and none before its `START`. Each is saved with that night's `CAPACITY`, which is what the check above goes by.
- No pending move is ever on a shut night. `SHUT` and `REOPEN` decide just the nights that they name, and change no move.
- No move is added to the past. A committed move keeps its night, line, person and desks. It's only dropped if it's over a year old, or if it's pending and its person leaves or its own project is canceled or amended.
- `CANCEL` keeps the moves of anyone at one of its project's temporary desks, however long they've been there. Anyone else keeps all of their pending moves in it, or none. That nobody stays in the way of a kept move is checked on every call.
- `RETIRE`, `HIRE` and `LEAVE` are accepted in just the cases above, as long as they can be saved.
- `ERR cycle` names only whole cycles whose members can use no desk that's empty after the committed moves, or that the project's other moves would empty. That leaves out gaps, and the desks of other such cycles.

The proofs don't rule out a panic. They trust the storage library, and nothing checks the rules again when the data is loaded.

**Only tested:**
- A project that can be done is accepted, including one that needs a gap. A refusal names every stuck cycle, and changes nothing.
- The right spare is chosen, and no move waits longer than it should.
- A transaction holds just what you typed, with the right default `START`, and an amendment begins with the right people and terms.
- `CANCEL` keeps no more moves than it has to, and the other refusals are given when they should be.
- Requests are read, and replies, counts and listings are printed, as described here. Today's date is worked out correctly.
- Old data loads, and a confirmed change survives a crash.

The tests compare random small offices with an independent model, run the real server under races and disk faults, and try the largest sizes. To run the proofs and the tests, use `stet prove --thorough` and `stet test --thorough --scripts`.

## The code
- **main**, **talk**, **protocol** and **session** start the server, read requests and carry them out.
- **directory**, **closures** and **cursors** each serve a group of requests. **drafts** stages a project, **projects** commits it, and **revisions** drops its moves to cancel or amend it. **state** has the stored tables.
- **planning** hands a draft to **planner**, which finds **chains** and cycles, and books them on a **calendar**. **spares** gives the order in which a cycle chooses its spare, using **loans**, **gaps**, **turns** and a **catalog** of desks.
- **safeguards** replays the moves on a floor from **seating**. **timeline** and **sheet_keys** define the terms for claims, and src/proofs/ has the lemmas.
- Tests are beside their modules. src/model.tests has the model, src/scenes/ runs the real main on a simulated machine, and the scripts in test/ and slow/ run the built server.
