# Tasks on Several Boards

An HTTP service on Postgres, where one task can be on several teams' boards. Each board has its own columns, order and members. Finishing a task on one board finishes it on all of them, and removing a column or a board discards only the tasks that are on no other. One team can also offer a task to another, which takes it or leaves it.

## Running it

It needs Postgres 14 or later, and creates its tables when it starts. Any number of copies can share the database. Before upgrading a database that lacks the migration `create_offer`, stop the older copies. They don't lapse offers, so one could outlast a recall, and they won't start again once it has run. After any upgrade, restart every copy, since an older one may still show an ended offer's words, or pass a lost home to the wrong board.

    stet build
    export ADMIN_TOKEN=$(openssl rand -hex 16)
    DATABASE_URL=postgres://user:password@localhost/tasks tmp/main &

It listens on 127.0.0.1:8080, unless you set `HOST` and `PORT`. This session starts from an empty database:

    api() { curl -s -H "Authorization: Bearer $TOKEN" -X "$1" "127.0.0.1:8080$2" ${3:+--json "$3"}; echo; }

    TOKEN=$ADMIN_TOKEN
    api POST /accounts '{"name": "Ann", "role": "member"}'
    TOKEN=$(api POST /accounts/2/token | cut -d'"' -f4)

    api POST /boards '{"name": "Europe"}'               # board 1, with columns 1 to 3
    api POST /boards '{"name": "Asia"}'                 # board 2, with columns 4 to 6
    api POST /boards/1/tasks '{"title": "Translate the manual"}'
    api POST /boards/2/cards '{"task_id": 1}'           # Share it with Asia.
    api PUT /tasks/1/assignees/2
    api POST /boards/1/cards/1/move '{"column_id": 3}'  # Finish it in Europe,
    api GET /boards/2/columns/6/cards                   # and it's finished in Asia.
    api DELETE /boards/1
    api GET /me/tasks                                   # Its home is now Asia.

The last reply is:

    {"items":[{"id":1,"title":"Translate the manual","description":"","is_finished":true,"home_board_id":2,"cards":[{"board_id":2,"board_name":"Asia","column_id":6,"column_name":"Done"}],"assignee_ids":[2]}]}

### Accounts and tokens

- **Account 1 answers to `ADMIN_TOKEN` alone.** To change that token, restart every copy with the new one. A token that an earlier version issued to account 1 ends when this version first starts.
- **Staff can sign in as anyone but account 1,** by issuing that person a token. That ends the person's own token, and opens all of their boards.
- **To lock someone out,** call `POST /accounts/:id/token` for them, and give the new token to nobody. Accounts can't be removed or demoted, and they stay on their boards. If they were staff, also replace any token that they may have issued, including those of accounts that they added.
- **There's no rate limit.** Someone who keeps making the heaviest changes can hold up everyone else until you lock them out.

## Routes

A *card* is a task's place on one board. A task's *viewers* are the members of all of its boards. Removing someone from a board leaves them any task that they shared with another board of theirs, so recall it to end that. An offer's *recipients* are the members of the board that it's made to. `?` marks a field that may be left out.

| Route | Body | Who | What it does |
|-|-|-|-|
| `POST /accounts` | `name`, `role` | Staff | Adds a `member` or a `staff` account |
| `POST /accounts/:id/token` | | Staff | Issues a bearer token, which ends the last one. For account 1, it gets 409 `admin_account` |
| `GET /me`, `GET /accounts` | | Signed in | Shows you, or lists everyone |
| `GET /me/tasks` | | Signed in | Lists your work, oldest first. `?is_finished=` filters it |
| `GET /boards` | | Signed in | Lists your boards |
| `GET /directory` | | Signed in | Lists the `id` and `name` of every board that takes offers |
| `POST /boards` | `name` | Signed in | Makes a board with To do, Doing and Done, and you as its admin |
| `GET /boards/:board` | | Member | Shows it, with its columns in order |
| `PATCH /boards/:board` | `name?`, `takes_offers?` | Admin | Renames it, or says whether it takes offers, which makes its name public |
| `DELETE /boards/:board` | | Admin | Deletes it, and the tasks that are on no other board |
| `GET /boards/:board/members` | | Member | Lists its members |
| `PUT /boards/:board/members/:account` | `role` | Admin | Makes someone a `member` or an `admin` |
| `DELETE /boards/:board/members/:account` | | Admin, or that member | Removes them |
| `POST /boards/:board/columns` | `name` | Admin | Adds an open column at the end |
| `PATCH /boards/:board/columns/:column` | `name` | Admin | Renames it |
| `POST /boards/:board/columns/:column/move` | `before?` | Admin | Puts it ahead of another column, or last |
| `POST /boards/:board/columns/:column/combine` | `into` | Admin | Puts its cards after another column's, and removes it |
| `DELETE /boards/:board/columns/:column` | | Admin | Deletes it, and its tasks that are on no other board |
| `GET /boards/:board/columns/:column/cards` | | Member | Lists its tasks in order |
| `DELETE /boards/:board/columns/:column/cards` | | Admin | Empties it, even if it's the finished one. That does to its tasks what deleting it would, and makes room on a full board |
| `POST /boards/:board/tasks` | `title`, `description?`, `column_id?` | Member | Adds a task |
| `POST /boards/:board/cards` | `task_id`, `column_id?` | Member and viewer | Shares a task with this board |
| `POST /boards/:board/cards/:task/move` | `column_id`, `before?` | Member | Puts it ahead of another task, or last. This may finish or reopen it |
| `DELETE /boards/:board/cards/:task` | | Member | Takes it off this board, unless that's its last |
| `GET /tasks/:task` | | Viewer | Shows it |
| `PATCH /tasks/:task` | `title?`, `description?` | Viewer | Rewords it |
| `POST /tasks/:task/finish`, `/reopen` | | Viewer | Finishes or reopens it on every board |
| `PUT`, `DELETE /tasks/:task/assignees/:account` | | Viewer | Assigns or unassigns one of its viewers |
| `POST /tasks/:task/recall` | `keep` | Member of its home | Takes it off every board but its home and those whose ids are in `keep`, drops the assignees who no longer see it, and lapses its offers |
| `DELETE /tasks/:task` | | Member of its home | Deletes it from every board |
| `POST /tasks/:task/offers` | `board_id`, `as_home?` | Viewer, and with `as_home`, member of its home | Offers a board in the directory a card, or the task's home |
| `GET /tasks/:task/offers` | | Viewer | Lists all of its offers, oldest first |
| `GET /boards/:board/offers` | | Member | Lists the offers that wait for it, oldest first |
| `POST /offers/:offer/accept` | `column_id?` | Recipient | Shares the task with their board, and with `as_home` makes that its home. It replies with the task |
| `POST /offers/:offer/decline` | | Recipient | Turns it down |
| `POST /offers/:offer/withdraw` | | Viewer | Takes it back |
| `GET /healthz` | | Anyone | Says whether the server is ready |

A task's `cards` each have a `board_id` and a `column_id`. **The names beside them are for that board's members.** Any other viewer gets no `column_name`, and only gets `board_name` if the board is in the directory, so a client has to fall back on the id.

When you take a task off its home, by removing its card, emptying or deleting its column, or deleting the board, the home passes to whichever of your own boards has had the task longest. **If it's on none of yours, the home passes to whichever board has had it longest,** even that of someone you've removed, who can then delete it everywhere. So recall the task first, keeping only the boards that you trust.

An offer shows its `id`, `task_id`, `board_id`, `offered_by`, `as_home` and `state`. It's `waiting` until it's `accepted`, `declined`, `withdrawn` or `lapsed`. It lapses if its maker loses the task, or with `as_home` its home, if the board gets what was offered some other way, or if the task is recalled. **Offering a home gives away the right to recall or delete the task,** and the new home may recall it from the old one.

While an offer waits, it also shows the task's `title` and `description` as they were when it was made. Once it has ended, they're left out. **So if you erase something from a task, withdraw its waiting offers too.**

A list has up to 200 `items`, or fewer with `?limit=`. If there are more, pass its `next` as `?after=`. A refusal has an `error`, and often a `code`. What you may not see gets 404. A change that's sent again within a day, with the same `idempotency-key` header, is only made once. Issuing a token is the exception. NOTES.md has the quotas and the finer rules.

Changes run one at a time, across all boards. That allowed about 400 a second on four cores with a local database. The heaviest changes, which finish or remove 10,000 tasks that are each on 20 boards, took 2 to 18 s, or 20 to 30 s if that dropped 180,000 assignees. Removing a member took 10 to 17 s when that lapsed 100,000 offers, and under a second when it only dropped them from 10,000 tasks. How many other boards and tasks those people have makes little difference, and nor does how new they are. Other changes wait for those, and so do reads once the waiting changes hold every connection. After restoring a database, run `analyze`.

## What's proved, checked and tested

**Proved,** as long as the SQL reads and writes what it should:
- A move puts the card or column where it was asked for, once, and keeps the order of the rest.
- A combined column is only removed once another has the cards from both, in the order that they had. That it's the column you chose is only tested.
- The saved positions give that order, with no ties. A move gives no other card a lower position, so none of those slips behind a reader's next page.
- Of the tasks that deleting a board, or deleting or emptying a column, takes off that board, exactly those that are on no other board are discarded. Any other that loses its home goes to the oldest of its boards that the caller belongs to, or else to the oldest of all. Which tasks are taken off, and finding which of their boards are the caller's, are only tested.
- A recall takes the task off exactly those boards that are neither its home nor kept, and then drops the assignees who lost access. It lapses all of the task's waiting offers. It fails if the task isn't on a kept board.
- Before a change writes to an account, or reaches a board or anything on one, it takes the one lock that all changes share, and then checks its token again.
- Only a caller with the admin role passes the check for a board's admins, or removes someone else from it.
- Only a member of a task's home deletes it, recalls it or offers its home.
- Only a member of the offered board accepts or declines an offer, and only a viewer of the task withdraws one.
- An accept marks the offer accepted before it adds a card or moves a home, and only does those for that task and the offered board. It moves the home if that was offered, and only then. That it does add the card is only tested.
- An offer that has ended is shown without a title or a description, and a waiting one with those that it stored. A retry under an idempotency key repeats its first reply instead.
- Sharing a task, accepting a home, removing a member, deleting a board or a column, and emptying a column each lapse stale offers. The first three do so after making their change. For the rest that's only tested, as is lapsing when a single card is removed.

**These proofs leave out two things, which are only tested:**
- **Working out who the caller is.** That's checking their token, and finding their role on a board, whether they see a task, and whether they belong to its home. A slip that made every member an admin would leave every proof standing.
- **The SQL.** That's each statement that finds, orders, writes or removes rows, including those that pick the assignees to drop and the offers to lapse. Splitting tasks into batches and the library's lock aren't proved either.

**Checked by the database, which refuses a change that would break one:**
- A task is on a board at most once, and its home is a board that it's on.
- A task is in the finished column of all of its boards, or of none.
- No two cards in a column have the same position, and nor do two columns on a board.
- No task is discarded while it has a card, and none is left without one.
- Every assignee belongs to one of the task's boards. One who still does is never dropped, unless the change flags them as unassigned, which only that route does.
- Every board has an admin, one finished column and an open one.
- Account 1 has no stored token.
- A task has at most one offer to each board, and an offer that has ended never changes.

**Only tested:** who may see and change what, apart from the above; where new, finished and reopened cards land; which offers are stale; what else an offer shows; the names on a card, and who is shown them; each person's list; the quotas; and that a change is made wholly and once.

| Test | What it tries |
|-|-|
| src/main.tests | Four people with different boards and roles send 3,575 random requests. After each, its status and every board and list have to match a plain model. That includes the names on cards and the words of offers, but no other names or titles |
| src/races.tests | Two people change the same tasks at once, and it has to end as the model does in one order or the other |
| src/faults.tests | Crashes and lost messages while deleting a board or a task, recalling a task, accepting an offer, removing a column or a member, and emptying or combining columns. It samples the possible faults |
| src/task_view.tests | A task's viewer is sent the same bytes whatever its other boards and their columns are called, apart from a name in the directory, and whatever else is on them. NOTES.md says what they do learn. Timing isn't compared |
| src/offers.tests | An offered board is sent the same bytes whatever has since been done to the task, unless it tries to accept or the offer ends. Before it's accepted, the task's viewers are too, whatever that board's columns, members and tasks, and whoever declined |
| src/card_names.tests | The names on cards after renames, moves and retries, on other people's boards, and as the reader is removed from one |
| src/access.tests | Each route, as someone from another team |
| src/accounts.tests | A token is replaced while each kind of caller is sending a change. An upgrade ends account 1's token, and no other |
| test/ and slow/ | The built program, as two copies, at full quotas, under the plans that Postgres keeps, with old statistics, and with people who are on thousands of boards. They limit how long the heaviest changes take, and how many rows those read |
