# Tasks on Several Boards

This is an HTTP service for teams who share work. Each team has a board, with its own columns, order and members, and one task can be on several boards at once. Finishing a task on one board finishes it on all of them. Removing a column or a board discards only the tasks that are on no other, and each person gets one list of their work across all boards. One team can also offer a task to another, which takes it or leaves it.

## Running it

You need Stet to build it, and an empty database on Postgres 14 or later. It creates its tables when it starts. `ADMIN_TOKEN` signs in as the first account, and has to have at least 16 bytes.

    stet build
    export ADMIN_TOKEN=$(openssl rand -hex 16)
    DATABASE_URL=postgres://user:password@localhost/tasks tmp/main &

It listens on 127.0.0.1:8080, unless you set `HOST` and `PORT`. Once it says that it's ready, run this in the same shell. Ann shares a task between two boards, finishes it on one, and then deletes that board.

    api() { curl -s -H "Authorization: Bearer $TOKEN" -X "$1" "127.0.0.1:${PORT:-8080}$2" ${3:+--json} ${3:+"$3"}; echo; }

    TOKEN=$ADMIN_TOKEN
    api POST /accounts '{"name": "Ann", "role": "member"}'
    TOKEN=$(api POST /accounts/2/token | cut -d'"' -f4)

    api POST /boards '{"name": "Europe"}'               # board 1, with columns 1 to 3
    api POST /boards '{"name": "Asia"}'                 # board 2, with columns 4 to 6
    api POST /boards/1/tasks '{"title": "Translate the manual"}'
    api POST /boards/2/cards '{"task_id": 1}'           # Share it with Asia.
    api PUT /tasks/1/assignees/2
    api POST /boards/1/cards/1/move '{"column_id": 3}'  # Finish it in Europe,
    api GET /boards/2/columns/6/cards                   # and it's finished in Asia.
    api DELETE /boards/1
    api GET /me/tasks                                   # Its home is now Asia.

The last reply is:

    {"items":[{"id":1,"title":"Translate the manual","description":"","is_finished":true,"home_board_id":2,"cards":[{"board_id":2,"board_name":"Asia","column_id":6,"column_name":"Done"}],"assignee_ids":[2]}]}

## How it works

This section and the routes below have the main rules. NOTES.md has the finer ones, and the quotas.

### Tasks, cards and homes

A *card* is a task's place on one board. A task's *viewers* are the members of all of its boards. One of those boards is its *home*, which starts as the one that it was made on. Only the home's members can delete the task, or *recall* it from other boards. Removing someone from a board leaves them any task that they shared with another board of theirs, so recall it to end that.

When you take a task off its home, by removing its card, emptying or deleting its column, or deleting the board, the home passes to whichever of your own boards has had the task longest. **If it's on none of yours, the home passes to whichever board has had it longest,** even that of someone you've removed, who can then delete it everywhere. So recall the task first, keeping only the boards that you trust.

A task's `cards` each have a `board_id` and a `column_id`. The names beside them are for that board's members. Any other viewer gets no `column_name`, and only gets `board_name` if the board is in the directory, so a client has to fall back on the id.

### Offers

The *directory* lists the boards that take offers. A viewer can offer one of them a card, and a member of the home can offer it the home. The offered board's members are the offer's *recipients*. **Offering a home gives away the right to recall or delete the task,** and the new home may recall it from the old one.

An offer shows its `id`, `task_id`, `board_id`, `offered_by`, `as_home` and `state`. It's `waiting` until it's `accepted`, `declined`, `withdrawn` or `lapsed`. It lapses if its maker loses the task, or with `as_home` its home, if the board gets what was offered some other way, or if the task is recalled.

While an offer waits, it also shows the task's `title` and `description` as they were when it was made. Once it has ended, they're left out. So if you erase something from a task, withdraw its waiting offers too.

### Accounts and tokens

Staff add accounts and issue their tokens. Account 1 is staff, and answers to `ADMIN_TOKEN` alone. **Staff can sign in as anyone else,** by issuing that person a token. That ends the person's own token, and opens all of their boards.

To lock someone out, issue them a token and give it to nobody. Accounts can't be removed or demoted, and they stay on their boards. If they were staff, also replace any token that they may have issued, including those of accounts that they added.

## Routes

`?` marks a field that may be left out.

| Route | Body | Who | What it does |
|-|-|-|-|
| `POST /accounts` | `name`, `role` | Staff | Adds a `member` or a `staff` account |
| `POST /accounts/:id/token` | | Staff | Issues a bearer token, which ends the last one. For account 1, it gets 409 `admin_account` |
| `GET /me`, `GET /accounts` | | Signed in | Shows you, or lists everyone |
| `GET /me/tasks` | | Signed in | Lists your work, oldest first. `?is_finished=` filters it |
| `GET /boards` | | Signed in | Lists your boards |
| `GET /directory` | | Signed in | Lists the `id` and `name` of every board that takes offers |
| `POST /boards` | `name` | Signed in | Makes a board with To do, Doing and Done, and you as its admin |
| `GET /boards/:board` | | Member | Shows it, with its columns in order |
| `PATCH /boards/:board` | `name?`, `takes_offers?` | Admin | Renames it, or says whether it takes offers, which makes its name public |
| `DELETE /boards/:board` | | Admin | Deletes it, and the tasks that are on no other board |
| `GET /boards/:board/members` | | Member | Lists its members |
| `PUT /boards/:board/members/:account` | `role` | Admin | Makes someone a `member` or an `admin` |
| `DELETE /boards/:board/members/:account` | | Admin, or that member | Removes them |
| `POST /boards/:board/columns` | `name` | Admin | Adds an open column at the end |
| `PATCH /boards/:board/columns/:column` | `name` | Admin | Renames it |
| `POST /boards/:board/columns/:column/move` | `before?` | Admin | Puts it ahead of another column, or last |
| `POST /boards/:board/columns/:column/combine` | `into` | Admin | Puts its cards after another column's, and removes it |
| `DELETE /boards/:board/columns/:column` | | Admin | Deletes it, and its tasks that are on no other board |
| `GET /boards/:board/columns/:column/cards` | | Member | Lists its tasks in order |
| `DELETE /boards/:board/columns/:column/cards` | | Admin | Empties it, even if it's the finished one. That does to its tasks what deleting it would, and makes room on a full board |
| `POST /boards/:board/tasks` | `title`, `description?`, `column_id?` | Member | Adds a task |
| `POST /boards/:board/cards` | `task_id`, `column_id?` | Member and viewer | Shares a task with this board |
| `POST /boards/:board/cards/:task/move` | `column_id`, `before?` | Member | Puts it ahead of another task, or last. This may finish or reopen it |
| `DELETE /boards/:board/cards/:task` | | Member | Takes it off this board, unless that's its last |
| `GET /tasks/:task` | | Viewer | Shows it |
| `PATCH /tasks/:task` | `title?`, `description?` | Viewer | Rewords it |
| `POST /tasks/:task/finish`, `/reopen` | | Viewer | Finishes or reopens it on every board |
| `PUT`, `DELETE /tasks/:task/assignees/:account` | | Viewer | Assigns or unassigns one of its viewers |
| `POST /tasks/:task/recall` | `keep` | Member of its home | Takes it off every board but its home and those whose ids are in `keep`, drops the assignees who no longer see it, and lapses its offers |
| `DELETE /tasks/:task` | | Member of its home | Deletes it from every board |
| `POST /tasks/:task/offers` | `board_id`, `as_home?` | Viewer, and with `as_home`, member of its home | Offers a board in the directory a card, or the task's home |
| `GET /tasks/:task/offers` | | Viewer | Lists all of its offers, oldest first |
| `GET /boards/:board/offers` | | Member | Lists the offers that wait for it, oldest first |
| `POST /offers/:offer/accept` | `column_id?` | Recipient | Shares the task with their board, and with `as_home` makes that its home. It replies with the task |
| `POST /offers/:offer/decline` | | Recipient | Turns it down |
| `POST /offers/:offer/withdraw` | | Viewer | Takes it back |
| `GET /healthz` | | Anyone | Says that the server has started |

A list has up to 200 `items`, or fewer with `?limit=`. If there are more, pass its `next` as `?after=`. A refusal has an `error`, and often a `code`. What you may not see gets 404. A change that's sent again within a day, with the same `idempotency-key` header, is only made once. Issuing a token is the exception.

## Limits

- `/healthz` doesn't look at the database, so it answers 200 even while other requests get 503.
- There's no rate limit. Someone who keeps making the heaviest changes can hold up everyone else until you lock them out.
- Restoring a backup undoes later lock-outs, so repeat those afterward.
- A locked-out person's offers still wait, until they lose the task or someone ends the offers.
- Two boards in the directory may have the same name, so check a board's id before you offer it a task.
- One person can fill a board's 1,000 waiting offers, and its members then have to decline them one at a time.
- Any member of a task's home can make a board of their own its home, by sharing it there and removing the home's card.
- An ended offer's words are hidden, but stay in the database until the offer is replaced or deleted.

## Speed

Changes run one at a time, across all boards. On four cores with a local database, that allowed about 400 a second. The heaviest changes take much longer:

| Change | Time |
|-|-|
| Removing a member who is assigned to 10,000 tasks | Under 1 s |
| Removing a member, which lapses 100,000 offers | 10 to 17 s |
| Finishing or removing 10,000 tasks that are each on 20 boards | 2 to 18 s |
| Removing those, which also drops 180,000 assignees | 20 to 30 s |

Other changes wait for those, and fail if that takes 30 s. Reads wait too, once the waiting changes hold every connection. How many other boards and tasks the people involved have makes little difference, and nor does how new they are.

## Copies, upgrades and backups

Any number of copies can share the database. To change `ADMIN_TOKEN`, restart every copy with the new one. After restoring a database, run `analyze`.

After any upgrade, restart every copy, since an older one may still show an ended offer's words, or pass a lost home to the wrong board. If the database lacks the migration `create_offer`, stop the older copies first. They don't lapse offers, so one could outlast a recall, and they won't start again once it has run. An upgrade also ends any token that an earlier version issued to account 1.

## What's proved, and what's only tested

`stet prove` checks the proofs, and `stet test --scripts` runs the tests.

### Proved

A proof covers every request, but these leave out two things, which are only tested. One is the work in the database, which is the SQL that finds and saves rows, the lock that changes share, and splitting many tasks into batches. The other is working out who the caller is and which boards they belong to, so a slip that made every member an admin would leave every proof standing.

- **Moving a card or a column** puts it where you asked, once, and keeps the order of the rest. It never pushes another card back onto a page that a reader has passed.
- **Combining two columns** keeps every card, and the order of the cards from each. That they go to the column you chose is only tested.
- **Deleting a board, or deleting or emptying a column,** discards a task only if it's on no other board. Any other task that loses its home gets the new one that's described above. Finding the tasks on that board or in that column is only tested.
- **A recall** takes the task off just the boards that are neither its home nor kept, and fails if the task isn't on a kept one. It then looks for assignees to drop, and lapses the offers. Which assignees it drops is only tested.
- **Accepting an offer** ends the offer first, and can only add a card for that task on the offered board. It moves the home if that was offered, and only then. That it does add the card is only tested.
- **An offer that has ended** is shown without its title and description, except to a retry, and a waiting one is shown with them.
- **Offers are checked for lapsing** whenever a task is shared, a home is accepted, a member is removed, a board or a column is deleted, or a column is emptied. Which offers lapse is only tested, as is lapsing when a single card is removed. So is that deleting or emptying makes the check after the cards have gone.
- **The right people act.** Only an admin passes the check for a board's admins, or removes someone else from it. Only a member of a task's home deletes it, recalls it or offers its home. Only a recipient accepts or declines an offer, and only a viewer withdraws one.
- **A change waits for its turn,** and then checks that its token is still good, before it changes an account or reaches anything on a board.

### Checked by the database

Postgres refuses any change that would break one of these. src/schema.sql has the checks.

- A task is on at least one board, and on each at most once. Its home is one of them.
- A task is in the finished column of all of its boards, or of none.
- No two cards in a column have the same position, and nor do two columns on a board.
- Every assignee belongs to one of the task's boards. One who still does is only dropped by a change that marks them as unassigned.
- Every board has an admin, one finished column and an open one.
- Account 1 has no stored token.
- A task has at most one offer to each board, and an offer that has ended never changes.

### Only tested

Everything else is only tested. That includes the rest of who may see and change what, where new, finished and reopened cards land, the names on a card, each person's list, the quotas, and that a change is made wholly and once. Beside the tests of each feature, there are these:

| Test | What it tries |
|-|-|
| src/main.tests | Four people send 3,640 random requests. After each, its status and every board and list have to match a plain model. That includes the names on cards and the words of offers, but no other names or titles |
| src/races.tests | Two people change the same tasks at once, and it has to end as the model does in one order or the other |
| src/faults.tests | The server crashes or loses messages during a deletion, a recall, an accept, a member's removal, or the emptying or combining of columns. It samples the possible faults |
| src/access.tests | Someone from another team tries each route, except the one that issues a token |
| src/accounts.tests | Only staff can issue a token, and a token is replaced while each kind of caller is sending a change |
| src/task_view.tests | A task's viewer is sent the same bytes whatever its other boards and their columns are called, apart from a name in the directory, and whatever else is on them. Timing isn't compared |
| src/offers.tests | An offered board is sent the same bytes whatever has since been done to the task, unless it tries to accept or the offer ends. Until it accepts, the task's viewers are too, whatever is on that board and whoever declined |
| test/ and slow/ | The built program runs the example above, runs as two copies, and makes the heaviest changes at full quotas. They limit how long those take, and how many rows they read |
