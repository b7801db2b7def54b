# Reviews

## 2027-01-09, of cd7f93b

A second review of the same code, which looked where the one below didn't. It found one more bug of speed, which also takes a large installation, and no wrong answer, lost data, leak or panic. The earlier bug and its five questions are still open. I didn't check what README.md calls proved.

### Bug: removing a newcomer from a new board can take two minutes

**Input.** This was on Postgres 15, with autovacuum on and its usual settings. It's within the quotas.
1. About 40 people have 90 boards, each with 10,000 finished tasks that have one assignee. Load those by SQL, and then run `vacuum analyze`. The rest is through the API.
2. Staff add Cy. Ann makes eight new boards, and adds him to each.
3. She adds 10,000 tasks to each new board, and assigns them all to Cy. None is shared or offered.
4. Two minutes later, she sends `DELETE /boards/:board/members/:account` to take Cy off one of them. A second after that, someone who is on no board sends `POST /boards`.

**Right answer.** 204 within seconds, and then 201. It only drops 10,000 assignees, and README.md gives under 30 s for a change that drops 180,000. It only asks for `analyze` after a restore, and there was none.

**What it did.** The removal took 117 s, and the other person got 503 after 30 s. Cy then left a second board himself, which took 102 s, with another 503. The right numbers of assignees were left. Autovacuum hadn't analyzed the tasks, cards or assignees again. After `analyze` by hand, the same removal from a third board took 0.2 s.

Other inputs were slow too. Each had a new person, new boards of 10,000 tasks, and no `analyze` since the old rows were loaded.

| Old tasks | What's new | The removal took |
|-|-|-|
| 900,000 | As above, with the tasks and assignees loaded by SQL, which is quicker to set up | 71 s |
| 400,000 | Three boards of tasks that are assigned to him, by SQL | 23 s |
| 400,000 | One board of those, through the API | 5 s |
| 400,000, each with a declined offer | One board with no assignees, where he made three offers of each task, through the API | 14 s |

Unlike the earlier bug, this one goes away with `analyze`, and the person is on only a few boards.

### For the owner to decide

Each of these follows README.md and NOTES.md, or isn't covered there, but could hurt someone. I saw each happen.
1. **Text that was erased from a task still shows in its old offers.** Ann offers a task to HR with a password in its description, and withdraws the offer. She erases the password and recalls the task. Asia later accepts the task, and its members read the password in `GET /tasks/:task/offers`. Only deleting the task or HR's board, or a new offer to HR, removes it.
2. **Anyone can pose as another team in the directory.** Cy makes a second board called Legal, and the two entries differ only in their ids. Ann offers a task's home to the wrong one. Cy accepts and recalls it, and she gets 404 for it.
3. **Someone who is locked out can still give a task away.** Bo offers the home of Europe's task to Cy's board, and is then locked out. Cy accepts and deletes the task, which Europe loses too. Removing Bo from Europe would lapse the offer, but README.md's steps for a lock-out don't mention that.
4. **Restoring a backup undoes a later lock-out.** Bo's old token got 401 before the restore, and 200 after it. README.md only says to run `analyze`.
5. **A board fills up with finished work.** With 10,000 finished cards, a new task gets 409 `quota`. The finished column can't be deleted or combined away, so the cards have to go one at a time, or with the board.
6. **`GET /healthz` says `ok` while that copy can't reach the database,** and its signed-in requests get 503. A load balancer would keep sending it callers.

### What I tried
- Finishing 10,000 tasks on 20 boards by a combine, with two copies, while the database was cut off, the copy was frozen or sent SIGTERM, the caller hung up, or 40 readers fetched 6.5 MB pages. Each was made wholly or not at all, a retry under its key made it once, and the cards kept their order. The frozen copy held up the other for 3 s.
- Timing reads, moves, combines and removals in 248 random installations, with up to 5,000 people, 1,000 boards and 110,000 tasks, and with fresh or old statistics. None failed. Two removals of a member took 20 and 25 s, which led to the bug, and all else took under 7 s.
- Deleting an empty board with 1,000 members. That took 5 s when they had 2 million assignments on other boards, and 7 s with 4 million. Other changes waited, but none failed.
- Upgrading from two earlier builds, with keys from before the upgrade, and going back. Also a dump and restore, six copies starting together on an empty database, and the session in README.md.
- Idempotency keys that were odd, long, expired, used by two people or reused for another `PATCH`, and retries after stepping down or leaving.
- Repeated fields, deeply nested JSON, odd queries, 40 changes whose bodies stalled, and 2,000 wrong tokens. None held up another caller.

## 2027-01-08, of 3c6dc28

One bug, of speed, which takes a very large installation. I found no wrong answer, lost data, leak or panic.

### Bug: deleting a board or a column is slow when its assignees belong to many other boards

**Input.** This was made through the API, within the quotas, on Postgres 15, and followed by `analyze`.
1. Ann makes 1,000 boards, and adds the same 19 leads to each.
2. 20,000 other people each join one of those boards, spread evenly.
3. 10,000 tasks are each in To do on the same five boards, which are among the newest. Each is assigned to Ann and the 19 leads.
4. Ann sends `DELETE /boards/:board` for one of the five. A second later, someone who is on none of her boards sends `POST /boards`.

**Right answer.** 204 within seconds, and then 201. No task is discarded and no assignee is dropped. README.md gives 4 to 15 s for the heaviest changes, which have four times as many cards. With the same tasks and assignees, only the five boards and 4,000 other people, it took 3 s.

**What it did.** The deletion took 55 s, and the other person got 503 after 30 s. Deleting the To do column of another of the five then took 39 s, with another 503. The right numbers of cards and assignees were left.

The time varies with the data. With 5,000 other people it took 15 to 19 s, and 79 s in one run whose rows were loaded by SQL. With 200 boards and 1,000 other people, also loaded by SQL, it took 11 s.

It was tried twice more on 2027-01-09. With the input above loaded by SQL and followed by `analyze`, the deletions took 36 and 40 s, and each gave the other person a 503. Made through the API and left to autovacuum, with no `analyze` by hand, they took 12 s each, and the other person got 201. So the same sizes aren't always this slow.

### For the owner to decide

Each of these follows README.md and NOTES.md, but could hurt someone. I saw each happen.
1. **A removed member can take over a task and delete it.** Bo shares Europe's task with a private board of his, and Ann removes him from Europe. He can still reword it. She shares it with Asia to save it, and deletes Europe. Bo's board becomes the home, so her recall gets 403, and his `DELETE /tasks/:task` takes it from Asia too. Only an earlier recall of each such task prevents that.
2. **One person can fill a board's offers.** A stranger made 1,000 offers to a board in the directory, and another team's then got 409 `quota`, even after the stranger was locked out. The board has to decline them one at a time.
3. **Staff can read any board,** by issuing one of its members a token. All that the member sees is a 401 for their own.
4. **One team's heavy change makes other teams' fail,** as in the bug above, since they share one lock and there's no rate limit.
5. **A reader of a column can miss a card without warning.** With A, B, C, D and pages of two, moving D to the top between the pages gave A, B, B, C.

### What I tried
- 27,453 random requests by groups of four people, against a new model of the rules in README.md and NOTES.md. Statuses, replies, orders, homes, assignees, offers, the names on cards and paged lists all matched. About 30% were repeated under an idempotency key, and none was made twice.
- Odd text (NUL, half a surrogate pair, combining marks, blanks, the longest names), bad bodies, huge ids, bad cursors, callers with no token, and other spellings of account 1's id.
- 300 races between two copies: an accept with a recall, sharing with deleting the board, and removing a task's last two cards. Each ended as one order or the other would.
- 600 new tasks, each sent to both copies under one key, while one copy was killed three times. There were 600. Finishing them by a combine kept their different orders on two boards.
- A restart with a new `ADMIN_TOKEN`, after which that copy refused the old one.
- Eleven slips in a scratch copy, to check what README.md calls proved. The prover caught four, including a missing lock and a reversed combine. README.md now calls the other seven's parts tested, such as finding a caller's role and choosing the tasks that leave with a column.
