# Reviews

## 2027-01-08, of 3c6dc28

One bug, of speed, which takes a very large installation. I found no wrong answer, lost data, leak or panic.

### Bug: deleting a board or a column is slow when its assignees belong to many other boards

**Input.** This was made through the API, within the quotas, on Postgres 15, and followed by `analyze`.
1. Ann makes 1,000 boards, and adds the same 19 leads to each.
2. 20,000 other people each join one of those boards, spread evenly.
3. 10,000 tasks are each in To do on the same five boards, which are among the newest. Each is assigned to Ann and the 19 leads.
4. Ann sends `DELETE /boards/:board` for one of the five. A second later, someone who is on none of her boards sends `POST /boards`.

**Right answer.** 204 within seconds, and then 201. No task is discarded and no assignee is dropped. README.md gives 4 to 15 s for the heaviest changes, which have four times as many cards. With the same tasks and assignees, only the five boards and 4,000 other people, it took 3 s.

**What it did.** The deletion took 55 s, and the other person got 503 after 30 s. Deleting the To do column of another of the five then took 39 s, with another 503. The right numbers of cards and assignees were left.

The time varies with the data. With 5,000 other people it took 15 to 19 s, and 79 s in one run whose rows were loaded by SQL. With 200 boards and 1,000 other people, also loaded by SQL, it took 11 s.

It was tried twice more on 2027-01-09. With the input above loaded by SQL and followed by `analyze`, the deletions took 36 and 40 s, and each gave the other person a 503. Made through the API and left to autovacuum, with no `analyze` by hand, they took 12 s each, and the other person got 201. So the same sizes aren't always this slow.

### For the owner to decide

Each of these follows README.md and NOTES.md, but could hurt someone. I saw each happen.
1. **A removed member can take over a task and delete it.** Bo shares Europe's task with a private board of his, and Ann removes him from Europe. He can still reword it. She shares it with Asia to save it, and deletes Europe. Bo's board becomes the home, so her recall gets 403, and his `DELETE /tasks/:task` takes it from Asia too. Only an earlier recall of each such task prevents that.
2. **One person can fill a board's offers.** A stranger made 1,000 offers to a board in the directory, and another team's then got 409 `quota`, even after the stranger was locked out. The board has to decline them one at a time.
3. **Staff can read any board,** by issuing one of its members a token. All that the member sees is a 401 for their own.
4. **One team's heavy change makes other teams' fail,** as in the bug above, since they share one lock and there's no rate limit.
5. **A reader of a column can miss a card without warning.** With A, B, C, D and pages of two, moving D to the top between the pages gave A, B, B, C.

### What I tried
- 27,453 random requests by groups of four people, against a new model of the rules in README.md and NOTES.md. Statuses, replies, orders, homes, assignees, offers, the names on cards and paged lists all matched. About 30% were repeated under an idempotency key, and none was made twice.
- Odd text (NUL, half a surrogate pair, combining marks, blanks, the longest names), bad bodies, huge ids, bad cursors, callers with no token, and other spellings of account 1's id.
- 300 races between two copies: an accept with a recall, sharing with deleting the board, and removing a task's last two cards. Each ended as one order or the other would.
- 600 new tasks, each sent to both copies under one key, while one copy was killed three times. There were 600. Finishing them by a combine kept their different orders on two boards.
- A restart with a new `ADMIN_TOKEN`, after which that copy refused the old one.
- Eleven slips in a scratch copy, to check what README.md calls proved. The prover caught four, including a missing lock and a reversed combine. README.md now calls the other seven's parts tested, such as finding a caller's role and choosing the tasks that leave with a column.
