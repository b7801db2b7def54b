# Notes

## Open questions
SPEC.md is silent on these. Each says what the service does for now.

- **What does removing a column do to its cards?** The same as deleting a board: a task that's on another board lives on there, and the rest are discarded. To keep them all, combine the column with another.
- **What is a task's home for, and which board is the next one?** Only members of its home may delete a task everywhere. It starts as the board that the task was made on, and passes to the board that has had the task longest.
- **May a column be combined with the finished one?** An open column may be combined into it, which finishes those tasks on every board. The finished column can't be combined into another, or removed.
- **Where does a reopened task go on its other boards?** To the end of the first open column.
- **Can a board take back a task that it shared?** No. Anyone who sees a task may add it to a board of theirs, and it stays there even if they later leave the first board or are removed from it. They can then still reword, finish and assign it, and nobody outside their board can take it off. If theirs has had it longest when its home goes, they alone may delete it everywhere.
- **Should staff be able to sign in as anyone?** They can, since they're shown the token that they issue. That ends the person's own token, and opens all of their boards.
- **How is someone locked out?** Only by replacing their token. No account can be removed or demoted, and they stay on their boards. Account 1 also answers to `ADMIN_TOKEN`: issuing it a token doesn't end that setting, and changing the setting doesn't end that token.
- **May one person hold up everyone else?** There's no rate limit, and all changes share one lock. So someone who keeps making the heaviest changes can make others' wait 30 s and fail.

## Rules that must always hold
1. A task is never on a board twice.
2. A task is finished on all of its boards, or on none.
3. Deleting a board or a column discards only the tasks that are on no other board. Every other task has a home among the boards that it's still on.
4. Combining two columns loses no card, and keeps the order of the cards from each.
5. Nobody is assigned to a task that they can't see, and nobody is dropped from one that they still can, except by a request to unassign them.
6. My list has each task that's assigned to me, once, however many boards it's on.
7. Only a board's members see or rearrange it, and only the members of a task's boards see or change the task.
8. A task's viewer doesn't learn the names of its other boards and their columns, or what else is on them.
9. Once a token has been replaced, no change is made under it, even one that was sent earlier.

## Other rules
- A board's last admin can't leave or step down.
- Staff manage accounts. Under their own, they see only the boards that they belong to. An admin may add anyone to a board without asking them.
- A task's viewers see the ids of all of its boards and of the columns that it's in. By assigning someone, they also learn whether that person is on any of those boards.
- Ids count up across all boards, so their gaps show how many boards, columns and tasks were made, but not where.
- With no `column_id`, a new or shared task goes last in the first open column, or in the finished one if it's finished. A task that's made in the finished column starts finished.
- Sharing never finishes or reopens a task, so a column of the wrong kind gets 409.
- A finished task goes last in each other board's finished column. Tasks that are finished together keep the order that they had on each board.
- Finishing a finished task, or reopening an open one, moves nothing.
- An assignee who was dropped isn't assigned again if they regain access.
- If a card is added or moved between two pages of a column, the reader may miss that card, or see it or another one twice. They miss no other.
- Someone who repeats a request that deleted a board or a task, or by which they left a board, gets 409 with the code `already_done` under its idempotency key, and 404 without one.
- A name has 1 to 100 characters, a title 1 to 200, and a description up to 5,000.
- A person may have made 1,000 of the existing boards. A board may have 1,000 members, 100 columns and 10,000 cards, including finished ones. A task may have 20 boards and 20 assignees. One more gets 409 with the code `quota`.
