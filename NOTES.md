# Notes

## Open questions
SPEC.md is silent on these. Each says what the service does for now.

- **What does removing a column do to its cards?** The same as deleting a board: a task that's on another board lives on there, and the rest are discarded. To keep them all, combine the column with another.
- **What is a task's home for, and which board is the next one?** Only members of its home may delete a task everywhere. It starts as the board that the task was made on, and passes to the board that has had the task longest.
- **May a column be combined with the finished one?** An open column may be combined into it, which finishes those tasks on every board. The finished column can't be combined into another, or removed.
- **Where does a reopened task go on its other boards?** To the end of the first open column.
- **Can a board take back a task that it shared?** No. Anyone who sees a task may add it to a board of theirs, and it stays there even if they later leave the first board.

## Rules that must always hold
1. A task is never on a board twice.
2. A task is finished on all of its boards, or on none.
3. Deleting a board or a column discards only the tasks that are on no other board. Every other task has a home among the boards that it's still on.
4. Combining two columns loses no card, and keeps the order of the cards from each.
5. Nobody is assigned to a task that they can't see, and nobody is dropped from one that they still can.
6. My list has each task that's assigned to me, once, however many boards it's on.
7. Only a board's members see or rearrange it, and only the members of a task's boards see or change the task.
