# Notes

## Rules that must always hold
1. A task is never on a board twice.
2. A task is finished on all of its boards, or on none.
3. Deleting a board, or deleting or emptying a column, takes only its own cards, and discards only the tasks that are on no other board. Every other task has a home among the boards that it's still on. A lost home never passes to a board that the person making the change isn't on, while the task is on one of theirs.
4. Combining two columns loses no card, and keeps the order of the cards from each.
5. Nobody is assigned to a task that they can't see, and nobody is dropped from one that they still can, except by a request to unassign them.
6. A person's list has each task that's assigned to them, once, however many boards it's on.
7. Only a board's members see or rearrange it, and only the members of a task's boards see or change the task. The exceptions are a board's entry in the directory, and an offer.
8. A task's viewer doesn't learn the names of its other boards, unless they're in the directory, or of their columns, or what else is on them. A name that a card does show belongs to the board or the column whose id is beside it.
9. Once a token has been replaced, no change is made under it, even one that was sent earlier. Nothing but the current `ADMIN_TOKEN` signs in as account 1.
10. Only a member of a task's home can recall it, and a recall never discards the task or changes its home. Afterward, the task is on its home and the kept boards and on no other, nobody outside those boards sees it, changes it or is assigned to it, and no earlier offer of it can be accepted.
11. An offer only adds a card or moves a home when a member of the offered board accepts it, once, and only if its maker has seen the task, or with `as_home` belonged to its home, ever since making it.
12. Until it's accepted, an offer shows the offered board nothing of the task but the offer, and one that has ended shows none of the task's words. An offer never shows the task's viewers that board's column names, members or other tasks.
13. A change is made wholly or not at all. No two changes overlap, and none holds up the rest for minutes.

## Other rules

### Boards and columns
- An admin may add anyone to a board without asking them. A board's last admin can't leave or step down.
- Under their own accounts, staff see only the boards that they belong to.
- A board takes no offers until its admins say so, and stopping leaves earlier offers alone. `GET /boards` shows `takes_offers` too. A `PATCH` with neither field changes nothing.
- A board's finished column and its last open one can't be deleted, or combined into another. Combining an open column into the finished one finishes its tasks on every board.
- Emptying a column that has no cards gets 204.

### Tasks and cards
- With no `column_id`, a new or shared task goes last in the first open column, or in the finished one if it's finished. A task that's made in the finished column starts finished.
- Sharing never finishes or reopens a task, so a column of the wrong kind gets 409 `wrong_column`.
- A finished task goes last in each other board's finished column, and a reopened one last in its first open column. Tasks that are finished together keep the order that they had on each board. Finishing a finished task, or reopening an open one, moves nothing.
- When a lost home passes to one of the caller's boards, their role there doesn't matter. A board that gets a task again counts as the newest to have it.
- An assignee who was dropped isn't assigned again if they regain access.
- Which names a card shows goes by how things stand at the request, or after its change. They're shown exactly as they were saved.
- If a card is added or moved between two pages of a column, the reader may miss that card, or see it or another one twice. They miss no other.

### Recalls
- A recall reaches boards that the caller doesn't belong to, and doesn't stop a viewer from sharing the task again. A viewer outside the home gets 403, and anyone else 404, whatever boards they list.
- `keep` may be empty, or list the home or a board twice. If it has a board that the task isn't on, nothing changes, and the reply is the same 409 `not_on_board` whether or not that board exists. With no card to remove, a recall still gets 200 and lapses the offers.

### Offers
- An offer is refused, in this order, with 403 for `as_home` from outside the home; 404 if the board takes no offers, as if it didn't exist, even for its members; 409 `already_on_board` if it has the task, or with `as_home` is its home; 409 `already_offered` while one of that task to that board waits; and 409 `quota`.
- An offer isn't a card. It doesn't save a task from being discarded, or let anyone be assigned.
- An offer that has ended never waits again. It stays in the task's list until the next one to that board replaces it, and its id then gets 404. Any offer is deleted with its task or the offered board.
- Someone who answers an offer from only its other side gets 403, and from neither 404, whatever they send. A maker who no longer sees the task is on neither, unless they belong to the offered board. Someone on both sides may give any answer, even to their own offer.
- Answering an offer that has ended gets 409 `offer_ended`, but an accept whose body can't be read gets 400 first.
- An accepted card lands as a shared one does, and has sharing's refusals, which leave the offer waiting. With `as_home`, the old home keeps its card, and if the new one has a card, that stays put and `column_id` is ignored.

### Retries
- A retry under an idempotency key repeats its first reply, and changes nothing. So it shows the names on cards and an offer's words as they were then, even if they've since been changed or hidden. That includes someone who has lost a task, and repeats the request that made, shared, accepted or moved it on a board of theirs.
- A retry gets 409 `already_done` instead if its request deleted a board or a task, or took the caller off a board, or if a board or a column that its first reply showed has since been deleted or combined into another. Without the key, repeating such a deletion or departure gets 404.
- Each person has their own keys, and a different request under a used one gets 409 `key_reused`.

### What people can work out
- By assigning someone, a task's viewer learns whether that person is on any of its boards. That includes a board that accepted it, since rule 12 is about the offer, and not the card. Where a lost home passes can also show them which boards the person who made that change is on.
- A refused accept tells the offered board whether the task is finished, by `wrong_column`, and may tell it that the task is on 20 boards, by `quota`. Rule 12 allows those, since an accept that worked would show them more.
- Ids count up across all boards, so their gaps show how many boards, columns, tasks and offers were made, but not where.

### Sizes
- A name has 1 to 100 characters, a title 1 to 200, and a description up to 5,000.
- A person may have made 1,000 of the existing boards. A board may have 1,000 members, 100 columns and 10,000 cards, including finished ones. A task may have 20 boards and 20 assignees. There may be 20 waiting offers of a task, and 1,000 to a board, and ended ones don't count. One more gets 409 `quota`.
