# Notes

## Open questions
None.

## Rules that must always hold
1. A task is never on a board twice.
2. A task is finished on all of its boards, or on none.
3. Deleting a board or a column discards only the tasks that are on no other board. Every other task has a home among the boards that it's still on.
4. Combining two columns loses no card, and keeps the order of the cards from each.
5. Nobody is assigned to a task that they can't see, and nobody is dropped from one that they still can, except by a request to unassign them.
6. My list has each task that's assigned to me, once, however many boards it's on.
7. Only a board's members see or rearrange it, and only the members of a task's boards see or change the task. The exceptions are a board's entry in the directory, and an offer.
8. A task's viewer doesn't learn the names of its other boards, unless they're in the directory, or of their columns, or what else is on them.
9. Once a token has been replaced, no change is made under it, even one that was sent earlier.
10. After a recall, the task is on its home and the kept boards and on no other, and nobody outside those boards sees it, changes it or is assigned to it.
11. Only a member of a task's home can recall it, and a recall never discards a task or changes its home.
12. Nothing but the current `ADMIN_TOKEN` signs in as account 1.
13. An offer only adds a card or moves a home when a member of the offered board accepts it, once, and only if its maker has seen the task, or with `as_home` belonged to its home, ever since making it.
14. Until then, it shows that board nothing of the task but the offer. It never shows the task's viewers that board's column names, members or other tasks.
15. After a recall, no earlier offer can be accepted.
16. A name that's shown on a card belongs to the board or the column whose id is beside it.
17. A lost home never passes to a board that the person making the change isn't on, while the task is on one of theirs.
18. An offer that has ended shows none of the task's words.
19. Emptying a column discards only the tasks that are on no other board, and takes no card from any other column.

## Other rules
- Removing a column does to its cards what deleting a board does. To keep them all, combine the column with another.
- An open column may be combined into the finished one, which finishes those tasks on every board. The finished column can't be combined into another, or removed, but any column can be emptied.
- A task's home starts as the board that it was made on, and moves to a board that accepts it `as_home`. However it loses its home card, the home passes to the board that has had it longest, of the remaining ones that the person making the change belongs to, or of all that remain if they belong to none. Their role there doesn't matter. A board that gets a task again counts as the newest to have it.
- Anyone who sees a task may add it to a board of theirs, even after a recall. Removing a member takes no card off any board, so they keep such a task until it's recalled. Theirs can still become its home, if whoever takes it off its home belongs to theirs too, or to none of its other boards.
- Any member of a task's home may recall it, even from boards that they don't belong to. Any other viewer gets 403, and anyone else 404, whatever boards they list.
- A recall's `keep` is required. It may be empty, or list the home or a board twice. If it has a board that the task isn't on, nothing changes, and the reply is the same 409 `not_on_board` whether or not that board exists.
- A recall only removes cards, drops the assignees who no longer see the task, and lapses its waiting offers. With no card to remove, it still gets 200 and lapses them.
- A board takes no offers until its admins say so. `GET /boards` shows `takes_offers` too. Switching it off leaves earlier offers alone, and a `PATCH` with neither field changes nothing.
- An offer is refused, in this order, with 403 for `as_home` from outside the home; 404 if the board takes no offers, as if it didn't exist, even for its members; 409 `already_on_board` if it has the task, or with `as_home` is its home; 409 `already_offered` while one of that task to that board waits; and 409 `quota`.
- An offer's state changes once at most. An ended one stays in the task's list until the next to that board replaces it, and its id then gets 404. Its title and description aren't shown, but the database keeps them until it's replaced or deleted.
- A retry under an idempotency key of the request that made an offer repeats its first reply, with the words, even once the offer has ended.
- Someone who answers an offer from only its other side gets 403, and from neither 404, whatever they send. A maker who no longer sees the task is on neither, unless they belong to the offered board. Someone on both sides may give any answer, even to their own offer.
- An ended offer gets 409 `offer_ended`, but an accept whose body can't be read gets 400 first.
- A refused accept has sharing's refusals. So `wrong_column` tells the offered board whether the task is finished, and `quota` may tell it that the task is on 20 boards. Rule 14 allows those, since an accept that worked would show them more.
- An accepted card lands as a shared one does, and a refusal leaves the offer waiting. With `as_home`, the old home keeps its card, and if the new one has a card, that stays put and `column_id` is ignored.
- A waiting offer lapses for good in any change after which its maker doesn't see the task, or with `as_home` doesn't belong to its home; that otherwise gives the board a card, or with `as_home` the home; or that recalls the task. Replacing its maker's token doesn't lapse it.
- An offer isn't a card. It doesn't save a task from being discarded, or let anyone be assigned. It's deleted with its task or the offered board.
- A board's last admin can't leave or step down.
- Staff manage accounts. Under their own, they see only the boards that they belong to. An admin may add anyone to a board without asking them.
- Staff can sign in as anyone but account 1, since they're shown the token that they issue. Asking for account 1's gets 409 `admin_account`, and one that an earlier version issued to it gets 401.
- Replacing their token is the only way to lock someone out. No account can be removed or demoted, and they stay on their boards.
- There's no rate limit, and all changes share one lock. So someone who keeps making the heaviest changes can make others' wait 30 s and fail.
- A task's viewers see the ids of all of its boards and of the columns that it's in. By assigning someone, they also learn whether that person is on any of those boards. That includes a board that accepted it, since rule 14 is about the offer, and not the card. Where a lost home passes can also show them which boards the person who made that change is on.
- A card has `board_name` if the caller belongs to its board or that's in the directory, and `column_name` only if they belong to it. Otherwise the field is left out. That goes by how things stand at the request, or after its change, and names are shown exactly as they were saved.
- A retry under an idempotency key has the names that its first reply had, even if they've since been changed or hidden. One whose first reply came before cards had names has none.
- A retry gets 409 `already_done` if a board or a column that its first reply showed has since been deleted, or combined into another.
- Ids count up across all boards, so their gaps show how many boards, columns, tasks and offers were made, but not where.
- With no `column_id`, a new or shared task goes last in the first open column, or in the finished one if it's finished. A task that's made in the finished column starts finished.
- Sharing never finishes or reopens a task, so a column of the wrong kind gets 409.
- A finished task goes last in each other board's finished column, and a reopened one last in its first open column. Tasks that are finished together keep the order that they had on each board.
- Finishing a finished task, or reopening an open one, moves nothing.
- An assignee who was dropped isn't assigned again if they regain access.
- If a card is added or moved between two pages of a column, the reader may miss that card, or see it or another one twice. They miss no other.
- Emptying a column that has no cards gets 204. So does a retry under its idempotency key, which leaves any card that has come since.
- Someone who repeats a request that deleted a board or a task, or by which they left a board, gets 409 with the code `already_done` under its idempotency key, and 404 without one.
- Someone who has lost a task may repeat, under its idempotency key, the request that made, shared, accepted or moved it on a board of theirs. That changes nothing, and shows the task only as the first reply did.
- A name has 1 to 100 characters, a title 1 to 200, and a description up to 5,000.
- A person may have made 1,000 of the existing boards. A board may have 1,000 members, 100 columns and 10,000 cards, including finished ones. A task may have 20 boards and 20 assignees. There may be 20 waiting offers of a task, and 1,000 to a board, and ended ones don't count. One more gets 409 with the code `quota`.
