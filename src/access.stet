// Who may do what. A handler's first parameter is one of these callers. A statement takes each
// table from one of the caller's functions, already narrowed to their rows, so a handler can't
// forget to do that.
//
// Caller             Who that is                    What they reach
// Colleague          Anyone who is signed in        Names, the directory, their boards and work
// Manager            Staff                          Every account
// Member             A member of the board          The board to read, and its cards to change
// Admin              An admin of the board          The board, its columns and members, to change
// Viewer             A member of a task's board     The task, and its cards, assignees and offers
// HomeMember         A member of the task's home    The same, and may recall or delete the task
// Recipient          A member of the offered board  The offer to answer, and its task by accepting
// OfferedTaskViewer  A viewer of the offered task   The offer to withdraw, whoever made it
//
// Lookups: a change starts from the tasks or the board that it's about, and finds each row of
// another table by its key. It never starts from a person, who may have any number of boards and
// tasks. Postgres picks the order of a join by statistics, which may be old or may not fit that
// person, and it turns `in` and `exists` into joins too. So each such subquery ends with
// `offset 0`, which stops that, and has `=` for each column of the key, since it may not use the
// index for an `any`.

part access/signing_in, access/turns, access/tables
part access/colleagues, access/on_board, access/on_task, access/on_offer

import error
import json { Json }
import keys
import sql { Row }
import server/auth
import server/db { Tx }
import server/http { SignedIn, Staff }
import server/owned
import server/row
import server/row_ids { Id }
import server/tables
import server/verbs
import ./offer_states { OfferState }
import ./sizes { batch_size }
