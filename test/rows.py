"""SQL that stores boards, columns, tasks and cards, far faster than requests could.

`boards` and `tasks` are ranges of ids. Most other arguments go into the SQL as they are, so they
may be expressions of a board's id, b, or of a task's, t.
"""
TO_DO, DOING, DONE = 1, 2, 3


def column_id(board, number):
    """A board's columns are numbered from 1, and DONE is the finished one however many follow it."""
    return 1000 * board + number


def column_path(board, number):
    return f"/boards/{board}/columns/{column_id(board, number)}"


def column_id_sql(board, number):
    return f"({column_id(1, 0)} * ({board}) + {number})"


def series(ids):
    return f"generate_series({ids[0]}, {ids[-1]})"


def add_boards(boards, admin, created_by=None, columns=3, name=lambda id: "'name'"):
    """`name` is given the SQL for a board's or a column's id, and returns that for its name."""
    column = column_id_sql("b", "n")
    return f"""
        insert into board (id, name, created_by) select b, {name("b")}, {created_by or admin} from {series(boards)} b;
        select setval('board_id_seq', max(id)) from board;
        insert into membership select b, {admin}, 'admin' from {series(boards)} b;
        insert into board_column (id, board_id, name, is_finished, position)
          select {column}, b, {name(column)}, n = {DONE}, n from {series(boards)} b, generate_series(1, {columns}) n;
        """


def add_cards(tasks, boards, column=TO_DO, beyond=0):
    """Puts each task on each board, whose id counts from `beyond`. A card's position is its task's id."""
    board = f"{beyond} + n"
    return f"""
        insert into card (task_id, board_id, column_id, is_finished, position)
          select id, {board}, {column_id_sql(board, column)}, is_finished, id
          from task, {series(boards)} n where id between {tasks[0]} and {tasks[-1]} order by n, id;
        """


def add_tasks(tasks, home, on_boards=1, column=TO_DO, title="'task'", description="''"):
    """Puts each on its home, and on the next boards until it's on that many."""
    return f"""
        insert into task (id, title, description, is_finished, home_board_id)
          select t, {title}, {description}, {column == DONE}, {home} from {series(tasks)} t;
        select setval('task_id_seq', max(id)) from task;
        {add_cards(tasks, range(on_boards), column, beyond="home_board_id")}
        """
