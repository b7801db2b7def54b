// The history of the database, in steps. Later steps change or replace earlier ones, so read
// schema.sql for the tables and rules that are in force, and the reasons for them.
import server/db
import server/db_rules
import server/idempotency_sql

pub type Migrations {}

// At startup the server runs any of these that it hasn't run before. To change a table, add a step
// at the end and bring schema.sql up to date, and never edit a step that has run. For a rule that
// spans rows, such as a total, add a step from server/db_rules (`stet doc SQL-RULES.checked`).
pub Migrations is db.Schema {
  steps = [
    // Another app has another id, so neither starts on the other's database. Only change it if you
    // copy this project to begin a new app.
    db.app_id("b810aa730674bc5d"),
    idempotency_sql.create_table,
    db.step(
      "create_account",
      """
        create table account (
          id bigserial primary key,
          name text not null,
          role text not null,
          token_hash bytea unique);
        insert into account (name, role) values ('admin', 'staff')
        """,
    ),
    db.step(
      "create_board",
      """
        create table board (
          id bigserial primary key,
          name text not null,
          created_by bigint not null references account);
        create index board_by_creator on board (created_by);

        create table membership (
          board_id bigint not null references board on delete cascade,
          account_id bigint not null references account,
          role text not null check (role in ('member', 'admin')),
          primary key (board_id, account_id));
        create index membership_by_account on membership (account_id, board_id)
        """,
    ),
    db_rules.always(
      "board_has_admin",
      "board",
      "exists (select 1 from membership where board_id = board.id and role = 'admin')",
      message: "A board needs an admin. Appoint another first, or delete the board.",
    ),
    db.step(
      "create_board_column",
      """
        create table board_column (
          id bigserial primary key,
          board_id bigint not null references board on delete cascade,
          name text not null,
          is_finished boolean not null,
          position bigint not null,
          constraint column_order unique (board_id, position) deferrable initially deferred);
        create unique index one_finished_column on board_column (board_id) where is_finished
        """,
    ),
    db_rules.always(
      "board_has_open_and_finished",
      "board",
      """
        exists (select 1 from board_column where board_id = board.id and is_finished)
        and exists (select 1 from board_column where board_id = board.id and not is_finished)
        """,
    ),
    db.step(
      "create_task_and_card",
      """
        create table task (
          id bigserial primary key,
          title text not null,
          description text not null,
          is_finished boolean not null,
          home_board_id bigint not null,
          unique (id, is_finished));

        alter table board_column add unique (id, board_id, is_finished);

        create table card (
          id bigserial primary key,
          task_id bigint not null,
          board_id bigint not null,
          column_id bigint not null,
          is_finished boolean not null,
          position bigint not null,
          constraint once_per_board unique (task_id, board_id),
          constraint card_order unique (column_id, position) deferrable initially deferred,
          constraint card_agrees_with_task foreign key (task_id, is_finished)
            references task (id, is_finished) deferrable initially deferred,
          constraint card_agrees_with_column foreign key (column_id, board_id, is_finished)
            references board_column (id, board_id, is_finished));
        create index card_by_board on card (board_id, task_id);

        alter table task add constraint task_is_on_its_home foreign key (id, home_board_id)
          references card (task_id, board_id) deferrable initially deferred
        """,
    ),
    db.step(
      "create_assignee",
      """
        create table assignee (
          task_id bigint not null references task on delete cascade,
          account_id bigint not null references account,
          primary key (task_id, account_id));
        create index assignee_by_account on assignee (account_id, task_id)
        """,
    ),
    // No longer in force. look_up_assignees_access replaced it, and the step after that drops it.
    db_rules.always(
      "assignee_sees_task",
      "assignee",
      """
        exists (
          select 1 from card join membership on membership.board_id = card.board_id
          where card.task_id = assignee.task_id and membership.account_id = assignee.account_id)
        """,
    ),
    // Its function has been replaced, last by only_look_up_dropped_assignees. The column and the
    // trigger remain. An older build doesn't set the column, so it could no longer unassign anyone.
    db.step(
      "assignee_with_access_stays",
      """
        alter table assignee add column is_unassigned boolean not null default false;

        create function keep_assignees_with_access() returns trigger language plpgsql as $$
        declare
          is_broken boolean;
        begin
          execute '
            select count(*) > 0 from dropped
            join card on card.task_id = dropped.task_id
            join membership on membership.board_id = card.board_id
            where membership.account_id = dropped.account_id and not dropped.is_unassigned'
            into is_broken;
          if is_broken then
            raise integrity_constraint_violation using constraint = 'assignee_with_access_stays';
          end if;
          return null;
        end $$;

        create trigger assignee_with_access_stays after delete on assignee
          referencing old table as dropped
          for each statement execute function keep_assignees_with_access()
        """,
    ).block_rollback(),
    // No longer in force. only_look_up_dropped_assignees replaced it.
    db.step(
      "look_up_dropped_assignees",
      """
        create or replace function keep_assignees_with_access() returns trigger
        language plpgsql as $$
        declare
          is_broken boolean;
        begin
          execute '
            select count(*) > 0 from dropped where not is_unassigned and exists (
              select 1 from card where card.task_id = dropped.task_id and exists (
                select 1 from membership
                where board_id = card.board_id and account_id = dropped.account_id))'
            into is_broken;
          if is_broken then
            raise using errcode = '23R01', constraint = 'assignee_with_access_stays';
          end if;
          return null;
        end $$
        """,
    ),
    // The check comes first, so that an older copy which is still serving can't issue account 1
    // another token in between.
    db.step(
      "admin_has_no_token",
      """
        alter table account add constraint admin_has_no_token
          check (id <> 1 or token_hash is null) not valid;
        update account set token_hash = null where id = 1;
        alter table account validate constraint admin_has_no_token
        """,
    ),
    db.step(
      "board_takes_offers",
      """
        alter table board add column takes_offers boolean not null default false;
        create index board_in_directory on board (id) where takes_offers
        """,
    ),
    // An older build doesn't lapse offers, so one could outlast a recall.
    db.step(
      "create_offer",
      """
        create table offer (
          id bigserial primary key,
          task_id bigint not null references task on delete cascade,
          board_id bigint not null references board on delete cascade,
          offered_by bigint not null references account,
          as_home boolean not null,
          state text not null default 'waiting'
            check (state in ('waiting', 'accepted', 'declined', 'withdrawn', 'lapsed')),
          title text not null,
          description text not null,
          constraint offered_once unique (task_id, board_id));
        create index offer_by_board on offer (board_id, state, id);
        create index offer_by_maker on offer (offered_by, state, task_id)
        """,
    ).block_rollback(),
    db_rules.on_update("offer_ends_once", "offer", "old.state = 'waiting'"),
    // This replaced the library's rule assignee_sees_task, whose joins were slow, with three
    // triggers of the same name.
    db.step(
      "look_up_assignees_access",
      """
        create view assignee_without_access as
          select task_id, account_id from assignee where not exists (
            select 1 from card where card.task_id = assignee.task_id and exists (
              select 1 from membership
              where board_id = card.board_id and account_id = assignee.account_id offset 0)
            offset 0);

        create function check_assignees_access() returns trigger language plpgsql as $$
        declare
          broken bigint;
        begin
          perform pg_advisory_xact_lock('assignee'::regclass::bigint);
          if tg_table_name = 'assignee' then
            select count(*) into broken from assignee_without_access
            where task_id = new.task_id and account_id = new.account_id;
          elsif tg_table_name = 'card' then
            select count(*) into broken from assignee_without_access where task_id = old.task_id;
          -- A deleted board has no cards, and looking would pass over the dead ones for each member.
          elsif exists (select 1 from board where id = old.board_id) then
            select count(*) into broken from card where board_id = old.board_id and exists (
              select 1 from assignee_without_access
              where task_id = card.task_id and account_id = old.account_id offset 0);
          end if;
          if broken > 0 then
            raise using errcode = '23R01', constraint = 'assignee_sees_task';
          end if;
          return null;
        end $$;

        create constraint trigger assignee_sees_task
          after insert or update of task_id, account_id on assignee
          initially deferred for each row execute function check_assignees_access();
        create constraint trigger assignee_sees_task
          after delete or update of task_id, board_id on card
          initially deferred for each row execute function check_assignees_access();
        create constraint trigger assignee_sees_task
          after delete or update of board_id, account_id on membership
          initially deferred for each row execute function check_assignees_access()
        """,
    ),
    // This only drops the library's rule. The three triggers remain.
    db_rules.drop("assignee_sees_task"),
    // Postgres had turned the subqueries of look_up_dropped_assignees into joins, which were slow.
    db.step(
      "only_look_up_dropped_assignees",
      """
        create or replace function keep_assignees_with_access() returns trigger
        language plpgsql as $$
        declare
          is_broken boolean;
        begin
          execute '
            select count(*) > 0 from dropped where not is_unassigned and exists (
              select 1 from card where card.task_id = dropped.task_id and exists (
                select 1 from membership
                where board_id = card.board_id and account_id = dropped.account_id offset 0)
              offset 0)'
            into is_broken;
          if is_broken then
            raise using errcode = '23R01', constraint = 'assignee_with_access_stays';
          end if;
          return null;
        end $$
        """,
    ),
  ]
}
