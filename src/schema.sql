-- Today's tables and rules, which are what the steps in database.stet add up to. The server never
-- runs this file. test/schema.py fails if it differs from the database that those steps make.
--
-- A line that begins "-- rule" stands for a step from server/db_rules, which writes its own
-- triggers. The library's own tables, for migrations, rules and idempotency keys, are left out too.

-- ## Accounts

-- A new database has account 1, which is staff, and answers to ADMIN_TOKEN alone.
create table account (
  id bigserial primary key,
  name text not null,
  role text not null,
  token_hash bytea unique,
  constraint admin_has_no_token check (id <> 1 or token_hash is null));

-- ## Boards

create table board (
  id bigserial primary key,
  name text not null,
  created_by bigint not null references account,
  takes_offers boolean not null default false);
create index board_by_creator on board (created_by);
create index board_in_directory on board (id) where takes_offers;

create table membership (
  board_id bigint not null references board on delete cascade,
  account_id bigint not null references account,
  role text not null check (role in ('member', 'admin')),
  primary key (board_id, account_id));
create index membership_by_account on membership (account_id, board_id);

-- rule board_has_admin: Every board has a member whose role is admin. A request can break this
-- rule, and gets 409.

create table board_column (
  id bigserial primary key,
  board_id bigint not null references board on delete cascade,
  name text not null,
  is_finished boolean not null,
  position bigint not null,
  unique (id, board_id, is_finished),
  constraint column_order unique (board_id, position) deferrable initially deferred);
create unique index one_finished_column on board_column (board_id) where is_finished;

-- rule board_has_open_and_finished: Every board has a finished column and an open one. So a task
-- that's finished or reopened on one board has somewhere to go on the others.

-- ## Tasks

create table task (
  id bigserial primary key,
  title text not null,
  description text not null,
  is_finished boolean not null,
  home_board_id bigint not null,
  unique (id, is_finished));

-- A card repeats is_finished, so that foreign keys can tie it to its task and its column. None of
-- these keys cascades, so a task, a column or a board can't go while it has a card.
create table card (
  id bigserial primary key,
  task_id bigint not null,
  board_id bigint not null,
  column_id bigint not null,
  is_finished boolean not null,
  position bigint not null,
  constraint once_per_board unique (task_id, board_id),
  constraint card_order unique (column_id, position) deferrable initially deferred,
  constraint card_agrees_with_task foreign key (task_id, is_finished)
    references task (id, is_finished) deferrable initially deferred,
  constraint card_agrees_with_column foreign key (column_id, board_id, is_finished)
    references board_column (id, board_id, is_finished));
create index card_by_board on card (board_id, task_id);

alter table task add constraint task_is_on_its_home foreign key (id, home_board_id)
  references card (task_id, board_id) deferrable initially deferred;

-- ## Assignees
-- Only a bug can break the two rules here, so they raise an error that a client gets as 500. They
-- only use lookups (see "Lookups" in access.stet), whereas db_rules would join the tables.

create table assignee (
  task_id bigint not null references task on delete cascade,
  account_id bigint not null references account,
  is_unassigned boolean not null default false,
  primary key (task_id, account_id));
create index assignee_by_account on assignee (account_id, task_id);

-- assignee_sees_task: Every assignee belongs to one of their task's boards, so this view is empty
-- at each commit. The rule has a trigger on each table that can break it. Its lock has two writers
-- check in turn, even if one isn't this program.
create view assignee_without_access as
  select task_id, account_id from assignee where not exists (
    select 1 from card where card.task_id = assignee.task_id and exists (
      select 1 from membership
      where board_id = card.board_id and account_id = assignee.account_id offset 0)
    offset 0);

create function check_assignees_access() returns trigger language plpgsql as $$
declare
  broken bigint;
begin
  perform pg_advisory_xact_lock('assignee'::regclass::bigint);
  if tg_table_name = 'assignee' then
    select count(*) into broken from assignee_without_access
    where task_id = new.task_id and account_id = new.account_id;
  elsif tg_table_name = 'card' then
    select count(*) into broken from assignee_without_access where task_id = old.task_id;
  -- A deleted board has no cards, and looking would pass over the dead ones for each member.
  elsif exists (select 1 from board where id = old.board_id) then
    select count(*) into broken from card where board_id = old.board_id and exists (
      select 1 from assignee_without_access
      where task_id = card.task_id and account_id = old.account_id offset 0);
  end if;
  if broken > 0 then
    raise using errcode = '23R01', constraint = 'assignee_sees_task';
  end if;
  return null;
end $$;

create constraint trigger assignee_sees_task
  after insert or update of task_id, account_id on assignee
  initially deferred for each row execute function check_assignees_access();
create constraint trigger assignee_sees_task
  after delete or update of task_id, board_id on card
  initially deferred for each row execute function check_assignees_access();
create constraint trigger assignee_sees_task
  after delete or update of board_id, account_id on membership
  initially deferred for each row execute function check_assignees_access();

-- assignee_with_access_stays: An assignee who still sees their task only goes if someone asked for
-- that. Such a request sets is_unassigned just before it deletes the row.
--
-- The trigger checks all of a statement's rows in one query, which `execute` plans for their
-- number. db_rules.on_delete checks each by itself, and that doubled the time of the largest drop
-- in slow/largest.sh.
create function keep_assignees_with_access() returns trigger language plpgsql as $$
declare
  is_broken boolean;
begin
  execute '
    select count(*) > 0 from dropped where not is_unassigned and exists (
      select 1 from card where card.task_id = dropped.task_id and exists (
        select 1 from membership
        where board_id = card.board_id and account_id = dropped.account_id offset 0)
      offset 0)'
    into is_broken;
  if is_broken then
    raise using errcode = '23R01', constraint = 'assignee_with_access_stays';
  end if;
  return null;
end $$;

create trigger assignee_with_access_stays after delete on assignee
  referencing old table as dropped
  for each statement execute function keep_assignees_with_access();

-- ## Offers

-- The title and the description are the task's, as they were when the offer was made.
create table offer (
  id bigserial primary key,
  task_id bigint not null references task on delete cascade,
  board_id bigint not null references board on delete cascade,
  offered_by bigint not null references account,
  as_home boolean not null,
  state text not null default 'waiting'
    check (state in ('waiting', 'accepted', 'declined', 'withdrawn', 'lapsed')),
  title text not null,
  description text not null,
  constraint offered_once unique (task_id, board_id));
create index offer_by_board on offer (board_id, state, id);
create index offer_by_maker on offer (offered_by, state, task_id);

-- rule offer_ends_once: Only an offer that's waiting can be updated.
