#!/usr/bin/env python3
"""Checks that src/schema.sql has the tables and rules that the migrations make, and no others."""
import difflib
import re

from service import PROJECT, running, sql

# A line for each column, constraint, index, trigger, view and function that isn't the library's.
DESCRIBE = """
select regexp_replace(concat_ws(' ', name, definition), 'public\\.|written\\.', '', 'g') from (
  select relnamespace, relname || '.' || attname, concat_ws(
      ' ', format_type(atttypid, atttypmod), attnotnull, pg_get_expr(adbin, adrelid))
    from pg_class join pg_attribute on attrelid = pg_class.oid
      left join pg_attrdef on (adrelid, adnum) = (attrelid, attnum)
    where relkind = 'r' and attnum > 0 and not attisdropped
  union all select connamespace, conname, conrelid::regclass || ' ' || pg_get_constraintdef(oid)
    from pg_constraint
  union all select relnamespace, relname, pg_get_indexdef(oid) from pg_class where relkind = 'i'
  union all select relnamespace, tgname, pg_get_triggerdef(pg_trigger.oid)
    from pg_trigger join pg_class on pg_class.oid = tgrelid where not tgisinternal
  union all select relnamespace, relname, pg_get_viewdef(oid) from pg_class where relkind = 'v'
  union all select pronamespace, proname, prosrc from pg_proc
) object (namespace, name, definition)
where namespace = current_schema()::regnamespace and name !~ '^(st_|acted_once)' order by 1
"""


def describe(schema):
    return sql(f"set search_path = {schema}; {DESCRIBE}").splitlines()


written = (PROJECT / "src/schema.sql").read_text()
with running():
    sql(f"create schema written; set search_path = written; {written}")

differences = list(difflib.unified_diff(describe("public"), describe("written"), "migrated", "schema.sql", lineterm=""))
assert describe("public") and not differences, "\n".join(differences)

rules = sql("select substr(proname, 9) from pg_proc where proname ~ '^st_rule_'").split()
assert sorted(rules) == sorted(re.findall(r"^-- rule (\w+):", written, re.MULTILINE)), rules
