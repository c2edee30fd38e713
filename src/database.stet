// The tables.
import server/cached
import server/db
import server/db_rules
import server/idempotency_sql
import server/jobs_sql
import ./access

pub type Migrations {}

// At startup the server runs any of these that it hasn't run before. To change a table, add a step
// at the end, and never edit one that has run. For a rule that spans rows, such as a total, add a
// step from server/db_rules.
pub Migrations is db.Schema {
  plain = access.catalogs
  steps = [
    // Another app has another id, so neither starts on the other's database. Only change it if you
    // copy this project to begin a new app.
    db.app_id("c34d539f54d28987"),
    idempotency_sql.create_table,
    db.step(
      "create_account",
      """
        create table account (
          id bigserial primary key,
          name text not null,
          role text not null,
          token_hash bytea unique);
        insert into account (name, role) values ('admin', 'staff')
        """,
    ),
    db.step(
      "create_court",
      "create table court (id bigserial primary key, name text not null unique)",
    ),
    db.step(
      "create_membership",
      """
        create table membership (
          court_id bigint not null references court,
          account_id bigint not null references account,
          duty text not null,
          primary key (court_id, account_id));
        create index membership_by_account on membership (account_id, court_id)
        """,
    ),
    db.step(
      "create_area",
      """
        create table area (
          court_id bigint not null references court,
          code text collate "C" not null,
          name text not null,
          population bigint not null check (population >= 1),
          eligible_addresses bigint not null check (eligible_addresses >= 0),
          primary key (court_id, code))
        """,
    ),
    db.step(
      "create_mailing",
      """
        create table mailing (
          court_id bigint not null,
          area text collate "C" not null,
          week date not null,
          mailed bigint not null check (mailed >= 1),
          undeliverable bigint not null check (undeliverable >= 0),
          disqualified bigint not null check (disqualified >= 0),
          excused bigint not null check (excused >= 0),
          qualified bigint not null check (qualified >= 0),
          constraint returns_were_mailed
            check (undeliverable + disqualified + excused + qualified <= mailed),
          primary key (court_id, area, week),
          foreign key (court_id, area) references area (court_id, code))
        """,
    ),
    cached.create_table,
    db.step(
      "add_history_version",
      "alter table court add column history_version bigint not null default 0",
    ),
    db.step(
      "create_request",
      """
        create table request (
          court_id bigint not null references court,
          week date not null,
          headcount bigint not null check (headcount >= 0),
          primary key (court_id, week))
        """,
    ),
    jobs_sql.create_calls_table,
    db.step(
      "create_saved_plan",
      """
        alter table court add column areas_version bigint not null default 0;
        create table saved_plan (
          court_id bigint not null,
          week date not null,
          history_version bigint not null,
          areas_version bigint not null,
          headcount bigint not null,
          forecast text not null,
          primary key (court_id, week),
          foreign key (court_id, week) references request on delete cascade)
        """,
    ),

    // Whoever writes a court's mailings or areas gives them a new version in the same transaction,
    // so whatever was worked out from the old one is out of date from the commit on. A version is
    // at least the time in microseconds. If it only counted, restoring a backup would have it used
    // again for another history, while a running server still had the first one's yields.
    db.step(
      "create_raise_version",
      """
        create function raise_version() returns trigger
        language plpgsql set search_path from current as $$
        begin
          execute format(
            'update court set %1$I = greatest(%1$I + 1, $1) where %2$s',
            tg_argv[0],
            case tg_op when 'TRUNCATE' then 'true' else 'id in (select court_id from changed)' end)
          using (extract(epoch from now()) * 1000000)::bigint;
          return null;
        end $$
        """,
    ).ignorable(),
    db.step(
      "version_each_change_of_mailing",
      """
        create trigger added after insert on mailing referencing new table as changed
          for each statement execute function raise_version('history_version');
        create trigger updated_from after update on mailing referencing old table as changed
          for each statement execute function raise_version('history_version');
        create trigger updated_to after update on mailing referencing new table as changed
          for each statement execute function raise_version('history_version');
        create trigger deleted after delete on mailing referencing old table as changed
          for each statement execute function raise_version('history_version');
        create trigger emptied after truncate on mailing
          for each statement execute function raise_version('history_version')
        """,
    ).ignorable(),
    db.step(
      "version_each_change_of_area",
      """
        create trigger added after insert on area referencing new table as changed
          for each statement execute function raise_version('areas_version');
        create trigger updated_from after update on area referencing old table as changed
          for each statement execute function raise_version('areas_version');
        create trigger updated_to after update on area referencing new table as changed
          for each statement execute function raise_version('areas_version');
        create trigger deleted after delete on area referencing old table as changed
          for each statement execute function raise_version('areas_version');
        create trigger emptied after truncate on area
          for each statement execute function raise_version('areas_version')
        """,
    ).ignorable(),
    db_rules.on_update(
      "versions_never_fall",
      "court",
      "new.history_version >= old.history_version and new.areas_version >= old.areas_version",
    ).ignorable(),

    // The server reads these columns as narrower types, and one row that doesn't fit fails the
    // whole read. So other programs are held to the routes' limits.
    db.step(
      "limit_account",
      "alter table account add constraint role_is_known check (role in ('member', 'staff'))",
    ).ignorable(),
    db.step(
      "limit_membership",
      """
        alter table membership add constraint duty_is_known
          check (duty in ('clerk', 'scheduler', 'administrator'))
        """,
    ).ignorable(),
    db.step(
      "limit_area",
      """
        alter table area
          add constraint code_is_plain check (code ~ '^[A-Za-z0-9_][A-Za-z0-9_-]*$'),
          add constraint code_fits check (length(code) <= 40),
          add constraint population_fits check (population <= 100000000),
          add constraint addresses_fit check (eligible_addresses <= 100000000)
        """,
    ).ignorable(),
    db_rules.always(
      "areas_fit",
      "court",
      "(select count(*) from area where court_id = court.id) <= 1000",
    ).ignorable(),
    db.step(
      "limit_request",
      """
        alter table request
          add constraint headcount_fits check (headcount <= 100000000),
          add constraint week_is_a_monday
            check (week between '0001-01-01' and '9999-12-31' and extract(isodow from week) = 1)
        """,
    ).ignorable(),
    db.step(
      "limit_mailing",
      """
        alter table mailing
          add constraint mailed_fits check (mailed <= 100000000) not valid,
          add constraint week_is_a_monday
            check (week between '0001-01-01' and '9999-12-31' and extract(isodow from week) = 1)
            not valid
        """,
    ).ignorable(),
    db.step(
      "validate_mailing",
      "alter table mailing validate constraint mailed_fits, validate constraint week_is_a_monday",
    ).ignorable(),

    // A truncated table looks empty even to a transaction that began earlier, and even if the same
    // commit filled it again. A plan would then be made from rows that never were.
    db.step(
      "create_refuse_truncate",
      """
        create function refuse_truncate() returns trigger language plpgsql as $$
        begin
          raise exception 'Use delete to empty %, since plans may be reading it.', tg_table_name;
        end $$
        """,
    ).ignorable(),
    db.step(
      "never_truncate_mailing",
      "create trigger never_truncated before truncate on mailing execute function refuse_truncate()",
    ).ignorable(),
    db.step(
      "never_truncate_area",
      "create trigger never_truncated before truncate on area execute function refuse_truncate()",
    ).ignorable(),
    db.step(
      "never_truncate_request",
      "create trigger never_truncated before truncate on request execute function refuse_truncate()",
    ).ignorable(),

    // This one isn't ignorable, since an older build would have clerks mail again what's ordered.
    db.step(
      "create_order",
      """
        create table mail_order (
          court_id bigint not null,
          week date not null,
          number bigint not null check (number >= 1),
          closed boolean not null,
          primary key (court_id, week, number),
          foreign key (court_id, week) references request);
        create table order_line (
          court_id bigint not null,
          week date not null,
          number bigint not null,
          area text collate "C" not null,
          summonses bigint not null check (summonses >= 1),
          undeliverable bigint not null check (undeliverable >= 0),
          disqualified bigint not null check (disqualified >= 0),
          excused bigint not null check (excused >= 0),
          qualified bigint not null check (qualified >= 0),
          constraint returns_were_ordered
            check (undeliverable + disqualified + excused + qualified <= summonses),
          primary key (court_id, week, number, area),
          foreign key (court_id, week, number) references mail_order on delete cascade,
          foreign key (court_id, area) references area (court_id, code));
        create index order_line_by_area on order_line (court_id, area, week)
        """,
    ),
    db.step(
      "create_last_order",
      """
        create table last_order (
          court_id bigint not null references court,
          week date not null,
          number bigint not null,
          primary key (court_id, week));
        create function use_up_number() returns trigger
        language plpgsql set search_path from current as $$
        begin
          insert into last_order values (new.court_id, new.week, new.number)
          on conflict (court_id, week) do update
          set number = greatest(last_order.number, excluded.number);
          return null;
        end $$;
        create trigger numbered after insert or update of court_id, week, number on mail_order
          for each row execute function use_up_number()
        """,
    ),
    db.step(
      "add_orders_version",
      "alter table court add column orders_version bigint not null default 0",
    ),
    db.step(
      "stamp_orders_version",
      "alter table saved_plan add column orders_version bigint not null default 0",
    ),

    // A closed order is history too, while an open one leaves the kept yields alone. The first
    // update waits for whoever else is changing the court's orders, so the next sees what they've
    // closed.
    db.step(
      "create_raise_order_versions",
      """
        create function raise_order_versions() returns trigger
        language plpgsql set search_path from current as $$
        declare
          micros bigint := extract(epoch from now()) * 1000000;
          closed_in bigint[];
        begin
          update court set orders_version = greatest(orders_version + 1, micros)
          where id in (select court_id from changed);
          if tg_table_name = 'mail_order' then
            closed_in := array(select distinct court_id from changed where closed);
          else
            closed_in := array(
              select distinct court_id from changed join mail_order using (court_id, week, number)
              where closed);
          end if;
          update court set history_version = greatest(history_version + 1, micros)
          where id = any(closed_in);
          return null;
        end $$
        """,
    ),
    db.step(
      "version_each_change_of_order",
      """
        create trigger added after insert on mail_order referencing new table as changed
          for each statement execute function raise_order_versions();
        create trigger updated_from after update on mail_order referencing old table as changed
          for each statement execute function raise_order_versions();
        create trigger updated_to after update on mail_order referencing new table as changed
          for each statement execute function raise_order_versions();
        create trigger deleted after delete on mail_order referencing old table as changed
          for each statement execute function raise_order_versions()
        """,
    ),
    db.step(
      "version_each_change_of_order_line",
      """
        create trigger added after insert on order_line referencing new table as changed
          for each statement execute function raise_order_versions();
        create trigger updated_from after update on order_line referencing old table as changed
          for each statement execute function raise_order_versions();
        create trigger updated_to after update on order_line referencing new table as changed
          for each statement execute function raise_order_versions();
        create trigger deleted after delete on order_line referencing old table as changed
          for each statement execute function raise_order_versions()
        """,
    ),
    db_rules.on_update(
      "orders_version_never_falls",
      "court",
      "new.orders_version >= old.orders_version",
    ),

    // Addresses may be lowered afterward, so this is asked only of a new line. With the next rule,
    // it also keeps an area's summonses for a week within what a count can be.
    db_rules.on_insert(
      "order_has_addresses",
      "order_line",
      """
        (select sum(summonses) from order_line
          where court_id = new.court_id and area = new.area and week = new.week)
        <= (select eligible_addresses from area where court_id = new.court_id and code = new.area)
        """,
    ),
    db_rules.on_update(
      "order_is_a_record",
      "order_line",
      """
        (new.court_id, new.week, new.number, new.area, new.summonses)
          = (old.court_id, old.week, old.number, old.area, old.summonses)
        """,
    ),

    // Truncating the orders truncates their lines, so this refuses that too.
    db.step(
      "never_truncate_order_line",
      "create trigger never_truncated before truncate on order_line execute function refuse_truncate()",
    ),

    // A version that's raised by hand, as after a load, is at least the time too. One that's
    // lowered is left for the rules to refuse. Restoring an older backup leaves this function in
    // place, and the step is then run again.
    db.step(
      "never_reuse_versions",
      """
        create or replace function renew_versions() returns trigger language plpgsql as $$
        declare
          micros bigint := extract(epoch from now()) * 1000000;
        begin
          if new.history_version > old.history_version then
            new.history_version := greatest(new.history_version, micros);
          end if;
          if new.areas_version > old.areas_version then
            new.areas_version := greatest(new.areas_version, micros);
          end if;
          if new.orders_version > old.orders_version then
            new.orders_version := greatest(new.orders_version, micros);
          end if;
          return new;
        end $$;
        create trigger renewed before update on court for each row execute function renew_versions();
        alter table court enable always trigger renewed
        """,
    ).ignorable(),

    // A plan that was saved before that step may have a version that was used twice.
    db.step("end_older_plans", "update court set history_version = history_version + 1")
      .ignorable(),
  ]
}
