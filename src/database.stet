// The tables, as the migrations that make them.
import server/db
import server/idempotency_sql
import server/jobs_sql

pub type Migrations {}

// At startup the server runs any of these that it hasn't run before. To change a table, add a step
// at the end, and never edit one that has run.
pub Migrations is db.Schema {
  steps = [
    // Another app has another id, so neither starts on the other's database. Only change it if you
    // copy this project to begin a new app.
    db.app_id("ff6338856926d932"),
    idempotency_sql.create_table,
    jobs_sql.create_calls_table,
    db.step(
      "create_account",
      """
        create table account (
          id bigserial primary key,
          name text not null,
          role text not null,
          token_hash bytea unique);
        insert into account (name, role) values ('admin', 'staff')
        """,
    ),
    db.step(
      "create_capture",
      """
        create table capture (
          id bigserial primary key,
          archivist_id bigint not null references account,
          file_name text not null,
          content bytea not null,
          size bigint not null generated always as (octet_length(content)) stored,
          uploaded_at timestamptz not null default now());
        create index capture_by_archivist on capture (archivist_id, id)
        """,
    ),
    db.step(
      "create_page",
      """
        alter table capture
          add decoded_at timestamptz,
          add pages bigint,
          add discarded_rows bigint,
          add unreadable_packets bigint,
          add trailing_bytes bigint,
          add constraint counted_when_decoded check (
            num_nulls(decoded_at, pages, discarded_rows, unreadable_packets, trailing_bytes) in (0, 5));
        create table page (
          capture_id bigint not null references capture on delete cascade,
          number integer not null,
          magazine smallint not null,
          primary key (capture_id, number));
        create table page_row (
          capture_id bigint not null references capture on delete cascade,
          page_number integer not null,
          number smallint not null,
          text text not null constraint forty_characters check (char_length(text) = 40),
          primary key (capture_id, page_number, number))
        """,
    ),
    db.step(
      "key_capture_by_archivist",
      "create unique index concurrently if not exists capture_of_archivist on capture (archivist_id, id)",
    ),
    db.step("drop_capture_by_archivist", "drop index concurrently if exists capture_by_archivist"),

    // `match full` refuses a row with no archivist. So a build from before these steps can't save
    // pages that nobody could read. Its jobs fail, and wait for a newer build.
    db.step(
      "add_page_archivist",
      """
        alter table page add archivist_id bigint,
          add constraint page_in_own_capture foreign key (archivist_id, capture_id)
            references capture (archivist_id, id) match full on delete cascade not valid
        """,
    ).block_rollback(),
    db.step(
      "add_page_row_archivist",
      """
        alter table page_row add archivist_id bigint,
          add constraint page_row_in_own_capture foreign key (archivist_id, capture_id)
            references capture (archivist_id, id) match full on delete cascade not valid
        """,
    ),
    db.step(
      "fill_page_archivist",
      """
        update page set archivist_id = (select archivist_id from capture where id = capture_id);
        alter table page validate constraint page_in_own_capture
        """,
    ),
    db.step(
      "fill_page_row_archivist",
      """
        update page_row set archivist_id = (select archivist_id from capture where id = capture_id);
        alter table page_row validate constraint page_row_in_own_capture
        """,
    ),
    db.step("drop_page_capture_key", "alter table page drop constraint page_capture_id_fkey"),
    db.step(
      "drop_page_row_capture_key",
      "alter table page_row drop constraint page_row_capture_id_fkey",
    ),

    // A download and a list of pages match by position, so they rely on these three rules. They're
    // checked once, at the commit that marks a capture as decoded, and package.stet keeps other
    // code from writing pages. server/db_rules would fire for each row, which takes the largest
    // capture's deletion from 0.4 s to 9 s. They count rows, which a table's key keeps distinct,
    // since a join or a foreign key from rows to pages could be slow for the reason that
    // access.stet gives.
    db.step(
      "check_pages_when_decoded",
      """
        create function check_pages() returns trigger language plpgsql
        set search_path from current as $$
        declare
          broken text := case
            when new.pages <> (select count(*) from page where capture_id = new.id)
              or exists (select 1 from page
                where capture_id = new.id and number not between 1 and new.pages)
              then 'pages_are_numbered_from_1'
            when exists (select 1 from page_row
                where capture_id = new.id and page_number not between 1 and new.pages)
              then 'each_row_has_a_page'
            when new.pages <> (select count(*) from page_row where capture_id = new.id and number = 0)
              then 'each_page_has_a_header'
          end;
        begin
          if broken is null then return null; end if;
          raise check_violation using
            constraint = broken, message = format('capture %s breaks %s', new.id, broken);
        end $$;
        create constraint trigger pages_fit_capture after insert or update on capture
          deferrable initially deferred
          for each row when (new.pages is not null) execute function check_pages()
        """,
    ),
    db.step("check_saved_captures", "update capture set pages = pages where pages is not null"),

    // It doesn't refer to a capture, since a key outlasts its capture's deletion.
    db.step(
      "create_upload_key",
      """
        create table upload_key (
          archivist_id bigint not null references account,
          key_hash bytea not null,
          file_hash bytea not null,
          used_at timestamptz not null default now(),
          primary key (archivist_id, key_hash))
        """,
    ),

    // An edition is waiting until it has its counts. Until then, the pages and rows in the other
    // two tables may be those of one that it replaced.
    db.step(
      "create_edition",
      """
        create table edition (
          archivist_id bigint not null,
          capture_id bigint not null,
          from_place smallint not null,
          to_place smallint not null,
          pages bigint,
          unlabeled bigint,
          primary key (archivist_id, capture_id),
          constraint counted_when_ready check (num_nulls(pages, unlabeled) in (0, 2)),
          constraint edition_of_own_capture foreign key (archivist_id, capture_id)
            references capture (archivist_id, id) on delete cascade);
        create table edition_page (
          archivist_id bigint not null,
          capture_id bigint not null,
          number integer not null,
          magazine smallint not null,
          label text not null,
          sources integer[] not null,
          showings integer not null generated always as (cardinality(sources)) stored,
          primary key (capture_id, number),
          constraint edition_page_in_own_capture foreign key (archivist_id, capture_id)
            references capture (archivist_id, id) on delete cascade);
        create table edition_row (
          archivist_id bigint not null,
          capture_id bigint not null,
          page_number integer not null,
          number smallint not null,
          text text not null constraint forty_characters check (char_length(text) = 40),
          copies integer not null,
          used integer not null,
          lost smallint not null,
          primary key (capture_id, page_number, number),
          constraint edition_row_in_own_capture foreign key (archivist_id, capture_id)
            references capture (archivist_id, id) on delete cascade)
        """,
    ),

    // An older build would ignore this, and mark an edition as ready with pages that it leaves out.
    db.step(
      "add_edition_min_showings",
      "alter table edition add min_showings integer not null default 1",
    ).block_rollback(),
  ]
}
