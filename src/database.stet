// The tables.
import server/db
import server/idempotency_sql
import server/jobs_sql

pub type Migrations {}

// At startup the server runs any of these that it hasn't run before. To change a table, add a step
// at the end, and never edit one that has run.
pub Migrations is db.Schema {
  steps = [
    // Another app has another id, so neither starts on the other's database. Only change it if you
    // copy this project to begin a new app.
    db.app_id("ff6338856926d932"),
    idempotency_sql.create_table,
    jobs_sql.create_calls_table,
    db.step(
      "create_account",
      """
        create table account (
          id bigserial primary key,
          name text not null,
          role text not null,
          token_hash bytea unique);
        insert into account (name, role) values ('admin', 'staff')
        """,
    ),
    db.step(
      "create_capture",
      """
        create table capture (
          id bigserial primary key,
          archivist_id bigint not null references account,
          file_name text not null,
          content bytea not null,
          size bigint not null generated always as (octet_length(content)) stored,
          uploaded_at timestamptz not null default now());
        create index capture_by_archivist on capture (archivist_id, id)
        """,
    ),
  ]
}
