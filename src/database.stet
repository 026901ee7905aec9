// The tables, and the rules that the database itself keeps.
import server/db
import server/idempotency_sql

pub type Migrations {}

// At startup the server runs any of these that it hasn't run before. To change a table, add a step
// at the end, and never edit one that has run.
pub Migrations is db.Schema {
  steps = [
    // Another app has another id, so neither starts on the other's database. Only change it if you
    // copy this project to begin a new app.
    db.app_id("e03c735b9a02e0ee"),
    idempotency_sql.create_table,
    db.step(
      "create_account",
      """
        create table account (
          id bigserial primary key,
          name text not null,
          role text not null check (role in ('employee', 'finance', 'admin')),
          manager_id bigint references account check (manager_id <> id),
          token_hash bytea unique);
        create index account_by_manager on account (manager_id);
        insert into account (name, role) values ('admin', 'admin')
        """,
    ),
  ]
}
