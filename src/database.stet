// The tables.
import server/db
import server/idempotency_sql

pub type Migrations {}

// At startup the server runs any of these that it hasn't run before. To change a table, add a step
// at the end, and never edit one that has run.
pub Migrations is db.Schema {
  steps = [
    // Another app has another id, so neither starts on the other's database.
    db.app_id("a64a318410919ea1"),
    idempotency_sql.create_table,
    db.step(
      "create_account",
      """
        create table account (
          id bigserial primary key,
          name text not null,
          role text not null,
          token_hash bytea unique);
        insert into account (name, role) values ('admin', 'admin')
        """,
    ),
    db.step(
      "create_sense",
      """
        create table sense (
          id bigserial primary key,
          spelling text not null,
          hint text not null,
          spelling_key text not null,
          hint_key text not null,
          constraint told_apart unique (spelling_key, hint_key))
        """,
    ),
    db.step(
      "create_word",
      """
        create table word (
          id bigserial primary key,
          entry_id bigint not null references sense on delete cascade,
          position int not null,
          text text not null,
          sense_id bigint references sense,
          unique (entry_id, position));
        create index word_by_sense on word (sense_id, id)
        """,
    ),
    db.step(
      "add_marks",
      "alter table sense add is_known boolean not null default false, add picture text",
    ),
  ]
}
