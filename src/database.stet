// The tables.
import server/db
import server/idempotency_sql

pub type Migrations {}

// At startup the server runs any of these that it hasn't run before. To change a table, add a step
// at the end, and never edit one that has run.
pub Migrations is db.Schema {
  steps = [
    // Another app has another id, so neither starts on the other's database.
    db.app_id("a64a318410919ea1"),
    idempotency_sql.create_table,
    db.step(
      "create_account",
      """
        create table account (
          id bigserial primary key,
          name text not null,
          role text not null,
          token_hash bytea unique);
        insert into account (name, role) values ('admin', 'admin')
        """,
    ),
    db.step(
      "create_sense",
      """
        create table sense (
          id bigserial primary key,
          spelling text not null,
          hint text not null,
          spelling_key text not null,
          hint_key text not null,
          constraint told_apart unique (spelling_key, hint_key))
        """,
    ),
    db.step(
      "create_word",
      """
        create table word (
          id bigserial primary key,
          entry_id bigint not null references sense on delete cascade,
          position int not null,
          text text not null,
          sense_id bigint references sense,
          unique (entry_id, position));
        create index word_by_sense on word (sense_id, id)
        """,
    ),
    db.step(
      "add_marks",
      "alter table sense add is_known boolean not null default false, add picture text",
    ),
    // Keys now have one apostrophe, so some saved senses come to share a label. `twin` numbers
    // those from 0, and a label is only ever given with 0. When twin 0 gives its label up, the next
    // one takes its place, so `told_apart` refuses that label for as long as any sense has it.
    db.step(
      "fold_apostrophes",
      """
        alter table sense drop constraint told_apart, add twin int not null default 0;
        update sense
          set spelling_key = regexp_replace(spelling_key, '‘|’|ʼ|ꞌ', '''', 'g'),
            hint_key = regexp_replace(hint_key, '‘|’|ʼ|ꞌ', '''', 'g')
          where spelling_key || hint_key ~ '‘|’|ʼ|ꞌ';
        update sense set twin = numbered.place - 1
          from (
            select id, row_number() over (partition by spelling_key, hint_key order by id) as place
            from sense) numbered
          where numbered.id = sense.id and numbered.place > 1;
        alter table sense add constraint told_apart unique (spelling_key, hint_key, twin),
          add constraint one_apostrophe check (spelling_key || hint_key !~ '‘|’|ʼ|ꞌ');

        create function promote_twin() returns trigger language plpgsql as $$ begin
          update sense set twin = 0 where twin > 0 and id = (
            select id from sense where spelling_key = old.spelling_key and hint_key = old.hint_key
            order by twin limit 1);
          return null;
        end $$;
        create trigger keep_label_taken after delete or update of spelling_key, hint_key on sense
          for each row when (old.twin = 0) execute function promote_twin()
        """,
    ).block_rollback(),  // An older build would look for keys of the old kind.
    db.step(
      "add_from_year",
      """
        alter table sense add from_year int check (from_year between 1 and 8);
        update sense set from_year = 1 where is_known;
        alter table sense add constraint known_from_a_year check (is_known = (from_year is not null))
        """,
    ).block_rollback(),  // An older build would count every mark for the youngest class.
  ]
}
