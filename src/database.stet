// The tables. `stet test` checks every statement in the program against them.
import server/db
import server/db_rules
import server/idempotency_sql

pub type Migrations {}

// This transaction added the row's proposal, since `now()` is the microsecond that it began. Steps
// that have run use this, so it mustn't be edited either.
const proposal_is_new: Literal =
  "(select created_at from proposal where id = new.proposal_id) = now()"

// At startup the server runs any of these that it hasn't run before. To change a table, add a step
// at the end, and never edit one that has run. For a rule that spans rows, such as a total, add a
// step from server/db_rules (`stet doc SQL-RULES.checked`).
pub Migrations is db.Schema {
  steps = [
    // Another app has another id, so neither starts on the other's database. Only change it if you
    // copy this project to begin a new app.
    db.app_id("0299645efd32036b"),
    idempotency_sql.create_table,
    db.step(
      "create_account",
      """
        create table account (
          id bigserial primary key,
          name text not null,
          role text not null,
          token_hash bytea unique);
        insert into account (name, role) values ('admin', 'admin')
        """,
    ),
    db.step(
      "create_project",
      """
        create table project (
          id bigserial primary key,
          name text not null,
          required text[] not null,
          optional text[] not null,
          joins jsonb not null)
        """,
    ),

    // The keys allow a proposal one part in each position, and one finish under each name.
    db.step(
      "create_proposal",
      """
        create table proposal (
          id bigserial primary key,
          project_id bigint not null references project,
          title text not null,
          author_id bigint not null references account,
          created_at timestamptz not null default now());
        create index proposal_by_project on proposal (project_id, id);
        create table revision (
          id bigserial primary key,
          position text not null,
          name text not null,
          model text not null,
          earlier bigint[] not null,
          designers bigint[] not null,
          unique (id, position));
        create table part (
          proposal_id bigint not null references proposal,
          position text not null,
          revision_id bigint not null,
          source_id bigint references proposal,
          primary key (proposal_id, position),
          foreign key (revision_id, position) references revision (id, position));
        create table finish (
          proposal_id bigint not null references proposal,
          name text not null,
          color text not null,
          texture text not null,
          primary key (proposal_id, name));
        create table surface (
          proposal_id bigint not null,
          position text not null,
          name text not null,
          material text not null,
          finish_name text not null,
          primary key (proposal_id, position, name),
          foreign key (proposal_id, position) references part,
          foreign key (proposal_id, finish_name) references finish)
        """,
    ),

    // An engineer has one approval of each thing, so withdrawing it can't leave a twin standing.
    db.step(
      "create_approval",
      """
        create table approval (
          id bigserial primary key,
          project_id bigint not null references project,
          proposal_id bigint not null references proposal,
          engineer_id bigint not null references account,
          about jsonb not null,
          depends_on jsonb not null,
          created_at timestamptz not null default now(),
          withdrawn_by bigint references account,
          withdrawn_at timestamptz);
        create index approval_by_project on approval (project_id, id);
        create unique index approved_once on approval (engineer_id, about, md5(depends_on::text))
          where withdrawn_by is null
        """,
    ),
    db.step(
      "create_comment",
      """
        create table comment (
          id bigserial primary key,
          project_id bigint not null references project,
          proposal_id bigint not null references proposal,
          author_id bigint not null references account,
          about jsonb not null,
          text text not null,
          created_at timestamptz not null default now());
        create index comment_by_project on comment (project_id, id);
        create table resolution (
          comment_id bigint not null references comment,
          proposal_id bigint not null references proposal,
          resolved_by bigint not null references account,
          about jsonb not null,
          created_at timestamptz not null default now(),
          primary key (comment_id, proposal_id))
        """,
    ),

    // This is null unless a director made the proposal by combining others.
    db.step("add_finish_choices", "alter table proposal add column finish_choices jsonb"),

    // Approvals rely on these rows never changing.
    db_rules.on_update("project_is_final", "project", "false"),
    db_rules.on_update("proposal_is_final", "proposal", "false"),
    db_rules.on_update("revision_is_final", "revision", "false"),
    db_rules.on_update("part_is_final", "part", "false"),
    db_rules.on_update("finish_is_final", "finish", "false"),
    db_rules.on_update("surface_is_final", "surface", "false"),
    db_rules.on_insert(
      "combination_is_complete",
      "proposal",
      """
        new.finish_choices is null or
          (select required from project where id = new.project_id)
            <@ array(select position from part where proposal_id = new.id)
        """,
    ),

    // Showing a proposal reads all of its project's reviews, so these quotas bound that work.
    db_rules.always(
      "proposals_fit_quota",
      "project",
      "(select count(*) from proposal where project_id = project.id) <= 1000",
      message: "The project has reached its limit of 1,000 proposals.",
    ),
    db_rules.always(
      "approvals_fit_quota",
      "project",
      "(select count(*) from approval where project_id = project.id) <= 10000",
      message: "The project has reached its limit of 10,000 approvals.",
    ),
    db_rules.always(
      "comments_fit_quota",
      "project",
      "(select count(*) from comment where project_id = project.id) <= 5000",
      message: "The project has reached its limit of 5,000 comments.",
    ),
    db_rules.always(
      "resolutions_fit_quota",
      "project",
      """
        (select count(*) from resolution join comment on comment.id = resolution.comment_id
          where comment.project_id = project.id) <= 20000
        """,
      message: "The project has reached its limit of 20,000 resolutions.",
    ),

    // A saved proposal loses no rows, and gains none after the transaction that saved it.
    db_rules.on_delete("project_is_kept", "project", "false"),
    db_rules.on_delete("proposal_is_kept", "proposal", "false"),
    db_rules.on_delete("revision_is_kept", "revision", "false"),
    db_rules.on_delete("part_is_kept", "part", "false"),
    db_rules.on_delete("finish_is_kept", "finish", "false"),
    db_rules.on_delete("surface_is_kept", "surface", "false"),
    db_rules.on_insert("part_comes_with_proposal", "part", proposal_is_new),
    db_rules.on_insert("finish_comes_with_proposal", "finish", proposal_is_new),
    db_rules.on_insert("surface_comes_with_proposal", "surface", proposal_is_new),

    // Surfaces are stored for each proposal, since it names their finishes. So a rule has to keep
    // all that share a revision in agreement, for an approval of it to cover the same thing in
    // each.
    db.step(
      "index_part_by_revision",
      "create index concurrently if not exists part_by_revision on part (revision_id)",
    ),

    // This first form of that rule is no longer in force. It only let a revision be shared by
    // picking it, and `shared_revision_is_picked_or_repainted` replaces it below.
    db_rules.on_insert(
      "shared_revision_is_the_same",
      "part",
      """
        case when exists (
          select 1 from part source
          where source.proposal_id = new.source_id and source.position = new.position
            and source.revision_id = new.revision_id)
        then new.source_id < new.proposal_id
          and array(
            select array[surface.name, surface.material, finish.color, finish.texture]
            from surface join finish
              on finish.proposal_id = surface.proposal_id and finish.name = surface.finish_name
            where surface.proposal_id = new.proposal_id and surface.position = new.position
            order by surface.name)
          = array(
            select array[surface.name, surface.material, finish.color, finish.texture]
            from surface join finish
              on finish.proposal_id = surface.proposal_id and finish.name = surface.finish_name
            where surface.proposal_id = new.source_id and surface.position = new.position
            order by surface.name)
        else not exists (
          select 1 from part other
          where other.revision_id = new.revision_id and other.proposal_id <> new.proposal_id)
        end
        """,
    ),

    // No review is deleted or reworded. The only change is an approval's withdrawal, for good.
    db_rules.on_update(
      "approval_is_only_withdrawn",
      "approval",
      """
        old.withdrawn_by is null and new.withdrawn_by is not null
          and (new.id, new.project_id, new.proposal_id, new.engineer_id, new.about, new.depends_on)
            = (old.id, old.project_id, old.proposal_id, old.engineer_id, old.about, old.depends_on)
        """,
    ),
    db_rules.on_update("comment_is_final", "comment", "false"),
    db_rules.on_update("resolution_is_final", "resolution", "false"),
    db_rules.on_delete("approval_is_kept", "approval", "false"),
    db_rules.on_delete("comment_is_kept", "comment", "false"),
    db_rules.on_delete("resolution_is_kept", "resolution", "false"),

    // The first admin's token is ADMIN_TOKEN. A stored one would outlast a change of that.
    db.step(
      "first_admin_has_no_stored_token",
      """
        update account set token_hash = null where id = 1;
        alter table account add constraint first_admin_has_no_stored_token
          check (id <> 1 or token_hash is null)
        """,
    ),

    // `approval_is_only_withdrawn` keeps an approval's other columns.
    db_rules.on_update("approval_keeps_its_date", "approval", "new.created_at = old.created_at"),

    // This is null unless the proposal is a combination that started from another.
    db.step("add_based_on", "alter table proposal add column based_on bigint references proposal"),

    // A part that shares a revision has the same materials and finishes as an older proposal's.
    // That's the one that it was picked from, or for a repeated repaint, the combination that first
    // had the revision. A repeat also has to be of the same part, which is one whose revisions lead
    // back to the same first one.
    db_rules.on_insert(
      "shared_revision_is_picked_or_repainted",
      "part",
      """
        not exists (
          select 1 from part other
          where other.revision_id = new.revision_id and other.proposal_id <> new.proposal_id)
        or new.source_id < new.proposal_id and exists (
          select 1 from part source
          join revision picked on picked.id = source.revision_id
          join revision taken on taken.id = new.revision_id
          join proposal made on made.id = new.proposal_id
          join proposal twin on twin.id = case
            when picked.id = taken.id then new.source_id
            else (select min(proposal_id) from part where revision_id = new.revision_id)
            end
          where source.proposal_id = new.source_id and source.position = new.position
            and twin.id < made.id
            and (picked.id = taken.id
              or made.finish_choices is not null and twin.finish_choices is not null
                and taken.earlier[1] = coalesce(picked.earlier[1], picked.id))
            and array(
              select array[surface.name, surface.material, finish.color, finish.texture]
              from surface join finish
                on finish.proposal_id = surface.proposal_id and finish.name = surface.finish_name
              where surface.proposal_id = made.id and surface.position = new.position
              order by surface.name)
            = array(
              select array[surface.name, surface.material, finish.color, finish.texture]
              from surface join finish
                on finish.proposal_id = surface.proposal_id and finish.name = surface.finish_name
              where surface.proposal_id = twin.id and surface.position = new.position
              order by surface.name))
        """,
    ),
    db_rules.drop("shared_revision_is_the_same"),

    // A revision has the history and designers of the part that first had it. These are null unless
    // this part's are different, since a repeated repaint can reach it from another revision.
    db.step(
      "add_own_history",
      "alter table part add column own_earlier bigint[], add column own_designers bigint[]",
    ),

    // An index of the revision that each repaint first got. Its key is a hash of the part's first
    // revision and of all that the repaint left it with, apart from the names of its finishes. Each
    // combination adds to it as it commits, whichever build saved it. Until Postgres has counted
    // the rows, it would spend 20 times as long compiling that statement as running it.
    db.step(
      "create_repaint",
      """
        create table repaint (key bytea primary key, revision_id bigint not null references revision);
        create function index_repaints(combination bigint)
        returns void language sql set search_path from current set jit = off as $$
          insert into repaint
          select sha256(convert_to(jsonb_build_array(earlier[1], name, model, (
            select jsonb_object_agg(surface.name, (
              select array[material, color, texture] from finish
              where finish.proposal_id = combination and finish.name = finish_name))
            from surface where surface.proposal_id = combination and surface.position = part.position
          ))::text, 'UTF8')), revision_id
          from part join revision on revision.id = revision_id
          where proposal_id = combination and revision_id <> (
            select source.revision_id from part source
            where source.proposal_id = part.source_id and source.position = part.position)
          on conflict do nothing
        $$;
        create function index_new_repaints()
        returns trigger language plpgsql set search_path from current as $$
          begin perform index_repaints(new.id); return null; end
        $$;
        create constraint trigger index_new_repaints after insert on proposal initially deferred
          for each row when (new.finish_choices is not null) execute function index_new_repaints()
        """,
    ),

    // An older build may have given one repaint several revisions, and the oldest's has to win.
    db.step(
      "index_saved_repaints",
      """
        select index_repaints(id)
        from (select id from proposal where finish_choices is not null order by id) oldest_first
        """,
    ),
  ]
}
