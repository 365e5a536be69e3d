// The rules that the database keeps, whichever code writes to it. Its quotas are in shares.tests.
import keys
import sql
import server/scenarios
import server/test_db
import ./studio { approve, arrow, comment_on, open_studio, resolve, with_server }
import ./writes { outcome }

with scenarios, Keys, keys.KeyChecks = studio.test_keys()

fn broke(rule: Str) -> Text { "it broke the rule {rule}" }

test "a saved proposal can't be altered, or given a second part or finish under one name" {
  with_server(() => {
    _ = open_studio().ann.post("/projects/1/proposals", arrow())
    expect outcome(["update project set joins = '[]'"]) == broke("project_is_final")
    expect outcome(["update proposal set title = 'Other'"]) == broke("proposal_is_final")
    expect outcome(["update revision set model = 'other'"]) == broke("revision_is_final")
    expect outcome(["update part set source_id = 1"]) == broke("part_is_final")
    expect outcome(["update finish set color = '#ffffff'"]) == broke("finish_is_final")
    expect outcome(["update surface set material = 'wood'"]) == broke("surface_is_final")
    expect outcome(["insert into part values (1, 'roof', 2)"]) == "it already exists"
    expect outcome(["insert into finish values (1, 'tan', '#ffffff', 'gloss')"])
      == "it already exists"
  })
}

const add_bare: Sql =
  "insert into proposal (id, project_id, title, author_id) values (9, 1, 'Bare', 3)"

const add_wing: Sql = "insert into revision values (9, 'spoiler', 'Wing', 'wing', '\{}', '\{3}')"
const add_wing_part: Sql = "insert into part values (9, 'spoiler', 9)"
const add_white: Sql = "insert into finish values (9, 'white', '#ffffff', 'gloss')"
const add_wing_surface: Sql = "insert into surface values (9, 'spoiler', 'skin', 'steel', 'white')"

test "a proposal's rows are saved with it, and none can be added later" {
  with_server(() => {
    _ = open_studio().ann.post("/projects/1/proposals", arrow())
    expect outcome([add_bare, add_wing, add_wing_part, add_white, add_wing_surface]) == "saved"
    expect outcome([
      "insert into revision values (10, 'spoiler', 'Lip', 'lip', '\{}', '\{3}')",
      "insert into part values (1, 'spoiler', 10)",
    ]) == broke("part_comes_with_proposal")
    expect outcome(["insert into finish values (1, 'white', '#ffffff', 'gloss')"])
      == broke("finish_comes_with_proposal")
    expect outcome(["insert into surface values (1, 'roof', 'rail', 'steel', 'tan')"])
      == broke("surface_comes_with_proposal")
  })
}

// Each row that's deleted here is one that nothing refers to, so no foreign key would stop it.
test "no row of a project or a proposal can be deleted" {
  with_server(() => {
    team = open_studio()
    _ = team.dee.post("/projects", studio.coupe)
    _ = team.ann.post("/projects/1/proposals", arrow())
    expect outcome([
      add_wing,
      "insert into proposal (id, project_id, title, author_id) values (8, 1, 'Empty', 3)",
    ]) == "saved"
    expect outcome(["delete from project where id = 2"]) == broke("project_is_kept")
    expect outcome(["delete from proposal where id = 8"]) == broke("proposal_is_kept")
    expect outcome(["delete from revision where id = 9"]) == broke("revision_is_kept")
    expect outcome(["delete from surface"]) == broke("surface_is_kept")

    expect outcome([add_bare, add_wing_part, add_white]) == "saved"
    expect outcome(["delete from part where proposal_id = 9"]) == broke("part_is_kept")
    expect outcome(["delete from finish where proposal_id = 9"]) == broke("finish_is_kept")
  })
}

// Saves a proposal with the Arrow's roof, whose one surface is "skin, steel, #000080, gloss".
fn share_roof(surfaces: [Str], source_id: Int? = 1) -> Text {
  save_roof(add_bare, 2, source_id, surfaces)
}

// `heading` adds proposal 9. Each finish gets a new name.
fn save_roof(heading: Sql, revision: Int, source_id: Int?, surfaces: [Str]) -> Text {
  var statements: List<Sql> = [
    heading,
    "insert into part values (9, 'roof', {revision}, {source_id})",
  ]
  for surface in surfaces {
    [name, material, color, texture] = surface.split_text(", ").list() else panic("it has four")
    statements.push("insert into finish values (9, {name}, {color}, {texture})")
    statements.push("insert into surface values (9, 'roof', {name}, {material}, {name})")
  }

  outcome(statements)
}

test "proposals that share a revision agree on all but the names of its finishes" {
  with_server(() => {
    team = open_studio()
    for _ in 0..2 { _ = team.ann.post("/projects/1/proposals", arrow()) }
    (skin, refused) =
      ("skin, steel, #000080, gloss", broke("shared_revision_is_picked_or_repainted"))
    for (from, to) in [("skin", "hide"), ("steel", "wood"), ("80", "81"), ("gloss", "matte")] {
      expect share_roof([skin.replace(from, to)]) == refused
    }

    expect share_roof([]) == refused
    expect share_roof([skin, skin.replace("skin", "rail")]) == refused

    // It can't avoid the comparison by naming no source, one with another roof, or itself.
    sources: List<Int?> = [none, 2, 9]
    for source_id in sources { expect share_roof([skin], source_id) == refused }
    expect share_roof([skin]) == "saved"
  })
}

const add_combination: Sql = """
  insert into proposal (id, project_id, title, author_id, finish_choices)
  values (9, 1, 'Best of all', 2, '[]')
  """

test "a repaint's revision is only shared by a combination that has that part, looking the same" {
  with_server(() => {
    team = open_studio(`{"name": "Canopy", "required": ["roof"], "joins": []}`)
    roof = [studio.part("roof", "targa", "Body")]
    in_green = [studio.finish("Body", "#008000")]

    // Each proposal has a new revision, with its own number. 2 is another roof, 3 is a designer's
    // version of the first in green, and 4 is a director's repaint of the first.
    for body in [
      studio.proposal([studio.finish("Body", "#000080")], roof),
      studio.proposal(in_green, roof),
      studio.proposal(in_green, roof, based_on: 1),
    ] {
      _ = team.ann.post("/projects/1/proposals", body)
    }

    expect studio.paint(team.dee, 1, 2).int_at("parts.0.revision") == 4

    skin: Str = "skin, steel, #008000, gloss"
    refused = broke("shared_revision_is_picked_or_repainted")
    for (from, to) in [("skin", "hide"), ("steel", "wood"), ("80", "81"), ("gloss", "matte")] {
      expect save_roof(add_combination, 4, 1, [skin.replace(from, to)]) == refused
    }

    expect save_roof(add_combination, 4, 1, []) == refused
    expect save_roof(add_combination, 4, 1, [skin, skin.replace("skin", "rail")]) == refused
    sources: List<Int?> = [none, 2, 9]
    for source_id in sources {
      expect save_roof(add_combination, 4, source_id, [skin]) == refused
    }

    // A designer can't take a director's revision in this way, or a director a designer's.
    expect save_roof(add_bare, 4, 1, [skin]) == refused
    expect save_roof(add_combination, 3, 1, [skin]) == refused
    expect save_roof(add_combination, 4, 1, [skin]) == "saved"
  })
}

test "a combination can't be saved without its required parts" {
  with_server(() => {
    _ = open_studio()
    expect outcome([add_bare]) == "saved"
    expect outcome([
      "insert into proposal (project_id, title, author_id, finish_choices) values (1, 'Bare', 2, '[]')",
    ]) == broke("combination_is_complete")
  })
}

test "a withdrawal can't be undone, and no review can be moved, reworded or deleted" {
  with_server(() => {
    team = open_studio()
    _ = team.ann.post("/projects/1/proposals", arrow())
    _ = approve(team.eve, 1, ["roof"], ["seats"])
    for _ in 0..2 { _ = comment_on(team.eve, 1, ["roof"]) }
    _ = resolve(team.eve, 1, 1)

    refused = broke("approval_is_only_withdrawn")
    expect outcome(["update approval set about = '[]'"]) == refused
    expect outcome(["update approval set withdrawn_by = 5, depends_on = '[]'"]) == refused
    expect outcome(["update approval set withdrawn_by = 5, created_at = '2020-01-01'"])
      == broke("approval_keeps_its_date")
    expect outcome(["update approval set withdrawn_by = 5"]) == "saved"
    expect outcome(["update approval set withdrawn_by = null"]) == refused
    expect outcome(["update approval set withdrawn_by = 2"]) == refused

    expect outcome(["update comment set text = 'Fine.'"]) == broke("comment_is_final")
    expect outcome(["update resolution set about = '[]'"]) == broke("resolution_is_final")
    expect outcome(["delete from approval"]) == broke("approval_is_kept")
    expect outcome(["delete from comment where id = 2"]) == broke("comment_is_kept")
    expect outcome(["delete from resolution"]) == broke("resolution_is_kept")
  })
}

// This finds the columns by itself, including any that's added later.
test "a withdrawal changes no other column of its approval" {
  with_server(() => {
    team = open_studio()
    _ = team.dee.post("/projects", studio.coupe)
    for _ in 0..2 { _ = team.ann.post("/projects/1/proposals", arrow()) }
    _ = approve(team.eve, 1, ["roof"], ["seats"])

    updates = test_db.rows("""
      select format('update approval set withdrawn_by = 5, %1$I = %1$I + %2$L', column_name, '1')
      from information_schema.columns
      where table_name = 'approval' and column_name not like 'withdrawn%' and data_type <> 'jsonb'
      union all
      select format('update approval set withdrawn_by = 5, %I = %L', column_name, '[]')
      from information_schema.columns where table_name = 'approval' and data_type = 'jsonb'
      """)

    expect updates.size >= 7
    for update in updates {
      expect outcome([
        "select set_config('test.update', {update[0]}, true)",
        "do $$ begin execute current_setting('test.update'); end $$",
      ]).starts_with("it broke the rule approval_")
    }
  })
}
