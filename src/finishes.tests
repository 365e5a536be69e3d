// Which spellings are one finish's name, wherever they're sent or were saved.
import keys
import sql
import server/scenarios { Reply }
import ./older_builds { with_data_of }
import ./palettes { Choice }
import ./studio { Team, buggy, buggy_in, combine, finish, front_and_roof, part, proposal, refusal }
import ./studio { rename, use_from }

with scenarios, Keys, keys.KeyChecks = studio.test_keys()

const navy: Str = "#000080"
const black: Str = "#000000"

// The name and the color of each part's finish.
fn paints(shown: Reply) -> List<(Text, Text)> {
  colors = Map.of_pairs(List.filled_by(shown.int_at("finishes.size"), at => {
    (shown.text_at("finishes.{at}.name"), shown.text_at("finishes.{at}.color"))
  }))

  List.filled_by(shown.int_at("parts.size"), at => {
    name = shown.text_at("parts.{at}.surfaces.0.finish")
    (name, colors[name])
  })
}

test "a name that's pasted with other spaces or invisible characters clashes with the plain one" {
  pasted =
    each("Deep\u{a0}Blue", "Deep  Blue", "Deep\tBlue", "Deep \u{200b}Blue", "Deep Bl\u{ad}ue")
  studio.with_server(() => {
    team = studio.open_studio(buggy)
    _ = team.ann.post("/projects/1/proposals", buggy_in("Deep Blue", navy))
    bolt = team.bo.post("/projects/1/proposals", buggy_in(pasted, black))
    _ = studio.approve(team.eve, 2, ["roof"])
    picks = front_and_roof(1, 2)
    expect refusal(combine(team.dee, picks)) == `409 finish_clash ["deep blue"]`
    expect bolt.text_at("finishes.0.name") == "deep blue"

    made = combine(team.dee, picks, [rename(2, "DEEP  BLUE", "Ink")])
    expect made.status() == 201 and paints(made) == [("deep blue", navy), ("ink", black)]
    expect studio.ids(made, "approvals") == [1]
    expect refusal(combine(team.dee, picks, [rename(2, "DEEP  BLUE", "Deep Blue\u{200b}")]))
      == `409 finish_clash ["deep blue"]`
  })
}

test "Turkish capitals, a Braille blank or a control character don't make another name" {
  (hers, his, kept) = each(
    ("KIRMIZI", "Kırmızı", "kirmizi"),
    ("GRİ", "Gri", "gri"),
    ("Deep Blue", "Deep\u{2800}Blue", "deep blue"),
    ("Deep Blue", "Deep Blue\u{7f}", "deep blue"),
    ("Deep Blue", "Deep Blue\u{1}", "deep blue"),
  )

  studio.with_server(() => {
    team = studio.open_studio(buggy)
    _ = team.ann.post("/projects/1/proposals", buggy_in(hers, "#ff0000"))
    _ = team.bo.post("/projects/1/proposals", buggy_in(his, "#800000"))
    picks = front_and_roof(1, 2)
    refused = combine(team.dee, picks)
    expect refused.status() == 409 and refusal(refused) == "409 finish_clash [\"{kept}\"]"

    made = combine(team.dee, picks, [use_from(2, his, 1)])
    expect made.status() == 201 and made.json_at("finishes") == "[{finish(kept, "#ff0000")}]"
    mixed = proposal([finish(hers, navy)], [part("roof", "canopy", his)])
    expect paints(team.ann.post("/projects/1/proposals", mixed)) == [(kept, navy)]
  })
}

test "a Cyrillic letter still makes another name, and a NUL is still refused" {
  studio.with_server(() => {
    team = studio.open_studio(buggy)
    _ = team.ann.post("/projects/1/proposals", buggy_in("Gri", navy))
    _ = team.bo.post("/projects/1/proposals", buggy_in("Gr\u{456}", black))
    expect combine(team.dee, front_and_roof(1, 2)).int_at("finishes.size") == 2
    expect team.bo.post("/projects/1/proposals", buggy_in("Gri\0", black)).status() == 400
    expect combine(team.dee, front_and_roof(1, 2), [rename(1, "Gri", "Ink\0")]).status() == 400
  })
}

test "a submission can't list one name in two spellings, but a hyphen or no space makes another" {
  studio.with_server(() => {
    ann = studio.open_studio().ann
    twice = [finish("Deep Blue", navy), finish("Deep Bl\u{ad}ue", black)]
    refused = ann.post("/projects/1/proposals", proposal(twice, [part("roof", "a", "Deep Blue")]))
    expect refusal(refused) == `422 repeated_finish ["deep blue"]`

    three = proposal(
      [finish("Deep Blue", navy), finish("Deep-Blue", black), finish("DeepBlue", "#0000ff")],
      [
        part("front", "a", "Deep\u{2003}Blue"),
        part("roof", "b", "Deep-Blue"),
        part("seats", "c", "DeepBlue"),
      ],
    )

    expect paints(ann.post("/projects/1/proposals", three))
      == [("deep blue", navy), ("deep-blue", black), ("deepblue", "#0000ff")]
  })
}

test "between words, each space is a plain one, each invisible character is none, and the rest count" {
  set_time_limit(2m)
  for code in 0..=0x10ffff {
    char = Char.of(u32(code)) else continue
    kept = canonical_name("1{char}2")
    expect (kept == "1 2") == studio.leaves_a_gap(char)
    expect (kept == "12") == studio.shows_nothing(char)
    expect canonical_name(kept) == kept
  }
}

// Turkish and Azerbaijani pair i with İ, and ı with I. Other languages pair i with I.
fn in_each_case(name: Str) -> List<Text> {
  apart = unicode.nfd(name)
  in_turkish = [unicode.upper(apart.replace("i", "İ")), unicode.lower(apart.replace("I", "ı"))]
  [unicode.upper(name), unicode.lower(name)] + in_turkish
}

test "a name is the same in any language's capitals or small letters, whatever follows an i" {
  set_time_limit(2m)
  for code in 0..=0x10ffff {
    char = Char.of(u32(code)) else continue
    if unicode.category(char) is :unassigned | :private_use { continue }
    for name in ["{char}", "i{char}", "I{char}"] {
      for other in in_each_case(name) { expect canonical_name(other) == canonical_name(name) }
    }
  }
}

// A letter may have its accent apart from it, with invisible characters in between.
table Letter | kept: Str  | typed: Str {
  plain      | "x"        | "x"
  capital    | "x"        | "X"
  sharp      | "ss"       | "ß"
  accented   | "é"        | "É"
  apart      | "é"        | "e\u{34f}\u{200d}\u{301}"
  hyphen     | "-"        | "-"
  dotless    | "i"        | "ı"
  dotted     | "i"        | "İ"
  dot_apart  | "i"        | "i\u{ad}\u{307}"
  two_dots   | "ị"        | "İ\u{323}"
  dot_on_top | "í\u{307}" | "Í\u{307}"
  other_dot  | "ż"        | "Z\u{307}"
}

table Hidden  | typed: Str {
  nothing     | ""
  soft_hyphen | "\u{ad}"
  zero_width  | "\u{200b}\u{feff}"
  tag         | "\u{e0041}"
  control     | "\u{1}\u{9f}"
}

table Space | typed: Str {
  plain     | " "
  tab       | "\t"
  line_end  | "\r\n"
  no_break  | "\u{a0}"
  wide      | "\u{3000}"
  braille   | "\u{2800}"
}

type Letters = List<(Letter, Hidden)> where it.size >= 1
type Gap = List<(Space, Hidden)> where it.size >= 1

test "a name is kept as its words, however it's typed" (start: Gap?, words: List<(Letters, Gap)>) {
  var typed = Text(""), kept = List<Text>()
  if start is some(gap) {
    typed.add(gap.map(((space, hidden)) => hidden.typed + space.typed).join(""))
  }

  for (letters, gap) in words {
    for (letter, hidden) in letters { typed.add(letter.typed + hidden.typed) }
    for (space, hidden) in gap { typed.add(space.typed + hidden.typed) }
    kept.push(letters.map(((letter, _)) => letter.kept).join(""))
  }

  expect canonical_name(typed) == kept.join(" ")
}

// ## Names that an older build saved

// Starts with proposal 1, whose front is navy and whose roof is black, under these names.
fn with_saved_names(front: Str, roof: Str, scene: fn(Team)) {
  inserts: List<Sql> = [
    "insert into project (name, required, optional, joins) values ('Buggy', '\{front,roof}', '\{}', '[]')",
    "insert into proposal (project_id, title, author_id) values (1, 'Bolt', 1)",
    """
      insert into revision (position, name, model, earlier, designers) values
        ('front', 'Part', 'nose', '\{}', '\{1}'), ('roof', 'Part', 'canopy', '\{}', '\{1}')
      """,
    "insert into part select 1, position, id from revision",
    "insert into finish values (1, {front}, {navy}, 'gloss'), (1, {roof}, {black}, 'gloss')",
    "insert into surface values (1, 'front', 'skin', 'steel', {front}), (1, 'roof', 'skin', 'steel', {roof})",
  ]

  with_data_of(:before_reviews, inserts, () => { scene(studio.open_studio()) })
}

test "a saved name is shown as it was, and clashes with its plain spelling" {
  with_saved_names("sand", "deep  blue", team => {
    expect paints(team.bo.get("/proposals/1")) == [("sand", navy), ("deep  blue", black)]
    _ = team.ann.post("/projects/1/proposals", buggy_in("Deep Blue", navy))
    picks = front_and_roof(2, 1)
    expect refusal(combine(team.dee, picks)) == `409 finish_clash ["deep  blue","deep blue"]`
    expect paints(combine(team.dee, picks, [use_from(1, "deep  blue", 2)]))
      == [("deep blue", navy), ("deep  blue", navy)]
    expect paints(combine(team.dee, picks, [use_from(2, "Deep Blue", 1)]))
      == [("deep blue", black), ("deep  blue", black)]
  })
}

test "no choice settles a clash within one saved proposal, but a new version does" {
  with_saved_names("deep blue", "deep  blue", team => {
    both = front_and_roof(1, 1)
    to_ink = rename(1, "deep blue", "Ink")
    tries: List<List<Choice>> = [
      [],
      [to_ink],
      [to_ink, rename(1, "deep  blue", "Jet")],
      [use_from(1, "deep blue", 1)],
      [rename(1, "noon", "Ink")],
    ]

    for choices in tries {
      refused = combine(team.dee, both, choices)
      expect refused.status() == 409 and refused.text_at("code") == "finish_clash"
    }

    finishes = [finish("deep blue", navy), finish("Ink", black)]
    parts = [part("front", "nose", "deep blue"), part("roof", "canopy", "Ink")]
    version = team.bo.post("/projects/1/proposals", proposal(finishes, parts, based_on: 1))
    expect [0, 1].map(at => version.int_at("parts.{at}.revision")) == [1, 2]
    expect combine(team.dee, front_and_roof(2, 2)).status() == 201

    // Either of the old parts can still be picked without the other.
    expect combine(team.dee, front_and_roof(1, 2)).status() == 201
    expect paints(combine(team.dee, front_and_roof(2, 1), [rename(1, "deep  blue", "Jet")]))
      == [("deep blue", navy), ("jet", black)]
  })
}

test "two Turkish spellings that were saved in one car are shown as they were, and clash" {
  (front, roof) = each(("kirmizi", "kırmızı"), ("gri", "gri\u{307}"))
  with_saved_names(front, roof, team => {
    expect paints(team.bo.get("/proposals/1")) == [(front, navy), (roof, black)]
    refused = studio.preview_and_save(team.dee, `{"title": "Mix", "based_on": 1}`)
    expect refused.status() == 409 and refused.text_at("code") == "finish_clash"
    expect refused.text_at("error").contains("a designer's new version has to rename one")
  })
}

test "a choice can name a saved finish whose name is all invisible" {
  blank = each("\u{ad}", "\u{1}", "\u{2800}")
  with_saved_names("sand", blank, team => {
    expect paints(combine(team.dee, front_and_roof(1, 1))) == [("sand", navy), (blank, black)]
    expect paints(combine(team.dee, front_and_roof(1, 1), [rename(1, blank, "Ink")]))
      == [("sand", navy), ("ink", black)]
  })
}

test "a proposal with a clash of its own lends that name only from the part that's picked" {
  with_saved_names("deep blue", "deep  blue", team => {
    _ = team.ann.post("/projects/1/proposals", buggy_in("Deep Blue", "#ffffff"))
    borrow = [use_from(2, "Deep Blue", 1)]
    refused = combine(team.dee, front_and_roof(2, 2), borrow)
    expect refusal(refused) == `409 finish_clash ["deep  blue","deep blue"]`
    expect refused.body == combine(team.dee, front_and_roof(1, 1)).body
    expect paints(combine(team.dee, front_and_roof(1, 2), borrow))
      == [("deep blue", navy), ("deep blue", navy)]
    expect paints(combine(team.dee, front_and_roof(2, 1), borrow))
      == [("deep blue", black), ("deep  blue", black)]
  })
}

test "a finish is lent under any spelling that it was saved with" {
  with_saved_names("sand", "deep  bl\u{ad}ue", team => {
    _ = team.ann.post("/projects/1/proposals", buggy_in("Deep Blue", navy))
    expect paints(combine(team.dee, front_and_roof(2, 2), [use_from(2, "Deep Blue", 1)]))
      == [("deep blue", black), ("deep blue", black)]
  })
}
