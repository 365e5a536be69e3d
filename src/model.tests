// Runs generated reviews on the real server and on a plain model of the spec, and compares them.
// The model has no revisions: a part is the ways by which it came to be, and two parts are the very
// same one if their ways have the same ending.
import json { Json }
import keys
import server/scenarios { Reply }
import server/test_db
import ./combinations { Pick }
import ./studio { Team, ids, open_studio, refusal, texts, with_server }

with scenarios, Keys, keys.KeyChecks = studio.test_keys()

type Spot = front | roof | seats | spoiler
type Subject = part(Spot) | front_roof | roof_seats | roof_spoiler
type Area = skin | trim
type Material = steel | wood

table PaintName | words: Str {
  midnight      | "midnight blue"
  ink           | "ink"
  hide          | "raw hide"
}

table Paint | color: Str | texture: Str {
  navy      | "#000080"  | "gloss"
  black     | "#000000"  | "gloss"
  matte     | "#000080"  | "matte"
}

// A director's choice about the paint on this area of a picked part. `recolor` takes the paint
// with that name from wherever the part in the second spot came from, and `borrow` from any
// proposal.
type Settle = rename(Spot, Area, PaintName) | recolor(Spot, Area, Spot) | borrow(Spot, Area, u8)
type Settles = List<Settle> where it.size <= 4

// What a designer does to a copy of a car. Reshaping an empty spot puts a part there.
type Edit =
  | reshape(Spot)
  | remove(Spot)
  | cover(Spot, Area, Material, PaintName)
  | strip_trim(Spot)
  | repaint(PaintName, Paint)
  | rename(PaintName, PaintName)

type Edits = List<Edit> where it.size <= 4

// A u8 chooses among the proposals, approvals or comments that there are by then. `copy_of` doesn't
// say what it's based on, so its parts are all new. `vary` starts from a base, and swaps some of
// its parts for other proposals'.
type Action =
  | revise(u8, Edits, is_ann: Bool)
  | copy_of(u8, Edits, is_ann: Bool)
  | approve(u8, Subject, Spot?)
  | withdraw(u8)
  | comment(u8, Subject)
  | resolve(u8, u8)
  | combine([u8; 4], left_out: Spot?, Settles)
  | vary(u8, Swaps, left_out: Spot?, Settles)

type Swaps = List<(Spot, u8)> where it.size <= 4

type Actions = List<Action> where it.size <= 20

// The reviews are of a coupe that isn't the studio's first project.
const project = 2

const required: List<Spot> = [:front, :roof, :seats]

data Cover { material: Material, paint_name: Text, paint: Paint }

// There's a cover for the skin, and perhaps a second for the trim.
data Design { shape: Text, covers: List<Cover> }

// Here a way has each proposal that created or changed the part. A repaint that's made again is
// listed as the combination that made it first, and has that one's ways too. So a part's ways all
// begin and end alike.
data ModelPart { design: Design, ways: List<List<Int>>, designers: Set<Int>, source_id: Int? }

// Only a combination has a `base_id`.
data ModelCar { id: Int, author_id: Int, parts: Map<Spot, ModelPart>, base_id: Int? = none }

data ModelApproval {
  id: Int,
  about: List<Spot>,
  seen: List<Spot>,
  on: ModelCar,
  is_withdrawn: Bool,
}

data ModelComment { id: Int, about: List<Spot>, on: ModelCar, resolved_on: List<ModelCar> }

type Model {
  team: Team,
  cars: List<ModelCar> = [],
  approvals: List<ModelApproval> = [],
  comments: List<ModelComment> = [],
}

fn ModelCar.filled(self) -> List<Spot> { Spot.all.filter(spot => @parts.has(spot)) }
fn ModelCar.has_all(self, spots: [Spot]) -> Bool { spots.all(spot => @parts.has(spot)) }
fn ModelCar.ending(self, spot: Spot) -> Int? { (try @parts.get(spot)).ways[0].last() }
fn names_of(spots: [Spot]) -> List<Text> { spots.map(spot => Text(spot.name)) }

fn Subject.spots(self) -> List<Spot> {
  match self {
    :part(spot) => [spot]
    :front_roof => [:front, :roof]
    :roof_seats => [:roof, :seats]
    :roof_spoiler => [:roof, :spoiler]
  }
}

// Returns those of these spots where this car doesn't have the very part that `other` has.
fn ModelCar.differs_from(self, other: ModelCar, spots: [Spot]) -> List<Spot> {
  spots.filter(spot => @ending(spot) != other.ending(spot))
}

fn ModelApproval.holds(self, car: ModelCar) -> Bool {
  not @is_withdrawn and car.differs_from(@on, @seen).is_empty()
}

// What has become of this car's part since it was last the very one that `other` has, in each way
// where it ever was.
fn ModelCar.ways_since(self, other: ModelCar, spot: Spot) -> List<List<Int>> {
  part = @parts.get(spot) else return []
  part.ways.filter_map(way => copy way[(try way.find_last(try other.ending(spot)))..])
}

fn ModelCar.grew_from(self, other: ModelCar, spots: [Spot]) -> Bool {
  spots.all(spot => not @ways_since(other, spot).is_empty())
}

// It's open if it's open by any way, or for a join by any two.
fn ModelComment.is_open(self, car: ModelCar) -> Bool {
  var pairings: List<List<(Spot, List<Int>)>> = [[]]
  for spot in @about {
    ways = car.ways_since(@on, spot)
    pairings = pairings.flat_map(taken => ways.map(way => taken + [(spot, way)]))
  }

  pairings.any(taken => not @resolved_on.any(fixed => {
    taken.all(((spot, way)) => way.any(step => fixed.ending(spot) == step))
  }))
}

fn Model.car(self, choice: u8) -> ModelCar { @cars[Int(choice) % @cars.size] }

// The cars that this one took its parts in these spots from.
fn Model.sources(self, car: ModelCar, spots: [Spot]) -> List<ModelCar> {
  @cars.filter(source => spots.any(spot => car.parts.get(spot)?.source_id == source.id))
}

// ## Designing

// All that an engineer would see, which leaves out what the paints are called.
fn Design.look(self) -> (Text, List<(Material, Paint)>) {
  (@shape, @covers.map(cover => (cover.material, cover.paint)))
}

fn covers_of(designs: Map<Spot, Design>) -> List<Cover> {
  designs.values().flat_map(design => design.covers)
}

fn paint_called(name: Str, designs: Map<Spot, Design>) -> Paint? {
  covers_of(designs).first_where(cover => cover.paint_name == name)?.paint
}

// Gives whatever has the paint called `name` this name and paint instead.
fn replace_paint(edit designs: Map<Spot, Design>, name: Str, new_name: Str, paint: Paint) {
  for spot in designs.keys() {
    for edit cover in designs[spot].covers {
      if cover.paint_name == name { cover = Cover { ..cover, paint_name: new_name, paint } }
    }
  }
}

// The part that `source` has in this spot, as it goes into the next proposal with this design.
fn Model.carried(self, source: ModelCar, spot: Spot, design: Design, by: Int?) -> ModelPart {
  var part = ModelPart { ..source.parts[spot], design, source_id: source.id }
  if design.look() != source.parts[spot].design.look() {
    earlier = if by is none { @first_repaint(spot, part) } else { none }
    for edit way in part.ways { way.push(earlier else @cars.size) }
    if earlier is some(first) {
      for way in @cars[first].parts[spot].ways { part.ways.push_unique(way) }
    }

    if by is some(designer) { part.designers.add(designer) }
  }

  part
}

// The oldest of the director's cars in which that same part was recolored to look like this.
fn Model.first_repaint(self, spot: Spot, part: ModelPart) -> Int? {
  @cars.find_where(car => {
    car.author_id == 2
      and car.parts.get(spot) is some(then)
      and then.ways[0][0] == part.ways[0][0]
      and then.design.look() == part.design.look()
      and @sources(car, [spot])[0].parts[spot].design.look() != then.design.look()
  })
}

fn edited(car: ModelCar, edits: [Edit]) -> Map<Spot, Design> {
  var designs = Map.of(car.filled(), spot => (spot, car.parts[spot].design))
  for each in edits {
    match each {
      :reshape(spot) => {
        edit design = designs.get_or_insert(spot, designs.values()[0])
        design.shape = if design.shape == "round" { "square" } else { "round" }
      }
      :remove(spot) => if designs.size > 1 { _ = designs.swap_remove(spot) }
      :cover(spot, area, material, name) => {
        paint = paint_called(name.words, designs) else Paint.matte
        edit design = designs.get(spot) else continue
        design.covers.grow_to(Int(area) + 1, design.covers[0])
        design.covers[Int(area)] = Cover { material, paint_name: name.words, paint }
      }
      :strip_trim(spot) => if edit designs.get(spot) is some(design) { design.covers.truncate(1) }
      :repaint(name, paint) => replace_paint(edit designs, name.words, name.words, paint)
      :rename(name, new) => {
        paint =
          paint_called(new.words, designs) else paint_called(name.words, designs) else continue
        replace_paint(edit designs, name.words, new.words, paint)
      }
    }
  }

  designs
}

// The same name, in capitals, with an invisible character and with `gap` around each word.
fn respelled(name: Str, gap: Str) -> Text {
  " {name} ".replace("i", "i\u{ad}").replace(" ", gap).upper_ascii()
}

fn Design.surfaces(self, gap: Str? = none) -> List<Text> {
  List.filled_by(@covers.size, at => {
    name = @covers[at].paint_name
    spelling = if gap is some(spaces) { respelled(name, spaces) } else { name }
    studio.surface(Area.all[at].name, @covers[at].material.name, spelling)
  })
}

// Bo lists a part's surfaces backward and spells his finishes in two other ways, which should
// change nothing.
fn Model.submit(edit self, designs: Map<Spot, Design>, is_ann: Bool, base: ModelCar? = none) {
  finishes = Set.of(covers_of(designs).map(cover => {
    name = if is_ann { cover.paint_name } else { respelled(cover.paint_name, "\u{a0}") }
    studio.finish(name, cover.paint.color, cover.paint.texture)
  }))

  listed = designs.map((spot, design) => {
    surfaces = if is_ann { design.surfaces() } else { design.surfaces("  ").reversed() }
    studio.part_with(spot.name, design.shape, surfaces)
  })

  (client, designer) = if is_ann { (@team.ann, 3) } else { (@team.bo, 4) }
  reply =
    client.post("/projects/{project}/proposals", studio.proposal(finishes.keys(), listed, base?.id))

  var car = ModelCar { id: reply.int_at("id"), author_id: designer, parts: Map() }
  for spot, design in designs {
    car.parts[spot] = if base is some(source) and source.parts.has(spot) {
      @carried(source, spot, design, designer)
    } else {
      ModelPart { design, ways: [[@cars.size]], designers: Set.of([designer]), source_id: none }
    }
  }

  @cars.push(car)
}

// ## Combining

// The car that each part is to come from.
type Picks = Map<Spot, ModelCar>

// A choice says what one proposal's paint becomes: another name, or another proposal's paint.
type Becomes = rename_to(Text) | use_from(Int)
data ModelChoice is Json { proposal_id: Int, name: Text, action: Becomes }

// The director has her own ways of spelling a name.
fn ModelChoice.typed(self) -> Text {
  action: Becomes = match @action {
    :rename_to(name) => :rename_to(respelled(name, " \u{200b} "))
    :use_from(id) => :use_from(id)
  }

  json.encode(ModelChoice { ..self, name: respelled(@name, "\t"), action })
}

// With a base, the director doesn't name the parts that she wants from it, and leaves out the spots
// that she wants empty. That should come to the same as her picks. She previews each request.
fn send(team: Team, picks: Picks, choices: [ModelChoice], base_id: Int? = none) -> Reply {
  sent = picks.map((spot, source) => Pick { position: spot.name, proposal_id: source.id })
  unwanted = Spot.all.filter(spot => base_id is not none and not picks.has(spot))
  body = json.object()
    .text("title", "Mix")
    .put("based_on", base_id)
    .put("picks", sent.filter(pick => base_id != pick.proposal_id))
    .put("leave_out", names_of(unwanted))
    .put("finish_choices", studio.array(choices.map(choice => choice.typed())))

  studio.preview_and_save(team.dee, body.finish(), project)
}

// If the picks that were drawn don't make a car, they're refused, and the director mends them.
fn Model.pick(self, drawn: [u8], left_out: Spot?) -> Picks {
  spots = Spot.all.filter(spot => left_out != spot)
  var picks = Map.of(spots, spot => (spot, @car(drawn[Int(spot)])))
  missing = required.filter(spot => not picks.has(spot))
  empty = spots.filter(spot => not picks[spot].parts.has(spot))
  if missing.first() is some(spot) {
    expect refusal(send(@team, picks, [])) == "422 missing_part [\"{spot.name}\"]"
  } else if empty.first() is some(spot) {
    expect refusal(send(@team, picks, [])) == "422 empty_position [\"{spot.name}\"]"
  }

  for spot in missing + empty {
    having = @cars.filter(car => car.parts.has(spot))
    picks[spot] = having[Int(drawn[Int(spot)]) % having.size]
  }

  picks
}

// The base's parts come last, which is how a clash lists them.
fn Model.pick_from(self, base: u8, swaps: [(Spot, u8)], left_out: Spot?) -> Picks {
  var drawn = [base; 4]
  for (spot, other) in swaps { drawn[Int(spot)] = other }
  wanted = @pick(drawn, left_out)
  spots = Spot.all.filter(spot => wanted.has(spot))
  Map.of(spots.sorted_by(spot => wanted[spot].id == @car(base).id), spot => (spot, wanted[spot]))
}

// A spot that wasn't picked stands for the front, and a trim that isn't there for the skin.
fn Settle.choice(self, model: Model, picks: Picks) -> ModelChoice {
  (spot, area, action) = match self {
    :rename(spot, area, name) => (spot, area, Becomes.rename_to(name.words))
    :recolor(spot, area, like) =>
      (spot, area, Becomes.use_from((picks.get(like) else picks[:front]).id))
    :borrow(spot, area, lender) => (spot, area, Becomes.use_from(model.car(lender).id))
  }

  picked = if picks.has(spot) { spot } else { Spot.front }
  covers = picks[picked].parts[picked].design.covers
  name = (covers.get(Int(area)) else covers[0]).paint_name
  ModelChoice { proposal_id: picks[picked].id, name, action }
}

// Each picked paint, by its proposal's id and its name there.
fn offered(picks: Picks) -> Map<(Int, Text), Paint> {
  var paints = Map<(Int, Text), Paint>()
  for spot, source in picks {
    for cover in source.parts[spot].design.covers {
      paints[(source.id, cover.paint_name)] = cover.paint
    }
  }

  paints
}

// The paint that any part of that proposal has under this name.
fn Model.saved_paint(self, id: Int, name: Str) -> Paint? {
  lender = try @cars.first_where(car => car.id == id)
  paint_called(name, edited(lender, []))
}

// Returns false if they're refused, as they should be.
fn Model.try_choices(edit self, picks: Picks, choices: [ModelChoice], base_id: Int?) -> Bool {
  reply = send(@team, picks, choices, base_id)
  paints = offered(picks)
  actions = Map.of(choices, choice => ((choice.proposal_id, choice.name), choice.action))
  if actions.size < choices.size { return refused(reply, 422, "repeated_finish") }

  var car = ModelCar { id: 0, author_id: 2, parts: Map(), base_id }, covers = List<Cover>()
  for spot, source in picks {
    var design = copy source.parts[spot].design
    for edit cover in design.covers {
      match actions.get((source.id, cover.paint_name)) else continue {
        :rename_to(name) => cover.paint_name = name
        :use_from(id) => cover.paint = paints.get((id, cover.paint_name))
          else @saved_paint(id, cover.paint_name)
          else return refused_for_lender(reply, id, cover.paint_name)
      }
    }

    covers.extend(design.covers)
    car.parts[spot] = @carried(source, spot, design, none)
  }

  mixed = covers.filter(a => covers.any(b => a.paint_name == b.paint_name and a.paint != b.paint))
  if not mixed.is_empty() {
    expect texts(reply, "details.clashes", ".name") == mixed.map(cover => cover.paint_name)
    expect reply.text_at("error").contains("rename or replace one")
    return refused(reply, 409, "finish_clash")
  }

  expect reply.status() == 201
  @cars.push(ModelCar { ..car, id: reply.int_at("id") })
  true
}

fn refused(reply: Reply, status: Int, code: Str) -> Bool {
  expect reply.status() == status and reply.text_at("code") == code
  false
}

fn refused_for_lender(reply: Reply, id: Int, name: Str) -> Bool {
  expect reply.text_at("error").contains("lender") and reply.int_at("details.proposal_id") == id
  expect texts(reply, "details.names", "") == [name]
  refused(reply, 422, "unused_finish")
}

// If the choices that were drawn are refused, the director settles every name that has two paints.
// They all get the paint of the first proposal that has the name, or else names of their own.
fn Model.combine(edit self, picks: Picks, drawn: [Settle], base_id: Int? = none) {
  if @try_choices(picks, drawn.map(settle => settle.choice(self, picks)), base_id) { return }
  var choices = List<ModelChoice>(), firsts = Map<Text, (Int, Paint)>()
  for (proposal_id, name), paint in offered(picks) {
    (first_id, first_paint) = firsts.get_or_insert(name, (proposal_id, paint))
    if paint == first_paint { continue }
    own_name = "paint {@cars.size}-{choices.size}"
    action: Becomes = if drawn.size % 2 == 0 { :use_from(first_id) } else { :rename_to(own_name) }
    choices.push(ModelChoice { proposal_id, name, action })
  }

  expect @try_choices(picks, choices, base_id)
}

// ## Running and comparing

fn Model.apply(edit self, action: Action) {
  match action {
    :revise(choice, edits, is_ann) => @submit(edited(@car(choice), edits), is_ann, @car(choice))
    :copy_of(choice, edits, is_ann) => @submit(edited(@car(choice), edits), is_ann)
    :approve(choice, subject, relied_on) => {
      (on, about) = (@car(choice), subject.spots())
      others = Spot.all.filter(spot => relied_on == spot and not about.has(spot))
      seen = about + others
      is_repeat =
        @approvals.any(each => each.about == about and each.seen == seen and each.holds(on))
      reply = studio.approve(@team.eve, on.id, names_of(about), names_of(others))
      expect reply.status()
        == if not on.has_all(seen) { 422 } else if is_repeat { 409 } else { 201 }
      if reply.status() == 201 {
        @approvals.push(ModelApproval {
          id: reply.int_at("id"),
          about,
          seen,
          on,
          is_withdrawn: false,
        })
      }
    }
    :withdraw(choice) => if not @approvals.is_empty() {
      at = Int(choice) % @approvals.size
      expect @team.eve.delete("/approvals/{@approvals[at].id}").status() == 204
      @approvals[at].is_withdrawn = true
    }
    :comment(choice, subject) => {
      (on, about) = (@car(choice), subject.spots())
      reply = studio.comment_on(@team.fay, on.id, names_of(about))
      expect reply.status() == if on.has_all(about) { 201 } else { 422 }
      if reply.status() == 201 {
        @comments.push(ModelComment { id: reply.int_at("id"), about, on, resolved_on: [] })
      }
    }
    :resolve(car_choice, choice) => if not @comments.is_empty() {
      (car, at) = (@car(car_choice), Int(choice) % @comments.size)
      applies = car.grew_from(@comments[at].on, @comments[at].about)
      expect studio.resolve(@team.fay, car.id, @comments[at].id).status()
        == if applies { 204 } else { 404 }
      if applies { @comments[at].resolved_on.push(car) }
      @comments[at].compare_resolutions()
    }
    :combine(drawn, left_out, settles) => @combine(@pick(drawn, left_out), settles)
    :vary(base, swaps, left_out, settles) =>
      @combine(@pick_from(base, swaps, left_out), settles, @car(base).id)
  }
}

fn ModelCar.compare_parts(self, shown: Reply) {
  designs = @filled().map(spot => @parts[spot].design)
  expect texts(shown, "parts", ".position") == names_of(@filled())
  expect texts(shown, "parts", ".model") == designs.map(design => design.shape)
  for at, design in designs {
    surfaces = List.filled_by(
      shown.int_at("parts.{at}.surfaces.size"),
      n => shown.json_at("parts.{at}.surfaces.{n}"),
    )
    expect surfaces == design.surfaces()
  }

  expect shown.int_at("author_id") == @author_id
  for at, spot in @filled() {
    expect json.parse(shown.json_at("parts.{at}")).at("source_id").opt_int()
      == @parts[spot].source_id
  }

  palette =
    Map.of(designs.flat_map(design => design.covers), cover => (cover.paint_name, cover.paint))
  finishes = palette.keys()
    .sorted()
    .map(name => studio.finish(name, palette[name].color, palette[name].texture))
  expect shown.json_at("finishes") == "[{finishes.join(",")}]"

  expect texts(shown, "missing_positions", "")
    == names_of(required.filter(spot => not @parts.has(spot)))
  expect shown.json_at("is_complete") == "{@has_all(required)}"

  credited = [3, 4].filter(id => @parts.any((_, part) => part.designers.has(id)))
  expect shown.int_at("credits.size") == credited.size
  for at, id in credited {
    expect shown.int_at("credits.{at}.designer_id") == id
    expect texts(shown, "credits.{at}.positions", "")
      == names_of(@filled().filter(spot => @parts[spot].designers.has(id)))
  }
}

fn Model.compare_base(self, car: ModelCar, shown: Reply) {
  expect json.parse(shown.body).at("based_on").opt_int() == car.base_id
  base = @cars.first_where(other => car.base_id == other.id) else return
  changed = Spot.all.filter(spot => car.ending(spot) != base.ending(spot))
  expect texts(shown, "changed_positions", "") == names_of(changed).sorted()
}

fn Model.compare_approvals(self, car: ModelCar, shown: Reply) {
  held = @approvals.filter(approval => approval.holds(car))
  expect ids(shown, "approvals") == held.map(approval => approval.id)
  for at, approval in held {
    expect shown.int_at("approvals.{at}.engineer_id") == 5
    expect shown.int_at("approvals.{at}.proposal_id") == approval.on.id
  }

  expect texts(shown, "unchecked_parts", "")
    == names_of(car.filled().filter(spot => not held.any(approval => approval.about == [spot])))

  joins = [Subject.front_roof, :roof_seats, :roof_spoiler].map(join => join.spots())
  unchecked = joins.filter(join => car.has_all(join) and not held.any(each => each.about == join))
  expect texts(shown, "unchecked_joins", ".first") == names_of(unchecked.map(join => join[0]))
  expect texts(shown, "unchecked_joins", ".second") == names_of(unchecked.map(join => join[1]))

  dropped = @approvals.filter(approval => {
    not approval.holds(car) and @sources(car, approval.about).any(source => approval.holds(source))
  })

  expect ids(shown, "dropped_approvals") == dropped.map(approval => approval.id)
  for at, approval in dropped {
    expect texts(shown, "dropped_approvals.{at}.changed", "")
      == names_of(car.differs_from(approval.on, approval.seen))
  }
}

fn Model.compare_comments(self, car: ModelCar, shown: Reply) {
  open = @comments.filter(comment => comment.is_open(car))
  expect ids(shown, "open_comments") == open.map(comment => comment.id)
  for at, comment in open {
    is_outdated = not car.differs_from(comment.on, comment.about).is_empty()
    expect shown.json_at("open_comments.{at}.is_outdated") == "{is_outdated}"
    expect shown.int_at("open_comments.{at}.author_id") == 6
    expect shown.int_at("open_comments.{at}.proposal_id") == comment.on.id
  }

  dropped = @comments.filter(comment => {
    not car.grew_from(comment.on, comment.about)
      and @sources(car, comment.about).any(source => comment.is_open(source))
  })

  expect ids(shown, "dropped_comments") == dropped.map(comment => comment.id)
  for at, comment in dropped {
    expect texts(shown, "dropped_comments.{at}.changed", "")
      == names_of(comment.about.filter(spot => not car.grew_from(comment.on, [spot])))
  }
}

// The harm: a repaint gets an older car's revisions, and so its approvals, but not a comment that's
// open on them there. This goes by the replies alone, so it doesn't share the model's rule.
fn expect_no_hidden_comment(shown: [Reply]) {
  var firsts = Map<Int, Reply>()
  for car in shown {
    var repeated = Map<Text, Int>()
    for part in json.parse(car.body).at("parts").items() {
      (position, revision) = (part.at("position").text(), part.at("revision").int())
      first_id = firsts.get_or_insert(revision, car).int_at("id")
      source =
        shown.first_where(each => part.at("source_id").opt_int() == each.int_at("id")) else continue

      if not source.json_at("parts").contains("\"revision\":{revision},") {
        repeated[position] = first_id
      }
    }

    for first in shown {
      for at, id in ids(first, "open_comments") {
        about = texts(first, "open_comments.{at}.about", ".position")
        if about.all(position => repeated.get(position) == first.int_at("id")) {
          expect ids(car, "open_comments").has(id)
        }
      }
    }
  }
}

// Each resolution that was accepted is kept, but only once for the very same parts. A lost one may
// not show in any car until much later, so this looks at the rows.
fn ModelComment.compare_resolutions(self) {
  settled = Set.of(@resolved_on.map(car => @about.map(spot => car.ending(spot))))
  expect test_db.rows("select count(*) from resolution where comment_id = {@id}")
    == [["{settled.size}"]]
}

// The first project has reviews of its own, which shouldn't show in the model's.
fn open_busy_studio() -> Team {
  team = open_studio()
  _ = team.ann.post("/projects/1/proposals", studio.arrow())
  _ = studio.approve(team.eve, 1, ["front", "roof"])
  _ = studio.comment_on(team.fay, 1, ["roof"])
  expect team.dee.post("/projects", studio.coupe).int_at("id") == project
  team
}

// Each run starts from two rivals, whose midnights differ, and which have been reviewed. Only the
// second has a spoiler, and a trim on its roof.
fn check(actions: [Action]) {
  with_server(() => {
    var model = Model { team: open_busy_studio() }
    for at, paint in [Paint.navy, :black] {
      body = Cover { material: :steel, paint_name: "midnight blue", paint }
      var designs = Map.of(
        Spot.all.first_items(3 + at),
        spot => (spot, Design { shape: "round", covers: [body] }),
      )
      designs[:seats].covers = [Cover { ..body, paint_name: "raw hide", paint: :black }]
      if at == 1 {
        designs[:roof].covers.push(Cover { material: :wood, paint_name: "ink", paint: :navy })
      }

      model.submit(designs, is_ann: at == 0)
      for subject in [Subject.part(:roof), :front_roof, :roof_seats, :roof_spoiler] {
        model.apply(:approve(u8(at), subject, none))
        model.apply(:comment(u8(at), subject))
      }
    }

    for action in actions { model.apply(action) }
    replies = model.cars.map(car => model.team.dee.get("/proposals/{car.id}"))
    expect_no_hidden_comment(replies)
    for at, car in model.cars {
      shown = replies[at]
      car.compare_parts(shown)
      model.compare_base(car, shown)
      model.compare_approvals(car, shown)
      model.compare_comments(car, shown)
    }
  })
}

test "the server agrees with a plain model" (actions: Actions) {
  set_time_limit(5m)
  check(actions)
}

// Those reviews seldom repeat a repaint. These keep painting the same parts in three colors.
type Lender = Int where 0 <= it <= 2

type PaintingStep =
  | by_director(u8, Lender)
  | by_designer(u8, Paint, is_ann: Bool)
  | reshape(u8, is_roof: Bool)
  | approve(u8, Subject)
  | comment(u8, Subject)
  | resolve(u8, u8)

type PaintingSteps = List<PaintingStep> where it.size <= 16

fn PaintingStep.action(self) -> Action {
  match self {
    :by_director(car, lender) => :vary(car, [], :spoiler, [:borrow(:roof, :skin, u8(lender))])
    :by_designer(car, paint, is_ann) => :revise(car, [:repaint(:midnight, paint)], is_ann)
    :reshape(car, is_roof) => :revise(car, [:reshape(if is_roof { :roof } else { :front })], true)
    :approve(car, subject) => :approve(car, subject, none)
    :comment(car, subject) => :comment(car, subject)
    :resolve(car, comment) => :resolve(car, comment)
  }
}

test "they agree on reviews that are full of repaints" (steps: PaintingSteps) {
  set_time_limit(5m)
  start: List<PaintingStep> = [
    :by_designer(0, :matte, false),
    :by_director(0, 1),
    :by_director(3, 2),
    :by_director(4, 0),
  ]

  check((start + steps).map(step => step.action()))
}

// The same paint is reached from three versions, two of which have a comment on their join.
test "they agree on repaints that are reached in several ways" (steps: PaintingSteps) {
  set_time_limit(5m)
  start: List<PaintingStep> = [
    :by_designer(0, :matte, false),
    :by_designer(0, :black, true),
    :comment(2, :front_roof),
    :comment(3, :front_roof),
    :by_director(2, 1),
    :by_director(0, 1),
    :by_director(3, 2),
    :by_director(6, 1),
  ]

  check((start + steps).map(step => step.action()))
}

test "they agree on a join whose two sides each have to go their own way" {
  steps: List<PaintingStep> = [
    :by_designer(0, :matte, false),
    :by_designer(0, :matte, true),
    :resolve(2, 1),
    :resolve(3, 1),
    :by_director(2, 1),
    :by_director(3, 1),  // The front can come through one version, and the roof through the other.
    :by_director(5, 0),
    :resolve(6, 1),
    :by_director(6, 1),
  ]

  check(steps.map(step => step.action()))
}

test "they agree on a review that combines combinations" {
  check([
    :combine([0, 1, 1, 0], :spoiler, [:rename(:roof, :skin, :hide)]),
    :combine([0, 1, 1, 0], :spoiler, [:recolor(:roof, :skin, :front)]),
    :approve(3, :front_roof, :seats),
    :revise(3, [:reshape(:seats)], true),
    :resolve(4, 5),
    :combine([2, 4, 1, 0], :spoiler, []),
    :combine([1, 2, 4, 0], :spoiler, []),
    :withdraw(3),
  ])
}

test "they agree on parts that are taken out, put back, and lent by an incomplete proposal" {
  check([
    :revise(1, [:remove(:front), :remove(:spoiler)], true),
    :approve(2, :part(:roof), :front),
    :revise(2, [:reshape(:spoiler)], false),
    :approve(3, :roof_spoiler, none),
    :combine([2, 2, 0, 3], none, []),
    :combine([1, 2, 2, 1], :roof, []),
    :copy_of(1, [], true),
  ])
}

test "they agree on choices that meet each other" {
  (to_ink, like_front) = (Settle.rename(:roof, :skin, :ink), Settle.recolor(:roof, :skin, :front))
  choices: List<Settles> = [
    [to_ink],  // The clash only moves, since the roof's trim is another ink.
    [to_ink, :rename(:roof, :trim, :midnight)],  // The two names trade places.
    [like_front, :recolor(:front, :skin, :roof)],  // So do the two paints, which settles nothing.
    [like_front, :rename(:front, :skin, :ink)],  // The roof takes a paint that's being renamed.
    [like_front, :recolor(:front, :skin, :front)],
    [like_front, :rename(:spoiler, :skin, :hide)],  // These are about the same paint.
    [:recolor(:roof, :trim, :front)],               // The front's proposal has no ink.
  ]

  check(choices.map(settles => Action.combine([0, 1, 1, 1], none, settles)))
}

test "they agree on varying a car, and then its variations, in borrowed paint" {
  check([
    :revise(0, [:repaint(:midnight, :matte), :remove(:seats)], true),
    :vary(1, [], none, [:borrow(:roof, :skin, 2)]),
    :approve(3, :roof_spoiler, :front),
    :vary(3, [(:seats, 0)], none, []),
    :vary(3, [(:roof, 0)], :spoiler, [:borrow(:front, :skin, 0)]),
    :vary(2, [], :spoiler, [:borrow(:seats, :skin, 2)]),  // That lender has no hide.
    :vary(0, [(:front, 1), (:roof, 1), (:seats, 1)], none, []),
    :combine([0, 0, 1, 0], :spoiler, [:recolor(:front, :skin, :seats)]),
  ])
}

test "they agree on repaints that are made again, from the same revision and from others" {
  like = [0, 1, 2].map(lender => Settle.borrow(:roof, :skin, u8(lender)))
  check([
    :revise(0, [:repaint(:midnight, :matte)], false),
    :comment(2, :part(:roof)),
    :vary(0, [], :spoiler, [like[1]]),
    :approve(3, :front_roof, :seats),
    :comment(3, :front_roof),
    :vary(0, [(:seats, 1)], :spoiler, [like[1]]),
    :vary(2, [], :spoiler, [like[1]]),  // This has Bo's credit too, and the comment on his roof.
    :vary(3, [], :spoiler, [like[2]]),  // This looks like Bo's version, but is new.
    :resolve(6, 8),
    :comment(6, :part(:roof)),
    :vary(6, [], :spoiler, [like[1]]),  // It goes back.
    :resolve(7, 9),
    :vary(7, [], :spoiler, [like[0]]),
    :copy_of(0, [], false),
    :vary(9, [], :spoiler, [like[1]]),
  ])
}

test "they agree on which of a designer's changes to surfaces and paints make a revision" {
  edits: List<Edits> = [
    [:rename(:hide, :ink)],
    [:rename(:hide, :midnight)],
    [:repaint(:ink, :matte)],
    [:strip_trim(:roof)],
    [:cover(:front, :trim, :wood, :ink)],
    [:cover(:roof, :trim, :steel, :ink)],
    [],
  ]

  check(edits.flat_map(each => [Action.revise(1, each, true), :revise(1, each, false)]))
}

test "they agree on a comment that's resolved in two lines of revisions, and open in a long third" {
  roof_of = [0, 0, 0, 4, 5, 6, 7, 8].map(car => Action.revise(u8(car), [:reshape(:roof)], true))
  check(
    roof_of + [
      :resolve(2, 0),
      :resolve(3, 0),
      // This is about a join, and stays resolved for the five revisions that follow.
      :resolve(4, 1),
      :combine([1, 9, 0, 0], :spoiler, [:recolor(:roof, :skin, :front)]),
    ]
  )
}

test "they agree on a comment that's resolved in every car, in any order" (order: [u8; 6]) {
  set_time_limit(5m)
  steps: List<PaintingStep> = [
    :by_director(0, 1),
    :by_designer(0, :matte, false),
    :by_director(2, 2),
    :by_director(0, 1),
  ]

  cars: List<u8> = [0, 2, 3, 4, 5]
  in_order = cars.sorted_by(car => order[Int(car)])
  check((steps + in_order.map(car => PaintingStep.resolve(car, 0))).map(step => step.action()))
}
