// Runs generated reviews on the real server and on a plain model of the spec, and compares them.
// The model has no revisions: a part is the story of how it came to be, and two parts are the very
// same one if their stories are equal.
import json
import keys
import server/scenarios { Reply }
import ./combinations { Pick }
import ./studio { Team, ids, open_studio, with_server }

with scenarios, Keys, keys.KeyChecks = studio.test_keys()

type Spot = front | roof | seats
type Paint = navy | black
type Subject = part(Spot) | front_roof | roof_seats
type Settle = leave | rename(Spot) | recolor(Spot, Spot)

// A u8 chooses among the proposals, approvals or comments that there are by then.
type Action =
  | reshape(u8, Spot, Bool)
  | approve(u8, Subject, Spot?)
  | withdraw(u8)
  | comment(u8, Subject)
  | resolve(u8, u8)
  | combine([u8; 3], Settle)

type Actions = List<Action> where it.size <= 20

// `story` has each proposal that created or changed the part.
data ModelPart {
  story: List<Int>,
  shape: Text,
  paint_name: Text,
  paint: Paint,
  designers: Set<Int>,
}

data ModelCar { id: Int, parts: List<ModelPart> }

data ModelApproval {
  id: Int,
  about: List<Spot>,
  seen: List<Spot>,
  on: ModelCar,
  is_withdrawn: Bool,
}

data ModelComment { id: Int, about: List<Spot>, on: ModelCar, resolved_on: List<ModelCar> }

type Model {
  team: Team,
  cars: List<ModelCar> = [],
  approvals: List<ModelApproval> = [],
  comments: List<ModelComment> = [],
}

fn Paint.color(self) -> Text {
  if self is :navy { "#000080" } else { "#000000" }
}

fn ModelCar.at(self, spot: Spot) -> ModelPart { @parts[Int(spot)] }
fn names_of(spots: [Spot]) -> List<Text> { spots.map(spot => Text(spot.name)) }

fn Subject.spots(self) -> List<Spot> {
  match self {
    :part(spot) => [spot]
    :front_roof => [:front, :roof]
    :roof_seats => [:roof, :seats]
  }
}

fn ModelApproval.holds(self, car: ModelCar) -> Bool {
  not @is_withdrawn and @seen.all(spot => car.at(spot).story == @on.at(spot).story)
}

fn ModelCar.grew_from(self, other: ModelCar, spots: [Spot]) -> Bool {
  spots.all(spot => {
    start = other.at(spot).story
    @at(spot).story.first_items(start.size) == start
  })
}

fn Model.car(self, choice: u8) -> ModelCar { @cars[Int(choice) % @cars.size] }

fn Model.submit(edit self, parts: [ModelPart], designer: Int, based_on: Int?) {
  finishes = Set.of(parts.map(part => studio.finish(part.paint_name, part.paint.color()))).keys()
  listed = Spot.all.map(spot => {
    studio.part(spot.name, parts[Int(spot)].shape, parts[Int(spot)].paint_name)
  })

  client = if designer == 3 { @team.ann } else { @team.bo }
  reply = client.post("/projects/1/proposals", studio.proposal(finishes, listed, based_on))
  @cars.push(ModelCar { id: reply.int_at("id"), parts: copy parts })
}

fn Model.combine(edit self, choices: [u8], settle: Settle) {
  sources = choices.map(choice => @car(choice))
  picked = Spot.all.map(spot => sources[Int(spot)].at(spot))
  var parts = copy picked, sent = List<Text>()
  if settle is :rename(spot) | :recolor(spot, _) {
    (source_id, name) = (sources[Int(spot)].id, picked[Int(spot)].paint_name)
    var action = json.object().text("rename_to", "ink"), paint: Paint? = none
    if settle is :recolor(_, like) {
      if picked[Int(like)].paint_name != name { return }
      action = json.object().int("use_from", sources[Int(like)].id)
      paint = picked[Int(like)].paint
    }

    sent.push(
      json.object()
        .int("proposal_id", source_id)
        .text("name", name)
        .object("action", action)
        .finish()
    )
    for at in 0..3 {
      edit part = parts[at]
      if sources[at].id != source_id or part.paint_name != name { continue }
      if paint is some(new) {
        if part.paint != new { part.story.push(@cars.size) }
        part.paint = new
      } else {
        part.paint_name = "ink"
      }
    }
  }

  picks = Spot.all.map(spot => Pick { position: spot.name, proposal_id: sources[Int(spot)].id })
  reply = studio.combine(@team.dee, picks, sent)
  is_mixed = parts.any(a => parts.any(b => a.paint_name == b.paint_name and a.paint != b.paint))
  expect reply.status() == if is_mixed { 409 } else { 201 }
  if not is_mixed { @cars.push(ModelCar { id: reply.int_at("id"), parts }) }
}

fn Model.apply(edit self, action: Action) {
  match action {
    :reshape(choice, spot, is_ann) => {
      (base, designer) = (@car(choice), if is_ann { 3 } else { 4 })
      var parts = copy base.parts
      edit part = parts[Int(spot)]
      part.shape = if part.shape == "round" { "square" } else { "round" }
      part.story.push(@cars.size)
      part.designers.add(designer)
      @submit(parts, designer, base.id)
    }
    :approve(choice, subject, relied_on) => {
      (on, about) = (@car(choice), subject.spots())
      others = Spot.all.filter(spot => relied_on == spot and not about.has(spot))
      seen = about + others
      is_repeat =
        @approvals.any(each => each.about == about and each.seen == seen and each.holds(on))
      reply = studio.approve(@team.eve, on.id, names_of(about), names_of(others))
      expect reply.status() == if is_repeat { 409 } else { 201 }
      if not is_repeat {
        @approvals.push(ModelApproval {
          id: reply.int_at("id"),
          about,
          seen,
          on,
          is_withdrawn: false,
        })
      }
    }
    :withdraw(choice) => if not @approvals.is_empty() {
      at = Int(choice) % @approvals.size
      expect @team.eve.delete("/approvals/{@approvals[at].id}").status() == 204
      @approvals[at].is_withdrawn = true
    }
    :comment(choice, subject) => {
      (on, about) = (@car(choice), subject.spots())
      id = studio.comment_on(@team.fay, on.id, names_of(about)).int_at("id")
      @comments.push(ModelComment { id, about, on, resolved_on: [] })
    }
    :resolve(car_choice, choice) => if not @comments.is_empty() {
      (car, at) = (@car(car_choice), Int(choice) % @comments.size)
      applies = car.grew_from(@comments[at].on, @comments[at].about)
      expect studio.resolve(@team.fay, car.id, @comments[at].id).status()
        == if applies { 204 } else { 404 }
      if applies { @comments[at].resolved_on.push(car) }
    }
    :combine(choices, settle) => @combine(choices, settle)
  }
}

fn texts(reply: Reply, list: Str, field: Str) -> List<Text> {
  List.filled_by(reply.int_at("{list}.size"), at => reply.text_at("{list}.{at}{field}"))
}

fn Model.compare(self, car: ModelCar) {
  shown = @team.dee.get("/proposals/{car.id}")
  expect texts(shown, "parts", ".model") == car.parts.map(part => part.shape)
  expect texts(shown, "parts", ".surfaces.0.finish") == car.parts.map(part => part.paint_name)
  palette = Map.of(car.parts, part => (part.paint_name, part.paint.color()))
  expect texts(shown, "finishes", ".color") == palette.keys().sorted().map(name => palette[name])

  held = @approvals.filter(approval => approval.holds(car))
  expect ids(shown, "approvals") == held.map(approval => approval.id)
  expect texts(shown, "unchecked_parts", "")
    == names_of(Spot.all.filter(spot => not held.any(approval => approval.about == [spot])))

  joins = [Subject.front_roof, :roof_seats].map(join => join.spots())
  unchecked = joins.filter(join => not held.any(approval => approval.about == join))
  expect texts(shown, "unchecked_joins", ".first") == names_of(unchecked.map(join => join[0]))

  open = @comments.filter(comment => {
    car.grew_from(comment.on, comment.about)
      and not comment.resolved_on.any(other => car.grew_from(other, comment.about))
  })

  expect ids(shown, "open_comments") == open.map(comment => comment.id)

  credited = [3, 4]
    .map(id => names_of(Spot.all.filter(spot => car.at(spot).designers.has(id))))
    .filter(positions => not positions.is_empty())

  expect shown.int_at("credits.size") == credited.size
  for at, positions in credited {
    expect texts(shown, "credits.{at}.positions", "") == positions
  }
}

// Each run starts from two rivals, whose midnights differ, and which have been fully reviewed.
fn check(actions: [Action]) {
  with_server(() => {
    var model = Model { team: open_studio() }
    for at, paint in Paint.all {
      designer = 3 + at
      body = ModelPart {
        story: [at],
        shape: "round",
        paint_name: "midnight",
        paint,
        designers: Set.of([designer]),
      }

      model.submit(
        [body, body, ModelPart { ..body, paint_name: "hide", paint: :black }],
        designer,
        none,
      )
      for subject in [Subject.part(:roof), :front_roof, :roof_seats] {
        model.apply(:approve(u8(at), subject, none))
        model.apply(:comment(u8(at), subject))
      }
    }

    for action in actions { model.apply(action) }
    for car in model.cars { model.compare(car) }
  })
}

test "the server agrees with a plain model" (actions: Actions) {
  set_time_limit(5m)
  check(actions)
}

test "they agree on a review that combines combinations" {
  check([
    :combine([0, 1, 1], :rename(:roof)),
    :combine([0, 1, 1], :recolor(:roof, :front)),
    :approve(3, :front_roof, :seats),
    :reshape(3, :seats, true),
    :resolve(4, 5),
    :combine([2, 4, 1], :leave),
    :combine([1, 2, 4], :leave),
    :withdraw(3),
  ])
}
