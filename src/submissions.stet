// A proposal as a designer sends it, and the parts that it asks for.
import json { Json }
import ./finishes { Finish }
import ./layouts { Layout }
import ./names { Name, Position }
import ./parts { Car, Design, Draft, Piece, Surface }
import ./refusals { Refusal }

type Color = Text where is_color(it), "must be # and six hex digits"

fn is_color(text: Str) -> Bool {
  text.size == 7
    and text.bytes[0] == '#'
    and text.bytes[1..].all(byte => byte.to_digit(16) is not none)
}

type Model = Text where 1 <= it.char_count() <= 500

data NewFinish is Json { name: Name, color: Color, texture: Name }
type NewFinishes = List<NewFinish> where it.size <= 1000

// `finish` is the name of one of the submission's finishes.
data NewSurface is Json { name: Name, material: Name, finish: Name }
type NewSurfaces = List<NewSurface> where 1 <= it.size <= 20

data NewPart is Json { position: Position, name: Name, model: Model, surfaces: NewSurfaces }
type NewParts = List<NewPart> where 1 <= it.size <= 50

pub type Submission { pub title: Name, pub based_on: Int?, finishes: NewFinishes, parts: NewParts }
pub Submission is Json

// `base` has the parts of the proposal that this is based on. A part that's the same there keeps
// its revision.
pub fn Submission.drafts(self, layout: Layout, base: Car, designer: Int) -> List<Draft> {
  layout.validate_positions(@parts.map(part => Text(part.position)))
  palette = palette_of(@finishes)
  @parts.map(new => {
    design = new.design(palette)
    if @based_on is some(source_id) and base.get(new.position) is some(part) {
      Piece { position: new.position, source_id, part }.drafted_as(design, designer)
    } else {
      parts.original(new.position, design, designer)
    }
  })
}

fn palette_of(listed: [NewFinish]) -> Map<Text, Finish> {
  var palette = Map<Text, Finish>()
  for new in listed {
    name = finishes.canonical_name(new.name)
    if palette.has(name) { fail Refusal { reason: :repeated_finish, names: [name] } }
    palette[name] = Finish { color: new.color.lower_ascii(), texture: new.texture }
  }

  palette
}

fn NewPart.design(self, palette: Map<Text, Finish>) -> Design {
  if names.first_repeat(@surfaces.map(new => Text(new.name))) is some(name) {
    fail Refusal { reason: :repeated_surface, names: [name] }
  }

  var surfaces = @surfaces.map(new => {
    finish_name = finishes.canonical_name(new.finish)
    finish = palette.get(finish_name)
      else fail Refusal { reason: :unknown_finish, names: [finish_name] }

    Surface { name: new.name, material: new.material, finish_name, finish }
  })

  surfaces.sort_by(surface => surface.name[..])
  Design { name: @name, model: @model, surfaces }
}
