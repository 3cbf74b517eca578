// The carved animals, as SVG paths that fit a box from -55 to 55. They all face right.
import ../rules/cast { Animal, Character }
import ./brush { gold, ink }

// A shape with a width is a line, and one without is filled.
pub data Shape { path: Literal, color: Literal, width: F64 = 0.0 }

const body: Literal = "M-30-8C-22-16-8-11 4-12C10-14 12-28 22-35L24-43L28-35C34-32 40-24 44-18C45-13 40-11 37-14C34-16 31-17 28-19C27-12 30-4 26 4C22 12 12 13 2 13C-8 13-14 11-20 12C-32 12-36 0-30-8Z"
const legs: Literal = "M20 5L36 8L34 22M14 9L27 18L21 30M-25 5L-30 19L-43 26M-17 8L-19 22L-31 31"
const tail: Literal = "M-30-7C-42-18-52-6-47 4C-46 8-48 12-52 13C-40 16-38 4-33-1Z"
const mane: Literal = "M23-37C10-38 4-26-1-13L8-12C12-18 15-29 24-32Z"
const saddle: Literal = "M-16-14Q-6-9 4-14L3 2Q-6 8-15 2Z"
const eye: Literal = "M31-27h.1"
const horn: Literal = "M29-35L46-52L34-31Z"

const wing: Literal =
  "M10-6C8-30-14-46-34-46C-32-40-28-38-24-36L-30-34C-27-28-22-27-17-26L-22-23C-16-14-4-6 10-6Z"

const antlers: Literal = "M25-36L19-46L7-52M19-46L21-54M14-48L6-45M28-36L33-46L31-54M33-46L41-51"
const bands: Literal = "M-27-8L-29 4M-21-11L-22 9M8-10L9 10M15-16L17 8M18-24L25-8M22-30L26-21"
const riders_body: Literal = "M-7-31V-15L2-8L0 4M-7-27L8-21"
const riders_head: Literal = "M-6-43h.1"

table coat(animal: Animal) -> Literal {
  :unicorn => "#fff6f8"
  :zebra   => "#f4f4f0"
  :pegasus => "#f1edff"
  :stag    => "#e2b077"
  :pony    => "#ffe9bd"
}

// An animal wears the color of the rival who wants it.
pub fn animal_of(character: Character) -> List<Shape> {
  (color, hide) = (character.color, coat(character.animal))
  trim: List<Shape> = match character.animal {
    :unicorn => [Shape { path: mane, color }, Shape { path: horn, color: gold }]
    :zebra => [Shape { path: bands, color: ink, width: 2.8 }, Shape { path: mane, color }]
    :pegasus => [Shape { path: mane, color }, Shape { path: wing, color }]
    :stag => [Shape { path: antlers, color, width: 3.2 }]
    :pony => [Shape { path: mane, color }]
  }

  shapes: List<Shape> = [
    Shape { path: tail, color },
    Shape { path: legs, color: hide, width: 5.5 },
    Shape { path: body, color: hide },
    Shape { path: saddle, color },
    Shape { path: eye, color: ink, width: 3.4 },
  ]

  shapes + trim
}

// The silhouette of a horse that already has a rider, and so plays no part.
pub fn taken_horse(color: Literal) -> List<Shape> {
  horse: List<Shape> = [
    Shape { path: tail, color },
    Shape { path: legs, color, width: 5.5 },
    Shape { path: body, color },
  ]

  horse + rider(color)
}

pub fn rider(color: Literal, bulk: F64 = 0.0) -> List<Shape> {
  [
    Shape { path: riders_body, color, width: 7.0 + bulk },
    Shape { path: riders_head, color, width: 12.0 + bulk },
  ]
}
