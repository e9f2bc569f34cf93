// Seven weeks in the life of the sample department.
import /share/plans { Passage, StepText }
import /src/state { ClassName, Note, UserName }

pub table Teacher | full_name: Str {
  ruth            | "Ruth Okafor"
  dev             | "Dev Patel"
  moira           | "Moira Lindsay"
}

// A step is given by its position, which counts from 1.
pub type Rewording = step(Int, StepText) | tools(Passage) | safety(Passage)

pub type Act =
  | writes(lesson: Int)
  | improves(lesson: Int, note: Note, rewording: Rewording)
  | corrects(lesson: Int, note: Note, rewording: Rewording)
  | takes_on(class: ClassName)
  | teaches(class: ClassName, lesson: Int)
  | goes_over(class: ClassName, lesson: Int, correction: Int)

// Each line has how many school days ago it happened, who did it, and what they did.
pub const acts: List<(Int, Teacher, Act)> = [
  (36, :ruth, :writes(1)),
  (36, :dev, :writes(2)),
  (36, :dev, :writes(3)),
  (35, :moira, :writes(4)),
  (35, :ruth, :writes(5)),
  (35, :ruth, :writes(6)),
  (34, :moira, :writes(7)),
  (34, :moira, :writes(8)),
  (33, :ruth, :takes_on("7A")),
  (33, :dev, :takes_on("7B")),
  (33, :moira, :takes_on("7C")),
  (33, :ruth, :takes_on("8A")),
  (33, :dev, :takes_on("8B")),
  (33, :moira, :takes_on("8C")),
  (32, :ruth, :teaches("7A", 1)),
  (30, :dev, :teaches("7B", 1)),
  (27, :ruth, :teaches("7A", 2)),
  (26, :moira, :teaches("7C", 1)),
  (25, :dev, :teaches("7B", 2)),
  (23, :moira, allow_for_the_kerf),
  (22, :ruth, :goes_over("7A", 2, 2)),
  (22, :ruth, :teaches("7A", 3)),
  (21, :moira, :teaches("7C", 2)),
  (20, :dev, :goes_over("7B", 2, 2)),
  (20, :dev, :teaches("7B", 3)),
  (19, :ruth, :teaches("8A", 1)),
  (18, :dev, saw_in_the_waste),
  (17, :ruth, :goes_over("7A", 3, 2)),
  (17, :ruth, :teaches("7A", 4)),
  (14, :ruth, :teaches("8A", 2)),
  (13, :dev, :teaches("8B", 1)),
  (12, :ruth, wax_the_sole),
  (11, :moira, :teaches("7C", 3)),
  (10, :dev, :teaches("7B", 4)),
  (9, :ruth, :teaches("8A", 3)),
  (7, :ruth, :teaches("7A", 5)),
  (5, :ruth, square_from_the_face),
  (4, :moira, :teaches("8C", 1)),
  (3, :dev, :teaches("8B", 2)),
  (2, :moira, hands_behind_the_edge),
  (1, :moira, :goes_over("7C", 2, 3)),
  (1, :moira, :teaches("7C", 4)),
]

const allow_for_the_kerf = Act.corrects(
  2,
  "We left nothing for the saw cut, so the sides would all come out short.",
  :step(3, "Mark all four lengths, leaving 3 mm of waste between pieces for the saw cut."),
)

const saw_in_the_waste = Act.corrects(
  3,
  "Sawing on the line takes it away, and half a millimetre of the work with it.",
  :step(
    3,
    "Set the teeth on the waste side of the line, and start the cut with three backward strokes.",
  ),
)

const wax_the_sole = Act.improves(
  4,
  "A rub of wax on the sole makes the plane much easier for the smaller pupils.",
  :tools("Jack plane\nMarking gauge\nSteel rule\nTry square\nCandle stub, for the sole"),
)

const square_from_the_face = Act.corrects(
  2,
  "Lines squared from an untrue edge don't meet. That's why so many boxes rock.",
  :step(
    4,
    "Carry each line round the board, holding the stock of the square against the face side or the face edge only.",
  ),
)

const hands_behind_the_edge = Act.corrects(
  5,
  "The old caution put a hand in front of the chisel. Please go over this before lesson 6.",
  :safety("Cramp the work, and keep both hands behind the cutting edge while you pare."),
)
