// The sample lessons, as they were first written. Some have mistakes, which story.stet corrects.
import /share/plans { Plan, Step, StepText, Steps }

pub const first_issues: List<Plan> = [
  Plan {
    title: "The bench and the workshop",
    aim: "Set up a bench, carry edge tools safely, and leave the room as it was found.",
    tools: "Apron\nSafety glasses\nBench hook\nBench brush",
    safety: "Nobody touches a tool until they have pointed to both emergency stops.",
    steps: numbered([
      "Bags on the rack, hair tied back, lanyards off and aprons on.",
      "Walk the room. Find the emergency stops, the first aid box and the eyewash.",
      "Carry a chisel at your side with its edge down, and pass it handle first.",
      "Grip a piece of scrap low in the vice. If it sings when tapped, it's too high.",
      "Count the tools back on to the board, and brush the bench down.",
    ]),
  },
  Plan {
    title: "Marking out",
    aim: "Mark the four sides of the pencil box to length, square all the way round.",
    tools: "Steel rule\nTry square\nMarking gauge\nMarking knife\n2H pencil\nPine, 700 × 70 × 12 mm",
    safety: "Keep your fingers behind the edge of the square when you use the knife.",
    steps: numbered([
      "Choose the flattest face and the straightest edge, and give them the face side and face edge marks.",
      "Square a line 10 mm from the end of the board, to lose any splits.",
      "Mark all four lengths end to end, so that one line serves two pieces.",
      "Carry each line round the board, holding the stock of the square against whichever edge is nearest.",
      "Set the gauge to the thickness of the board, and try it on scrap.",
      "Hatch the waste, and have a partner check before you cut.",
    ]),
  },
  Plan {
    title: "Sawing to a line",
    aim: "Cut the four sides square, leaving the knife line on the work.",
    tools: "Tenon saw\nBench hook\nTry square\nMarked board from lesson 2",
    safety: "Lay the saw flat in the well of the bench whenever it isn't in your hand.",
    steps: numbered([
      "Grip the bench hook in the vice, and hold the board hard against its fence.",
      "Point your first finger along the saw, with wrist, elbow and shoulder in line.",
      "Set the teeth on the middle of the line, and start the cut with three backward strokes.",
      "Use the whole blade, and let the weight of the saw do the work.",
      "Slow down for the last strokes, so that the corner doesn't break away.",
    ]),
  },
  Plan {
    title: "Planing an edge",
    aim: "Bring all four sides to 65 mm wide, straight and square.",
    tools: "Jack plane\nMarking gauge\nSteel rule\nTry square",
    safety: "Never test the iron with a finger.",
    steps: numbered([
      "Gauge 65 mm from the face edge, on both faces.",
      "Sight along the sole, and set the iron to show as a fine, even line.",
      "Put the work in the vice with the grain rising away from you.",
      "Press on the toe as the stroke begins, and on the heel as it ends.",
      "Check with the rule and the square every few shavings, and stop at the gauge line.",
    ]),
  },
  Plan {
    title: "Chiselling a housing",
    aim: "Cut a pair of housings that hold the divider without glue.",
    tools: "10 mm bevel-edge chisel\nTenon saw\nMarking knife\nMarking gauge\nG-cramp",
    safety: "Steady the work with your free hand while you pare.",
    steps: numbered([
      "Knife one side of the housing, and mark the other from the divider itself.",
      "Gauge the depth, 4 mm, on both edges.",
      "Saw inside both lines, down to the gauge marks.",
      "Pare uphill from each edge, to leave a roof in the middle.",
      "Take the roof down a shaving at a time, and try the divider.",
    ]),
  },
  Plan {
    title: "Lap joints",
    aim: "Join the corners of the box with four close-fitting laps.",
    tools: "Marking gauge\nTenon saw\n18 mm bevel-edge chisel\nBench hook",
    safety: "Cramp the work, and keep both hands behind the cutting edge.",
    steps: numbered([
      "Letter each corner on both of its pieces.",
      "Gauge a shoulder 12 mm from each end of the long sides, and a lap 4 mm thick from the face side.",
      "Saw the shoulder on the waste side of the line.",
      "Chisel the waste away from the end, taking half of what's left each time.",
      "Put the box together dry, and pare any joint that stands open.",
    ]),
  },
  Plan {
    title: "Gluing up",
    aim: "Glue the box square and flat, and fix its base.",
    tools: "PVA glue and brush\nBand cramp\nSteel rule\nDamp cloth\nPlywood, 4 mm",
    safety: "",
    steps: numbered([
      "Sand the inside faces now, since you can't reach them later.",
      "Rehearse the whole cramp-up dry, with a partner.",
      "Brush a thin coat of glue on both halves of each joint, and cramp up.",
      "Measure both diagonals. Squeeze the longer one until they match.",
      "Glue on the base, and wipe away whatever has squeezed out.",
    ]),
  },
  Plan {
    title: "Sanding and finishing",
    aim: "Give the box a smooth waxed finish, with no scratches across the grain.",
    tools: "Cork block\nAbrasive, 120, 180 and 240 grit\nBeeswax\nCotton cloth",
    safety: "Sand only at the extraction bench, and vacuum the dust instead of brushing it.",
    steps: numbered([
      "Plane the base and the laps flush, working in from the corners.",
      "Sand along the grain with each grit in turn.",
      "Soften each sharp edge with two strokes of 240 grit.",
      "Rub in a thin coat of wax, wait ten minutes, and buff.",
    ]),
  },
]

fn numbered(texts: [StepText]) -> Steps {
  Steps.of(List.filled_by(texts.size, id => Step { id, text: texts[id] })) else panic("no steps")
}
