// The headmaster and Matron, in the pieces that move by themselves.
import ./shapes { Drawing, box, circle, dot, line, oval, patch, rod, solid }

// The headmaster's pieces share a space that's 300 wide and 230 high.
pub const teapot: Drawing = solid(:white, "M36 212h208q-14 16-50 16H86q-36 0-50-16z")
  + rod(:white, 13, "M68 118C2 92 0 186 68 182")
  + solid(:white, "M212 142c32 4 22-46 62-52l16 8c-26 14-12 86-84 94z")
  + line("M260 104l15 10", color: :blue, width: 5)
  + solid(:white, "M100 86C40 106 36 190 96 214h88c60-24 56-108-4-128z")
  + patch(:sky, "M62 172q10 28 35 40h86q40-20 39-66-12 54-82 54-52 0-78-28z")
  + line("M88 101q9 10 18-1 9 11 17 1 9 11 17 0 9 11 17 0 9 10 18-1 8 11 17 1", color: :blue)
  + bow_tie

const bow_tie: Drawing =
  solid(:wine, "M140 204l-24-10v22zM140 204l24-10v22z") + solid(:red, circle(140, 204, 6))

pub const lid: Drawing = solid(:white, "M100 84q4-26 40-26t40 26z")
  + rod(:blue, 5, "M96 85h88")
  + solid(:slate, "M114 42v20q26 9 52 0V42z")
  + solid(:slate, "M140 20l64 17-64 17-64-17z")
  + line("M140 36l-48 6v18", color: :gold, width: 3)
  + solid(:gold, "M92 57l6 18H86z")

const spectacles: Drawing = dot(90, 162, radius: 12, color: :pink)
  + dot(192, 162, radius: 12, color: :pink)
  + line("M97 134l-22-8M185 134l21-8M134 134q7-6 14 0", width: 3)
  + rod(:gold, 1.5, circle(116, 137, 18))
  + rod(:gold, 1.5, circle(166, 137, 18))

const moustache: Drawing = solid(:silver, "M141 162c-20-10-28 16-46 6 6 22 36 20 46 5z")
  + solid(:silver, "M141 162c20-10 28 16 46 6-6 22-36 20-46 5z")
  + solid(:pink, oval(141, 157, 9, 8))

pub const steam: Drawing =
  line("M284 78q-10-10 0-20t0-20M270 72q-7-8 0-15", color: :white, width: 5)

pub type Mood = stern | cross | pleased

pub fn face(mood: Mood) -> Drawing { spectacles + expression(mood) + moustache }

fn expression(mood: Mood) -> Drawing {
  match mood {
    :stern => dot(122, 137, radius: 5)
      + dot(172, 137, radius: 5)
      + rod(:silver, 3, "M102 114l26 3M154 113q12-9 26-3")
      + line("M134 188h14", width: 3)
    :cross => dot(116, 139, radius: 4)
      + dot(166, 139, radius: 4)
      + rod(:silver, 3, "M102 113l28 14M152 127l28-14")
      + solid(:wine, oval(141, 186, 7, 5))
    :pleased => line("M108 140q8-11 16 0M158 140q8-11 16 0", width: 3.5)
      + rod(:silver, 3, "M102 113q12-8 25-3M155 110q13-5 25 3")
      + solid(:wine, "M128 178h26q-2 14-13 14t-13-14z")
  }
}

// He's taller than the teapot, and reaches down to 335.
pub fn restored_headmaster() -> Drawing {
  dot(150, 180, radius: 140, color: :yellow)
    + rod(:gray, 14, "M120 300v24h-16M160 300v24h16")
    + rod(:slate, 18, "M104 214C26 214 30 272 84 274M180 222c60 22 56-30 74-40")
    + solid(:tan, oval(266, 176, 17, 11))
    + solid(:slate, "M104 196q-30 40-22 112h116q8-72-22-112z")
    + solid(:white, "M122 196h36l6 112h-48z")
    + line("M140 236h0M140 260h0M140 284h0", color: :blue, width: 8)
    + solid(:tan, circle(88, 274, 12))
    + solid(:tan, circle(74, 142, 11) + circle(207, 142, 11))
    + solid(:tan, oval(141, 138, 66, 62))
    + solid(:silver, circle(82, 108, 14) + circle(199, 108, 14))
    + solid(:slate, "M102 62v26q39-12 78 0V62z")
    + solid(:slate, "M141 36l78 20-78 20-78-20z")
    + line("M141 55l-64 5v24", color: :gold, width: 4)
    + bow_tie
    + face(:pleased)
}

// Matron faces left, in a space that's 400 wide and 380 high. Her tray is at a height of 170.
pub const matron: Drawing = rod(:slate, 11, "M290 320l-8 44h-16M326 320l8 44h-16")
  + solid(:navy, "M282 122h48q30 20 30 70l22 136q-74 20-146 0l20-136q-6-50 26-70z")
  + solid(:white, "M270 146h44l2 56 18 108q-44 10-84 0l16-108z")
  + line("M291 162v20M281 172h20", color: :red, width: 7)
  + solid(:red, box(255, 198, 106, 12))
  + solid(:silver, circle(346, 76, 18))
  + solid(:tan, "M268 76c6-44 76-40 74 10s-66 52-74 16q-18-6 0-26z")
  + solid(:silver, "M268 68c10-38 82-32 74 26q-22-6-28-30-22 10-46 4z")
  + solid(:white, "M272 54l-6-32q36-14 70 2l-6 30q-28-10-58 0z")
  + line("M301 25v14M294 32h14", color: :red, width: 5)
  + dot(284, 83, radius: 3)
  + dot(304, 100, radius: 9, color: :pink)
  + line("M276 108q9 5 15-1M278 75l14 1")
  + rod(:navy, 18, "M334 150q-6 58-84 40")
  + solid(:tan, oval(234, 184, 17, 10))
  + solid(:silver, "M4 166h252l-10 11H14z")
