// What stands behind and beneath the headmaster in each room, in a space 480 wide and 340 high.
import ../room { Place }
import ./shapes { Color, Drawing, box, circle, dot, line, patch, rod, solid }

pub fn scenery(place: Place) -> Drawing {
  match place {
    :study => day_window() + curtains(:wine) + desk(:green) + books()
    :kitchen => day_window() + desk(:white) + jam_jars()
    :nature_room => wall_chart() + desk(:slate) + flask()
    :dormitory => night_window() + curtains(:teal) + desk(:pink) + books()
    :hall => stained_glass() + curtains(:red) + desk(:wine) + trophy()
    :tower => night_window() + desk(:purple) + cauldron()
    :lost_property => desk(:teal) + crates()
    :staff_room => day_window() + curtains(:gold) + desk(:blue) + jam_jars()
  }
}

const arch = "M36 200V84q0-56 66-70 66 14 66 70v116z"

fn window_frame() -> Drawing {
  rod(:cream, 3, "M102 16v184M38 84h128M38 142h128")
    + rod(:cream, 6, arch)
    + solid(:cream, box(22, 198, 160, 12))
}

fn day_window() -> Drawing {
  patch(:sky, arch)
    + dot(132, 62, radius: 14, color: :yellow)
    + line("M54 118h32M64 110h12", color: :white, width: 13)
    + patch(:lime, "M36 200v-30q60-34 132 4v26z")
    + patch(:green, "M60 200q50-40 108-30v30z")
    + window_frame()
}

fn night_window() -> Drawing {
  patch(:navy, arch)
    + patch(:yellow, "M138 94a19 19 0 1 0 14 28q-24-2-14-28z")
    + line("M70 62h0M124 54h0M58 108h0M84 124h0M68 172h0M140 168h0", color: :white, width: 4)
    + window_frame()
}

fn stained_glass() -> Drawing {
  patch(:blue, arch)
    + solid(:yellow, "M102 30l44 54-44 58-44-58z")
    + solid(:red, circle(102, 84, 20))
    + solid(:lime, "M69 142l26 29-26 29-26-29zM135 142l26 29-26 29-26-29z")
    + window_frame()
}

fn curtains(color: Color) -> Drawing {
  solid(color, "M12 12h54Q62 96 30 132l10 92H12zM192 12h-54q4 84 36 120l-10 92h28z")
    + line("M32 16q2 60-12 108M172 16q-2 60 12 108", width: 1.5)
    + rod(:gold, 4, "M12 132h19M173 132h19M6 10h192")
}

fn wall_chart() -> Drawing {
  line("M50 40l52-30 52 30")
    + solid(:cream, box(28, 40, 148, 146))
    + rod(:brown, 5, "M22 40h160M22 186h160")
    + solid(:lime, "M66 152C44 96 92 62 142 60c6 56-20 104-76 92z")
    + line("M54 168l72-90M78 138l-2-34M94 118l32 2M104 104l-2-22M78 138l30 4M138 156h24M132 168h30")
}

fn desk(cloth: Color) -> Drawing {
  scallop = "q-15 18-30 0"
  solid(:brown, box(24, 290, 432, 70))
    + solid(:tan, "M42 306h100v44H42z")
    + solid(:gold, circle(92, 322, 5))
    + solid(:tan, box(6, 278, 468, 16))
    + solid(cloth, "M172 278h240v36{scallop.repeat(8)}z")
}

fn books() -> Drawing {
  solid(:navy, box(34, 258, 104, 20))
    + solid(:red, box(46, 241, 84, 17))
    + line("M48 262v12M124 262v12M70 268h34M58 245v9M118 245v9", color: :yellow)
}

fn jam_jars() -> Drawing {
  solid(:wine, "M40 236h36l4 8v34H36v-34z")
    + solid(:orange, "M96 246h34l4 6v26H92v-26z")
    + solid(:white, "M38 226h40l5 12H33zM94 236h38l5 11H89zM46 252h24v15H46zM102 257h22v12h-22z")
}

fn flask() -> Drawing {
  solid(:white, "M78 206h22v26l26 40q2 6-6 6H58q-8 0-6-6l26-40z")
    + solid(:orange, "M68 248h42l16 24q2 6-6 6H58q-8 0-6-6z")
    + line("M82 264h0M98 258h0", color: :yellow, width: 7)
}

fn trophy() -> Drawing {
  rod(:gold, 2, "M72 226c-24-4-16 24 6 20M112 226c24-4 16 24-6 20")
    + solid(:gold, "M68 218h48q0 34-19 38v12H87v-12q-19-4-19-38z")
    + solid(:cocoa, box(70, 266, 44, 12))
}

fn cauldron() -> Drawing {
  solid(:lime, "M54 226q4-18 20-10 12-16 26-2 18-6 22 12z")
    + solid(:slate, "M54 228c-22 24-8 50 14 50h40c22 0 36-26 14-50z")
    + rod(:slate, 5, "M48 228h80")
}

fn crates() -> Drawing {
  solid(:tan, box(20, 196, 130, 82))
    + solid(:brown, box(36, 128, 104, 68))
    + solid(:tan, box(28, 78, 86, 50) + "M28 78L12 56h30l14 22zM114 78l18-20h-30L86 78z")
    + solid(:white, box(50, 226, 60, 28) + box(66, 152, 46, 24) + box(52, 94, 38, 20))
    + line("M60 236h40M60 245h26M75 164h28M61 104h20")
}
