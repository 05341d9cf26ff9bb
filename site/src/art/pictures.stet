// A picture of each thing, in a square whose side is 100.
import ../things { Thing }
import ./shapes { Drawing, box, circle, dot, line, oval, patch, rod, solid }

pub fn picture_of(thing: Thing) -> Drawing {
  match thing {
    :acorn => rod(:cocoa, 4, "M50 24q0-9 7-13")
      + solid(:tan, "M26 46q-1 32 20 41l4 6 4-6q21-9 20-41z")
      + solid(:brown, "M19 48q0-26 31-26t31 26q-31 9-62 0z")
      + line("M32 33l9 13M46 28l12 18M61 30l9 13M40 30l-11 14M55 29L42 47M68 34l-9 12", width: 1.5)
      + line("M36 60q1 11 7 17", color: :cream)
    :ant => line(
      "M46 62L34 76l-8 14M51 62l-2 16-5 12M55 62l10 16 9 12M22 42q-2-14-12-16M29 41q3-14 13-17",
      width: 3,
    )
      + solid(:wine, oval(76, 57, 18, 14))
      + solid(:wine, oval(49, 58, 12, 9))
      + solid(:wine, circle(25, 53, 14))
      + dot(21, 50, radius: 5, color: :white)
      + dot(20, 50)
    :apple => rod(:cocoa, 2, "M50 32q0-12-6-19")
      + solid(:red, "M50 32C24 16 8 40 17 65q10 32 33 24 23 8 33-24C92 40 76 16 50 32z")
      + solid(:green, "M51 24q5-17 24-14-4 17-24 14z")
      + line("M26 52q0-11 9-13", color: :pink, width: 4)
    :apron => line("M37 28C32 2 68 2 63 28M28 50Q12 44 7 62M72 50q16-6 21 12", width: 3)
      + solid(:sky, "M36 26h28q0 20 11 23l5 42H20l5-42q11-3 11-23z")
      + line("M26 52h48", color: :blue, width: 4)
      + solid(:white, "M38 63h24v9q0 9-12 9t-12-9z")
    :ball => solid(:white, circle(50, 55, 36))
      + solid(:red, "M50 19a36 36 0 0 0 0 72Q14 55 50 19z")
      + solid(:blue, "M50 19a36 36 0 0 1 0 72Q86 55 50 19z")
      + solid(:yellow, "M50 19q-14 36 0 72 14-36 0-72z")
    :bat => solid(
      :purple,
      "M42 50Q30 46 22 28 5 40 3 66q9-9 15 2 9-9 15 4l10-4zM58 50q12-4 20-22 17 12 19 38-9-9-15 2-9-9-15 4l-10-4z",
    )
      + solid(:slate, "M38 26l8 9h8l8-9q3 14 0 25 3 22-12 31-15-9-12-31-3-11 0-25z")
      + dot(45, 44, radius: 3, color: :yellow)
      + dot(55, 44, radius: 3, color: :yellow)
      + patch(:white, "M44 52h5l-2 6zM51 52h5l-3 6z")
      + line("M22 30l-4 36M78 30l4 36", width: 1.5)
    :bell => solid(:cocoa, circle(50, 84, 8))
      + rod(:gold, 3, circle(50, 16, 6))
      + solid(:gold, "M14 80q0-6 6-11t7-22q2-25 23-25t23 25q1 17 7 22t6 11z")
      + line("M22 68h56")
      + line("M36 52q0-16 8-20", color: :yellow, width: 4)
    :boat => line("M50 8v62", width: 3)
      + solid(:white, "M55 16q24 20 28 46H55z")
      + solid(:yellow, "M45 26v36H18z")
      + solid(:red, "M9 69h82q-5 16-18 20H27Q14 85 9 69z")
      + line("M6 91q7-7 15 0t15 0 15 0 15 0 15 0 13-1", color: :blue, width: 4)
    :bone => solid(
      :white,
      "M29 63l34-29c-6-16 16-22 18-7 15 0 12 23-6 19L41 75c6 16-16 22-18 7C8 82 11 59 29 63z",
    ) + line("M42 66l20-17", color: :tan)
    :book => solid(:wine, "M5 34h90v50H58q-8 6-16 0H5z")
      + solid(:white, "M50 32Q34 19 12 26v50q22-6 38 5zM50 32q16-13 38-6v50q-22-6-38 5z")
      + line(
        "M20 38q12-2 22 4M20 50q12-2 22 4M20 62q12-2 22 4M80 38q-12-2-22 4M80 50q-12-2-22 4M80 62q-12-2-22 4",
        color: :gray,
        width: 2,
      )
    :broom => rod(:brown, 4, "M86 8L46 56")
      + solid(:gold, "M41 51l12 10Q50 80 36 95 18 90 6 72q18-16 35-21z")
      + line("M36 62L17 78M42 67L27 87", width: 1.5)
      + rod(:red, 4, "M39 53l13 11")
    :brush => solid(:red, "M44 42q2-8-1-22-1-14 7-14t7 14q-3 14-1 22l14 6H30z")
      + solid(:tan, "M30 60h40l3 32H27z")
      + solid(:blue, "M28 80q6-6 11 0t11-1 11 0 11 0l1 13H27z")
      + solid(:silver, box(29, 48, 42, 12))
      + line("M40 62v10M50 62v9M60 62v10", width: 1.5)
      + dot(50, 16)
    :cake => solid(:silver, oval(50, 85, 44, 7))
      + solid(:brown, "M16 44v37q34 11 68 0V44z")
      + line("M18 69q32 9 64 0", color: :cream, width: 4)
      + solid(:pink, "M16 44c0-16 68-16 68 0v9q-6 9-11 0-6 14-14 3-8 13-16 0-9 11-15-2-7 8-12-1z")
      + solid(:red, circle(50, 31, 8))
      + line("M50 24q1-8 8-11")
    :candle => rod(:gold, 3, circle(78, 76, 8))
      + solid(:white, box(39, 38, 22, 44))
      + line("M46 39v11q3 5 6 0v-4", width: 1.5)
      + solid(:gold, "M20 80h60q-3 12-16 12H36q-13 0-16-12z")
      + solid(:orange, "M50 5q19 24 0 28Q33 29 50 5z")
      + dot(50, 25, radius: 4, color: :yellow)
      + line("M50 30v8")
    :cane => rod(:brown, 7, "M28 32C26 4 66 4 63 32l-6 57")
      + line("M58 40h9M53 82h9", color: :gold, width: 5)
    :cap => solid(:gold, circle(42, 31, 4))
      + solid(:blue, "M10 70q0-38 32-38t33 36z")
      + line("M42 33Q30 46 31 69M42 33q12 12 13 35", width: 1.5)
      + solid(:red, "M40 70q20-9 36-5 14 4 20 14-16 5-30-2-12-6-26-7z")
    :car => solid(:red, "M5 76V62q0-8 13-9l12-21h34l13 21q18 2 18 13v10z")
      + solid(:sky, "M34 39h11v14H26zM52 39h9l8 14H52z")
      + solid(:slate, circle(27, 78, 12))
      + solid(:slate, circle(74, 78, 12))
      + dot(27, 78, radius: 5, color: :silver)
      + dot(74, 78, radius: 5, color: :silver)
      + dot(88, 63, radius: 3, color: :yellow)
    :cat => rod(:orange, 6, "M66 86q24 0 19-28")
      + solid(:orange, "M33 48Q16 76 27 91h40q11-15-8-43z")
      + solid(:orange, "M24 9l15 11h14L68 9l2 26q-1 21-24 21T22 35z")
      + dot(37, 34, radius: 3)
      + dot(55, 34, radius: 3)
      + patch(:wine, "M42 41h8l-4 5z")
      + line("M30 42l-18-2M30 46l-16 5M62 42l18-2M62 46l16 5M40 72v18M53 72v18", width: 2)
    :coat => solid(:teal, "M38 12L22 20 8 66l12 4 8-24-4 46h52l-4-46 8 24 12-4-14-46-16-8z")
      + solid(:cream, "M38 10h24l6 14-10 3-8 13-8-13-10-3z")
      + line("M41 12l9 18 9-18M50 40v51M31 70h10M60 70h10")
      + dot(56, 48, color: :yellow)
      + dot(56, 59, color: :yellow)
    :comb => rod(
      :teal,
      2,
      "M12 50v24M21 50v24M31 50v24M40 50v24M50 50v24M60 50v24M69 50v24M79 50v24M88 50v24",
    ) + solid(:teal, "M8 52V44q0-9 12-10 30-4 60 0 12 1 12 10v8z")
    :cone => solid(:orange, "M44 10h12l21 72H23z")
      + solid(:white, "M38 31h24l4 13H34zM31 56h38l4 13H27z")
      + solid(:orange, box(12, 82, 76, 9))
    :crab => rod(
      :red,
      2,
      "M26 68L10 72 7 82M30 76l-10 6-1 8M74 68l16 4 3 10M70 76l10 6 1 8M29 58Q16 52 17 42M71 58q13-6 12-16M42 50V40M58 50V40",
    )
      + solid(
        :red,
        "M17 44C0 38 4 20 14 16l4 14 9-11q10 18-10 25zM83 44c17-6 13-24 3-28l-4 14-9-11q-10 18 10 25z",
      )
      + solid(:red, oval(50, 66, 28, 18))
      + solid(:white, circle(42, 38, 6))
      + solid(:white, circle(58, 38, 6))
      + dot(42, 38)
      + dot(58, 38)
      + line("M41 67q9 8 18 0")
    :crown => solid(:gold, "M18 78L9 34l23 20 18-30 18 30 23-20-9 44z")
      + solid(:white, box(16, 76, 68, 13))
      + solid(:red, circle(50, 20, 5))
      + solid(:red, circle(9, 31, 5))
      + solid(:red, circle(91, 31, 5))
      + solid(:blue, "M50 52l7 9-7 9-7-9z")
      + line("M28 81v3M43 81v3M57 81v3M72 81v3")
    :cup => rod(:white, 4, "M72 50c24-6 20 24-6 22")
      + solid(:white, "M8 82h78q-6 9-20 9H28q-14 0-20-9z")
      + solid(:white, "M17 42h60q0 34-20 40H37q-20-6-20-40z")
      + line("M22 56h50", color: :blue, width: 5)
      + line("M38 33q-6-6 0-11t0-11M55 33q-6-6 0-11t0-11", color: :gray)
    :ham => solid(:white, "M66 40l10-11c-4-12 10-16 12-7 10 1 7 15-5 14L73 48z")
      + solid(:brown, "M22 42q22-12 44-7l11 12Q74 76 46 89z")
      + solid(:cream, oval(33, 65, 25, 26))
      + patch(:pink, oval(33, 65, 19, 20))
      + solid(:white, circle(33, 65, 5))
      + line("M57 43l8 9M62 58l5-4", width: 1.5)
    :harp => line("M34 16v64M44 20v52M54 27v35M64 30v21", width: 1.5)
      + rod(:brown, 7, "M32 86l51-57")
      + rod(:gold, 6, "M23 86V14c24-10 30 26 60 12")
      + solid(:gold, box(13, 85, 34, 7))
      + solid(:gold, circle(22, 12, 7))
    :hat => solid(:slate, oval(50, 78, 43, 12))
      + solid(:slate, "M23 22l5 52q22 10 44 0l5-52z")
      + solid(:red, "M27 61q23 9 46 0l-1 13q-22 10-44 0z")
      + solid(:gray, oval(50, 22, 27, 7))
    :heart => solid(:red, "M50 90C-14 48 20-4 50 32 80-4 114 48 50 90z")
      + line("M22 42q0-12 10-13", color: :pink, width: 4)
    :horn => rod(:gold, 4, "M50 49c22 0 22 28 0 28H36c-20 0-20-28 0-28")
      + solid(:gold, "M10 45h42q24-1 36-21v50Q76 54 52 53H10z")
      + solid(:yellow, oval(88, 49, 6, 25))
      + solid(:silver, "M4 41l9 4v8l-9 4z")
      + rod(:red, 3, "M38 73v16M46 73v13")
    :key => solid(:gold, "M40 46h54v26h-9V62h-6v10h-9V56H40z") + rod(:gold, 7, circle(25, 51, 15))
    :ladder =>
      rod(:tan, 4, "M36 20h30M34 39h33M32 58h36M30 77h39") + rod(:brown, 4, "M37 7L27 91M65 7l6 84")
    :lamp => rod(:gold, 5, "M50 50v34")
      + solid(:gold, "M29 91q2-12 21-12t21 12z")
      + solid(:green, "M34 10h32l17 42H17z")
      + line("M43 12l-7 38M57 12l7 38M68 53v12", width: 1.5)
      + dot(68, 67, radius: 3)
    :map => solid(:cream, "M8 26l28-8 28 8 28-8v62l-28 8-28-8-28 8z")
      + patch(:lime, "M16 48q8-18 24-12t28-2q18 0 16 20T60 72 34 70 16 48z")
      + line("M36 18v62M64 26v62", width: 1.5)
      + line("M22 58l4-4M32 50h5M44 53l4 3M55 57l5-2")
      + line("M68 42l11 12M79 42L68 54", color: :red, width: 4)
    :mop => rod(:blue, 4, "M50 6v52")
      + rod(:white, 4, "M44 60Q28 66 20 88M56 60q16 6 24 28")
      + rod(:white, 4, "M46 60Q36 74 33 90M54 60q10 14 13 30")
      + rod(:white, 4, "M48 60q-5 18-3 31M52 60q5 18 3 31")
      + solid(:red, box(38, 53, 24, 10))
    :moth => solid(:cream, "M48 54Q20 54 18 74q14 18 30-4zM52 54q28 0 30 20-14 18-30-4z")
      + solid(:tan, "M47 42Q26 24 4 32q2 34 43 26zM53 42q21-18 43-10-2 34-43 26z")
      + solid(:brown, oval(50, 56, 7, 22))
      + dot(23, 43, radius: 5, color: :cocoa)
      + dot(77, 43, radius: 5, color: :cocoa)
      + line(
        "M48 34Q45 20 35 15M52 34q3-14 13-19M45 26l-7 1M41 20l-7 1M55 26l7 1M59 20l7 1",
        width: 2,
      )
    :nail => solid(:silver, "M62 20l10 6-36 56-14 11 4-17z")
      + solid(:gray, "M55 7l31 20-5 8-31-20z")
      + line("M58 31l5 3M54 38l5 3", width: 1.5)
    :nest => solid(:sky, oval(33, 50, 11, 15))
      + solid(:sky, oval(67, 50, 11, 15))
      + solid(:sky, oval(50, 46, 12, 17))
      + solid(:brown, "M9 54q41 10 82 0-2 36-41 36T9 54z")
      + line("M16 64q24 10 50 4M34 78q26 3 46-12M24 73l20 10", color: :tan)
      + line("M12 60L3 63M88 60l9 4M14 55l-8-8M86 55l9-7M76 80l10 4")
    :net => rod(:brown, 4, "M8 92l32-48")
      + solid(:white, "M42 42q18 44 44 38 14-22-12-60z")
      + line(
        "M52 59l33-21M61 71l29-18M73 78l18-10M56 44l22 35M68 36l21 38",
        color: :gray,
        width: 1.5,
      )
      + solid(:sky, circle(55, 28, 20))
      + line(
        "M42 14l27 27M36 26l21 21M53 8l22 22M68 14L41 41M56 8L35 29M75 26L53 48",
        color: :gray,
        width: 1.5,
      )
      + rod(:red, 2, circle(55, 28, 20))
    :oven => solid(:slate, "M23 12h20v6H23zM57 12h20v6H57z")
      + solid(:white, box(15, 18, 70, 73))
      + solid(:slate, box(25, 51, 50, 31))
      + patch(:orange, box(30, 56, 40, 21))
      + line("M15 35h70M32 43h36M31 69h38")
      + dot(28, 27, radius: 3)
      + dot(43, 27, radius: 3)
      + dot(57, 27, radius: 3)
      + dot(72, 27, radius: 3, color: :red)
    :pan => rod(:brown, 6, "M68 56l24-16")
      + solid(:slate, "M5 62q2 22 35 22t35-22z")
      + solid(:gray, oval(40, 61, 35, 15))
      + line("M18 61q6-7 20-8", color: :silver, width: 3)
    :pear => rod(:cocoa, 2, "M50 20q0-8-4-13")
      + solid(:lime, "M50 18c15 0 13 20 22 32 16 22 2 41-22 41S12 72 28 50c9-12 7-32 22-32z")
      + solid(:green, "M52 16q8-13 22-8-6 13-22 8z")
      + line("M31 70q-1-8 4-13", color: :white, width: 4)
    :pen => solid(:navy, "M34 56L74 11q6-5 13 1t2 13L48 69z")
      + solid(:gold, "M34 57l13 12q-3 14-33 22 5-29 20-34z")
      + line("M15 90l17-17", width: 1.5)
      + dot(33, 72)
      + line("M63 27l11 10M82 24L68 40", color: :gold, width: 3.5)
    :pie => solid(:silver, "M12 66h76l-9 22H21z")
      + solid(:tan, "M10 62q10-26 40-26t40 26z")
      + rod(:tan, 5, "M8 64q5-5 10 0t11 0 10 0 11 0 10 0 11 0 10 0 11 0")
      + line("M37 46l-4 7M50 44v8M63 46l4 7", color: :wine, width: 3.5)
      + line("M42 28q-5-5 0-9t0-9M58 28q-5-5 0-9t0-9", color: :gray)
    :pin => rod(:silver, 2, "M70 20L17 71M82 34L28 83")
      + rod(:silver, 2, circle(22, 78, 8))
      + solid(:pink, "M62 22l10-10q10-6 17 2t2 16L81 41l-8-8 6-7-4-4-6 7z")
    :planet => rod(:gold, 3, "M26 48C-8 72 8 80 56 60S104 22 70 32")
      + solid(:purple, circle(50, 51, 28))
      + line("M30 42q16-2 32-13M46 73q14-3 25-11", color: :pink, width: 3)
      + rod(:gold, 3, "M7 68q6 11 49-8t37-28")
    :plate => solid(:white, circle(50, 53, 39))
      + line(circle(50, 53, 32), color: :blue, width: 5)
      + line(circle(50, 53, 22), color: :gray, width: 1.5)
      + line("M36 50q2-9 11-11", color: :sky, width: 3)
    :pot => rod(:slate, 3, "M18 54H7v10h11M82 54h11v10H82")
      + solid(:slate, circle(50, 25, 6))
      + solid(:orange, "M17 44h66v35q0 12-12 12H29q-12 0-12-12z")
      + solid(:orange, "M13 45q10-16 37-16t37 16z")
      + line("M27 56v22", color: :yellow, width: 4)
    :rat => rod(:pink, 2, "M78 80c24-4 16-28 6-34s-2-18 6-18")
      + solid(:gray, "M6 72q12-18 28-19 16-16 34-7t14 38H36Q18 82 6 72z")
      + solid(:pink, circle(35, 50, 9))
      + dot(22, 67)
      + solid(:pink, circle(7, 72, 3))
      + rod(:pink, 1.5, "M40 85l-7 4M70 85l-8 4")
      + line("M15 76l-5 9M19 77l-1 10", width: 1.5)
    :ring => rod(:gold, 6, circle(50, 64, 23))
      + solid(:sky, "M39 11h22l10 12-21 20-21-20z")
      + line("M30 23h40M44 12l-3 11 9 18 9-18-3-11", width: 1.5)
    :rope => rod(:tan, 5, oval(46, 76, 33, 11))
      + rod(:tan, 5, oval(46, 66, 33, 11))
      + rod(:tan, 5, oval(46, 56, 33, 11))
      + rod(:tan, 5, "M44 56C30 20 72 40 78 18")
      + line(
        "M77 14l-2-8M80 14l3-8M82 17l8-5M25 62l3 5M39 65l3 5M54 64l3 5M68 61l3 5M30 73l3 5M47 75l3 5M62 73l3 5M25 82l3 5M40 85l3 5M56 84l3 5M44 36l4 4M60 29l2 5",
        width: 1.5,
      )
    :rose => rod(:green, 2, "M50 48q-4 22 0 44")
      + solid(:green, "M49 78q4-20 26-17-4 18-26 17zM47 70Q28 72 23 56q19-2 24 14z")
      + solid(:wine, "M33 12q17-10 34 0l-4 22H37z")
      + solid(:red, "M74 17Q52 18 42 48q34 8 32-31z")
      + solid(:red, "M26 17q22 2 34 31-36 8-34-31z")
      + line("M43 15q8-4 14 1-4 5-9 2", width: 2)
    :saw => solid(:silver, "M68 32L4 52v12l6 6 4-6 6 7 4-6 6 7 4-6 6 7 4-6 6 7 4-6 6 7 8-6z")
      + solid(:brown, "M62 30h22q12 2 12 22T84 74H62q6-22 0-44z")
      + solid(:cream, oval(81, 52, 6, 12))
      + dot(13, 57)
    :scarf => line("M28 84v9M34 84v9M41 84v9M62 76l2 9M69 74l2 9M75 72l2 9", color: :wine, width: 3)
      + solid(:red, "M48 36l18-4 12 41-19 5z")
      + solid(:red, "M30 34h19l-4 51H25z")
      + line("M30 54h15M29 70h15M57 56l13-4M61 68l12-4", color: :yellow, width: 5)
      + solid(:red, "M18 20q32-18 64 0v12q-32 22-64 0z")
      + solid(:wine, oval(50, 20, 25, 6))
    :ship => solid(:red, "M33 28h12v22H33zM54 28h12v22H54z")
      + solid(:white, box(21, 47, 56, 17))
      + solid(:navy, "M4 62h92L82 89H14z")
      + line("M31 55h1M43 55h1M55 55h1M67 55h1", width: 4)
      + line("M28 74h0M43 74h0M58 74h0M73 74h0", color: :yellow, width: 6)
      + line("M38 20q-3-9-15-8M59 20q-3-9-15-9", color: :gray, width: 5)
      + line("M6 91q7-7 15 0t15 0 15 0 15 0 15 0 13-1", color: :blue, width: 4)
    :skate => rod(:silver, 2, "M10 88h70q12 0 12-11M27 76v12M68 76v12")
      + solid(:white, "M18 14h31q0 28 12 34l16 6q9 4 8 18H16q-3-14 2-26z")
      + solid(:brown, "M15 70h71v7H15z")
      + line("M40 24h9M41 33l10-1M44 43l10-4M51 51l7-6", color: :red)
    :sled => rod(:slate, 3, "M24 60v22M60 60v22")
      + rod(:red, 4, "M6 84h66c26 0 26-38 8-36q-7 2-4 9")
      + solid(:tan, box(9, 52, 63, 11))
      + line("M30 53v9M51 53v9", width: 1.5)
      + line("M84 46Q78 18 50 30", color: :cocoa)
    :snail => line("M16 48L9 30M24 48l4-18")
      + solid(:lime, "M10 56q0-12 11-12t11 14v14l48 4q10 6 16 14H28Q10 88 10 56z")
      + solid(:orange, circle(58, 54, 27))
      + line("M58 55c-8-2-6-12 3-12 16 2 14 26-3 26-24-2-22-34-2-41")
      + dot(9, 29, radius: 4)
      + dot(28, 29, radius: 4)
      + line("M16 58q4 4 9 0", width: 2)
    :snake => line("M82 26h10l5-4M92 26l5 4", color: :red)
      + rod(:green, 9, "M10 78q8 9 24 8h30c24 0 24-24 0-24H38c-22 0-22-24 0-22q20 2 26-12")
      + solid(:green, oval(71, 24, 14, 10))
      + dot(73, 21, radius: 4, color: :white)
      + dot(74, 21)
      + line("M34 84v4M50 84v4M66 84v4M60 60v4M44 60v4M38 38v4", color: :yellow, width: 3.5)
    :star => solid(:yellow, "M50 9l12 29 32 2-25 21 8 30-27-17-27 17 8-30L6 40l32-2z")
      + line("M43 44l6-15", color: :white, width: 3)
    :sun => rod(
      :orange,
      2,
      "M50 7v11M50 82v11M7 50h11M82 50h11M20 20l7 7M73 73l7 7M20 80l7-7M73 27l7-7",
    )
      + solid(:yellow, circle(50, 50, 24))
      + dot(42, 46)
      + dot(58, 46)
      + line("M41 56q9 9 18 0")
    :sword => solid(:silver, "M31 59L75 13l17-5-5 17-46 44z")
      + line("M38 62l42-42", color: :gray, width: 1.5)
      + rod(:cocoa, 5, "M32 68L17 83")
      + rod(:gold, 5, "M21 53l26 26")
      + solid(:gold, circle(14, 86, 6))
    :tap => rod(:silver, 6, "M44 36V18")
      + rod(:silver, 12, "M14 43h42q20 0 20 17")
      + solid(:gray, box(5, 27, 9, 32))
      + solid(:gray, box(65, 60, 22, 8))
      + rod(:red, 5, "M30 15h28")
      + solid(:sky, "M76 74q14 19 0 20-14-1 0-20z")
    :tie => solid(:white, "M28 8h44l4 20-26-12-26 12z")
      + solid(:wine, "M45 29h10l11 48-16 17-16-17z")
      + line("M43 46l13-7M40 61l19-10M38 76l24-13", color: :gold, width: 3.5)
      + solid(:wine, "M40 15h20l-5 15H45z")
    :torch => patch(:yellow, "M62 26L76 2q20 6 22 30L78 46z")
      + solid(:blue, "M8 76l36-36 16 16-36 36z")
      + solid(:silver, "M42 41l10-21 28 28-21 10z")
      + rod(:red, 3, "M33 67l6-6")
    :tree => solid(:brown, "M43 56h14q-1 24 8 35H35q9-11 8-35z")
      + solid(
        :green,
        "M28 64C6 64 4 38 21 33 20 12 40 4 51 12 66 2 83 16 79 32c18 6 15 32-7 32q-10 7-22 1-12 6-22-1z",
      )
      + line("M30 42q5 6 11 2M54 28q6 5 12 0M56 50q6 4 12-1", color: :lime)
    :bag => rod(:cocoa, 3, "M34 42C32 6 68 6 66 42")
      + solid(:red, "M20 38h60l9 46q1 7-7 7H18q-8 0-7-7z")
      + solid(:wine, "M20 38h60l4 20q-34 16-68 0z")
      + solid(:gold, box(44, 59, 12, 13))
    :bed => rod(:brown, 5, "M9 28v60M91 52v36")
      + solid(:white, box(14, 60, 72, 12))
      + solid(:white, "M15 59q-2-15 11-14 15 0 14 14z")
      + solid(:brown, box(14, 71, 72, 8))
      + solid(:blue, "M38 52h38q10 0 10 10v13H38z")
      + solid(:sky, box(38, 52, 9, 23))
      + solid(:brown, circle(9, 25, 5) + circle(91, 49, 5))
    :bird => line("M44 74v17l-7 1M57 74v17l-7 1", width: 3)
      + solid(:gold, "M20 27L4 34l16 6z")
      + solid(:blue, "M18 34c0-24 32-25 35-2q10 14 24 12l19-12-6 24Q78 78 50 78 16 74 18 34z")
      + patch(:orange, "M21 47q16 0 22 14t14 15Q26 77 21 47z")
      + solid(:sky, "M42 46q18-2 34 8-22 20-34-8z")
      + dot(31, 29, radius: 3)
    :bus => solid(:red, "M6 82V24q0-8 8-8h70q10 0 10 12v54z")
      + solid(
        :sky,
        box(13, 24, 14, 14) + box(33, 24, 14, 14) + box(53, 24, 14, 14) + box(73, 24, 14, 14),
      )
      + solid(:sky, box(13, 53, 14, 14) + box(33, 53, 14, 14) + box(53, 53, 14, 14))
      + solid(:sky, box(76, 53, 18, 14))
      + line("M9 45h82", color: :cream, width: 4)
      + solid(:slate, circle(27, 83, 9) + circle(73, 83, 9))
      + patch(:silver, circle(27, 83, 3) + circle(73, 83, 3))
    :chair => rod(:cocoa, 3, "M36 60v22M64 60v22")
      + rod(:tan, 2, "M44 20v32M56 20v32")
      + rod(:brown, 4, "M32 10v44M68 10v44M26 64v27M74 64v27")
      + solid(:brown, "M29 12q21-7 42 0v11q-21-6-42 0z")
      + solid(:tan, "M30 50h40l9 11v6H21v-6z")
      + line("M22 61h56", width: 1.5)
    :cloud => solid(
      :white,
      "M24 76C0 76 0 46 21 46 20 24 50 14 61 36c12-8 25 2 21 14 20 4 16 26-2 26z",
    ) + line("M22 67q10 4 18-1 10 6 22 0 8 5 18 1", color: :sky, width: 4)
    :door => solid(:cream, box(21, 6, 58, 86))
      + solid(:green, box(28, 13, 44, 79))
      + line(
        box(35, 21, 11, 25) + box(54, 21, 11, 25) + box(35, 63, 11, 21) + box(54, 63, 11, 21),
        width: 2,
      )
      + solid(:gold, circle(64, 54, 4))
    :drum => solid(:red, "M14 46v34c8 16 64 16 72 0V46z")
      + line("M17 56l10 29 12-25 11 28 11-28 12 25 10-29", color: :yellow, width: 3)
      + solid(:cream, oval(50, 46, 36, 12))
      + rod(:tan, 2, "M12 12l28 26M88 12L60 38")
      + solid(:white, circle(41, 39, 5) + circle(59, 39, 5))
    :fan => solid(:pink, "M50 82L5 48Q20 20 50 19q30 1 45 29z")
      + solid(:cream, "M50 82L29 66q21-22 42 0z")
      + line("M13 48Q26 28 50 27q24 1 37 21", color: :wine, width: 4)
      + line("M50 82L17 33M50 82L33 23M50 82V20M50 82l17-59M50 82l33-49", width: 1.5)
      + rod(:wine, 2, "M6 49l51 39M94 49L43 88")
    :fire => rod(:brown, 7, "M18 88l64-12M82 88L18 76")
      + solid(
        :red,
        "M50 80C18 80 14 54 27 34q2 10 8 13Q32 22 52 5q-2 19 13 31 6-4 7-12c18 26 12 56-22 56z",
      )
      + patch(:orange, "M50 78C28 78 26 62 30 54l11 6q-2-18 7-29 4 15 15 21l8-5q6 31-21 31z")
      + patch(:yellow, "M50 78q-20-6 1-27 18 21-1 27z")
    :flag => solid(:red, "M22 16q17-8 34 0t35 0v40q-18 8-35 0t-34 0z")
      + line("M25 35q15-6 31 1t32 1", color: :white, width: 8)
      + rod(:brown, 3, "M20 12v79")
      + solid(:gold, circle(20, 9, 5))
    :fox => solid(:orange, "M56 90C92 94 102 62 86 36 68 46 76 68 56 72z")
      + solid(:white, "M86 36q8 13 8 26l-7-6-5 6-8-5q1-14 12-21z")
      + solid(:orange, "M28 50Q16 76 22 91h40q6-18-10-41z")
      + patch(:white, "M29 56h22q0 16-11 25-11-9-11-25z")
      + solid(:orange, "M14 5l19 16h14L66 5l1 25 8 12-35 20L5 42l8-12z")
      + solid(:white, "M5 42q26-8 35 20 9-28 35-20L40 62z")
      + patch(:ink, "M18 13l9 9-9 4zM62 13l-9 9 9 4z")
      + line("M33 82v8M47 82v8", width: 5)
      + dot(30, 37, radius: 3)
      + dot(50, 37, radius: 3)
      + dot(40, 60, radius: 4)
    :house => solid(:wine, box(66, 14, 11, 24))
      + solid(:cream, box(17, 46, 66, 45))
      + solid(:red, "M6 48L50 10l44 38z")
      + solid(:blue, box(27, 62, 17, 29))
      + solid(:sky, box(55, 59, 19, 19))
      + line("M64 60v17M56 68h17", width: 2)
      + dot(39, 77, color: :yellow)
    :jar => solid(:sky, "M31 22h38q0 7 9 13v48q0 8-8 8H30q-8 0-8-8V35q9-6 9-13z")
      + patch(:wine, "M26 42h48v40q0 5-5 5H31q-5 0-5-5z")
      + solid(:gold, box(27, 11, 46, 13))
      + line("M36 15v5M45 15v5M55 15v5M64 15v5", width: 1.5)
      + solid(:white, oval(50, 64, 16, 12))
      + dot(50, 65, radius: 5, color: :red)
      + line("M47 59h6", color: :green, width: 3)
    :jug => rod(:blue, 5, "M66 27c30-6 28 36 6 42")
      + solid(:blue, "M13 13q26 6 55 1-8 18 2 34 14 26-4 43H32Q14 74 28 48q8-18-15-35z")
      + line("M26 62h46M26 73h46", color: :white, width: 4)
    :leaf => solid(:green, "M24 76C6 36 46 12 88 10c2 44-20 84-64 66z")
      + line("M11 91Q40 56 73 25", width: 3)
      + line("M35 63l-2-22M35 63l22 4M49 49l-1-20M49 49l21 3M62 36l14 1", width: 2)
    :lemon => solid(:yellow, "M13 53C22 20 78 20 87 53q14 6 0 13C78 98 22 98 13 66q-14-7 0-13z")
      + solid(:green, "M54 28q4-20 28-16-6 19-28 16z")
      + line("M25 52q6-11 17-13", color: :white, width: 4)
      + line("M62 74h0M70 66h0M54 78h0M72 56h0M61 64h0", color: :gold, width: 3)
    :log => solid(:brown, "M54 46l8-20 13 4-5 16z")
      + solid(:brown, "M22 44h58c19 0 19 42 0 42H22z")
      + solid(:tan, oval(22, 65, 16, 21))
      + line(oval(22, 65, 9, 13) + oval(22, 65, 3, 5), color: :cocoa, width: 2)
      + line("M45 54h22M56 65h29M45 76h18M72 77h9M76 54h7", color: :cocoa)
    :nut => solid(:gray, "M8 46l21 28h42l21-28v16L71 90H29L8 62z")
      + solid(:silver, "M8 46l21-28h42l21 28-21 28H29z")
      + solid(:slate, oval(50, 46, 20, 16))
      + line("M35 45q15-14 30 0M37 52q13-12 26 0M43 58q7-6 14 0", color: :silver, width: 2)
      + line("M29 74v16M71 74v16")
    :owl => rod(:cocoa, 3, "M12 89h76")
      + solid(:brown, "M23 8l15 10h24L77 8q2 14 0 24 12 52-27 54-39-2-27-54-2-10 0-24z")
      + patch(:tan, oval(50, 67, 16, 16))
      + line(
        "M23 50q14 12 9 28M77 50Q63 62 68 78M42 63l3 4 3-4M52 63l3 4 3-4M47 72l3 4 3-4",
        width: 2,
      )
      + solid(:white, circle(38, 36, 12) + circle(62, 36, 12))
      + dot(39, 36, radius: 5)
      + dot(61, 36, radius: 5)
      + solid(:gold, "M45 46h10l-5 10z")
      + line("M41 84v6M59 84v6", color: :gold, width: 5)
    :pig => line("M86 54c14 0 10-16 4-11s4 9 7 1")
      + solid(:pink, box(33, 72, 11, 18) + box(66, 72, 11, 18))
      + solid(:pink, oval(56, 58, 32, 24))
      + solid(:pink, "M13 40L9 21l19 9zM38 30l19-9-4 19z")
      + solid(:pink, circle(32, 51, 23))
      + solid(:pink, oval(29, 59, 11, 8))
      + patch(:wine, oval(25, 59, 2, 3) + oval(33, 59, 2, 3))
      + dot(22, 44, radius: 3)
      + dot(39, 44, radius: 3)
    :pony => solid(:cocoa, "M78 48q22-4 17 32-14-4-17-32z")
      + solid(:cocoa, "M26 12q26 0 30 36H40z")
      + solid(
        :tan,
        "M21 18l3-12 8 11q10 8 14 29h24q15 1 13 19l-2 26h-9l-2-20H44l-2 20h-9l-2-26q-6-10-5-25l-13 6Q3 45 5 36z",
      )
      + solid(:red, "M51 46h17v8q-8 10-17 0z")
      + patch(:ink, box(33, 85, 9, 6) + box(72, 85, 9, 6))
      + line("M12 29l7 13", color: :red)
      + dot(23, 27)
    :quill => solid(
      :white,
      "M36 58C32 30 62 6 93 5q-2 13-11 22l-10 2 5 5q-6 9-14 14H53l3 5q-10 5-20 5z",
    )
      + line("M28 74Q46 36 78 16")
      + line("M47 44l-1-11M58 32l1-10M52 39l11 1", color: :gray, width: 1.5)
      + solid(:navy, "M20 69h18v6q10 3 10 17H10q0-14 10-17z")
      + line("M17 86q0-5 4-6", color: :sky)
    :rug => line(
      "M21 38h-8M19 46h-8M17 54H9M15 62H7M13 70H5M11 78H3M79 38h8M81 46h8M83 54h8M85 62h8M87 70h8M89 78h8",
      color: :brown,
    )
      + solid(:wine, "M22 34h56l12 48H10z")
      + line("M27 41h46l8 34H19z", color: :gold)
      + patch(:teal, "M50 45l21 13-21 14-21-14z")
      + patch(:cream, "M50 52l10 6-10 7-10-7z")
    :tray => rod(:gold, 2, "M17 50H8L4 66h8M83 50h9l4 16h-8")
      + solid(:brown, "M20 38h60l12 35-4 9H12l-4-9z")
      + solid(:tan, "M24 47h52l7 26H17z")
      + line("M9 73h82M20 38l4 9M80 38l-4 9", width: 2)
      + line("M35 65l9-11M46 65l9-11", color: :cream, width: 3)
    :van => solid(:white, "M5 78V32q0-6 6-6h54q6 0 9 5l11 20q10 3 10 12v15z")
      + solid(:sky, "M60 34h8l10 18H60z")
      + line("M8 60h84", color: :teal, width: 6)
      + line("M53 27v50", width: 2)
      + solid(:slate, circle(26, 79, 11) + circle(74, 79, 11))
      + patch(:silver, circle(26, 79, 4) + circle(74, 79, 4))
    :wheel => rod(:tan, 2, "M50 18v68M16 52h68M26 28l48 48M74 28L26 76")
      + rod(:brown, 7, circle(50, 52, 36))
      + solid(:brown, circle(50, 52, 10))
      + dot(50, 52, radius: 3)
    :zip => solid(:blue, "M14 12l20-5 16 37L66 7l20 5-19 42v38H33V54z")
      + line(
        "M30 15l7-3M33 22l7-3M36 29l7-3M39 36l7-3M70 15l-7-3M67 22l-7-3M64 29l-7-3M61 36l-7-3M43 66h9M48 71h9M43 76h9M48 81h9M43 86h9",
        color: :yellow,
        width: 3,
      )
      + solid(:silver, "M40 39h20l-4 15H44z")
      + solid(:silver, "M47 48l6-4 19 18q2 9-8 10z")
      + dot(64, 64)
  }
}
