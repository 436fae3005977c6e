╔<❖>═══<❖>═══<❖>═══╡    SEEDS FROM THE ANVIL · SPRING 1    ╞═══<❖>═══<❖>═══<❖>╗
║)                                                                           (║
║(  'Maud's Old Plain'                                  HOW TO SOW           )║
║)  Incudia vulgaris                                    Arrives small, in    (║
║(  an heirloom strain                                  someone else's       )║
║)                                                      boots. Set near a    (║
║(                                    .-.               fire and feed        )║
║)  O stem                          .(.-.).             often. Do not        (║
║(  o leaf                   ╭──╮   ( (◉) )   ╭\|/      expect thanks.       )║
║)  . tendril                ╰@ ╰─╭──╮╰╂╯╭──╮─╯/|\                           (║
║(                                ╰@ ╰─╂─╯ @╯ ╭──╮      NEXT SPRING          )║
║)                                ╭──╮ ┃ ╭──╮─╯ @╯      'Bless You'          (║
║(                   ,@,          ╰@ ╰─╂─╯ @╯          \|/                   )║
║)                  (^.^)              ┃              (^.^)                  (║
║( ▄▄▄▄▄▄▄          ╭▒▒▒╮──╮           ┃           ╭──╭─▓─╮                  )║
║) █  ) (█          ╰▓▓▓   ┃   ▀▀▜█████████████▛   ┃   ╝ ╝                   (║
║( █((())█          ▟███▙ ▀▀▀       ▝▜███▛▘       ▀▀▀ ┌───┐         ✿        )║
║) █▀█▀█▀█           ╚ ╚           ▄▟█████▙▄          │ ╳ │         │        (║
║(▀▀▀▀▀▀▀▀▀▀▀▀▀▀▀▀▀▀▀▀▀▀▀▀▀▀▀▀▀▀▀▀▀▀▀▀▀▀▀▀▀▀▀▀▀▀▀▀▀▀▀▀▀▀▀▀▀▀▀▀▀▀▀▀▀▀▀▀▀▀▀▀▀▀▀)║
║) Maud O . . . O . . .                       . *                            (║
║( Tam                    O . . . O . . . *                                  )║
║)     She thinks it over. Then, quite deliberately, she plays it back.      (║
╚<❖>═══<❖>═══<❖>═══<❖>═══<❖>═══<❖>════<❖>════<❖>═══<❖>═══<❖>═══<❖>═══<❖>═══<❖>╝
╔<❖>═══<❖>═══<❖>═══╡    SEEDS FROM THE ANVIL · SPRING 2    ╞═══<❖>═══<❖>═══<❖>╗
║)                                                                           (║
║(  'Bless You'                                         HOW TO SOW           )║
║)  Incudia sternutans                                  Bolts if praised.    (║
║(  a sport of                                          Pinch back firmly,   )║
║)  'Maud's Old Plain'                                  then leave a bun     (║
║(                                    .-.               where it will be     )║
║)  * burr      yr 1                .(.-.).             found.               (║
║(                           ╭──╮   ( (◉) )   ╭\|/                           )║
║)                           ╰@ ╰─╭──╮╰╂╯╭──╮─╯/|\                           (║
║(                                ╰@ ╰─╂─╯ @╯ ╭──╮                           )║
║)                                ╭──╮ ┃ ╭──╮─╯ @╯                           (║
║(                   ,@,          ╰@ ╰─╂─╯ @╯          \|/                   )║
║)                  (-.-)              ┃              (o.o)                  (║
║( ▄▄▄▄▄▄▄          ╭▒▒▒╮──╮           ┃           ╭──╭─▓─╮                  )║
║) █  ) (█          ╰▓▓▓   ┃   ▀▀▜█████████████▛   ┃   ╝ ╝                   (║
║( █((())█          ▟███▙ ▀▀▀       ▝▜███▛▘       ▀▀▀ ┌───┐         ✿        )║
║) █▀█▀█▀█           ╚ ╚           ▄▟█████▙▄          │ ╳ │         │        (║
║(▀▀▀▀▀▀▀▀▀▀▀▀▀▀▀▀▀▀▀▀▀▀▀▀▀▀▀▀▀▀▀▀▀▀▀▀▀▀▀▀▀▀▀▀▀▀▀▀▀▀▀▀▀▀▀▀▀▀▀▀▀▀▀▀▀▀▀▀▀▀▀▀▀▀▀)║
║) Maud O . . . O . . . *                                                    (║
║( Tam                      O . . . ~ O . . . *                              )║
║)        He waits to be admired. "No," says Maud, and it drops off.         (║
╚<❖>═══<❖>═══<❖>═══<❖>═══<❖>═══<❖>════<❖>════<❖>═══<❖>═══<❖>═══<❖>═══<❖>═══<❖>╝
╔<❖>═══<❖>═══<❖>═══╡    SEEDS FROM THE ANVIL · SPRING 3    ╞═══<❖>═══<❖>═══<❖>╗
║)                                                                           (║
║(  'Bless You'                                         HOW TO SOW           )║
║)  Incudia sternutans                                  Shoots up            (║
║(  a sport of                                          overnight, mostly    )║
║)  'Maud's Old Plain'                                  elbows. Allow more   (║
║(                                    .-.               room than seems      )║
║)  * burr      yr 1                .(.-.).             fair. Move the       (║
║(                           ╭──╮   ( (◉) )   ╭\|/      crockery.            )║
║)                           ╰@ ╰─╭──╮╰╂╯╭──╮─╯/|\                           (║
║(                           ─┬─╮ ╰@ ╰─╂─╯ @╯ ╭──╮      NEXT SPRING          )║
║)                           ▟█▙╰─╭──╮ ┃ ╭──╮─╯ @╯      'Wrong-End Bell'     (║
║(                   ,@,          ╰@ ╰─╂─╯ @╯         ,\\|,                  )║
║)                  (^.^)              ┃              (^.^)                  (║
║( ▄▄▄▄▄▄▄          ╭▒▒▒╮──╮           ┃           ╭──╭─▓─╮                  )║
║) █ ( ) █          ╰▓▓▓   ┃   ▀▀▜█████████████▛   ┃    ▓ │       ✿ ✿ ✿      (║
║( █(()))█          ▟███▙ ▀▀▀       ▝▜███▛▘       ▀▀▀  ║ ║         \│/       )║
║) █▀█▀█▀█           ╚ ╚           ▄▟█████▙▄           ╝ ╝          │        (║
║(▀▀▀▀▀▀▀▀▀▀▀▀▀▀▀▀▀▀▀▀▀▀▀▀▀▀▀▀▀▀▀▀▀▀▀▀▀▀▀▀▀▀▀▀▀▀▀▀▀▀▀▀▀▀▀▀▀▀▀▀▀▀▀▀▀▀▀▀▀▀▀▀▀▀▀)║
║) Maud O . . . O . . . *                         . ! O                      (║
║( Tam                      O . . . ! O . . . *                              )║
║)          He starts to apologize. She is already playing it back.          (║
╚<❖>═══<❖>═══<❖>═══<❖>═══<❖>═══<❖>════<❖>════<❖>═══<❖>═══<❖>═══<❖>═══<❖>═══<❖>╝
╔<❖>═══<❖>═══<❖>═══╡    SEEDS FROM THE ANVIL · SPRING 4    ╞═══<❖>═══<❖>═══<❖>╗
║)                                                                           (║
║(  'Wrong-End Bell'                                    HOW TO SOW           )║
║)  Incudia sonans                                      Comes true in the    (║
║(  a sport of                                          fourth year. Say     )║
║)  'Bless You'                                         nothing. Tell the    (║
║(                                    .-.               whole market on      )║
║)  * burr      yr 1                .(.-.).             Saturday.            (║
║(  ! bell      yr 3         ╭──╮   ( (◉) )   ╭\|/                           )║
║)                           ╰@ ╰─╭──╮╰╂╯╭──╮─╯/|\                           (║
║(                           ─┬─╮ ╰@ ╰─╂─╯ @╯ ╭──╮                           )║
║)                           ▟█▙╰─╭──╮ ┃ ╭──╮─╯ @╯                           (║
║(                   ,@,          ╰@ ╰─╂─╯ @╯         ,\\|,                  )║
║)                  (^.^)              ┃              (^.^)                  (║
║( ▄▄▄▄▄▄▄          ╭▒▒▒╮──╮           ┃           ╭──╭─▓─╮                  )║
║) █ ( ) █          ╰▓▓▓   ┃   ▀▀▜█████████████▛   ┃    ▓ │       ✿ ✿ ✿      (║
║( █(()))█          ▟███▙ ▀▀▀       ▝▜███▛▘       ▀▀▀  ║ ║         \│/       )║
║) █▀█▀█▀█           ╚ ╚           ▄▟█████▙▄           ╝ ╝          │        (║
║(▀▀▀▀▀▀▀▀▀▀▀▀▀▀▀▀▀▀▀▀▀▀▀▀▀▀▀▀▀▀▀▀▀▀▀▀▀▀▀▀▀▀▀▀▀▀▀▀▀▀▀▀▀▀▀▀▀▀▀▀▀▀▀▀▀▀▀▀▀▀▀▀▀▀▀)║
║) Maud O . . . ! O . . . *                                                  (║
║( Tam                        O . . . ! O . . . *                            )║
║)         Not a beat wrong. Maud nods, about a quarter of an inch.          (║
╚<❖>═══<❖>═══<❖>═══<❖>═══<❖>═══<❖>════<❖>════<❖>═══<❖>═══<❖>═══<❖>═══<❖>═══<❖>╝
╔<❖>═══<❖>═══<❖>═══╡    SEEDS FROM THE ANVIL · SPRING 9    ╞═══<❖>═══<❖>═══<❖>╗
║)                                                                           (║
║(  'Wrong-End Bell'                                    HOW TO SOW           )║
║)  Incudia sonans                                      A light fuzz on the  (║
║(  a sport of                                          lower parts is not   )║
║)  'Bless You'                                         mildew. It is        (║
║(                                   .-^-.              kindest not to       )║
║)  * burr      yr 1               .( .-. ).            mention it.          (║
║(  ! bell      yr 3         ╭──╮  ( ((◉)) )  ╭\|/                           )║
║)                           ╰@ ╰─╭──╮╰╂╯╭──╮─╯/|\ ╭┬─╮                      (║
║(                           ─┬─╮ ╰@ ╰─╂─╯ @╯ ╭──╮─╯● ● NEXT SPRING          )║
║)                           ▟█▙╰─╭──╮ ┃ ╭──╮─╯ @╯      'Hiccup Cherry'      (║
║(                   ,@,          ╰@ ╰─╂─╯ @╯         ,www,                  )║
║)                  (^.^)              ┃              (^.^)                  (║
║( ▄▄▄▄▄▄▄          ╭▒▒▒╮──╮           ┃           ╭──╭:::╮       ✿ ✿ ✿      )║
║) █ ( ) █          ╰▓▓▓   ┃   ▀▀▜█████████████▛   ┃   ▓▓▓╯     ✿ \✿│✿/ ✿    (║
║( █(()))█          ▟███▙ ▀▀▀       ▝▜███▛▘       ▀▀▀  █▀█         \┃/       )║
║) █▀█▀█▀█           ╚ ╚           ▄▟█████▙▄          ▄█▄█          ┃        (║
║(▀▀▀▀▀▀▀▀▀▀▀▀▀▀▀▀▀▀▀▀▀▀▀▀▀▀▀▀▀▀▀▀▀▀▀▀▀▀▀▀▀▀▀▀▀▀▀▀▀▀▀▀▀▀▀▀▀▀▀▀▀▀▀▀▀▀▀▀▀▀▀▀▀▀▀)║
║) Maud O . . . ! O . . . *                           ! : O                  (║
║( Tam                        O . . . ! : O . . . *                          )║
║)      She laughs until she has to hold the anvil, and plays it back.       (║
╚<❖>═══<❖>═══<❖>═══<❖>═══<❖>═══<❖>════<❖>════<❖>═══<❖>═══<❖>═══<❖>═══<❖>═══<❖>╝
╔<❖>═══<❖>═══<❖>═══╡   SEEDS FROM THE ANVIL · SPRING 10    ╞═══<❖>═══<❖>═══<❖>╗
║)                                                                           (║
║(  'Hiccup Cherry'                                     HOW TO SOW           )║
║)  Incudia geminata                                    Resents staking,     (║
║(  a sport of                                          and says so. Loosen  )║
║)  'Wrong-End Bell'                                    the ties. It leans   (║
║(                                   .-^-.              the same way         )║
║)  * burr      yr 1               .( .-. ).            regardless.          (║
║(  ! bell      yr 3         ╭──╮  ( ((◉)) )  ╭\|/                           )║
║)  : cherries  yr 9         ╰@ ╰─╭──╮╰╂╯╭──╮─╯/|\ ╭┬─╮                      (║
║(                           ─┬─╮ ╰@ ╰─╂─╯ @╯ ╭──╮─╯● ●                      )║
║)                           ▟█▙╰─╭──╮ ┃ ╭──╮─╯ @╯                           (║
║(                   ,@,          ╰@ ╰─╂─╯ @╯         ,www,                  )║
║)                  (-.-)              ┃              (o.o)                  (║
║( ▄▄▄▄▄▄▄          ╭▒▒▒╮──╮           ┃           ╭──╭\w/╮       ✿ ✿ ✿      )║
║) █  ) (█          ╰▓▓▓   ┃   ▀▀▜█████████████▛   ┃   ▓▓▓╯     ✿ \✿│✿/ ✿    (║
║( █((())█          ▟███▙ ▀▀▀       ▝▜███▛▘       ▀▀▀  █▀█         \┃/       )║
║) █▀█▀█▀█           ╚ ╚           ▄▟█████▙▄          ▄█▄█          ┃        (║
║(▀▀▀▀▀▀▀▀▀▀▀▀▀▀▀▀▀▀▀▀▀▀▀▀▀▀▀▀▀▀▀▀▀▀▀▀▀▀▀▀▀▀▀▀▀▀▀▀▀▀▀▀▀▀▀▀▀▀▀▀▀▀▀▀▀▀▀▀▀▀▀▀▀▀▀)║
║) Maud O . . . ! : O . . . *                                                (║
║( Tam                          O . . . ! : ? O . . . *                      )║
║)        He says he meant it. She says that's what is wrong with it.        (║
╚<❖>═══<❖>═══<❖>═══<❖>═══<❖>═══<❖>════<❖>════<❖>═══<❖>═══<❖>═══<❖>═══<❖>═══<❖>╝
╔<❖>═══<❖>═══<❖>═══╡   SEEDS FROM THE ANVIL · SPRING 17    ╞═══<❖>═══<❖>═══<❖>╗
║)                                                                           (║
║(  'Hiccup Cherry'                                     HOW TO SOW           )║
║)  Incudia geminata                                    The parent plant     (║
║(  a sport of                                          may skip a beat in   )║
║)  'Wrong-End Bell'                                    cold springs. Stand  (║
║(                                   .-^-.              a little closer      )║
║)  * burr      yr 1    ╭──╮       .( .-. ).            than before.         (║
║(  ! bell      yr 3    ♥  ╰─╭──╮  ( ((◉)) )  ╭\|/                           )║
║)  : cherries  yr 9         ╰@ ╰─╭──╮╰╂╯╭──╮─╯/|\ ╭┬─╮                      (║
║(                           ─┬─╮ ╰@ ╰─╂─╯ @╯ ╭──╮─╯● ● NEXT SPRING          )║
║)                           ▟█▙╰─╭──╮ ┃ ╭──╮─╯ @╯      'Baker's Daughter'   (║
║(                   ,@,          ╰@ ╰─╂─╯ @╯         ,www,                  )║
║)                  (^.^)              ┃              (^.^)                  (║
║( ▄▄▄▄▄▄▄          ╭▒▒▒╮──╮           ┃           ╭──\WWW/       ✿ ✿ ✿      )║
║) █  ) (█          ╰▓▓▓   ┃   ▀▀▜█████████████▛   ┃   \W/╯     ✿ \✿│✿/ ✿    (║
║( █((())█          ▟███▙ ▀▀▀       ▝▜███▛▘       ▀▀▀  █▀█         \┃/       )║
║) █▀█▀█▀█           ╚ ╚           ▄▟█████▙▄          ▄█▄█          ┃        (║
║(▀▀▀▀▀▀▀▀▀▀▀▀▀▀▀▀▀▀▀▀▀▀▀▀▀▀▀▀▀▀▀▀▀▀▀▀▀▀▀▀▀▀▀▀▀▀▀▀▀▀▀▀▀▀▀▀▀▀▀▀▀▀▀▀▀▀▀▀▀▀▀▀▀▀▀)║
║) Maud   . . . ! : O . . . *                             * &                (║
║( Tam  O                       O . . . ! : O . . . * &                      )║
║)        She plays his mistake back. Neither of them mentions hers.         (║
╚<❖>═══<❖>═══<❖>═══<❖>═══<❖>═══<❖>════<❖>════<❖>═══<❖>═══<❖>═══<❖>═══<❖>═══<❖>╝
╔<❖>═══<❖>═══<❖>═══╡   SEEDS FROM THE ANVIL · SPRING 18    ╞═══<❖>═══<❖>═══<❖>╗
║)                                                                           (║
║(  'Baker's Daughter'                                  HOW TO SOW           )║
║)  Incudia somnians                                    Best grown in        (║
║(  a sport of                                          pairs, one holding   )║
║)  'Hiccup Cherry'                                     up the other. From   (║
║(                                   .-^-.              the lane, nobody     )║
║)  * burr      yr 1    ╭──╮       .( .-. ).            can tell which.      (║
║(  ! bell      yr 3    ♥  ╰─╭──╮  ( ((◉)) )  ╭\|/                           )║
║)  : cherries  yr 9         ╰@ ╰─╭──╮╰╂╯╭──╮─╯/|\ ╭┬─╮                      (║
║(  & heart     yr 17        ─┬─╮ ╰@ ╰─╂─╯ @╯ ╭──╮─╯● ●                      )║
║)                           ▟█▙╰─╭──╮ ┃ ╭──╮─╯ @╯                           (║
║(                   ,@,          ╰@ ╰─╂─╯ @╯         ,www,                  )║
║)                  (^=^)              ┃              (^.^)                  (║
║( ▄▄▄▄▄▄▄          ╭▒▒▒╮──╮           ┃           ╭──\WWW/       ✿ ✿ ✿      )║
║) █ ( ) █          ╰▓▓▓   ┃   ▀▀▜█████████████▛   ┃   \W/╯     ✿ \✿│✿/ ✿    (║
║( █(()))█          ▟███▙ ▀▀▀       ▝▜███▛▘       ▀▀▀  █▀█         \┃/       )║
║) █▀█▀█▀█           ╚ ╚           ▄▟█████▙▄          ▄█▄█          ┃        (║
║(▀▀▀▀▀▀▀▀▀▀▀▀▀▀▀▀▀▀▀▀▀▀▀▀▀▀▀▀▀▀▀▀▀▀▀▀▀▀▀▀▀▀▀▀▀▀▀▀▀▀▀▀▀▀▀▀▀▀▀▀▀▀▀▀▀▀▀▀▀▀▀▀▀▀▀)║
║) Maud   . . . ! : O . . . * &                                              (║
║( Tam  O                         O . . . ! : O . . . * &                    )║
║)             "Steady as ever," says Maud. "You are," says Tam.             (║
╚<❖>═══<❖>═══<❖>═══<❖>═══<❖>═══<❖>════<❖>════<❖>═══<❖>═══<❖>═══<❖>═══<❖>═══<❖>╝
╔<❖>═══<❖>═══<❖>═══╡   SEEDS FROM THE ANVIL · SPRING 24    ╞═══<❖>═══<❖>═══<❖>╗
║)                                                                           (║
║(  'Baker's Daughter'                                  HOW TO SOW           )║
║)  Incudia somnians                                    Too well grown to    (║
║(  a sport of                                          slip by chance.      )║
║)  'Hiccup Cherry'                                     Will still do it,    (║
║(                                  .-.^.-.             if someone needs a   )║
║)  * burr      yr 1    ╭──╮      .( (.-.) ).      ╭──╮ thing to correct.    (║
║(  ! bell      yr 3    ♥  ╰─╭──╮ ( (((◉))) ) ╭\|/─╯  Ω                      )║
║)  : cherries  yr 9         ╰@ ╰─╭──╮╰╂╯╭──╮─╯/|\ ╭┬─╮                      (║
║(  & heart     yr 17        ─┬─╮ ╰@ ╰─╂─╯ @╯ ╭──╮─╯● ● NEXT SPRING          )║
║)                           ▟█▙╰─╭──╮ ┃ ╭──╮─╯ @╯      'Lucky Toe'          (║
║(                   ,@,          ╰@ ╰─╂─╯ @╯         ,www,                  )║
║)                  (^=^)              ┃              (^.^)       ✿ ✿ ✿      (║
║( ▄▄▄▄▄▄▄          ╭▒▒▒╮──╮           ┃           ╭──\WWW/     ✿ ✿ ✿ ✿ ✿    )║
║) █  ) (█          ╰▓▓▓   ┃   ▀▀▜█████████████▛   ┃   \W/╯    ✿\_\✿┃✿/_/✿   (║
║( █((())█          ▟███▙ ▀▀▀       ▝▜███▛▘       ▀▀▀  █▀█         \┃/       )║
║) █▀█▀█▀█           ╚ ╚           ▄▟█████▙▄          ▄█▄█      ·  ▗█▖  ·    (║
║(▀▀▀▀▀▀▀▀▀▀▀▀▀▀▀▀▀▀▀▀▀▀▀▀▀▀▀▀▀▀▀▀▀▀▀▀▀▀▀▀▀▀▀▀▀▀▀▀▀▀▀▀▀▀▀▀▀▀▀▀▀▀▀▀▀▀▀▀▀▀▀▀▀▀▀)║
║) Maud   . . . ! :   . . . * &                               & v            (║
║( Tam  O           O             O . . . ! : O . . . * & v                  )║
║)         She knows he did it on purpose. She plays it back anyway.         (║
╚<❖>═══<❖>═══<❖>═══<❖>═══<❖>═══<❖>════<❖>════<❖>═══<❖>═══<❖>═══<❖>═══<❖>═══<❖>╝
╔<❖>═══<❖>═══<❖>═══╡   SEEDS FROM THE ANVIL · SPRING 25    ╞═══<❖>═══<❖>═══<❖>╗
║)                                                                           (║
║(  'Lucky Toe'                                         HOW TO SOW           )║
║)  Incudia cadens                                      Shelter from the     (║
║(  a sport of                                          north. If it asks    )║
║)  'Baker's Daughter'                                  who did the work,    (║
║(                                  .-.^.-.             say that it did.     )║
║)  * burr      yr 1    ╭──╮      .( (.-.) ).      ╭──╮ This is true.        (║
║(  ! bell      yr 3    ♥  ╰─╭──╮ ( (((◉))) ) ╭\|/─╯  Ω                      )║
║)  : cherries  yr 9         ╰@ ╰─╭──╮╰╂╯╭──╮─╯/|\ ╭┬─╮                      (║
║(  & heart     yr 17        ─┬─╮ ╰@ ╰─╂─╯ @╯ ╭──╮─╯● ●                      )║
║)  v horseshoe yr 24        ▟█▙╰─╭──╮ ┃ ╭──╮─╯ @╯                           (║
║(                   ,@,          ╰@ ╰─╂─╯ @╯         ,www,                  )║
║)                  (^=^)              ┃              (^.^)       ✿ ✿ ✿      (║
║( ▄▄▄▄▄▄▄          ▟▒▒▒▙──╮           ┃           ╭──\WWW/     ✿ ✿ ✿ ✿ ✿    )║
║) █ ( ) █          ▒▒▒▒▒  ┃   ▀▀▜█████████████▛   ┃   \W/╯    ✿\_\✿┃✿/_/✿   (║
║( █(()))█          ╤═╤▒▒ ▀▀▀       ▝▜███▛▘       ▀▀▀  █▀█         \┃/       )║
║) █▀█▀█▀█          │ │╚╚          ▄▟█████▙▄          ▄█▄█      ·  ▗█▖  ·    (║
║(▀▀▀▀▀▀▀▀▀▀▀▀▀▀▀▀▀▀▀▀▀▀▀▀▀▀▀▀▀▀▀▀▀▀▀▀▀▀▀▀▀▀▀▀▀▀▀▀▀▀▀▀▀▀▀▀▀▀▀▀▀▀▀▀▀▀▀▀▀▀▀▀▀▀▀)║
║) Maud   . . .   :   . . . *   v                                            (║
║( Tam  O       !   O         &     O . . . ! : O . . . * & v                )║
║)       It takes four hands now. It is the best that they have grown.       (║
╚<❖>═══<❖>═══<❖>═══<❖>═══<❖>═══<❖>════<❖>════<❖>═══<❖>═══<❖>═══<❖>═══<❖>═══<❖>╝
╔<❖>═══<❖>═══<❖>═══╡   SEEDS FROM THE ANVIL · SPRING 30    ╞═══<❖>═══<❖>═══<❖>╗
║)                                                                           (║
║(  'Lucky Toe'                                         HOW TO SOW           )║
║)  Incudia cadens                                      Flowers late, and    (║
║(  a sport of                                          once. Leave the      )║
║)  'Baker's Daughter'                                  other jobs. They     (║
║(                                  .-.^.-.             will keep, and this  )║
║)  * burr      yr 1    ╭──╮      .( (.-.) ).      ╭──╮ will not.            (║
║(  ! bell      yr 3    ♥  ╰─╭──╮ ( (((◉))) ) ╭\|/─╯  Ω                      )║
║)  : cherries  yr 9         ╰@ ╰─╭──╮╰╂╯╭──╮─╯/|\ ╭┬─╮                      (║
║(  & heart     yr 17        ─┬─╮ ╰@ ╰─╂─╯ @╯ ╭──╮─╯● ●                      )║
║)  v horseshoe yr 24        ▟█▙╰─╭──╮ ┃ ╭──╮─╯ @╯                           (║
║(                   ,@,          ╰@ ╰─╂─╯ @╯         ,___,                  )║
║)                  (^=^)              ┃              (^.^)       ✿ ✿ ✿      (║
║( ▄▄▄▄▄▄▄          ▟▒▒▒▙──╮           ┃           ╭──\WWW/     ✿ ✿ ✿ ✿ ✿    )║
║) █ ( ) █          ▒▒▒▒▒  ┃   ▀▀▜█████████████▛   ┃  (WWW)    ✿\_\✿┃✿/_/✿   (║
║( █(()))█          ╤═╤▒▒ ▀▀▀       ▝▜███▛▘       ▀▀▀  \W/         \┃/       )║
║) █▀█▀█▀█          │ │╚╚          ▄▟█████▙▄          ▄█▄█      ·  ▗█▖  ·    (║
║(▀▀▀▀▀▀▀▀▀▀▀▀▀▀▀▀▀▀▀▀▀▀▀▀▀▀▀▀▀▀▀▀▀▀▀▀▀▀▀▀▀▀▀▀▀▀▀▀▀▀▀▀▀▀▀▀▀▀▀▀▀▀▀▀▀▀▀▀▀▀▀▀▀▀▀)║
║) Maud   . . .       . . . *                                                (║
║( Tam  O       ! : O         & v   O . . . ! : O . . . * & v                )║
║)           The one beat that she still has is his first mistake.           (║
╚<❖>═══<❖>═══<❖>═══<❖>═══<❖>═══<❖>════<❖>════<❖>═══<❖>═══<❖>═══<❖>═══<❖>═══<❖>╝
╔<❖>═══<❖>═══<❖>═══╡   SEEDS FROM THE ANVIL · SPRING 31    ╞═══<❖>═══<❖>═══<❖>╗
║)                                                                           (║
║(  'Lucky Toe'                                         HOW TO SOW           )║
║)  Incudia cadens                                      Perennial. Dies      (║
║(  a sport of                                          back, and comes up   )║
║)  'Baker's Daughter'                                  in other hands. Do   (║
║(                                  .-.^.-.             not weed out the     )║
║)  * burr      yr 1    ╭──╮      .( (.-.) ).      ╭──╮ mistakes.            (║
║(  ! bell      yr 3    ♥  ╰─╭──╮ ( (((◉))) ) ╭\|/─╯  Ω                      )║
║)  : cherries  yr 9    ▲▲▲╮ ╰@ ╰─╭──╮╰╂╯╭──╮─╯/|\ ╭┬─╮                      (║
║(  & heart     yr 17    ▼▼╰──┬─╮ ╰@ ╰─╂─╯ @╯ ╭──╮─╯● ● NEXT SPRING          )║
║)  v horseshoe yr 24        ▟█▙╰─╭──╮ ┃ ╭──╮─╯ @╯      'Language, Please'   (║
║(                  ,___,         ╰@ ╰─╂─╯ @╯         §"""§                  )║
║)                  (^.^)              ┃              (^.^)       ✿ ✿ ✿      (║
║( ▄▄▄▄▄▄▄  ▄▄___   \WWW/──╮           ┃           ╭──╭─▓─╮     ✿ ✿ ✿ ✿ ✿    )║
║) █ ( ) █  ▒▒▒▒▒   (WWW)  ┃   ▀▀▜█████████████▛   ┃   ╝ ╝     ✿\_\✿┃✿/_/✿   (║
║( █(()))█  ╤═══╤    \W/  ▀▀▀       ▝▜███▛▘       ▀▀▀ ┌───┐        \┃/       )║
║) █▀█▀█▀█  │   │    █▄█▄          ▄▟█████▙▄          │ ╳ │     ·  ▗█▖  ·    (║
║(▀▀▀▀▀▀▀▀▀▀▀▀▀▀▀▀▀▀▀▀▀▀▀▀▀▀▀▀▀▀▀▀▀▀▀▀▀▀▀▀▀▀▀▀▀▀▀▀▀▀▀▀▀▀▀▀▀▀▀▀▀▀▀▀▀▀▀▀▀▀▀▀▀▀▀)║
║) Tam  O . . . ! : O . . . * & v                                 : ^ O      (║
║( Wren                             O . . . ! : ^ O . . . * & v              )║
║)      He thinks it over. Then, quite deliberately, he plays it back.       (║
╚<❖>═══<❖>═══<❖>═══<❖>═══<❖>═══<❖>════<❖>════<❖>═══<❖>═══<❖>═══<❖>═══<❖>═══<❖>╝
