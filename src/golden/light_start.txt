╔<❖>═══<❖>═══<❖>═══╡    SEEDS FROM THE ANVIL · SPRING 1    ╞═══<❖>═══<❖>═══<❖>╗
║)                                                                           (║
║(  'Early Cinder'                                      HOW TO SOW           )║
║)  Incudia vulgaris                                    Seedlings may turn   (║
║(  an heirloom strain                                  up on the step       )║
║)                                                      unasked. Bring       (║
║(                                                      indoors for one      )║
║)  O stem                                              night only. Repeat   (║
║(  o leaf                           . | .              nightly.             )║
║)  . tendril                        \\|//                                   (║
║(                                  =((◉))=             NEXT SPRING          )║
║)                                \|/╮╰╂╯╭──╮           'Sootsneeze'         (║
║(                   ,@,          /|\╰─╂─╯ @╯          \|/                   )║
║)                  (^.^)         ◥◣─╮ ┃ ╭─◢◤         (^.^)                  (║
║( ▄▄▄▄▄▄▄          ╭▒▒▒╮──╮         ╰─┼─╯         ╭──╭─▓─╮                  )║
║) █  ) (█          ╰▓▓▓   ┃   ▀▀▜█████████████▛   ┃   ╝ ╝                   (║
║( █((())█          ▟███▙ ▀▀▀       ▝▜███▛▘       ▀▀▀ ┌───┐         ✿        )║
║) █▀█▀█▀█           ╚ ╚           ▄▟█████▙▄          │ ╳ │         │        (║
║(▀▀▀▀▀▀▀▀▀▀▀▀▀▀▀▀▀▀▀▀▀▀▀▀▀▀▀▀▀▀▀▀▀▀▀▀▀▀▀▀▀▀▀▀▀▀▀▀▀▀▀▀▀▀▀▀▀▀▀▀▀▀▀▀▀▀▀▀▀▀▀▀▀▀▀)║
║) Maud o o O .               . *                                            (║
║( Tam            o o O . *                                                  )║
║)     She thinks it over. Then, quite deliberately, she plays it back.      (║
╚<❖>═══<❖>═══<❖>═══<❖>═══<❖>═══<❖>════<❖>════<❖>═══<❖>═══<❖>═══<❖>═══<❖>═══<❖>╝
╔<❖>═══<❖>═══<❖>═══╡    SEEDS FROM THE ANVIL · SPRING 2    ╞═══<❖>═══<❖>═══<❖>╗
║)                                                                           (║
║(  'Sootsneeze'                                        HOW TO SOW           )║
║)  Incudia sternutans                                  Having flowered      (║
║(  a sport of                                          once by accident,    )║
║)  'Early Cinder'                                      will try it on       (║
║(                                                      purpose. Thin with   )║
║)  * burr      yr 1                                    a look.              (║
║(                                   . | .                                   )║
║)                                   \\|//                                   (║
║(                                  =((◉))=                                  )║
║)                                \|/╮╰╂╯╭──╮                                (║
║(                   ,@,          /|\╰─╂─╯ @╯          \|/                   )║
║)                  (-.-)         ◥◣─╮ ┃ ╭─◢◤         (o.o)                  (║
║( ▄▄▄▄▄▄▄          ╭▒▒▒╮──╮         ╰─┼─╯         ╭──╭─▓─╮                  )║
║) █  ) (█          ╰▓▓▓   ┃   ▀▀▜█████████████▛   ┃   ╝ ╝                   (║
║( █((())█          ▟███▙ ▀▀▀       ▝▜███▛▘       ▀▀▀ ┌───┐         ✿        )║
║) █▀█▀█▀█           ╚ ╚           ▄▟█████▙▄          │ ╳ │         │        (║
║(▀▀▀▀▀▀▀▀▀▀▀▀▀▀▀▀▀▀▀▀▀▀▀▀▀▀▀▀▀▀▀▀▀▀▀▀▀▀▀▀▀▀▀▀▀▀▀▀▀▀▀▀▀▀▀▀▀▀▀▀▀▀▀▀▀▀▀▀▀▀▀▀▀▀▀)║
║) Maud o o O . *                                                            (║
║( Tam              o o O . * !                                              )║
║)        He waits to be admired. "No," says Maud, and it drops off.         (║
╚<❖>═══<❖>═══<❖>═══<❖>═══<❖>═══<❖>════<❖>════<❖>═══<❖>═══<❖>═══<❖>═══<❖>═══<❖>╝
╔<❖>═══<❖>═══<❖>═══╡    SEEDS FROM THE ANVIL · SPRING 3    ╞═══<❖>═══<❖>═══<❖>╗
║)                                                                           (║
║(  'Sootsneeze'                                        HOW TO SOW           )║
║)  Incudia sternutans                                  Leggy in its third   (║
║(  a sport of                                          year. Let down the   )║
║)  'Early Cinder'                                      apron, and pretend   (║
║(                                                      it was always that   )║
║)  * burr      yr 1                                    long.                (║
║(                                   . | .                                   )║
║)                                   \\|//                                   (║
║(                                  =((◉))=             NEXT SPRING          )║
║)                                \|/╮╰╂╯╭──╮           'Hiccup Cherry'      (║
║(                   ,@,     ╭─┬╮ /|\╰─╂─╯ @╯         ,\\|,                  )║
║)                  (^.^)    ● ●╰─◥◣─╮ ┃ ╭─◢◤         (^.^)                  (║
║( ▄▄▄▄▄▄▄          ╭▒▒▒╮──╮         ╰─┼─╯         ╭──╭─▓─╮                  )║
║) █ ( ) █          ╰▓▓▓   ┃   ▀▀▜█████████████▛   ┃    ▓ │       ✿ ✿ ✿      (║
║( █(()))█          ▟███▙ ▀▀▀       ▝▜███▛▘       ▀▀▀  ║ ║         \│/       )║
║) █▀█▀█▀█           ╚ ╚           ▄▟█████▙▄           ╝ ╝          │        (║
║(▀▀▀▀▀▀▀▀▀▀▀▀▀▀▀▀▀▀▀▀▀▀▀▀▀▀▀▀▀▀▀▀▀▀▀▀▀▀▀▀▀▀▀▀▀▀▀▀▀▀▀▀▀▀▀▀▀▀▀▀▀▀▀▀▀▀▀▀▀▀▀▀▀▀▀)║
║) Maud o o O . *                 o : O                                      (║
║( Tam              o o : O . *                                              )║
║)          He starts to apologize. She is already playing it back.          (║
╚<❖>═══<❖>═══<❖>═══<❖>═══<❖>═══<❖>════<❖>════<❖>═══<❖>═══<❖>═══<❖>═══<❖>═══<❖>╝
╔<❖>═══<❖>═══<❖>═══╡    SEEDS FROM THE ANVIL · SPRING 4    ╞═══<❖>═══<❖>═══<❖>╗
║)                                                                           (║
║(  'Hiccup Cherry'                                     HOW TO SOW           )║
║)  Incudia geminata                                    Has taken root. The  (║
║(  a sport of                                          grower may find      )║
║)  'Sootsneeze'                                        something in her     (║
║(                                                      eye. This is smoke.  )║
║)  * burr      yr 1                                                         (║
║(  : cherries  yr 3                 . | .                                   )║
║)                                   \\|//                                   (║
║(                                  =((◉))=                                  )║
║)                                \|/╮╰╂╯╭──╮                                (║
║(                   ,@,     ╭─┬╮ /|\╰─╂─╯ @╯         ,\\|,                  )║
║)                  (^.^)    ● ●╰─◥◣─╮ ┃ ╭─◢◤         (^.^)                  (║
║( ▄▄▄▄▄▄▄          ╭▒▒▒╮──╮         ╰─┼─╯         ╭──╭─▓─╮                  )║
║) █ ( ) █          ╰▓▓▓   ┃   ▀▀▜█████████████▛   ┃    ▓ │       ✿ ✿ ✿      (║
║( █(()))█          ▟███▙ ▀▀▀       ▝▜███▛▘       ▀▀▀  ║ ║         \│/       )║
║) █▀█▀█▀█           ╚ ╚           ▄▟█████▙▄           ╝ ╝          │        (║
║(▀▀▀▀▀▀▀▀▀▀▀▀▀▀▀▀▀▀▀▀▀▀▀▀▀▀▀▀▀▀▀▀▀▀▀▀▀▀▀▀▀▀▀▀▀▀▀▀▀▀▀▀▀▀▀▀▀▀▀▀▀▀▀▀▀▀▀▀▀▀▀▀▀▀▀)║
║) Maud o o : O . *                                                          (║
║( Tam                o o : O . *                                            )║
║)         Not a beat wrong. Maud nods, about a quarter of an inch.          (║
╚<❖>═══<❖>═══<❖>═══<❖>═══<❖>═══<❖>════<❖>════<❖>═══<❖>═══<❖>═══<❖>═══<❖>═══<❖>╝
╔<❖>═══<❖>═══<❖>═══╡    SEEDS FROM THE ANVIL · SPRING 9    ╞═══<❖>═══<❖>═══<❖>╗
║)                                                                           (║
║(  'Hiccup Cherry'                                     HOW TO SOW           )║
║)  Incudia geminata                                    Old enough to plant  (║
║(  a sport of                                          out in town. If it   )║
║)  'Sootsneeze'                                        will not go, do not  (║
║(                                                      ask why. Buy a       )║
║)  * burr      yr 1                                    second chair.        (║
║(  : cherries  yr 3               · \ | / ·                                 )║
║)                                  \\\|///                                  (║
║(                                 ==((◉))==            NEXT SPRING          )║
║)                                \|/╮╰╂╯╭──╮           'Other End, Dear'    (║
║(                   ,@,     ╭─┬╮ /|\╰─╂─╯ @╯ ╭O╥╥    ,www,                  )║
║)                  (^.^)    ● ●╰─◥◣─╮ ┃ ╭─◢◤─╯       (^.^)                  (║
║( ▄▄▄▄▄▄▄          ╭▒▒▒╮──╮         ╰─┼─╯         ╭──╭:::╮       ✿ ✿ ✿      )║
║) █ ( ) █          ╰▓▓▓   ┃   ▀▀▜█████████████▛   ┃   ▓▓▓╯     ✿ \✿│✿/ ✿    (║
║( █(()))█          ▟███▙ ▀▀▀       ▝▜███▛▘       ▀▀▀  █▀█         \┃/       )║
║) █▀█▀█▀█           ╚ ╚           ▄▟█████▙▄          ▄█▄█          ┃        (║
║(▀▀▀▀▀▀▀▀▀▀▀▀▀▀▀▀▀▀▀▀▀▀▀▀▀▀▀▀▀▀▀▀▀▀▀▀▀▀▀▀▀▀▀▀▀▀▀▀▀▀▀▀▀▀▀▀▀▀▀▀▀▀▀▀▀▀▀▀▀▀▀▀▀▀▀)║
║) Maud o o : O . *                   : ? O                                  (║
║( Tam                o o : ? O . *                                          )║
║)      She laughs until she has to hold the anvil, and plays it back.       (║
╚<❖>═══<❖>═══<❖>═══<❖>═══<❖>═══<❖>════<❖>════<❖>═══<❖>═══<❖>═══<❖>═══<❖>═══<❖>╝
╔<❖>═══<❖>═══<❖>═══╡   SEEDS FROM THE ANVIL · SPRING 10    ╞═══<❖>═══<❖>═══<❖>╗
║)                                                                           (║
║(  'Other End, Dear'                                   HOW TO SOW           )║
║)  Incudia inversa                                     Resents staking,     (║
║(  a sport of                                          and says so. Loosen  )║
║)  'Hiccup Cherry'                                     the ties. It leans   (║
║(                                                      the same way         )║
║)  * burr      yr 1                                    regardless.          (║
║(  : cherries  yr 3               · \ | / ·                                 )║
║)  ? key       yr 9                \\\|///                                  (║
║(                                 ==((◉))==                                 )║
║)                                \|/╮╰╂╯╭──╮                                (║
║(                   ,@,     ╭─┬╮ /|\╰─╂─╯ @╯ ╭O╥╥    ,www,                  )║
║)                  (-.-)    ● ●╰─◥◣─╮ ┃ ╭─◢◤─╯       (o.o)                  (║
║( ▄▄▄▄▄▄▄          ╭▒▒▒╮──╮         ╰─┼─╯         ╭──╭\w/╮       ✿ ✿ ✿      )║
║) █  ) (█          ╰▓▓▓   ┃   ▀▀▜█████████████▛   ┃   ▓▓▓╯     ✿ \✿│✿/ ✿    (║
║( █((())█          ▟███▙ ▀▀▀       ▝▜███▛▘       ▀▀▀  █▀█         \┃/       )║
║) █▀█▀█▀█           ╚ ╚           ▄▟█████▙▄          ▄█▄█          ┃        (║
║(▀▀▀▀▀▀▀▀▀▀▀▀▀▀▀▀▀▀▀▀▀▀▀▀▀▀▀▀▀▀▀▀▀▀▀▀▀▀▀▀▀▀▀▀▀▀▀▀▀▀▀▀▀▀▀▀▀▀▀▀▀▀▀▀▀▀▀▀▀▀▀▀▀▀▀)║
║) Maud o o : ? O . *                                                        (║
║( Tam                  o o : ? O . * v                                      )║
║)        He says he meant it. She says that's what is wrong with it.        (║
╚<❖>═══<❖>═══<❖>═══<❖>═══<❖>═══<❖>════<❖>════<❖>═══<❖>═══<❖>═══<❖>═══<❖>═══<❖>╝
╔<❖>═══<❖>═══<❖>═══╡   SEEDS FROM THE ANVIL · SPRING 17    ╞═══<❖>═══<❖>═══<❖>╗
║)                                                                           (║
║(  'Other End, Dear'                                   HOW TO SOW           )║
║)  Incudia inversa                                     The parent plant     (║
║(  a sport of                                          may skip a beat in   )║
║)  'Hiccup Cherry'                                     cold springs. Stand  (║
║(                                                      a little closer      )║
║)  * burr      yr 1                                    than before.         (║
║(  : cherries  yr 3               · \ | / ·                                 )║
║)  ? key       yr 9                \\\|///                                  (║
║(                                 ==((◉))==  ╭><>      NEXT SPRING          )║
║)                                \|/╮╰╂╯╭──╮─╯         'Slippery Herring'   (║
║(                   ,@,     ╭─┬╮ /|\╰─╂─╯ @╯ ╭O╥╥    ,www,                  )║
║)                  (^.^)    ● ●╰─◥◣─╮ ┃ ╭─◢◤─╯       (^.^)                  (║
║( ▄▄▄▄▄▄▄          ╭▒▒▒╮──╮         ╰─┼─╯         ╭──\WWW/       ✿ ✿ ✿      )║
║) █  ) (█          ╰▓▓▓   ┃   ▀▀▜█████████████▛   ┃   \W/╯     ✿ \✿│✿/ ✿    (║
║( █((())█          ▟███▙ ▀▀▀       ▝▜███▛▘       ▀▀▀  █▀█         \┃/       )║
║) █▀█▀█▀█           ╚ ╚           ▄▟█████▙▄          ▄█▄█          ┃        (║
║(▀▀▀▀▀▀▀▀▀▀▀▀▀▀▀▀▀▀▀▀▀▀▀▀▀▀▀▀▀▀▀▀▀▀▀▀▀▀▀▀▀▀▀▀▀▀▀▀▀▀▀▀▀▀▀▀▀▀▀▀▀▀▀▀▀▀▀▀▀▀▀▀▀▀▀)║
║) Maud o o : ?   . *                     * ~                                (║
║( Tam          O       o o : ? O . * ~                                      )║
║)        She plays his mistake back. Neither of them mentions hers.         (║
╚<❖>═══<❖>═══<❖>═══<❖>═══<❖>═══<❖>════<❖>════<❖>═══<❖>═══<❖>═══<❖>═══<❖>═══<❖>╝
╔<❖>═══<❖>═══<❖>═══╡   SEEDS FROM THE ANVIL · SPRING 18    ╞═══<❖>═══<❖>═══<❖>╗
║)                                                                           (║
║(  'Slippery Herring'                                  HOW TO SOW           )║
║)  Incudia lubrica                                     Best grown in        (║
║(  a sport of                                          pairs, one holding   )║
║)  'Other End, Dear'                                   up the other. From   (║
║(                                                      the lane, nobody     )║
║)  * burr      yr 1                                    can tell which.      (║
║(  : cherries  yr 3               · \ | / ·                                 )║
║)  ? key       yr 9                \\\|///                                  (║
║(  ~ herring   yr 17              ==((◉))==  ╭><>                           )║
║)                                \|/╮╰╂╯╭──╮─╯                              (║
║(                   ,@,     ╭─┬╮ /|\╰─╂─╯ @╯ ╭O╥╥    ,www,                  )║
║)                  (^=^)    ● ●╰─◥◣─╮ ┃ ╭─◢◤─╯       (^.^)                  (║
║( ▄▄▄▄▄▄▄          ╭▒▒▒╮──╮         ╰─┼─╯         ╭──\WWW/       ✿ ✿ ✿      )║
║) █ ( ) █          ╰▓▓▓   ┃   ▀▀▜█████████████▛   ┃   \W/╯     ✿ \✿│✿/ ✿    (║
║( █(()))█          ▟███▙ ▀▀▀       ▝▜███▛▘       ▀▀▀  █▀█         \┃/       )║
║) █▀█▀█▀█           ╚ ╚           ▄▟█████▙▄          ▄█▄█          ┃        (║
║(▀▀▀▀▀▀▀▀▀▀▀▀▀▀▀▀▀▀▀▀▀▀▀▀▀▀▀▀▀▀▀▀▀▀▀▀▀▀▀▀▀▀▀▀▀▀▀▀▀▀▀▀▀▀▀▀▀▀▀▀▀▀▀▀▀▀▀▀▀▀▀▀▀▀▀)║
║) Maud o   : ?   . * ~                                                      (║
║( Tam    o     O         o o : ? O . * ~                                    )║
║)             "Steady as ever," says Maud. "You are," says Tam.             (║
╚<❖>═══<❖>═══<❖>═══<❖>═══<❖>═══<❖>════<❖>════<❖>═══<❖>═══<❖>═══<❖>═══<❖>═══<❖>╝
╔<❖>═══<❖>═══<❖>═══╡   SEEDS FROM THE ANVIL · SPRING 24    ╞═══<❖>═══<❖>═══<❖>╗
║)                                                                           (║
║(  'Slippery Herring'                                  HOW TO SOW           )║
║)  Incudia lubrica                                     Too well grown to    (║
║(  a sport of                                          slip by chance.      )║
║)  'Other End, Dear'                                   Will still do it,    (║
║(                                                      if someone needs a   )║
║)  * burr      yr 1                                    thing to correct.    (║
║(  : cherries  yr 3               ✶ \ ✶ / ✶                                 )║
║)  ? key       yr 9              ·\\\\|////·                                (║
║(  ~ herring   yr 17        ▲▲▲╮ ≡≡(((◉)))≡≡ ╭><>      NEXT SPRING          )║
║)                            ▼▼╰─\|/╮╰╂╯╭──╮─╯         'Black Thumb'        (║
║(                   ,@,     ╭─┬╮ /|\╰─╂─╯ @╯ ╭O╥╥    ,www,                  )║
║)                  (^=^)    ● ●╰─◥◣─╮ ┃ ╭─◢◤─╯       (^.^)       ✿ ✿ ✿      (║
║( ▄▄▄▄▄▄▄          ╭▒▒▒╮──╮         ╰─┼─╯         ╭──\WWW/     ✿ ✿ ✿ ✿ ✿    )║
║) █  ) (█          ╰▓▓▓   ┃   ▀▀▜█████████████▛   ┃   \W/╯    ✿\_\✿┃✿/_/✿   (║
║( █((())█          ▟███▙ ▀▀▀       ▝▜███▛▘       ▀▀▀  █▀█         \┃/       )║
║) █▀█▀█▀█           ╚ ╚           ▄▟█████▙▄          ▄█▄█      ·  ▗█▖  ·    (║
║(▀▀▀▀▀▀▀▀▀▀▀▀▀▀▀▀▀▀▀▀▀▀▀▀▀▀▀▀▀▀▀▀▀▀▀▀▀▀▀▀▀▀▀▀▀▀▀▀▀▀▀▀▀▀▀▀▀▀▀▀▀▀▀▀▀▀▀▀▀▀▀▀▀▀▀)║
║) Maud     : ?   . * ~                       ~ ^                            (║
║( Tam  o o     O         o o : ? O . * ~ ^                                  )║
║)         She knows he did it on purpose. She plays it back anyway.         (║
╚<❖>═══<❖>═══<❖>═══<❖>═══<❖>═══<❖>════<❖>════<❖>═══<❖>═══<❖>═══<❖>═══<❖>═══<❖>╝
╔<❖>═══<❖>═══<❖>═══╡   SEEDS FROM THE ANVIL · SPRING 25    ╞═══<❖>═══<❖>═══<❖>╗
║)                                                                           (║
║(  'Black Thumb'                                       HOW TO SOW           )║
║)  Incudia dolorosa                                    Prefers a low seat   (║
║(  a sport of                                          in a warm corner.    )║
║)  'Slippery Herring'                                  Do the lifting       (║
║(                                                      early, before it is  )║
║)  * burr      yr 1                                    awake to object.     (║
║(  : cherries  yr 3               ✶ \ ✶ / ✶                                 )║
║)  ? key       yr 9              ·\\\\|////·                                (║
║(  ~ herring   yr 17        ▲▲▲╮ ≡≡(((◉)))≡≡ ╭><>                           )║
║)  ^ thorns    yr 24         ▼▼╰─\|/╮╰╂╯╭──╮─╯                              (║
║(                   ,@,     ╭─┬╮ /|\╰─╂─╯ @╯ ╭O╥╥    ,www,                  )║
║)                  (^=^)    ● ●╰─◥◣─╮ ┃ ╭─◢◤─╯       (^.^)       ✿ ✿ ✿      (║
║( ▄▄▄▄▄▄▄          ▟▒▒▒▙──╮         ╰─┼─╯         ╭──\WWW/     ✿ ✿ ✿ ✿ ✿    )║
║) █ ( ) █          ▒▒▒▒▒  ┃   ▀▀▜█████████████▛   ┃   \W/╯    ✿\_\✿┃✿/_/✿   (║
║( █(()))█          ╤═╤▒▒ ▀▀▀       ▝▜███▛▘       ▀▀▀  █▀█         \┃/       )║
║) █▀█▀█▀█          │ │╚╚          ▄▟█████▙▄          ▄█▄█      ·  ▗█▖  ·    (║
║(▀▀▀▀▀▀▀▀▀▀▀▀▀▀▀▀▀▀▀▀▀▀▀▀▀▀▀▀▀▀▀▀▀▀▀▀▀▀▀▀▀▀▀▀▀▀▀▀▀▀▀▀▀▀▀▀▀▀▀▀▀▀▀▀▀▀▀▀▀▀▀▀▀▀▀)║
║) Maud       ?   . * ~                                                      (║
║( Tam  o o :   O       ^   o o : ? O . * ~ ^                                )║
║)       It takes four hands now. It is the best that they have grown.       (║
╚<❖>═══<❖>═══<❖>═══<❖>═══<❖>═══<❖>════<❖>════<❖>═══<❖>═══<❖>═══<❖>═══<❖>═══<❖>╝
╔<❖>═══<❖>═══<❖>═══╡   SEEDS FROM THE ANVIL · SPRING 30    ╞═══<❖>═══<❖>═══<❖>╗
║)                                                                           (║
║(  'Black Thumb'                                       HOW TO SOW           )║
║)  Incudia dolorosa                                    One seed is enough,  (║
║(  a sport of                                          if someone knows     )║
║)  'Slippery Herring'                                  the rest. Sit with   (║
║(                                                      it until the light   )║
║)  * burr      yr 1                                    goes.                (║
║(  : cherries  yr 3               ✶ \ ✶ / ✶                                 )║
║)  ? key       yr 9              ·\\\\|////·                                (║
║(  ~ herring   yr 17        ▲▲▲╮ ≡≡(((◉)))≡≡ ╭><>                           )║
║)  ^ thorns    yr 24         ▼▼╰─\|/╮╰╂╯╭──╮─╯                              (║
║(                   ,@,     ╭─┬╮ /|\╰─╂─╯ @╯ ╭O╥╥    ,___,                  )║
║)                  (^=^)    ● ●╰─◥◣─╮ ┃ ╭─◢◤─╯       (^.^)       ✿ ✿ ✿      (║
║( ▄▄▄▄▄▄▄          ▟▒▒▒▙──╮         ╰─┼─╯         ╭──\WWW/     ✿ ✿ ✿ ✿ ✿    )║
║) █ ( ) █          ▒▒▒▒▒  ┃   ▀▀▜█████████████▛   ┃  (WWW)    ✿\_\✿┃✿/_/✿   (║
║( █(()))█          ╤═╤▒▒ ▀▀▀       ▝▜███▛▘       ▀▀▀  \W/         \┃/       )║
║) █▀█▀█▀█          │ │╚╚          ▄▟█████▙▄          ▄█▄█      ·  ▗█▖  ·    (║
║(▀▀▀▀▀▀▀▀▀▀▀▀▀▀▀▀▀▀▀▀▀▀▀▀▀▀▀▀▀▀▀▀▀▀▀▀▀▀▀▀▀▀▀▀▀▀▀▀▀▀▀▀▀▀▀▀▀▀▀▀▀▀▀▀▀▀▀▀▀▀▀▀▀▀▀)║
║) Maud           . *                                                        (║
║( Tam  o o : ? O     ~ ^   o o : ? O . * ~ ^                                )║
║)           The one beat that she still has is his first mistake.           (║
╚<❖>═══<❖>═══<❖>═══<❖>═══<❖>═══<❖>════<❖>════<❖>═══<❖>═══<❖>═══<❖>═══<❖>═══<❖>╝
╔<❖>═══<❖>═══<❖>═══╡   SEEDS FROM THE ANVIL · SPRING 31    ╞═══<❖>═══<❖>═══<❖>╗
║)                                                                           (║
║(  'Black Thumb'                                       HOW TO SOW           )║
║)  Incudia dolorosa                                    Sow exactly as       (║
║(  a sport of                                          shown, mistakes and  )║
║)  'Slippery Herring'                                  all. Arrives small,  (║
║(                                                      in someone else's    )║
║)  * burr      yr 1                                    boots. Set near a    (║
║(  : cherries  yr 3               ✶ \ ✶ / ✶            fire.                )║
║)  ? key       yr 9              ·\\\\|////·                                (║
║(  ~ herring   yr 17        ▲▲▲╮ ≡≡(((◉)))≡≡ ╭><>      NEXT SPRING          )║
║)  ^ thorns    yr 24   ╭──╮  ▼▼╰─\|/╮╰╂╯╭──╮─╯         'Miles Away'         (║
║(                  ,___♥  ╰─╭─┬╮ /|\╰─╂─╯ @╯ ╭O╥╥    §"""§                  )║
║)                  (^.^)    ● ●╰─◥◣─╮ ┃ ╭─◢◤─╯       (^.^)       ✿ ✿ ✿      (║
║( ▄▄▄▄▄▄▄  ▄▄___   \WWW/──╮         ╰─┼─╯         ╭──╭─▓─╮     ✿ ✿ ✿ ✿ ✿    )║
║) █ ( ) █  ▒▒▒▒▒   (WWW)  ┃   ▀▀▜█████████████▛   ┃   ╝ ╝     ✿\_\✿┃✿/_/✿   (║
║( █(()))█  ╤═══╤    \W/  ▀▀▀       ▝▜███▛▘       ▀▀▀ ┌───┐        \┃/       )║
║) █▀█▀█▀█  │   │    █▄█▄          ▄▟█████▙▄          │ ╳ │     ·  ▗█▖  ·    (║
║(▀▀▀▀▀▀▀▀▀▀▀▀▀▀▀▀▀▀▀▀▀▀▀▀▀▀▀▀▀▀▀▀▀▀▀▀▀▀▀▀▀▀▀▀▀▀▀▀▀▀▀▀▀▀▀▀▀▀▀▀▀▀▀▀▀▀▀▀▀▀▀▀▀▀▀)║
║) Tam  o o : ? O . * ~ ^                         ? & O                      (║
║( Wren                     o o : ? & O . * ~ ^                              )║
║)      He thinks it over. Then, quite deliberately, he plays it back.       (║
╚<❖>═══<❖>═══<❖>═══<❖>═══<❖>═══<❖>════<❖>════<❖>═══<❖>═══<❖>═══<❖>═══<❖>═══<❖>╝
