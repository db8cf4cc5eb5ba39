A stab is a cavity: fill it. A throb is a pressure point: file it. Each is felt
in the wrong tooth, on the same trunk (red or blue), and only someone outside
can see where. Numb a branch: if the pain stops, the real tooth is on it.
Keep a tooth numb while you treat it, and get `out` when you see "!!".

Type `open` to start a working day: four paying manticores, and 900 seconds.
A cure earns its fee, a wrong guess costs 5, and four quick cures earn a bonus.

Inside
  numb NERVE         silence its teeth until the next swallow: `numb red1`
  wake NERVE         undo that
  tap TOOTH          jar it and its two neighbors: it flinches if one aches
  fill TOOTH         cure a cavity, and add a notch if the tooth can go higher
  file TOOTH         take a notch off, and shift pressure onto the others
Outside
  sing, scratch, praise
                     soothe it, when it shows you which it wants
  warn               call out a swallow when its throat bobs, to spare patience
  mind NUMBER        keep a waiting manticore patient, until you type `out`
Anywhere
  open, close        start a working day, or make it closing time now
  day                see the ledger: who is waiting, and what you've earned
  next [NUMBER]      call in a manticore, which outside a day is unpaid practice
  climb ROW          climb to row a, b or c, at 2 seconds a row
                     (any row, even your own, abandons a wrong tooth at once,
                     and after "!!", that also starts you climbing out)
  out                finish your tooth if the jaws leave time, and climb out
  say WORDS          talk to the team
  look               see the mouth and the team
  nerves             see which teeth are on which nerves
  guess TOOTH KIND   note a `cavity` or `pressure`, as treating it also does
  chart [NUMBER]     see the last chart again, or that manticore's last
  dismiss            send the manticore home as it is
  help, quit
