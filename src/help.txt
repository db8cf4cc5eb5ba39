A stab is a cavity, to fill. A throb is a pressure point, to file. Each is felt
in the wrong tooth, though on the same trunk (red or blue), and only someone
outside can see where. Numb a branch: if the pain stops, the real tooth is on it.
Inside
  numb NERVE         silence its teeth until the next swallow, as in `numb red1`
  wake NERVE         undo that
  tap TOOTH          jar a tooth in your row, and its neighbors: a live ache flinches
  fill TOOTH         cure a cavity, and leave the tooth a notch taller
  file TOOTH         take a notch off, and shift its pressure onto the others
                     (numb a tooth before you fill or file it!)
Outside
  sing, scratch, praise   soothe it, when it shows you which it wants
  warn               call out a swallow when its throat bobs, and spare its patience
Anywhere
  next               call in a manticore
  climb ROW          climb to row a, b or c (2 seconds a row)
  out                drop everything and climb out
  say WORDS          talk to the team
  look               see the mouth and the team
  nerves             see which teeth are on which nerves
  guess TOOTH KIND   note a `cavity` or `pressure` on the chart, as treating it does
  chart              see the last manticore's chart again
  dismiss            send the manticore home as it is
  help, quit
