Anywhere
  next               call in a manticore
  climb ROW          climb to row a, b or c (2 seconds a row)
  out                drop everything and climb out
  say WORDS          talk to the team
  look               see the mouth and the team
  nerves             see which teeth are on which nerves
  dismiss            send the manticore home as it is
  help, quit
