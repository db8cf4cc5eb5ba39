Anywhere
  say WORDS          talk to the team
  help, quit
