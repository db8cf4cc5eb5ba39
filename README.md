# The Manticore's Dentist

A cooperative expedition inside a monster's mouth, played over TCP with any line-by-line client.
